// Fields that a reader stores and then replaces with later ones. Such a field is missing, unless
// the reader looked at it where it was stored. That place was then only scratch, as a local
// variable is.
part of reduce

// A slot in a part of a struct or an array. `part` is the last key of its address, which is the
// same in a copy of the struct. It's none for a look through a pointer, which counts for every
// part.
type Stored { slot: Slot, part: Key? }

fn Tracer.look_at(edit self, address: Address) -> Value {
  value = @state.load(address)
  if value is :earlier(_) | :unknown { @state.uses.recalled.add(address.cell) }
  if value is :unknown and @independent_item(address) is some(item) { return item }
  if slot_in(value) is some(slot) and address.keys.last() is some(part) {
    @state.uses.looked_at.add(Stored { slot, part })
    if value is :bits(bits) { return :bits(Bits { ..bits, is_stored: true }) }
  }

  value
}

fn Tracer.look_into(edit self, value: Value) {
  if value is :pointer(_) | :slice(_, _, _) and @state.memory.slot_behind(value) is some(slot) {
    @state.uses.looked_at.add(Stored { slot, part: none })
  }
}

// Called before each store.
fn Tracer.note_overwrite(edit self, address: Address, value: Value) {
  part = address.keys.last() else return
  later = slot_in(value) else return
  earlier = slot_in(@state.memory.load(address))
  if earlier == later { return }

  // What was done with a value before it got here doesn't count.
  _ = @state.uses.looked_at.swap_remove(Stored { slot: later, part })
  _ = @state.uses.looked_at.swap_remove(Stored { slot: later, part: none })

  // An unknown step may have looked at anything.
  if earlier is some(slot)
      and not @state.steps[slot.step..].any(step => step.shape is :unknown(_)) {
    @state.reading.overwritten.push(Stored { slot, part })
  }
}

fn Tracer.overwritten_slots(self) -> List<Slot> {
  @state.reading.overwritten
    .filter(
      stored => not @state.uses.looked_at.has(stored)
        and not @state.uses.looked_at.has(Stored { ..stored, part: none })
    )
    .map(stored => stored.slot)
}
