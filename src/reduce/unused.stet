// Bits that a reader never uses. They have to be told from those that the trace lost sight of.
part of reduce

// A slot that went into an unknown value. If that's in a variable, it only counts once that's
// loaded.
type Lost { slot: Slot, variable: Size? }

fn Tracer.note_lost(edit self, value: Value, variable: Size? = none) {
  if value is :appended(_, item) { return @note_lost(item) }
  if value is :pointer(_) and @state.memory.slot_behind(value) is none { return }
  for place in @state.memory.slots_in(value, "") {
    @state.uses.lost.add(Lost { slot: place.slot, variable })
  }
}

fn Tracer.note_lost_bits(edit self) {
  for lost in copy @state.uses.lost {
    if lost.variable is some(cell) and not @state.uses.recalled.has(cell) { continue }
    @note_bits(lost.slot)
  }
}

fn Tracer.note_variable(edit self, variable: Variable, value: Value) {
  if variable.type.kind is :integer(_, _) and slot_in(value) is some(slot) {
    @state.reading.in_variables.add(slot.step)
  }
}

// A word may have no parts in this version, and then just stays in its variable.
fn Tracer.mark_unused(edit self) {
  stored = @state.memory.steps_in_parts()
  last_unknown = @state.steps.find_last_where(step => step.shape is :unknown(_)) else 0
  for step in @state.reading.in_variables.union(@packed_steps()) {
    if step >= last_unknown
        and @word_size(step) is not none
        and not stored.has(step)
        and not @state.uses.used.has(step) {
      @set_content(step, :filler)
    }
  }
}
