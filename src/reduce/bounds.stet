// Whether a list is long enough. Go panics past its capacity, and whatever is put between its
// length and its capacity isn't in the list.
part of reduce

const too_short = "can't tell that this list is long enough"

// A fixed index into a list from the record rejects some records, as a check does. So does a count
// from the record with a list of a fixed length, unless that's 0.
fn Tracer.may_overrun(self, index: Value, length: Amount?) -> Bool {
  some(amount) = length else return true
  room = @fixed(amount)
  if @number(index) is some(number) { return number < 0 or (room is some(size) and number >= size) }
  :round(:round(_, rounds)) = index else return false
  rounds != amount and (room else 0) < (@fixed(rounds) else 1)
}

// The same for the end of a slice. A writer's list is taken to be as long as its record says.
fn Tracer.may_end_past(self, end: Value, room: Amount?) -> Bool {
  if @number(end) is some(number) {
    return number < 0 or (number > 0 and @may_overrun(:integer(number - 1), room))
  }

  if end is :round(:round(_, :fixed(rounds))) { return @may_end_past(:integer(rounds - 1), room) }
  count = @amount_of(end) else return false
  some(amount) = room else return true
  count != amount and if @fixed(amount) is some(size) { size == 0 } else { amount is :slot(_) }
}

// `sizes` has its length, and then any capacity.
fn Tracer.make_slice(edit self, sizes: [Value], site: Site) -> Value {
  numbers = sizes.filter_map(size => @number(size))
  if numbers.any(number => number < 0) or not numbers.is_sorted() {
    @doubt_unless_rejected(site, too_short)
  }

  :slice(:pointer(@allocate(:zero)), @amount_of(sizes[0]), @room_for(sizes[sizes.size - 1]))
}

// A capacity that can't be worked out is taken to be above 0.
fn Tracer.room_for(self, capacity: Value) -> Room {
  if @amount_of(capacity) is some(amount) { return exactly(amount) }
  :scaled(:slot(count), _) = capacity else return Room { least: :fixed(1) }
  Room { least: if @state.reading.lessened.has(count) { :fixed(0) } else { :slot(count) } }
}

// The fields that were read into a slice's array, but that its length may leave out.
fn Tracer.places_past_end(self, list: Value, path: Str) -> List<Place> {
  :slice(:pointer(_), length, room) = list else return []
  if room.is_exact and length == room.least { return [] }
  match @contents(list) {
    :slot(slot) if @bytes_in(slot) is some(count) and not @is_within(count, length) => [
      Place { slot, path },
    ]
    :parts(parts, _) => parts.keys()
      .filter(key => match key {
        :item(number) => @may_overrun(:integer(number), length)
        :round(_, rounds) => not @is_within(rounds, length)
        :field(_) => false
      })
      .flat_map(key => @state.memory.slots_in(parts[key], memory.join(path, key)))
    else => []
  }
}

fn Tracer.bytes_in(self, slot: Slot) -> Amount? {
  if @state.field(slot.step).width is :bits(bits) { return :fixed(bits / 8) }
  :slot(try @state.reading.counted_by.get(slot.step))
}

fn Tracer.is_within(self, count: Amount, length: Amount?) -> Bool {
  some(limit) = length else return false
  count == limit
    or (@fixed(count) is some(number) and @fixed(limit) is some(size) and number <= size)
}

// A copy of a slice has nothing past its length.
fn Tracer.items_to_copy(edit self, list: Value) -> Value {
  for place in @places_past_end(list, "") { @doubt_kept(place) }
  @contents(list)
}

// The places in the finished record that hold a field. One of its slices may stop short of a field
// that another has.
fn Tracer.places_kept(edit self, record: Value, root: Str) -> List<Place> {
  reached = @state.memory.reached_from(record, root)
  past = Set.of(reached.slices.flat_map(((path, list)) => @places_past_end(list, path)))
  held = Set.of(reached.places.filter(place => not past.has(place)).map(place => place.slot))
  for place in past {
    if not held.has(place.slot) { @doubt_kept(place) }
  }

  reached.places.filter(place => not (past.has(place) and held.has(place.slot)))
}

// An index that put the field there may have raised that doubt already.
fn Tracer.doubt_kept(edit self, place: Place) {
  if not @state.checks.any(check => check.doubt == too_short) {
    @doubt_unless_rejected(@state.steps[place.slot.step].site, too_short)
  }
}
