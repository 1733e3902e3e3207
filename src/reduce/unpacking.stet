// Finds out what a reader's fields hold, and the parts of the words that it takes apart.
part of reduce

// The slots of one step that are kept or checked, and the places that each ends up in.
type Kept = Map<Slot, List<Place>>

// Names each field that was read after the places that hold it in the finished record.
fn Tracer.name_slots(edit self, in_record: [Place]) {
  var by_step = Map<Size, Kept>()
  for place in in_record {
    by_step.get_or_insert(place.slot.step, Map()).get_or_insert(place.slot, []).push(place)
  }

  for slot in @checked_slots() {
    _ = by_step.get_or_insert(slot.step, Map()).get_or_insert(slot, [])
  }

  packed = @packed_steps()
  for step in packed { _ = by_step.get_or_insert(step, Map()) }

  overwritten = @overwritten_slots()
  for slot in overwritten { @set_content(slot.step, :overwritten) }

  var names = Map<Slot, List<Text>>(), one_row = Set<Size>()
  for step, kept in by_step {
    for slot, places in kept { names[slot] = paths_of(places) }
    is_packed = packed.has(step) and not @is_kept_whole(step, kept)
    if not is_packed {
      one_row.add(step)
      names[Slot { step }] = @name_whole(step, kept)
    }

    if is_packed or kept.any((slot, _) => @is_only_converted(slot)) {
      @unpack(step, kept, overwritten, is_packed)
    }
  }

  for step, slot in @state.reading.counted_by {
    if not slot.is_whole() and one_row.has(slot.step) { @state.reading.whole.add(slot.step) }
    count = Count.field(names.get(slot) else continue)
    match edit @state.steps[step].shape {
      :field(field) => field.width = :bytes(count)
      :repeat(rounds) => rounds = count
      else => panic("only a field or a group has a count")
    }
  }
}

// The slots that are held to a constant, or that are the version.
fn Tracer.checked_slots(self) -> List<Slot> {
  var slots = @state.known.filter_map((source, _) => slot_in(value_of(source)))

  // The version may be from an earlier trace, which had another step there.
  if @state.holders.source is some(:slot(slot))
      and @state.steps.get(slot.step) is some(Step { shape: :field(_), .. })
      and (slot.is_whole() or slot.mask.bit_width() <= (@word_size(slot.step) else 0)) {
    slots.push(slot)
  }

  slots
}

fn Tracer.packed_steps(self) -> Set<Size> {
  Set.of(@state.uses.cuts.map((slot, _) => slot.step)).union(@state.uses.tangled)
}

fn paths_of(places: [Place]) -> List<Text> { Set.of(places.map(place => place.path)).keys() }

fn Tracer.is_only_converted(self, slot: Slot) -> Bool {
  not slot.is_whole() and not @state.uses.cuts.has(slot)
}

// Whether the slot is kept as a number, so that what's cut from it adds nothing.
fn Tracer.is_kept(self, slot: Slot, places: [Place]) -> Bool {
  @state.holders.source == :slot(slot) or places.any(place => place.form is :as_read)
}

fn Tracer.is_kept_whole(self, step: Size, kept: Kept) -> Bool {
  whole = Slot { step }
  places = kept.get(whole) else return false
  @is_kept(whole, places)
    or @state.known.has(:slot(whole))
    or (places.any(place => place.form is not :shifted(_))
      and kept.all((slot, others) => slot == whole or others.is_empty()))
}

// Names a step that's one row, in which values that are cut short aren't told apart. Returns its
// places.
fn Tracer.name_whole(edit self, step: Size, kept: Kept) -> List<Text> {
  if @state.holders.source is some(:slot(source))
      and source.step == step
      and (kept.size > 1 or (@state.used_bits(step) & ~source.mask) != 0)
      and not source.is_whole() {
    @state.reading.whole.add(step)
  }

  var slots = List<Slot>(), places = List<Place>()
  for slot, each in kept {
    if slot.is_whole() or @is_only_converted(slot) {
      slots.push(slot)
      places.extend(each.filter(place => place.form is not :shifted(_)))
    }
  }

  meaning = @meaning_read(slots, places)
  @state.field(step).meaning = meaning
  paths_of(places)
}

// For the slots of one row, and the places that they end up in.
fn Tracer.meaning_read(edit self, slots: [Slot], places: [Place]) -> Meaning {
  Meaning {
    content: @content_read(slots, places),
    inverted: paths_of(places.filter(place => place.form is :flag(true))),
    encodings: @encodings_of(places),
  }
}

fn Tracer.content_read(edit self, slots: [Slot], places: [Place]) -> Content {
  @state.reading.altered.extend(places.filter(place => place.form is :shifted(_) | :compared))
  if slots.any(slot => @state.holders.source == :slot(slot)) {
    @state.holders.fields = paths_of(places)
    return @version_content()
  }

  constants = slots.filter_map(slot => constant_text(try @state.known.get(:slot(slot))))
  :value(paths_of(places), constants.first())
}

// Finds a word's parts. One that isn't packed only shows them if the writer's is.
fn Tracer.unpack(edit self, step: Size, kept: Kept, overwritten: [Slot], is_packed: Bool) {
  :bits(size) = copy @state.field(step).width else panic("only a word has its bits traced")
  var parts = List<Part>(), covered: u64 = ~bits.lowest(size)
  for slot, places in kept {
    if @is_passed_over(slot, kept) { continue }
    var part = part_at(slot, size, @meaning_read([slot], places))

    // The writer's constant parts have no sign.
    if part.meaning.content is :value([], _)
        and @number(:slot(slot)) is some(number)
        and number < 0
        and not slot.is_whole() {
      part.meaning.content =
        :value([], layout.spelled(u64.wrap(number) & bits.lowest(part.end - part.low)))
    }

    // Two fields that each cut out these bits are two parts. A copy of one, or a length, isn't.
    fields = places.filter(place => not place.path.starts_with("len("))
    if fields.size > 1 and @state.uses.cut_twice.has(slot) {
      for place in fields {
        part.meaning.content = :value([place.path], none)
        parts.push(part)
      }
    } else {
      parts.push(part)
    }

    covered |= slot.mask
  }

  for slot in overwritten {
    if slot.step == step and (slot.mask & covered) == 0 {
      parts.push(part_at(slot, size, Meaning { content: :overwritten }))
      covered |= slot.mask
    }
  }

  is_lost = (@state.used_bits(step) & ~covered) != 0
    or (is_packed and @state.uses.tangled.has(step))
    or (parts.is_empty() and @state.field(step).meaning.content is not :filler)
  may_use_more = @state.steps[step..].any(later => later.shape is :unknown(_))
  doubt: Text? = if is_lost { not_kept } else { none }
  if (overlap(parts, 0) else doubt) is some(reason) {
    if is_packed { return @set_content(step, :unknown(reason)) }
    parts = [Part { low: 0, end: size, meaning: Meaning { content: :unknown(reason) } }]
  }

  @state.words[step] = Word { parts, is_packed, may_use_more }
}

// As with `f.Low = f.A & 15`, once `f.A` has been read.
fn Tracer.is_passed_over(self, slot: Slot, kept: Kept) -> Bool {
  if not slot.is_whole() and @is_kept_whole(slot.step, kept) { return true }
  @state.uses.cuts.get(slot) == true
    and @state.holders.source != :slot(slot)
    and kept.any((other, places) => slot.is_inside(other) and @is_kept(other, places))
}

fn part_at(slot: Slot, size: Size, take meaning: Meaning) -> Part {
  Part { low: slot.mask.trailing_zeros(), end: min(slot.mask.bit_width(), size), meaning }
}

// A boolean that's compared with some other constant may come back inverted, and a number that's
// left shifted comes back changed, unless the writer allows for that.
fn doubt_altered(writer: State, edit reader: State) {
  for place in copy reader.reading.altered {
    is_written = writer.writing.written.has(place.path)
    if place.form is :compared {
      if is_written {
        reader.doubt_word(place.slot.step, "{place.path} isn't compared with 0 or 1")
      }
    } else if is_written
        or not writer.steps.size.any_below(step => writer.has_piece_of(step, place.path, 64)) {
      reader.doubt_word(place.slot.step, not_kept)
    }
  }
}
