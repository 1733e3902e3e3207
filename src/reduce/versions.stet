// The table names the variables and fields that hold the version. Whatever is in one of them is
// taken to be the version that's being traced.
part of reduce

fn Tracer.holds_version(self, name: Str) -> Bool { @catalog.version_holders.has(name) }

fn Tracer.is_version_field(self, field: FieldName) -> Bool {
  @holds_version("{field.owner}.{field.name}")
}

// Remembers the holders' places, since a value may get into one through a pointer.
fn Tracer.noted(edit self, take place: Value, is_holder: Bool) -> Value {
  if is_holder and place is not :unknown { @state.holders.places.push_unique(place) }
  place
}

// Returns the version if the place is a holder that the function's caller filled in.
fn Tracer.given_version(edit self, place: Value, expression: Expression) -> Value? {
  match place {
    :input(_) if @state.holders.places.has(place) => @take_as_version(place, expression.site)
    :pointer(address) if @state.stream != address.cell => {
      if not @state.holders.places.has(place) { return none }
      value = plain(@state.memory.load(address))
      if value is :input(_) { @take_as_version(value, expression.site) } else { none }
    }
    else => if expression.form is :field(_, field) and @is_version_field(field) {
      // A stream of the function's own may not have been given it, though a helper may set it.
      is_unset = place is :pointer(address)
        and @state.memory.load(address) is :zero | :integer(0) | :derived(0)
      if is_unset { :independent(:version) } else { :version }
    } else {
      none
    }
  }
}

// Called with each value that's put in a holder.
fn Tracer.note_version(edit self, value: Value, site: Site) {
  if plain(value) is :slot(_) | :input(_) {
    _ = @take_as_version(plain(value), site)
  } else {
    @note_tangle(value)
  }

  if value is :scaled(:slot(_), _) { @give_up(site, "the version is computed from what's read") }
}

// Only one field can be the version, or a swap of two of them would go unseen.
fn Tracer.take_as_version(edit self, source: Value, site: Site) -> Value {
  // A holder may have a whole word in it until the version is cut from that.
  if (copy @state.holders.source, source) is (some(:slot(earlier)), :slot(slot)) {
    if earlier.is_inside(slot) { return :version }
    if slot.is_inside(earlier) {
      @note_bits(slot)
      @state.holders.source = source
    }
  }

  if @state.holders.source is some(earlier) and earlier != source {
    return @give_up_on_value(site, "more than one field holds the version")
  }

  @state.holders.source = source
  :version
}

// The field that turned out to be the version, if it may have been checked or computed with before
// it reached a holder.
fn State.late_version(self) -> Value? {
  source = try @holders.source
  is_late = if source is :slot(slot) {
    (@used_bits(slot.step) & slot.mask) != 0
  } else {
    not @holders.places.has(source)
  }

  if is_late { source } else { none }
}

// The field may have been written before it was put in a holder.
fn Tracer.name_version(edit self) {
  some(:input(path)) = copy @state.holders.source else return
  version = @version_content()
  @state.holders.fields = [path]
  for at in 0..@state.steps.size {
    @state.edit_contents(at, content => if name_of(content) == path { version } else { none })
  }
}

// Whether both records have the version, but not in the same place.
fn is_version_misplaced(writer: State, reader: State) -> Bool {
  writer.holders.fields is [place]
    and not reader.holders.fields.is_empty()
    and not reader.holders.fields.has(place)
}

// Names the version after its places in the record, so that it's compared as any field is.
fn State.name_version_by_place(edit self) {
  places = copy @holders.fields
  for at in 0..@steps.size {
    @edit_contents(at, content => match content {
      :value(names, constant) if names.has(version_name) => Content.value(places, constant)
      else => none
    })
  }
}

// The reader's fields that are the version, though it only checks them against a constant.
fn checked_versions(writer: [Step], reader: [Step]) -> List<Slot> {
  var found = List<Slot>()
  for at, step in writer {
    if step.content() is some(:version(_))
        and reader.get(at) is some(opposite)
        and compare.steps_match(step, opposite) {
      found.push(slot_of(opposite))
    }
  }

  found
}

fn slot_of(row: Step) -> Slot {
  :field(Field { width: :bits(size), low_bit: some(low), .. }) = row.shape
    else return Slot { step: row.origin }
  Slot { step: row.origin, mask: bits.lowest(size) << low }
}

fn Tracer.version_content(self) -> Content {
  :value([version_name], constant_text(:integer(@version)))
}
