// The table names the variables and fields that hold the version. Whatever is in one of them is
// taken to be the version that's being traced.
part of reduce

fn Tracer.holds_version(self, name: Str) -> Bool { @catalog.version_holders.has(name) }

fn Tracer.is_version_field(self, field: FieldName) -> Bool {
  @holds_version("{field.owner}.{field.name}")
}

// Remembers the holders' places, since a value may get into one through a pointer.
fn Tracer.noted(edit self, take place: Value, is_holder: Bool) -> Value {
  if is_holder and place is not :unknown { @state.holders.places.push_unique(place) }
  place
}

// Returns the version if the place is a holder that the function's caller filled in.
fn Tracer.given_version(edit self, place: Value, expression: Expression) -> Value? {
  match place {
    :input(_) if @state.holders.places.has(place) => @take_as_version(place, expression.site)
    :pointer(address) if @state.stream != address.cell => {
      if not @state.holders.places.has(place) { return none }
      value = plain(@state.memory.load(address))
      if value is :input(_) { @take_as_version(value, expression.site) } else { none }
    }
    else => if expression.form is :field(_, field) and @is_version_field(field) {
      // A stream of the function's own may not have been given it, though a helper may set it.
      is_unset = place is :pointer(address)
        and @state.memory.load(address) is :zero | :integer(0) | :derived(0)
      if is_unset { :setting(:version) } else { :version }
    } else {
      none
    }
  }
}

// Called with each value that's put in a holder.
fn Tracer.note_version(edit self, value: Value, site: Site) {
  if plain(value) is :slot(_) | :input(_) {
    _ = @take_as_version(plain(value), site)
  } else {
    @note_tangle(value)
  }

  if value is :scaled(:slot(_), _) { @give_up(site, "the version is computed from what's read") }
}

// Only one field can be the version, or a swap of two of them would go unseen.
fn Tracer.take_as_version(edit self, source: Value, site: Site) -> Value {
  // A holder may have a whole word in it until the version is cut from that.
  if (copy @state.holders.source, source) is (some(:slot(earlier)), :slot(slot)) {
    if earlier.is_inside(slot) { return :version }
    if slot.is_inside(earlier) {
      @note_bits(slot)
      @state.holders.source = source
    }
  }

  if @state.holders.source is some(earlier) and earlier != source {
    return @give_up_on_value(site, "more than one field holds the version")
  }

  @state.holders.source = source
  :version
}

// A result that wasn't worked out is a setting if the record has no part in it, or if the version
// is all that's known to have a part in it. A check on that may refuse the whole version, so a
// number that was worked out also keeps whether it comes from the version.
fn Tracer.or_setting(self, take outcome: Value, operands: [Value]) -> Value {
  var origin = Origin.package
  for each in operands { origin = origin.mixed(@origin_of(each)) }
  if outcome is :integer(number) and origin is :version { return :derived(number) }
  if outcome is not :unknown | :test(_, _) | :setting(_) { return outcome }

  // A test of a word's bits may be a part of its own. It's only a setting once it's relied on.
  if outcome is :test([:equals(:slot(slot), :integer(_))], _)
        | :test(_, [:equals(:slot(slot), :integer(_))])
      and @state.uses.cuts.has(slot) {
    return outcome
  }

  has_version =
    operands.any(each => plain(each) is :version or @state.holders.source == plain(each))
  if operands.all(
    each => @is_steady(each) or (has_version and plain(each) is :unknown | :bits(_))
  ) {
    :setting(origin)
  } else {
    outcome
  }
}

// As an operand, an error, a struct or a list is a setting if the record has no part in it.
fn Tracer.as_operand(self, value: Value) -> Value {
  if value is not :failure(_) | :parts(_, _) | :slice(_, some(:fixed(_)), _) { return value }
  if @steady_origin(@contents(value)) is some(origin) { :setting(origin) } else { value }
}

// Returns none unless every part of the value is the same for every record of this version.
fn Tracer.steady_origin(self, value: Value) -> Origin? {
  if value is :failure(identity) and identity is not :checked { return :package }
  :parts(parts, rest) = value else return if @is_steady(value) { @origin_of(value) } else { none }
  if parts.any((key, _) => key.is_counted()) { return none }
  var origin = try @steady_origin(rest)
  for _, part in parts { origin = origin.mixed(try @steady_origin(part)) }
  origin
}

fn Tracer.origin_of(self, value: Value) -> Origin {
  if slot_in(value) is some(slot) {
    has_version = @state.holders.source is some(:slot(source)) and slot.overlaps(source)
    return if has_version { :version } else { :package }
  }

  match value {
    :setting(origin) => origin
    :round(_) => :counter
    :version | :derived(_) => :version
    :scaled(inner, _) => @origin_of(inner)
    :test(_, _) if @tested_cut(value) is some(slot) => @origin_of(:slot(slot))
    :bits(bits) if bits.is_derived or bits.runs.any(run => @origin_of(run.source) is :version) =>
      :version
    else => if @state.holders.source == value { :version } else { :package }
  }
}

// The bits that a test is of, if they're cut from a word and aren't the version itself.
fn Tracer.tested_cut(self, test: Value) -> Slot? {
  (slot, _) = try memory.tested_slot(test)
  if @state.uses.cuts.has(slot) and @state.holders.source != :slot(slot) { slot } else { none }
}

// Whether the value is the same for every record of this version.
fn Tracer.is_steady(self, value: Value) -> Bool {
  match value {
    :setting(_) | :zero | :nil | :typed_nil | :untested(_) | :boolean(_) | :literal(_, _) => true
    :round(key) => not key.is_counted()
    :scaled(inner, _) => @is_steady(inner)
    :test(_, _) if @tested_cut(value) is some(slot) =>
      @origin_of(value) is :version or @number(:slot(slot.whole())) is not none
    // The version's bits alone may decide a check on a whole word, and so may the constants that a
    // flag chooses between.
    :bits(bits) => @origin_of(value) is :version
      or bits.runs.all(run => run.source is :flag(_, _) or @number(run.source) is not none)
    else => @origin_of(value) is :version or @number(value) is not none
  }
}

// The field that turned out to be the version, if it may have been checked or computed with before
// it reached a holder. The function then has to be traced again, knowing that from the start.
fn Tracer.late_version(self) -> Value? {
  source = try @state.holders.source
  is_late = if source is :slot(slot) {
    (@used_bits(slot.step) & slot.mask) != 0
  } else {
    not @state.holders.places.has(source)
  }

  if is_late { source } else { none }
}

// The field may have been written before it was put in a holder.
fn Tracer.name_version(edit self) {
  some(:input(path)) = copy @state.holders.source else return
  version = @version_content()
  @state.holders.fields = [path]
  for at in 0..@state.steps.size {
    @state.edit_contents(at, content => if name_of(content) == path { version } else { none })
  }
}

// Whether both records have the version, but not in the same place.
fn is_version_misplaced(writer: State, reader: State) -> Bool {
  writer.holders.fields is [place]
    and not reader.holders.fields.is_empty()
    and not reader.holders.fields.has(place)
}

// Names the version after its places in the record, so that it's compared as any field is.
fn State.name_version_by_place(edit self) {
  places = copy @holders.fields
  for at in 0..@steps.size {
    @edit_contents(at, content => match content {
      :value(names, constant) if names.has(version_name) => Content.value(places, constant)
      else => none
    })
  }
}

// The reader's fields that are the version, though it only checks them against a constant.
fn checked_versions(writer: [Step], reader: [Step]) -> List<Slot> {
  var found = List<Slot>()
  for at, step in writer {
    if step.shape is :field(Field { content: :version(_), .. })
        and reader.get(at) is some(opposite)
        and compare.steps_match(step, opposite) {
      found.push(slot_of(opposite))
    }
  }

  found
}

fn slot_of(row: Step) -> Slot {
  :field(Field { width: :bits(size), low_bit: some(low), .. }) = row.shape
    else return Slot { step: row.origin }
  Slot { step: row.origin, mask: bits.lowest(size) << low }
}

fn Tracer.version_content(self) -> Content {
  :value([version_name], constant_text(:integer(@version)))
}
