// Which values are independent of the record, which means that it has no part in them.
//
// A check on the record rejects some records, and leaves the layout as it is. A check on an
// independent value passes or fails for all of a version's records at once, so it has to be worked
// out, or else it may refuse the version. That's why such a value is kept as `:independent`, and
// not as `:unknown`, when the trace can't work it out.
part of reduce

// For a value that the record may or may not have a part in. No check on it is taken to pass.
const may_be_independent = Value.independent(:elsewhere)

// A result that wasn't worked out is independent if its operands are, or if the version
// is all that's known to have a part in it. A check on that may refuse the whole version, so a
// number that was worked out also keeps whether it comes from the version.
fn Tracer.or_independent(self, take outcome: Value, operands: [Value]) -> Value {
  var origin = Origin.elsewhere
  for each in operands { origin = origin.mixed(@origin_of(each)) }
  if outcome is :integer(number) and origin is :version { return :derived(number) }
  if outcome is not :unknown | :test(_, _) | :independent(_) { return outcome }

  // A test of a word's bits may be a part of its own. It's only independent once it's relied on.
  if outcome is :test([:equals(:slot(slot), :integer(_))], _)
        | :test(_, [:equals(:slot(slot), :integer(_))])
      and @state.uses.cuts.has(slot) {
    return outcome
  }

  has_version =
    operands.any(each => plain(each) is :version or @state.holders.source == plain(each))
  if operands.all(
    each => @is_independent(each) or (has_version and plain(each) is :unknown | :bits(_))
  ) {
    :independent(origin)
  } else {
    outcome
  }
}

// As an operand, an error, a struct or a list is independent if all that's in it is.
fn Tracer.as_operand(self, value: Value) -> Value {
  if value is not :failure(_) | :parts(_, _) | :slice(_, some(:fixed(_)), _) { return value }
  if @origin_if_independent(@contents(value)) is some(origin) {
    :independent(origin)
  } else {
    value
  }
}

// Returns none unless every part of the value is the same for every record of this version.
fn Tracer.origin_if_independent(self, value: Value) -> Origin? {
  if value is :failure(identity) and identity is not :checked { return :elsewhere }
  :parts(parts, rest) = value
    else return if @is_independent(value) { @origin_of(value) } else { none }
  if parts.any((key, _) => key.is_counted()) { return none }
  var origin = try @origin_if_independent(rest)
  for _, part in parts { origin = origin.mixed(try @origin_if_independent(part)) }
  origin
}

// It doesn't tell whether the value is independent. A field of the record gives `:elsewhere`.
fn Tracer.origin_of(self, value: Value) -> Origin {
  if slot_in(value) is some(slot) {
    has_version = @state.holders.source is some(:slot(source)) and slot.overlaps(source)
    return if has_version { :version } else { :elsewhere }
  }

  match value {
    :independent(origin) => origin
    :round(_) => :counter
    :version | :derived(_) => :version
    :scaled(inner, _) => @origin_of(inner)
    :test(_, _) if @tested_cut(value) is some(slot) => @origin_of(:slot(slot))
    :bits(bits) if bits.is_derived or bits.runs.any(run => @origin_of(run.source) is :version) =>
      :version
    else => if @state.holders.source == value { :version } else { :elsewhere }
  }
}

// The bits that a test is of, if they're cut from a word and aren't the version itself.
fn Tracer.tested_cut(self, test: Value) -> Slot? {
  (slot, _) = try memory.tested_slot(test)
  if @state.uses.cuts.has(slot) and @state.holders.source != :slot(slot) { slot } else { none }
}

// Whether the value is the same for every record of this version.
fn Tracer.is_independent(self, value: Value) -> Bool {
  match value {
    :independent(_) | :zero | :nil | :typed_nil | :untested(_) | :boolean(_) | :literal(_, _) =>
      true
    :round(key) => not key.is_counted()
    :scaled(inner, _) => @is_independent(inner)
    :test(_, _) if @tested_cut(value) is some(slot) =>
      @origin_of(value) is :version or @number(:slot(slot.whole())) is not none
    // The version's bits alone may decide a check on a whole word, and so may the constants that a
    // flag chooses between.
    :bits(bits) => @origin_of(value) is :version
      or bits.runs.all(run => run.source is :flag(_, _) or @number(run.source) is not none)
    else => @origin_of(value) is :version or @number(value) is not none
  }
}

// Which item a round has isn't known. But the record may have no part in any of them.
fn Tracer.independent_item(self, address: Address) -> Value? {
  if address.keys.any(key => key.is_counted()) { return none }
  at = try address.keys.find_where(key => key is not :field(_))
  list = @state.memory.load(Address { ..address, keys: address.keys[..at] })
  :independent((try @origin_if_independent(list)).mixed(:counter))
}
