// Shifts, masks and the other operators that pack a word or take it apart.
part of reduce

fn is_bitwise(operator: Operator) -> Bool {
  operator is :shift_left | :shift_right | :mask | :clear | :join
}

fn Tracer.bits_of(self, value: Value, type: Type) -> Bits? {
  :integer(size, is_signed) = type.kind else return none
  match value {
    :bits(bits) => bits
    :version => Bits(value, size, is_signed, is_loose: @version >= 0)
    :input(path) if path.starts_with("len(") => Bits(value, size, is_signed, is_loose: true)
    :input(_) | :scaled(:input(_), _) => Bits(value, size, is_signed, is_loose: not is_signed)
    :slot(slot) if @word_size(slot.step) is some(width) => {
      held = min(min(width, size), slot.mask.count_ones())
      Bits(value, held, is_signed and held == size, is_loose: false)
    }
    else => Bits { ones: try constant_bits(value) }
  }
}

// The width of a reader's step, if its bits are traced.
fn Tracer.word_size(self, step: Size) -> Size? {
  :bits(width) = @state.field(step).width else return none
  if width <= 64 and not @state.reading.whole.has(step) { width } else { none }
}

fn constant_bits(value: Value) -> u64? {
  match value {
    :integer(number) | :derived(number) => u64.wrap(number)
    :literal(digits, none) => digits.to_u64()
    :bits(Bits { ones, runs: [], .. }) => ones
    else => none
  }
}

// The bits are only kept if the type doesn't tell them. `before` is the slot that they came from.
fn Tracer.value_with(edit self, bits: Bits, type: Type, before: Slot? = none) -> Value {
  if bits.runs is [run] and @bits_of(run.source, type) == bits { return run.source }
  if bits.is_packed and slot_in(:bits(bits)) is some(slot) {
    if before != slot and @state.uses.cuts.has(slot) { @state.uses.cut_twice.add(slot) }
    @state.uses.cuts[slot] = bits.is_stored and @state.uses.cuts.get(slot) != false
  }

  :bits(bits)
}

// Called with what a shift or a mask that can't be followed is applied to.
fn Tracer.note_tangle(edit self, value: Value) {
  if slot_in(value) is some(slot)
      and @word_size(slot.step) is not none
      and value is :slot(_) | :bits(Bits { is_stored: false, .. }) {
    @state.uses.tangled.add(slot.step)
  }
}

fn Tracer.operate_on_bits(
  self,
  operator: Operator,
  left: Value,
  right: Value,
  type: Type,
) -> Bits? {
  :integer(size, is_signed) = type.kind else return none
  if operator is :join and (slot_in(left) else slot_in(right)) is not none { return none }
  first = try @bits_of(left, type)
  moved = match operator {
    :shift_left => first.shifted_left(try Size.of(try @number(right)))
    :shift_right => first.shifted_right(try Size.of(try @number(right)), is_signed)
    else => try combined(operator, first, try @bits_of(right, type), size)
  }

  outcome = moved.fitted(size, is_signed)
  has_version = @origin_of(left) is :version or @origin_of(right) is :version
  if not outcome.is_traceable() { return none }
  Bits { ..outcome, is_derived: has_version and outcome.runs.is_empty() }
}

fn combined(operator: Operator, subject: Bits, mask: Bits, size: Size) -> Bits? {
  if operator is :join { return subject.joined(mask) }
  if not mask.runs.is_empty() {
    return if operator is :mask and subject.runs.is_empty() {
      combined(:mask, mask, subject, size)
    } else {
      none
    }
  }

  kept = if operator is :mask { mask.ones } else { ~mask.ones }
  is_gappy = [mask.ones, kept].all(each => has_gaps(each & bits.lowest(size)))
  if is_gappy and not subject.runs.is_empty() { none } else { subject.masked(kept) }
}

// Arithmetic only makes a field negative by subtracting in a signed type, or by a negative
// constant.
fn Tracer.scaled_by(
  edit self,
  operator: Operator,
  value: Value,
  constant: Value,
  type: Type,
) -> Value {
  is_negative = @number(constant) is some(number) and number < 0
  if slot_in(value) is some(slot) and (operator is :minus | :divided or is_negative) {
    @state.reading.lessened.add(slot)
  }

  outcome = scaled(value)
  (:scaled(:input(_), _), :integer(size, is_signed)) = (outcome, type.kind) else return outcome
  before = @bits_of(value, type) else return outcome
  may_fall = is_signed and (operator is :minus or is_negative)
  is_loose = before.runs.all(run => run.is_loose) and not may_fall
  @value_with(Bits(outcome, size, is_signed, is_loose), type)
}
