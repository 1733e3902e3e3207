// A branch on a boolean whose two sides only differ in that boolean's bit. It's how a writer turns
// a boolean into a number, and how a reader may turn it back.
part of reduce

// Goes on as if both sides had run. Returns none, and changes nothing, if they differ in more than
// the flag's bit.
fn Tracer.merge(
  edit self,
  flag: Value,
  take if_true: Arm,
  take if_false: Arm,
  rest: [Size],
  site: Site,
) -> Flow? {
  start = @mark()
  first = @caught_up(if_true, if_false.attempt, rest, site)
  second = @caught_up(if_false, first.attempt, rest, site)
  if not (first.is_simple(flag, start) and second.is_simple(flag, start)) { return none }

  var stores = List<(Address, Value)>()
  for address in first.state.stores[start.stores..] + second.state.stores[start.stores..] {
    if address.cell >= start.cells { continue }
    value = try chosen(flag, first.state.load(address), second.state.load(address))
    if memory.points_from(value, start.cells) { return none }
    stores.push((address, value))
  }

  flow = try merged_flow(flag, try first.attempt.flow, try second.attempt.flow)
  if returns_new_memory(flow, start.cells) { return none }
  if max(first.state.steps.size, second.state.steps.size) > start.steps
      and not @merge_write(flag, first.state, second.state) {
    return none
  }

  @go_on_from_both(first, second)
  for (address, value) in stores { @store(:pointer(address), value, site) }
  flow
}

// In `if b { return 1 }; return 0`, what follows the branch is its other side.
fn Tracer.caught_up(edit self, take arm: Arm, other: Attempt, rest: [Size], site: Site) -> Arm {
  if other.flow is not some(:returned(_) | :continued) { return arm }
  Arm { state, attempt } = take arm
  before = replace(edit @state, state)
  var last = attempt
  for statement in rest {
    if last.flow != :onward or @state.steps.size > before.steps.size + 1 { break }
    last = @attempt([], statement, site)
  }

  Arm { state: replace(edit @state, before), attempt: last }
}

fn Arm.is_simple(self, flag: Value, start: Mark) -> Bool {
  // A reader that only takes 0 or 255 doesn't have a boolean that's 1 when true.
  if memory.tested_slot(flag) is some((slot, _))
      and @state.known.get(:slot(slot)) is some(constant)
      and constant is not :integer(0 | 1) {
    return false
  }

  not @attempt.rejects
    and @state.steps.size <= start.steps + 1
    and @state.checks.size == start.checks
    and not (@state.stream is some(cell) and cell >= start.cells)
}

fn merged_flow(flag: Value, first: Flow, second: Flow) -> Flow? {
  (:returned(if_true), :returned(if_false)) = (first, second)
    else return if first == second { first } else { none }
  var values = List<Value>()
  for at, value in if_true { values.push(try chosen(flag, value, if_false[at])) }
  :returned(values)
}

// Makes one step of the two in `if b { w.U8(1) } else { w.U8(0) }`. Returns false if it can't.
fn Tracer.merge_write(edit self, flag: Value, first: State, second: State) -> Bool {
  step = @state.steps.size
  some(if_true) = first.writing.last_written else return false
  some(if_false) = second.writing.last_written else return false
  if if_true.step != step or if_false.step != step or if_true.value == if_false.value {
    return false
  }

  field = first.field(step)
  other = second.field(step)
  if field.width != other.width or field.order != other.order or if_true.type != if_false.type {
    return false
  }

  value = chosen(flag, if_true.value, if_false.value) else return false
  @state.stream = first.stream
  @write(@emit(:field(field), first.steps[step].site), value, if_true.type)
  @note_field()
  true
}

// The one value that's `if_true` when the flag is true, and otherwise `if_false`.
fn chosen(flag: Value, if_true: Value, if_false: Value) -> Value? {
  if if_true == if_false { return if_true }
  if (if_true, if_false) is (:failure(_), :failure(_)) { return :failure(:unknown) }
  if (if_true, if_false) is (:untested(_), :nil | :untested(_)) { return if_true }
  if (if_true, if_false) is (:nil, :untested(_)) { return if_false }
  if if_true == :boolean(true) and is_false(if_false) { return flag }
  opposite = inverted(flag)
  if is_false(if_true) and (if_false == :boolean(true) or inverted(if_false) == flag) {
    return opposite
  }

  if opposite is not :flag(:input(_), _) { return none }

  // A word that one side loses track of is `?` where it's written, and so keeps its size.
  if is_untraced_word(if_true, if_false) or is_untraced_word(if_false, if_true) {
    return may_be_independent
  }

  first = try bits_beside(if_true, if_false)
  second = try bits_beside(if_false, if_true)
  mask = first.ones ^ second.ones
  if mask.count_ones() != 1 { return none }

  source = if (first.ones & mask) != 0 { inverted(opposite) } else { opposite }
  bit = Run { source, size: 1, mask, shift: mask.trailing_zeros() }
  is_packed = first.is_packed or second.is_packed or (first.ones | second.ones) != 1
  merged = with_bit(first, bit, is_packed)
  if as_masked(merged) == as_masked(with_bit(second, bit, is_packed)) {
    :bits(merged)
  } else {
    none
  }
}

fn is_untraced_word(value: Value, other: Value) -> Bool {
  value is :unknown | :independent(_)
    and other is :unknown | :independent(_) | :integer(_) | :bits(_)
}

// The reader's record is taken to start out empty.
fn is_false(value: Value) -> Bool { value is :boolean(false) | :zero | :blank }

// Memory has no types, so a plain field's size comes from the side that set a bit beside it.
fn bits_beside(value: Value, other: Value) -> Bits? {
  if value is :bits(bits) { return bits }
  if value is :zero { return Bits {} }
  if constant_bits(value) is some(ones) { return Bits { ones } }
  :bits(Bits { runs: [run], .. }) = other else return none
  is_same = run.source == value and run.shift == 0 and run.mask == bits.lowest(run.size)
  if is_same { Bits { runs: [run] } } else { none }
}

fn with_bit(word: Bits, bit: Run, is_packed: Bool) -> Bits {
  Bits {
    ones: word.ones & ~bit.mask,
    runs: word.runs + [bit],
    is_packed,
    is_lowered: word.is_lowered,
  }.settled()
}

// A side that clears the bit also masks the part below it.
fn as_masked(word: Bits) -> Bits {
  Bits { ..word, runs: word.runs.map(run => Run { ..run, is_loose: false }) }
}
