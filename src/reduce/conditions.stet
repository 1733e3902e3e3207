// Works out conditions, and what each of their outcomes would show.
part of reduce

type Condition {
  truth: Bool? = none,  // if it's the same in every run
  if_true: List<Fact> = [],
  if_false: List<Fact> = [],
  skips_work_if: Bool? = none,  // the outcome in which && or || may have skipped a read or a store
  flag: Value? = none,  // the boolean that it's the same as, if that may be one of the record's
}

fn Condition.negated(take self) -> Condition {
  Condition {
    truth: @truth.map(truth => not truth),
    if_true: @if_false,
    if_false: @if_true,
    skips_work_if: @skips_work_if.map(outcome => not outcome),
    flag: @flag.map(flag => inverted(flag)),
  }
}

fn Tracer.condition(edit self, position: Size) -> Condition {
  expression = @catalog.package.expressions[position]
  match expression.form {
    :invert(of) => @condition(of).negated()
    :binary(:either, left, right) => @either(left, right, false, expression.site)
    :binary(:both, left, right) => @either(left, right, true, expression.site).negated()
    else => @condition_of(@evaluate(position))
  }
}

fn Tracer.condition_of(edit self, take value: Value) -> Condition {
  if value is :test(_, _) and @is_independent(value) {
    return @condition_of(:independent(@origin_of(value)))
  }

  is_flag =
    value is :input(_) | :slot(_) | :flag(_, _) or memory.tested_slot(value) is some((_, :flag(_)))
  flag: Value? = if is_flag { value } else { none }
  if not is_flag { @note_use(value) }
  match take value {
    :boolean(truth) => Condition { truth }
    :test(if_true, if_false) => Condition { if_true, if_false, flag }
    :independent(origin) => Condition { if_true: [:assumed(origin)], if_false: [:assumed(origin)] }
    else => Condition { flag }
  }
}

// A flag is only used once something depends on it, which in `flag && version > 1` it may not.
fn Tracer.note_flag(edit self, condition: Condition) {
  if condition.flag is some(flag) { @note_use(flag) }
}

// Works out `left || right`, or with `negate`, `!left || !right`.
fn Tracer.either(edit self, left: Size, right: Size, negate: Bool, site: Site) -> Condition {
  first = @operand(left, negate)
  if first.truth == true { return first }

  if first.truth == false { return @operand(right, negate) }

  start = @mark()
  (known, checks) = (copy @state.known, copy @state.checks)
  calls = @state.frames.size
  second = @operand(right, negate) catch Panic(stop) {
    if @has_worked_since(start) { fail stop }

    // That only rejects the records that get so far, as a check would.
    @state.frames.truncate(calls)
    @unlearn(known, checks, start)
    @note_flag(first)
    _ = @follow_check(first, site)
    return Condition { truth: true }
  }

  if not @has_worked_since(start) { @unlearn(known, checks, start) }  // Else it can't be skipped.

  if first.skips_work_if == false or second.skips_work_if == false { @give_up(site, partly_run) }

  var whole = Condition { if_false: first.if_false + second.if_false }
  for origin in assumed_in(first.if_true) {
    if second.truth == false { whole.if_true.push(:assumed(origin)) }
    for other in assumed_in(second.if_true) {
      whole.if_true.push_unique(:assumed(origin.mixed(other)))
    }
  }

  if @has_worked_since(start) or first.skips_work_if == true or second.skips_work_if == true {
    whole.skips_work_if = true
  } else if second.truth is some(truth) {
    return if truth { second } else { Condition { ..whole, flag: first.flag } }
  }

  @note_flag(first)
  @note_flag(second)
  whole
}

fn assumed_in(facts: [Fact]) -> List<Origin> {
  facts.filter_map(fact => if fact is :assumed(origin) { origin } else { none })
}

const partly_run = "part of this condition is only run for some records"

fn Tracer.operand(edit self, position: Size, negate: Bool) -> Condition {
  condition = @condition(position)
  if negate { condition.negated() } else { condition }
}

// For a condition whose outcome is kept, and not branched on at once.
fn Tracer.condition_value(edit self, position: Size, site: Site) -> Value {
  condition = @condition(position)
  if condition.skips_work_if is not none { return @give_up_on_value(site, partly_run) }
  if condition.truth is some(truth) { return :boolean(truth) }
  if condition.flag is some(flag) { return flag }
  origins = assumed_in(condition.if_true + condition.if_false)
  if origins.is_empty() { return :unknown }
  :independent(origins.first_where(origin => origin is not :parameter) else :parameter)
}

fn inverted(take value: Value) -> Value {
  match take value {
    :boolean(truth) => :boolean(not truth)
    :test(if_true, if_false) => :test(if_false, if_true)
    :independent(origin) => :independent(origin)
    :input(path) => :flag(:input(path), true)
    :slot(at) => :flag(:slot(at), true)
    :flag(source, is_inverted) => :flag(source, not is_inverted)
    else => :unknown
  }
}

fn Tracer.test(
  edit self,
  operator: Operator,
  left: Value,
  right: Value,
  has_interface: Bool,
) -> Value {
  if @number(left) is some(a) and @number(right) is some(b) {
    return :boolean(compares(operator, a, b))
  }

  // A test of some bits only uses them if its outcome is used.
  if operator is :equal | :unequal
      and (@test_bits(left, right) else @test_bits(right, left)) is some(is_equal) {
    return if operator is :equal { is_equal } else { inverted(is_equal) }
  }

  @note_use(left)
  @note_use(right)
  if operator is not :equal | :unequal { return :unknown }
  is_equal = @test_equal(left, right)
    else @test_equal(right, left)
    else @are_equal(left, right, has_interface).map(truth => Value.boolean(truth))
    else return :unknown
  if operator is :equal { is_equal } else { inverted(is_equal) }
}

// Whether bits that were cut from a slot equal a constant, wherever they've been moved to.
fn Tracer.test_bits(self, subject: Value, other: Value) -> Value? {
  :bits(Bits { runs: [run], is_packed: true, .. }) = subject else return none
  slot = try slot_in(subject)
  constant = try constant_bits(other)
  wanted = constant & run.mask
  signs: u64 = if wanted.bit_width() == run.mask.bit_width() { run.signs } else { 0 }
  if constant != (wanted | signs) { return :boolean(false) }

  number = try Int.of(wanted >> run.low())
  if @number(:slot(slot)) is some(known) { return :boolean(known == number) }
  var if_false = List<Fact>()
  if run.mask.count_ones() == 1 { if_false.push(:equals(:slot(slot), :integer(1 - number))) }
  :test([:equals(:slot(slot), :integer(number))], if_false)
}

fn Tracer.test_equal(self, subject: Value, given: Value) -> Value? {
  other = plain(given)
  match other {
    :nil => match @resolved(subject) {
      :nil | :typed_nil => :boolean(true)
      :error(id) => :test([:passed(id)], [:failed(id)])
      else => if is_failure(@resolved(subject)) { :boolean(false) } else { none }
    }
    :boolean(truth)
      if subject is :boolean(_) | :input(_) | :slot(_) | :flag(_, _) | :test(_, _) => if truth {
        subject
      } else {
        inverted(subject)
      }
    :integer(_) | :derived(_) | :literal(_, _) | :version =>
      :test([:equals(try source_of(@contents(subject)), other)], [])
    else => none
  }
}

fn source_of(value: Value) -> Amount? {
  match plain(value) {
    :slot(at) => :slot(at)
    :input(path) => :input(path)
    else => none
  }
}

fn is_comparison(operator: Operator) -> Bool {
  operator is :equal | :unequal | :less | :at_most | :greater | :at_least
}

fn compares(operator: Operator, a: Int, b: Int) -> Bool {
  match operator {
    :equal => a == b
    :unequal => a != b
    :less => a < b
    :at_most => a <= b
    :greater => a > b
    :at_least => a >= b
    else => panic("it's only given comparisons")
  }
}
