// Comparisons. One that's independent of the record is worked out where it can be.
part of reduce

fn Tracer.compare(edit self, operator: Operator, left: Size, right: Size) -> Value {
  given = [@compared_with(left, right), @compared_with(right, left)]
  if given is [:untested(call), :nil] | [:nil, :untested(call)] {
    _ = @state.uses.untested.swap_remove(call)
  }

  operands = given.map(each => if_it_succeeds(each))
  has_interface = [left, right].any(each => @catalog.package.expressions[each].has_interface)
  outcome = @test(operator, operands[0], operands[1], has_interface)
  if outcome is :unknown
      and (@in_every_round(operator, operands[0], operands[1])
          else @by_signs(operator, operands[0], operands[1], @type_of(left)))
        is some(truth) {
    return :boolean(truth)
  }

  @or_independent(outcome, operands.map(each => @as_operand(each)))
}

// Go puts a value in an interface to compare it with one.
fn Tracer.compared_with(edit self, position: Size, other: Size) -> Value {
  value = @evaluate(position)
  if @type_of(other).kind is :error | :interface { typed(value, @type_of(other)) } else { value }
}

// Compares a counter with a number, if each round gives the same answer.
fn Tracer.in_every_round(self, operator: Operator, a: Value, b: Value) -> Bool? {
  same_for_all(operator, try @samples_of(a, b), try @samples_of(b, a))
}

// The first round, the last and the one nearest to the other number stand for them all.
fn Tracer.samples_of(self, value: Value, other: Value) -> List<Int>? {
  :round(:round(_, :fixed(rounds))) = value else return [try @number(value)]
  [0, (try @number(other)).clamp(0, rounds - 1), rounds - 1]
}

// Orders a value against zero, if each sign that it may have gives the same answer.
fn Tracer.by_signs(self, operator: Operator, a: Value, b: Value, type: Type) -> Bool? {
  if operator is :equal | :unequal or (@spelling(a) != "0" and @spelling(b) != "0") { return none }
  same_for_all(operator, @signs_of(a, type), @signs_of(b, type))
}

fn Tracer.signs_of(self, value: Value, type: Type) -> List<Int> {
  match @spelling(value) {
    some(text) => [if text == "0" { 0 } else if text.starts_with("-") { -1 } else { 1 }]
    none => if type.kind is :integer(_, false) { [0, 1] } else { [-1, 0, 1] }
  }
}

fn same_for_all(operator: Operator, left: [Int], right: [Int]) -> Bool? {
  outcomes = left.flat_map(a => right.map(b => compares(operator, a, b)))
  if outcomes.has(true) and outcomes.has(false) { none } else { outcomes.has(true) }
}

// Values have no types here. So if they may be in an interface, two that look alike may not be
// equal.
fn Tracer.are_equal(self, a: Value, b: Value, has_interface: Bool) -> Bool? {
  match (a, b) {
    (:zero | :nil, :zero | :nil) => true
    (:failure(first), :failure(second)) => is_same_error(first, second)
    (:zero | :nil | :typed_nil, _) if is_never_nil(b) => false
    (_, :zero | :nil | :typed_nil) if is_never_nil(a) => false
    else => {
      looks_alike = try @look_alike(a, b, has_interface)
      if looks_alike and has_interface { none } else { looks_alike }
    }
  }
}

fn is_never_nil(value: Value) -> Bool {
  value is :failure(_) | :pointer(_) | :slice(:pointer(_), some(:fixed(_)), _)
}

fn is_same_error(a: Identity, b: Identity) -> Bool? {
  match (a, b) {
    (:sentinel(_, _), :sentinel(_, _)) if a == b => true
    (:sentinel(_, true) | :new, :sentinel(_, _)) | (:sentinel(_, _), :sentinel(_, true) | :new) =>
      false
    else => none
  }
}

fn Tracer.look_alike(self, a: Value, b: Value, has_interface: Bool) -> Bool? {
  match (a, b) {
    (:parts(_, _), _) | (_, :parts(_, _)) => @are_parts_equal(a, b, has_interface)
    (:pointer(first), :pointer(second)) if a == b or first.cell != second.cell => a == b
    (:literal(_, _), :slice(_, _, _)) => @look_alike(b, a, has_interface)
    (:slice(_, some(:fixed(length)), _), :literal(text, size)) if is_zero(@contents(a)) =>
      size == length and text.count(`\x00`) == length
    else => (try @spelling(a)) == (try @spelling(b))
  }
}

fn Tracer.are_parts_equal(self, a: Value, b: Value, has_interface: Bool) -> Bool? {
  var is_sure = a is :zero | :parts(_, :zero) and b is :zero | :parts(_, :zero)
  for key in Set.of(keys_of(a) + keys_of(b)) {
    (first, second) = (memory.select(a, [key]), memory.select(b, [key]))
    outcome: Bool? = if key is :round(_, _) {
      none
    } else {
      @are_equal(first, second, has_interface)
    }

    if outcome == false { return false }
    if outcome is none { is_sure = false }
  }

  if is_sure { true } else { none }
}

fn keys_of(value: Value) -> List<Key> {
  if value is :parts(parts, _) { parts.keys() } else { [] }
}

// A constant's text, in which the zero value of any type is 0.
fn Tracer.spelling(self, value: Value) -> Text? {
  match value {
    :zero | :nil | :typed_nil | :boolean(false) | :literal(`""` | "(0 + 0i)", _) => "0"
    :boolean(true) => "true"
    :literal(text, _) => text
    else => "{try @number(value)}"
  }
}
