// Conditions and branches.
part of reduce

fn Tracer.run_branch(edit self, condition: Size, then: Size, otherwise: Size?, site: Site) -> Flow {
  :boolean(is_true) = @evaluate(condition) else {
    @give_up(site, "this branch depends on something other than the version")
    return :onward
  }

  if is_true { @run(then) } else { @run_optional(otherwise) }
}

fn Tracer.run_optional(edit self, statement: Size?) -> Flow {
  if statement is some(position) { @run(position) } else { :onward }
}

// For `left || right` if `stop_on` is true, and for `left && right` if it's false.
fn Tracer.short_circuit(edit self, left: Size, right: Size, stop_on: Bool, site: Site) -> Value {
  :boolean(truth) = @evaluate(left) else return @lost(site, "can't interpret this condition")
  if truth == stop_on { :boolean(truth) } else { @evaluate(right) }
}

fn inverted(value: Value) -> Value {
  if value is :boolean(truth) { :boolean(not truth) } else { :unknown }
}

fn Tracer.test(edit self, operator: Operator, left: Value, right: Value) -> Value {
  if @number(left) is some(a) and @number(right) is some(b) {
    return :boolean(compares(operator, a, b))
  }

  @note_use(left)
  @note_use(right)
  match operator {
    :equal => @test_equal(left, right)
    :unequal => inverted(@test_equal(left, right))
    else => :unknown
  }
}

fn Tracer.test_equal(self, left: Value, right: Value) -> Value {
  match (left, right) {
    (:nil, :nil) => :boolean(true)
    (:failure | :pointer(_), :nil) | (:nil, :failure | :pointer(_)) => :boolean(false)
    (:boolean(a), :boolean(b)) => :boolean(a == b)
    else => :unknown
  }
}

fn is_comparison(operator: Operator) -> Bool {
  operator is :equal | :unequal | :less | :at_most | :greater | :at_least
}

fn compares(operator: Operator, a: Int, b: Int) -> Bool {
  match operator {
    :equal => a == b
    :unequal => a != b
    :less => a < b
    :at_most => a <= b
    :greater => a > b
    :at_least => a >= b
    else => panic("it's only given comparisons")
  }
}
