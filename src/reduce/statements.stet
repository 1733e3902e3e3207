// Runs functions and their statements.
part of reduce

// How a statement ends.
type Flow = onward | left | continued | returned(List<Value>)

// The ways out that an unknown step may have taken, where the trace carried on.
type Exits {
  may_break: Bool = false,   // out of the nearest loop or switch
  may_return: Bool = false,  // or jump to a label
  may_continue: Bool = false,
}

fn Exits.union(self, other: Exits) -> Exits {
  Exits {
    may_break: @may_break or other.may_break,
    may_return: @may_return or other.may_return,
    may_continue: @may_continue or other.may_continue,
  }
}

fn Tracer.run_function(
  edit self,
  function: Function,
  arguments: [Value],
  site: Site,
) -> List<Value> {
  body = function.body else {
    @give_up(site, "{function.name} has no body here, and isn't in the table")
    return unknowns(function.results.size)
  }

  is_top = @state.frames.is_empty()
  @state.frames.push(Frame {
    function: function.name,
    ends_in_error: ends_in_error(function),
    rejects_by_false: is_top and ends_in_bool(function),
    results: function.results,
  })

  for at, parameter in function.parameters {
    if @holds_version(parameter.name) { @note_version(arguments[at], site) }
    @declare(parameter, arguments[at])
  }

  for variable in function.results { @declare(variable, :zero) }

  first_check = @state.checks.size
  flow = @run(body)
  var results = if flow is :returned(values) { copy values } else { @results_from([]) }
  last = results.size - 1

  // The trace runs off the end after a branch that it gave up on, which isn't a refusal.
  if @frame().rejects_by_false and flow is not :returned(_) { results[last] = :boolean(true) }
  if @frame().ends_in_error {
    error = @error_returned(results[last], function.site)
    results[last] = if @frame().may_fail {
      @open_check(error, first_check, function.name, site)
    } else {
      error
    }
  }

  _ = @state.frames.pop()
  results
}

// What a return statement gives, with one value for each of the function's results.
fn Tracer.results_from(edit self, sources: [Size]) -> List<Value> {
  variables = @frame().results
  var values = if @frame().ends_in_error and sources is [.., last] and @is_ignored_import(last) {
    others = @evaluate_each(sources[..sources.size - 1])
    others + [@call_imported(last, is_error: true)]
  } else {
    @evaluate_all(sources)
  }

  if sources.is_empty() {
    values = variables.map(each => @state.memory.load(@address_of(each)))
  }

  if values.size != variables.size { return unknowns(variables.size) }
  List.filled_by(values.size, at => typed(values[at], variables[at].type))
}

// In a function that rejects by false, `return f, test` is a check on `test`.
fn Tracer.checked_results(edit self, sources: [Size], site: Site) -> List<Value> {
  last = @frame().results.size - 1
  if last < sources.size {
    others = @evaluate_each(sources[..last])
    return others + [@follow_check(@condition(sources[last]), site)]
  }

  values = @results_from(sources)
  values[..last] + [@follow_check(@condition_of(values[last]), site)]
}

fn ends_in_bool(function: Function) -> Bool {
  function.results.last() is some(last) and last.type.kind is :boolean
}

fn ends_in_error(function: Function) -> Bool {
  function.results.last() is some(last) and last.type.kind is :error
}

fn unknowns(count: Size) -> List<Value> { List.filled(count, Value.unknown) }

fn Tracer.declare(edit self, variable: Variable, take value: Value) {
  @note_variable(variable, value)
  address = @allocate(settle(value, variable.type))
  @frame().cells[variable.id] = address.cell
}

fn Tracer.address_of(self, variable: Variable) -> Address {
  Address {
    cell: @frame().cells.get(variable.id) else panic("a variable is declared before it's used"),
  }
}

// `rest` has the statements that come next, as far as the end of their block.
fn Tracer.run(edit self, position: Size, rest: [Size] = []) -> Flow {
  statement = @catalog.package.statements[position]
  match statement.action {
    :evaluate(expression) => for value in @evaluate_all([expression]) { @discard(value) }
    :declare(variable) => @declare(variable, :zero)
    :assign(targets, values) => @assign(targets, values, statement.site)
    :finish(values) if @frame().rejects_by_false =>
      return :returned(@checked_results(values, statement.site))
    :finish(values) => return :returned(@results_from(values))
    :block(statements) => for at, each in statements {
      flow = @run(each, if at + 1 < statements.size { statements[at + 1..] } else { rest })
      if flow is not :onward { return flow }
    }
    :branch(condition, then, otherwise) =>
      return @run_branch(condition, then, otherwise, rest, statement.site)
    :breakable(inner) => {
      outer = @frame().exits
      flow = @run(inner, rest)
      @frame().exits.may_break = outer.may_break
      if flow is not :left { return flow }
    }
    :leave => return :left
    :skip => return :continued
    :repeat(source) => {
      outer = @frame().exits
      flow = @run_loop(source, statement)
      @frame().exits.may_break = outer.may_break
      return flow
    }
    :unsupported(what) => @pass_over(statement, "can't interpret {what}")
  }

  :onward
}

fn Tracer.pass_over(edit self, statement: Statement, reason: Str) {
  @give_up(statement.site, reason)
  if statement.may_jump { @frame().exits.may_return = true }
  if statement.may_continue { @frame().exits.may_continue = true }
}

// As in Go, all the places and values are worked out before anything is stored.
fn Tracer.assign(edit self, targets: [Size?], sources: [Size], site: Site) {
  var places = List<Value?>()
  for target in targets {
    places.push(if target is some(expression) { @place(expression) } else { none })
  }

  var values = @evaluate_all(sources)
  if sources is [only] and @is_ignored_import(only) {
    values = List.filled(targets.size, values[0])
  } else if values.size != targets.size {
    if values is not [:unknown | :independent(:parameter)] {
      @give_up(site, "can't interpret this assignment")
    }

    values = unknowns(targets.size)
  }

  for at, value in values {
    if targets[at] is some(target)
        and @catalog.package.expressions[target].form is :variable(variable) {
      @note_variable(variable, value)
    }

    if places[at] is some(place) { @store(place, value, site) } else { @discard(value) }
  }
}

fn Tracer.store(edit self, place: Value, take value: Value, site: Site) {
  if place is :input(_) { return @give_up(site, "the writer changes its record") }
  :pointer(address) = place else return @give_up(site, "can't tell what this changes")
  if @state.stream == address.cell {
    return @give_up(site, "this changes the stream without a helper")
  }

  if @state.holders.places.has(place) { @note_version(value, site) }
  @note_overwrite(address, value)
  @state.stores.push(address)
  if not @state.memory.store(address, value) { @give_up(site, "can't tell what this changes") }
}
