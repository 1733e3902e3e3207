// The errors that functions return, and whether they're passed on.
part of reduce

// The error that a function with a check returns. Its caller has to reject the record in turn, or
// the rest would be written or read after a part was cut short. `doubt` is shown if it's left open.
type Check { doubt: Text, site: Site, outcome: CheckOutcome = :open }
type CheckOutcome = open | passed | failed

const may_not_succeed = "can't tell whether this succeeds"

// An error that may or may not be nil could be there for every record, so no test of it is a check.
fn Tracer.error_returned(edit self, returned: Value, site: Site) -> Value {
  error = @resolved(returned)
  if error is :nil | :error(_) | :failure(_) { return error }
  if is_failure(error) { return :failure(:unknown) }
  if error is not :untested(_) and @state.has_given_up() { return error }

  // The caller would only get the error of the function's checks.
  if @frame().may_fail { @give_up(site, may_not_succeed) }
  may_be_independent
}

// Whether this value, as an error, can't be nil.
fn is_failure(value: Value) -> Bool {
  plain(value) is :failure(_)
    | :pointer(_)
    | :parts(_, _)
    | :literal(_, _)
    | :integer(_)
    | :derived(_)
}

// A function's error, as far as the branches that were taken have settled it.
fn Tracer.resolved(self, value: Value) -> Value {
  :error(id) = value else return value
  match @state.checks[id].outcome {
    :open => value
    :passed => :nil
    :failed => :failure(:checked)
  }
}

// What a function with a check in it returns, in place of the error that it returned in the trace.
// `first` is the first check that was opened during the call.
fn Tracer.open_check(edit self, returned: Value, first: Size, function: Str, site: Site) -> Value {
  // That already has to be passed on.
  if returned is :error(id) and id >= first { return returned }
  @state.checks.push(Check {
    doubt: "{function} may stop early, and its error isn't passed on",
    site,
  })

  if is_failure(returned) { :failure(:checked) } else { :error(@state.checks.size - 1) }
}

// Opens a check that nothing can pass. Unlike giving up, it lets the steps after it be compared.
fn Tracer.doubt_unless_rejected(edit self, site: Site, doubt: Str) {
  @state.checks.push(Check { doubt, site })
}

// The trace followed the records that pass, so it doesn't describe a run that goes on after a
// failure.
fn Tracer.demand_checked(edit self, first: Size) {
  for id in first..@state.checks.size {
    check = @state.checks[id]
    if check.outcome is not :passed {
      @give_up(check.site, check.doubt)
      @state.checks[id].outcome = :passed
    }
  }
}
