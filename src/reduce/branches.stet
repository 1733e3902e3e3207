// Branches. One that depends on the record is understood if it's a check, which either rejects the
// record or carries on. The layout is then that of the records that pass. The only other kind is in
// flags.stet.
part of reduce

// A panic in the traced code.
type Panic { site: Site }

// A branch whose condition isn't the same in every run. `rest` has the statements that come next.
type Branch {
  test: Size,
  condition: read Condition,
  then: Size,
  otherwise: Size?,
  rest: [Size],
  site: Site,
}

// Where one side of a branch leads. `flow` is none if it panics.
type Attempt {
  flow: Flow?,
  rejects: Bool,
  has_worked: Bool,
  has_field: Bool,  // for every record that it doesn't reject
  may_fail: Bool,   // some records leave the function with an error, here or before
  exits: Exits,     // how the records that aren't rejected may leave it
}

// One side of a branch, after it has been tried.
type Arm { state: State, attempt: Attempt }

// A branch that was given up on. `carries_on` is whether its first side does, and `has_field` is
// whether both sides have one.
type Undecided { carries_on: Bool, has_field: Bool, exits: Exits }

// How the trace goes on from a branch.
type Resolution =
  | second_side  // the first side rejects the record, and the second is still to be run
  | done(Flow)
  | undecided(Undecided)

fn Tracer.run_branch(
  edit self,
  test: Size,
  then: Size,
  otherwise: Size?,
  rest: [Size],
  site: Site,
) -> Flow {
  condition = @condition(test)
  if condition.truth is some(truth) {
    return if truth { @run(then, rest) } else { @run_optional(otherwise, rest) }
  }

  @note_flag(condition)
  if @undecided.get(test) is some(undecided) { return @give_up_on_branch(undecided, then, site) }

  match take @resolve(Branch { test, condition, then, otherwise, rest, site }) {
    :second_side => @run_optional(otherwise, rest)
    :done(flow) => flow
    :undecided(undecided) => {
      @undecided[test] = undecided
      @give_up_on_branch(undecided, then, site)
    }
  }
}

// Tries the branch's sides, and leaves the state that the trace goes on from.
fn Tracer.resolve(edit self, branch: Branch) -> Resolution {
  first = @try_side(branch, true)
  if first.attempt.rejects and branch.condition.skips_work_if != false {
    @note_rejection(first.attempt)
    @learn(branch.condition.if_false, branch.site)
    return :second_side
  }

  second = @try_side(branch, false)
  if second.attempt.rejects
      and branch.condition.skips_work_if != true
      and first.attempt.flow is some(flow) {
    @state = take first.state
    @note_rejection(second.attempt)
    return :done(flow)
  }

  if @pass_over_branch(branch.condition, first, second) is some(flow) { return :done(flow) }

  undecided = Undecided {
    carries_on: first.attempt.flow == :onward,
    has_field: first.attempt.has_field and second.attempt.has_field,
    exits: first.attempt.exits.union(second.attempt.exits),
  }

  if branch.condition.flag is some(flag)
      and @merge(flag, first, second, branch.rest, branch.site) is some(flow) {
    return :done(flow)
  }

  :undecided(undecided)
}

// Runs the side that's taken when the condition has this outcome, and then puts the state back.
fn Tracer.try_side(edit self, branch: Branch, outcome: Bool) -> Arm {
  before = copy @state
  attempt = if outcome {
    @note_false_variable(branch.test, branch.site)
    @attempt(branch.condition.if_true, branch.then, branch.site)
  } else {
    @attempt(branch.condition.if_false, branch.otherwise, branch.site)
  }

  Arm { state: replace(edit @state, before), attempt }
}

// Goes on past a branch whose sides end alike, and do nothing that the rest depends on. Returns
// none, and changes nothing, for any other.
fn Tracer.pass_over_branch(edit self, condition: Condition, first: Arm, second: Arm) -> Flow? {
  flow = try first.attempt.flow
  if second.attempt.flow != flow
      or returns_new_memory(flow, @state.memory.size())
      or first.attempt.has_worked
      or second.attempt.has_worked
      or condition.skips_work_if is not none {
    return none
  }

  @go_on_from_both(first, second)

  // What's returned may refer to the checks that were made on the way, which have all passed.
  @state.checks.extend(first.state.checks[@state.checks.size..])
  flow
}

// Keeps what still counts if just one side did it.
fn Tracer.go_on_from_both(edit self, first: Arm, second: Arm) {
  @frame().may_fail = first.attempt.may_fail or second.attempt.may_fail
  @state.uses = first.state.uses.union(second.state.uses)
}

// In `if !ok { return ok }`, the result is false, whatever `ok` was worked out from.
fn Tracer.note_false_variable(edit self, test: Size, site: Site) {
  if @frame().rejects_by_false
      and @catalog.package.expressions[test].form is :invert(of)
      and @catalog.package.expressions[of].form is :variable(variable) {
    @store(:pointer(@address_of(variable)), :boolean(false), site)
  }
}

// Goes on with the records that meet the condition. Returns false if there are none.
fn Tracer.follow_check(edit self, condition: Condition, site: Site) -> Value {
  if condition.truth == false { return :boolean(false) }
  if condition.skips_work_if == true { @give_up(site, partly_run) }
  @learn(condition.if_true, site)
  :boolean(true)
}

// Both sides allocate from the same cell on, so equal pointers there needn't hold equal values.
fn returns_new_memory(flow: Flow, first_cell: Size) -> Bool {
  flow is :returned(values) and values.any(value => memory.points_from(value, first_cell))
}

// The first side is still shown, since it usually has the optional fields.
fn Tracer.give_up_on_branch(edit self, undecided: Undecided, then: Size, site: Site) -> Flow {
  @give_up(site, "this branch depends on something other than the version")
  if undecided.has_field { @note_field() }
  @frame().exits = @frame().exits.union(undecided.exits)
  round = @state.round
  flow = if undecided.carries_on { @run(then) } else { Flow.onward }
  @state.round = round
  flow
}

fn Tracer.run_optional(edit self, statement: Size?, rest: [Size] = []) -> Flow {
  if statement is some(position) { @run(position, rest) } else { :onward }
}

fn Tracer.attempt(edit self, facts: [Fact], statement: Size?, site: Site) -> Attempt {
  @learn(facts, site)
  start = @mark()
  frame = @state.frames.size - 1  // A panic leaves the frames above it in place.
  var flow: Flow? = none
  { flow = @run_optional(statement) } catch Panic(_) {}

  is_understood = @unknown_since(start) is none
  fails_here = match flow {
    none => true
    some(:returned(values)) if @frame().rejects_by_false => values.last() == :boolean(false)
    some(:returned(values)) =>
      @frame().ends_in_error and is_failure(@resolved(values[values.size - 1]))
    some(_) => false
  }

  has_field = fails_here
    or @state.steps[start.steps..].first_where(step => step.boundary() is none)?.shape
      is some(:field(_))
  own = Exits {
    may_break: flow == :left,
    may_return: flow is some(:returned(_)) and not fails_here,
    may_continue: flow == :continued and not has_field,
  }

  Attempt {
    flow,
    rejects: is_understood and fails_here,
    has_worked: @has_worked_since(start),
    has_field,
    may_fail: @state.frames[frame].may_fail,
    exits: own.union(@state.frames[frame].exits),
  }
}

fn Tracer.note_rejection(edit self, rejected: Attempt) {
  if rejected.flow is not none or rejected.may_fail { @frame().may_fail = true }
}

fn Tracer.learn(edit self, facts: [Fact], site: Site) {
  for fact in facts {
    match fact {
      :passed(id) => @state.checks[id].outcome = :passed
      :failed(id) => @state.checks[id].outcome = :failed
      :assumed(:parameter) => {}  // Without the version, it may describe this one record.
      :assumed(:elsewhere | :counter | :version) => @give_up(site, may_refuse)
      :equals(:slot(at), :version) => _ = @take_as_version(:slot(at), site)
      :equals(source, constant) => {
        if @state.known.get(source) is some(earlier) and not @is_same_constant(earlier, constant) {
          @give_up(site, contradiction)
        }

        @state.known[source] = constant
      }
    }
  }
}

const may_refuse = "can't tell whether this check refuses the version"
const contradiction = "the checks expect two different values"

fn Tracer.is_same_constant(self, a: Value, b: Value) -> Bool {
  a == b or (@number(a) is some(number) and @number(b) == number)
}

// Forgets what checks have shown since `start`, in code that not every record runs. What they
// showed about the fields that were read there still holds.
fn Tracer.unlearn(edit self, known: Map<Amount, Value>, checks: [Check], start: Mark) {
  @state.known.retain(
    (number, _) => known.has(number) or (number is :slot(slot) and slot.step >= start.steps)
  )
  for id, check in checks { @state.checks[id].outcome = check.outcome }
}

// How far the trace had got at some point.
type Mark { steps: Size, cells: Size, stores: Size, checks: Size }

fn Tracer.mark(self) -> Mark {
  Mark {
    steps: @state.steps.size,
    cells: @state.memory.size(),
    stores: @state.stores.size,
    checks: @state.checks.size,
  }
}

// Whether anything was done since then that the rest of the trace depends on.
fn Tracer.has_worked_since(self, start: Mark) -> Bool {
  @state.steps.size > start.steps
    or @state.stores[start.stores..].any(address => address.cell < start.cells)
    or @state.checks[start.checks..].any(check => check.outcome is not :passed)
}

fn Tracer.unknown_since(self, start: Mark) -> Step? {
  @state.steps[start.steps..].first_where(step => step.shape is :unknown(_))
}
