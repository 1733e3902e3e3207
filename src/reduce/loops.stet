// Loops. A short one with a fixed count is run round by round. Any other is run once, for a round
// that stands for all of them, and becomes a repeated group.
part of reduce

// Up to this many rounds, a loop matches the same fields written out by hand.
const max_written_out = 8

// What a loop runs over.
type Course { list: Value, rounds: Amount }

// The older places that a loop's body changes.
type Changes {
  items: List<Address> = [],                  // each round has its own, as with list[i]
  carried: List<Address> = [],                // one round's value is seen by the next
  independent: Map<Address, Origin> = Map(),  // the carried ones that the record has no part in
}

fn Changes.left_at(self, address: Address) -> Value {
  if @independent.get(address) is some(origin) { :independent(origin) } else { :earlier(address) }
}

type Round {
  frame: Size = 0,          // the call that has the loop
  has_field: Bool = false,  // one that no unknown step can skip
  is_fixed: Bool = false,   // every record has the same count of them
}

fn Tracer.note_field(edit self) {
  if @state.frames[@state.round.frame..].all(frame => frame.exits == Exits {}) {
    @state.round.has_field = true
  }
}

fn Tracer.run_loop(edit self, source: Loop, statement: Statement) -> Flow {
  site = statement.site
  start = @mark()
  course = @course_of(source) else {
    @pass_over(statement, "can't tell how many rounds this loop has")
    return :onward
  }

  if source.is_retested and @has_worked_since(start) { @give_up(site, loop_changes) }
  if @first_round_on_empty_record(source, course, site) is some(flow) { return flow }
  if @fixed(course.rounds) is some(rounds) and rounds <= max_written_out {
    for round in 0..rounds {
      match take @run_round(source, course, :integer(round), :item(round), site) {
        :onward | :continued => {}
        :left => break
        :returned(values) => return :returned(values)
      }
    }
  } else {
    @run_group(source, course, site)
  }

  :onward
}

const loop_changes = "this loop's counter or limit changes as it runs"

fn Tracer.course_of(edit self, source: Loop) -> Course? {
  match @type_of(source.over).kind {
    :integer(_, _) => Course { list: :unknown, rounds: try @amount_of(@evaluate(source.over)) }
    :array(length) => Course { list: @copied(@evaluate_list(source.over)), rounds: :fixed(length) }
    :slice | :byte_slice => {
      list = @evaluate(source.over)
      Course { list, rounds: try @unless_cut_short(try length_of(list)) }
    }
    else => none
  }
}

fn Tracer.run_round(
  edit self,
  source: Loop,
  course: Course,
  index: Value,
  key: Key,
  site: Site,
) -> Flow {
  if source.counter is some(counter) { @declare(counter, index) }
  if source.item is some(item) {
    @look_into(course.list)
    @declare(item, match take memory.inside(@array_behind(course.list, site), key) {
      :pointer(address) => @look_at(address)
      other => other
    })
  }

  outer = @frame().exits
  flow = @run(source.body)
  @frame().exits.may_continue = outer.may_continue
  if source.is_retested and flow is :onward | :continued and source.counter is some(counter) {
    is_unchanged = @state.memory.load(@address_of(counter)) == index
      and @amount_of(@evaluate(source.over)) == course.rounds
    if not is_unchanged {
      @give_up(site, loop_changes)
      @frame().exits.may_break = true
    }
  }

  flow
}

// The one round has to hold for every round, so it mustn't rely on what's only so in the first.
// It's run again, with whatever it changed made unknown, until it changes nothing more.
fn Tracer.run_group(edit self, source: Loop, course: Course, site: Site) {
  before = copy @state
  start = @mark()
  rounds = if @fixed(course.rounds) is some(number) { Amount.fixed(number) } else { course.rounds }
  key = Key.round(@state.depth, rounds)
  var changes = Changes {}, doubt: Step? = none
  loop {
    for address in changes.items {
      _ = @state.memory.store(address, @state.memory.load(address))
    }

    for address in changes.carried { _ = @state.memory.store(address, changes.left_at(address)) }
    _ = @emit(:repeat(@count_next_step(rounds)), site)
    @state.depth += 1
    @state.round = Round { frame: @state.frames.size - 1, is_fixed: rounds is :fixed(_) }
    outer = replace(edit @frame().exits, Exits {})
    flow = @run_round(source, course, :round(key), key, site)
    @state.depth -= 1
    ends_early = flow is :left | :returned(_)
    if ends_early { @give_up(site, "this loop ends early") }
    exits = replace(edit @frame().exits, outer)
    has_field = replace(edit @state.round, before.round).has_field
    if has_field { @note_field() }
    may_skip = not has_field and @unknown_since(start) is not none
    @state.steps[start.steps].may_end_early = ends_early or exits != Exits {} or may_skip
    @frame().exits = outer.union(exits).union(Exits { may_return: flow is :returned(_) })
    if not @add_changes(edit changes, before, start, key) { break }
    doubt = doubt else @unknown_since(start)
    @state = copy before
  }

  // What couldn't be followed in the first round stands, even if a later try didn't come to it.
  if doubt is some(step) and @unknown_since(start) is none { _ = @emit(step.shape, step.site) }

  if @state.stream is some(cell) and cell >= start.cells {
    @give_up(site, "each round has its own stream")
  }

  @demand_checked(start.checks)
  @close_group(start.steps, site)
  is_sure_to_run = rounds is :fixed(_) and @unknown_since(start) is none
  for address in changes.carried {
    // What every round ends with is still there after the last.
    if is_sure_to_run and is_plain_constant(@state.memory.load(address)) { continue }
    if is_sure_to_run and changes.independent.has(address) {
      @store_after_loop(address, changes.left_at(address))
      continue
    }

    variable: Size? = if address.keys.is_empty() { address.cell } else { none }
    @note_lost(before.memory.load(address), variable)
    @note_lost(@state.memory.load(address), variable)
    @finish_carried(address, before.memory.load(address), key, rounds)
  }

  if @side is :write { @add_constants(start.steps) }

  // What was checked inside wasn't checked at all if there were no rounds.
  @unlearn(before.known, before.checks, start)
  if @state.holders.source is some(version_source)
      and version_source != before.holders.source
      and is_per_round(version_source) {
    @give_up(site, "each round has its own version")
  }
}

fn Tracer.unknown_since(self, start: Mark) -> Step? {
  @state.steps[start.steps..].first_where(step => step.shape is :unknown(_))
}

fn is_plain_constant(value: Value) -> Bool {
  value is :boolean(_) | :integer(_) | :derived(_) | :version | :independent(_)
    or (value is :bits(bits) and bits.runs.all(run => run.source is :version))
}

fn is_per_round(source: Value) -> Bool {
  source is :slot(_) or (source is :input(path) and path.has('['))
}

// Returns whether there were any new ones.
fn Tracer.add_changes(self, edit changes: Changes, before: State, start: Mark, key: Key) -> Bool {
  known = (changes.items.size, changes.carried.size, changes.independent.size)
  changes.independent.retain(
    (address, _) => @origin_if_independent(@state.memory.load(address)) is not none
  )
  for address in @state.stores[start.stores..] {
    if address.cell >= start.cells { continue }
    if address.keys.find(key) is some(at) {
      changes.items.push_unique(Address { ..address, keys: address.keys[..at + 1] })
    } else if if_it_succeeds(@resolved(@state.memory.load(address)))
        != if_it_succeeds(@resolved(before.memory.load(address))) {
      changes.carried.push_unique(address)
    }
  }

  for address in changes.carried[known.1..] {
    ends = [before.memory.load(address), @state.memory.load(address), Value.round(key)]
    if @or_independent(:unknown, ends.map(each => @as_operand(each))) is :independent(origin) {
      changes.independent[address] = origin
    }
  }

  (changes.items.size, changes.carried.size, changes.independent.size) != known
}

// A loop that isn't known to touch the stream leaves no group, only what couldn't be interpreted.
fn Tracer.close_group(edit self, opening: Size, site: Site) {
  if @state.steps[opening..].any(step => step.shape is :field(_)) {
    _ = @emit(:end(opening), site)
  } else {
    _ = @state.steps.remove(opening)
    @state.reading.counted_by.retain((step, _) => step != opening)
  }
}

// After the loop, a list that began empty and got one item in each round is known. The rest aren't.
fn Tracer.finish_carried(edit self, address: Address, first: Value, key: Key, rounds: Amount) {
  var last = Value.unknown
  if @state.memory.load(address) is :appended(list, item) and list == address {
    if is_empty_or_zero(first) {
      last = @new_slice(:parts(Map.of_pairs([(key, item)]), :zero), rounds)
    }

    if first is :slice(:pointer(array), _, _) { @store_after_loop(array, :outgrown) }
  }

  @store_after_loop(address, last)
}

// The store is logged, since a loop or a branch around this one has to know of it.
fn Tracer.store_after_loop(edit self, address: Address, take value: Value) {
  @state.stores.push(address)
  _ = @state.memory.store(address, value)
}

fn is_empty_or_zero(list: Value) -> Bool { list is :zero or is_empty(list) }
