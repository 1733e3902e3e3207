// Groups. A loop that isn't written out is run once, for a round that stands for all of them.
part of reduce

// A loop that's being traced as a group. `key` stands for each item that it visits.
type Group {
  source: read Loop,
  course: read Course,
  site: Site,
  rounds: Amount,
  key: Key,
  before: State,
  start: Mark,
}

// The older places that a loop's body changes.
type Changes {
  items: List<Address> = [],                  // each round has its own, as with list[i]
  carried: List<Address> = [],                // one round's value is seen by the next
  independent: Map<Address, Origin> = Map(),  // the carried ones that the record has no part in
}

fn Changes.left_at(self, address: Address) -> Value {
  if @independent.get(address) is some(origin) { :independent(origin) } else { :earlier(address) }
}

type Round {
  frame: Size = 0,          // the call that has the loop
  has_field: Bool = false,  // one that no unknown step can skip
  is_fixed: Bool = false,   // every record has the same count of them
}

fn Tracer.note_field(edit self) {
  if @state.frames[@state.round.frame..].all(frame => frame.exits == Exits {}) {
    @state.round.has_field = true
  }
}

fn Tracer.run_group(edit self, source: Loop, course: Course, site: Site) {
  rounds = if @fixed(course.rounds) is some(number) { Amount.fixed(number) } else { course.rounds }
  key = Key.round(@state.depth, rounds)
  group = Group { source, course, site, rounds, key, before: copy @state, start: @mark() }

  changes = @run_until_settled(group)
  @demand_one_stream(group)
  @demand_checked(group.start.checks)
  @close_group(group.start.steps, site)
  @settle_carried(group, changes)
  if @side is :write { @add_constants(group.start.steps) }

  // What was checked inside wasn't checked at all if there were no rounds.
  @unlearn(group.before.known, group.before.checks, group.start)
  @demand_one_version(group)
}

// The one round has to hold for every round, so it mustn't rely on what's only so in the first.
// It's run again, with whatever it changed made unknown, until it changes nothing more.
fn Tracer.run_until_settled(edit self, group: Group) -> Changes {
  var changes = Changes {}, doubt: Step? = none
  loop {
    @forget(changes)
    @run_group_round(group)
    if not @add_changes(edit changes, group) { break }
    doubt = doubt else @unknown_since(group.start)
    @state = copy group.before
  }

  // What couldn't be followed in the first round stands, even if a later try didn't come to it.
  if doubt is some(step) and @unknown_since(group.start) is none {
    _ = @emit(step.shape, step.site)
  }

  changes
}

// Makes memory what any round may find there.
fn Tracer.forget(edit self, changes: Changes) {
  for address in changes.items {
    _ = @state.memory.store(address, @state.memory.load(address))
  }

  for address in changes.carried { _ = @state.memory.store(address, changes.left_at(address)) }
}

// Opens the group, and runs its one round.
fn Tracer.run_group_round(edit self, group: Group) {
  _ = @emit(:repeat(@count_next_step(group.rounds)), group.site)
  @state.depth += 1
  @state.round = Round { frame: @state.frames.size - 1, is_fixed: group.rounds is :fixed(_) }
  outer = replace(edit @frame().exits, Exits {})

  flow = @run_round(group.source, group.course, :round(group.key), group.key, group.site)

  @state.depth -= 1
  round = replace(edit @state.round, group.before.round)
  exits = replace(edit @frame().exits, outer)
  @note_early_end(group, flow, exits, round.has_field)
}

// Works out whether the group may have fewer rounds than its count. `exits` and `has_field` are
// those of its round.
fn Tracer.note_early_end(edit self, group: Group, flow: Flow, exits: Exits, has_field: Bool) {
  ends_early = flow is :left | :returned(_)
  if ends_early { @give_up(group.site, "this loop ends early") }
  if has_field { @note_field() }
  may_skip = not has_field and @unknown_since(group.start) is not none
  @state.steps[group.start.steps].may_end_early = ends_early or exits != Exits {} or may_skip
  @frame().exits = @frame().exits.union(exits).union(Exits { may_return: flow is :returned(_) })
}

// Returns whether there were any new ones.
fn Tracer.add_changes(self, edit changes: Changes, group: Group) -> Bool {
  known = (changes.items.size, changes.carried.size, changes.independent.size)
  changes.independent.retain(
    (address, _) => @origin_if_independent(@state.memory.load(address)) is not none
  )
  for address in @state.stores[group.start.stores..] {
    if address.cell >= group.start.cells { continue }
    if address.keys.find(group.key) is some(at) {
      changes.items.push_unique(Address { ..address, keys: address.keys[..at + 1] })
    } else if if_it_succeeds(@resolved(@state.memory.load(address)))
        != if_it_succeeds(@resolved(group.before.memory.load(address))) {
      changes.carried.push_unique(address)
    }
  }

  for address in changes.carried[known.1..] {
    ends = [group.before.memory.load(address), @state.memory.load(address), Value.round(group.key)]
    if @or_independent(:unknown, ends.map(each => @as_operand(each))) is :independent(origin) {
      changes.independent[address] = origin
    }
  }

  (changes.items.size, changes.carried.size, changes.independent.size) != known
}

fn Tracer.demand_one_stream(edit self, group: Group) {
  if @state.stream is some(cell) and cell >= group.start.cells {
    @give_up(group.site, "each round has its own stream")
  }
}

fn Tracer.demand_one_version(edit self, group: Group) {
  if @state.holders.source is some(source)
      and source != group.before.holders.source
      and is_per_round(source) {
    @give_up(group.site, "each round has its own version")
  }
}

fn is_per_round(source: Value) -> Bool {
  source is :slot(_) or (source is :input(path) and path.has('['))
}

// A loop that isn't known to touch the stream leaves no group, only what couldn't be interpreted.
fn Tracer.close_group(edit self, opening: Size, site: Site) {
  if @state.steps[opening..].any(step => step.shape is :field(_)) {
    _ = @emit(:end(opening), site)
  } else {
    _ = @state.steps.remove(opening)
    @state.reading.counted_by.retain((step, _) => step != opening)
  }
}

// Leaves in each carried place what's there after the last round.
fn Tracer.settle_carried(edit self, group: Group, changes: Changes) {
  is_sure_to_run = group.rounds is :fixed(_) and @unknown_since(group.start) is none
  for address in changes.carried {
    // What every round ends with is still there after the last.
    if is_sure_to_run and is_plain_constant(@state.memory.load(address)) { continue }
    if is_sure_to_run and changes.independent.has(address) {
      @store_after_loop(address, changes.left_at(address))
      continue
    }

    first = group.before.memory.load(address)
    variable: Size? = if address.keys.is_empty() { address.cell } else { none }
    @note_lost(first, variable)
    @note_lost(@state.memory.load(address), variable)
    @finish_carried(address, first, group.key, group.rounds)
  }
}

fn is_plain_constant(value: Value) -> Bool {
  value is :boolean(_) | :integer(_) | :derived(_) | :version | :independent(_)
    or (value is :bits(bits) and bits.runs.all(run => run.source is :version))
}

// After the loop, a list that began empty and got one item in each round is known. The rest aren't.
fn Tracer.finish_carried(edit self, address: Address, first: Value, key: Key, rounds: Amount) {
  var last = Value.unknown
  if @state.memory.load(address) is :appended(list, item) and list == address {
    if is_empty_or_zero(first) {
      last = @new_slice(:parts(Map.of_pairs([(key, item)]), :zero), rounds)
    }

    if first is :slice(:pointer(array), _, _) { @store_after_loop(array, :outgrown) }
  }

  @store_after_loop(address, last)
}

// The store is logged, since a loop or a branch around this one has to know of it.
fn Tracer.store_after_loop(edit self, address: Address, take value: Value) {
  @state.stores.push(address)
  _ = @state.memory.store(address, value)
}

fn is_empty_or_zero(list: Value) -> Bool { list is :zero or is_empty(list) }
