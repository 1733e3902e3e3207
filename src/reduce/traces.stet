// Which traces of a function are run, and which one wins. A trace may find out something too late
// to act on it, and the function is then traced again, knowing that from the start.
part of reduce

// A function that's to be traced, in one version.
type Subject { catalog: read Catalog, function: read Function, side: Side, version: Int }

// What a trace knows from the start.
type Premises {
  version_source: Value? = none,  // the input or the slot that's the version
  whole: Set<Size> = Set(),       // the steps whose bits aren't traced
  is_record_empty: Bool = false,  // see unread.stet
}

// `may_use_unread` also covers the traces that lost to this one.
type Trace { state: State, may_use_unread: Bool }

// The reasons to trace again, in the order that they're looked for.
type Retrace =
  // A field was checked or computed with before it turned out to be the version.
  | late_version
  // Some bits of a word were taken for a count or the version, and then got no row of their own.
  | whole_word
  // The reader looked at a part of its record that it hadn't filled in.
  | empty_record
  // The reader checks a field against a constant, opposite the writer's version. Its other checks
  // on that field are then checks on the version.
  | checked_version

// Whether the new trace replaces the earlier one.
fn Retrace.wins(self, again: State, earlier: State) -> Bool {
  match self {
    // After an unknown step the source is only a guess, which mustn't lead to agreement.
    :late_version => again.is_refusal() or not earlier.has_given_up()
    :whole_word => true

    // These two only show whether the version may be refused. No layout that matches rests on them.
    :empty_record => again.is_refusal() or (again.has_given_up() and not earlier.has_given_up())
    :checked_version => again.steps.any(
      step => step.shape is :refusal or (step.doubt() == may_refuse and not earlier.steps.has(step))
    )
  }
}

fn Retrace.winner(self, take again: Trace, take earlier: Trace) -> Trace {
  may_use_unread = again.may_use_unread or earlier.may_use_unread
  if @wins(again.state, earlier.state) {
    Trace { ..again, may_use_unread }
  } else {
    Trace { ..earlier, may_use_unread }
  }
}

// The trace that wins, as far as that can be told without the other side.
fn Subject.best_trace(self) -> State {
  trace = @settled_trace(Premises {})
  if not trace.may_use_unread { return trace.state }
  Retrace.empty_record.winner(@settled_trace(Premises { is_record_empty: true }), trace).state
}

// Traces until no more words turn out to be whole.
fn Subject.settled_trace(self, take premises: Premises) -> Trace {
  var trace = @trace(premises)
  if trace.state.reading.whole == premises.whole and trace.state.late_version() is some(source) {
    again = @trace(Premises { ..premises, version_source: source })
    trace = Retrace.late_version.winner(again, trace)
  }

  if trace.state.reading.whole == premises.whole { return trace }
  again = @settled_trace(Premises { ..premises, whole: trace.state.reading.whole })
  Retrace.whole_word.winner(again, trace)
}

// Traces a reader with this slot as the version. Returns none if `best` still wins.
fn Subject.trace_with_checked_version(self, best: State, slot: Slot) -> State? {
  var whole = copy best.reading.whole
  if not best.uses.cuts.any((cut, _) => cut.step == slot.step) { whole.add(slot.step) }
  again = @trace(Premises { version_source: :slot(slot), whole })
  if Retrace.checked_version.wins(again.state, best) { again.state } else { none }
}

fn Subject.trace(self, premises: Premises) -> Trace {
  var tracer = Tracer {
    catalog: @catalog,
    side: @side,
    version: @version,
    is_record_empty: premises.is_record_empty,
    state: State {
      holders: Holders { source: premises.version_source },
      reading: Reading { whole: premises.whole },
    },
  }

  tracer.run_top(@function)
  Trace { state: tracer.state, may_use_unread: tracer.may_use_unread }
}
