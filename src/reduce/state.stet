// All that a trace has found so far.
//
// Each side of a branch is tried on a copy. Where the trace goes on from both, only `uses` is taken
// from both as it is.
part of reduce

type State {
  steps: List<Step> = [],
  words: Map<Size, Word> = Map(),         // what's inside the steps that may be divided
  helper_casts: Map<Size, Cast> = Map(),  // for a step whose helper handles a float's bits

  memory: Memory = Memory.new(),
  stores: List<Address> = [],  // in the order that they were made
  stream: Size? = none,        // the cell that the helpers have to be given

  frames: List<Frame> = [],
  depth: Size = 0,          // how many groups are open
  round: Round = Round {},  // of the innermost

  checks: List<Check> = [],
  known: Map<Amount, Value> = Map(),  // the constants that checks have held numbers to

  holders: Holders = Holders {},
  writing: Writing = Writing {},
  reading: Reading = Reading {},
  uses: Uses = Uses(),
}

fn State.calls(self) -> Calls { Calls { steps: @steps, words: @words } }

fn State.is_refusal(self) -> Bool { @steps is [Step { shape: :refusal, .. }] }

fn State.has_given_up(self) -> Bool { @steps.any(step => step.shape is :unknown(_)) }

// One call that's under way.
type Frame {
  function: Text,
  ends_in_error: Bool,
  rejects_by_false: Bool,  // it's a pair's own function, and its last result is a bool
  results: List<Variable>,
  may_fail: Bool = false,  // it has passed a check that returns an error
  exits: Exits = Exits {},
  cells: Map<Int, Size> = Map(),
}

// Where the version is.
type Holders {
  places: List<Value> = [],  // pointers to the holders that have been seen
  source: Value? = none,     // the input or the slot that's the version
  fields: List<Text> = [],   // where the record has it, once the trace has ended
}

// What only a writer's trace finds.
type Writing {
  // the inputs that are in the stream as they are, and their bits
  written: Map<Text, Size> = Map(),
  last_written: Written? = none,
  cut_to: Map<Text, Size> = Map(),  // the fewest bits that an input was narrowed to
  shifted: List<Run> = [],          // the fields that were written without their lowest bits
}

// What only a reader's trace finds.
type Reading {
  counted_by: Map<Size, Slot> = Map(),  // for a step, the slot that has its count
  narrowed: Set<Slot> = Set(),  // slots that a conversion may have cut short, which can't be counts
  lessened: Set<Slot> = Set(),  // slots that a smaller number may have been worked out from
  whole: Set<Size> = Set(),  // steps that turned out to be one row, so their bits aren't traced
  in_variables: Set<Size> = Set(),  // steps whose number has been in an integer variable
  overwritten: List<Stored> = [],
  altered: List<Place> = [],  // the places that may not get what was written
}

// What still counts if just one side of a branch did it: each use of a reader's slots, and each
// error that's left untested.
type Uses {
  used: Map<Size, u64>,  // each step's bits that were computed with, and not just skipped
  // the slots that shifts and masks gave, and whether only from what was already stored
  cuts: Map<Slot, Bool>,
  cut_twice: Set<Slot>,
  tangled: Set<Size>,  // steps with a shift or a mask that couldn't be followed
  lost: Set<Lost>,
  recalled: Set<Size>,  // cells that were loaded while the trace didn't know their values
  looked_at: Set<Stored>,
  untested: Set<Size>,  // the ignored calls whose errors haven't been compared with nil
}

// The fields have no defaults, so that a new one doesn't compile until `union` has it too.
fn Uses.new() -> Uses {
  Uses {
    used: Map(),
    cuts: Map(),
    cut_twice: Set(),
    tangled: Set(),
    lost: Set(),
    recalled: Set(),
    looked_at: Set(),
    untested: Set(),
  }
}

fn Uses.union(self, other: Uses) -> Uses {
  var used = copy @used, cuts = copy @cuts
  for step, mask in other.used { used.get_or_insert(step, 0) |= mask }
  for slot, is_stored in other.cuts { _ = cuts.get_or_insert(slot, is_stored) }

  Uses {
    used,
    cuts,
    cut_twice: @cut_twice.union(other.cut_twice),
    tangled: @tangled.union(other.tangled),
    lost: @lost.union(other.lost),
    recalled: @recalled.union(other.recalled),
    looked_at: @looked_at.union(other.looked_at),
    untested: @untested.union(other.untested),
  }
}
