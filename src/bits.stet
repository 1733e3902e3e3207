// Integers that are traced bit by bit, through shifts, masks and conversions. Each is kept as it
// would be if it were widened to 64 bits.
import ./memory { Value }

// The bits that come from one number.
pub data Run {
  source: Value,
  size: Size,              // the bits that the source has
  mask: u64,               // where those that are left are now
  shift: Int = 0,          // how far up they've moved
  signs: u64 = 0,          // the copies of the highest of them
  is_loose: Bool = false,  // it's taken to fit below whatever is next
  is_cut: Bool = false,    // a shift has pushed its highest bits out of a type
}

pub data Bits {
  ones: u64 = 0,
  runs: List<Run> = [],
  is_packed: Bool = false,   // it has been shifted, masked or combined, and not just converted
  is_lowered: Bool = false,  // it has been shifted right
  is_stored: Bool = false,   // it's cut from what a reader has put in a struct or an array
  is_derived: Bool = false,  // it has no runs, and is worked out from the version
}

pub fn lowest(count: Int) -> u64 {
  if count >= 64 { u64.max_value() } else { (u64(1) << count) - 1 }
}

pub fn has_gaps(mask: u64) -> Bool {
  mask != 0 and mask.count_ones() != mask.bit_width() - mask.trailing_zeros()
}

pub fn Run.taken(self) -> u64 { @mask | @signs }

pub fn Run.low(self) -> Size { @taken().trailing_zeros() }

pub fn Run.end(self) -> Size { @taken().bit_width() }

// How many of the source's lowest bits are gone.
pub fn Run.dropped(self) -> Int { @low() - @shift }

pub fn Bits.new(take source: Value, size: Size, is_signed: Bool, is_loose: Bool) -> Bits {
  Bits { runs: [Run { source, size, mask: lowest(size), is_loose }] }.fitted(size, is_signed)
}

// Whether each run is still some neighboring bits of its source.
pub fn Bits.is_traceable(self) -> Bool {
  @runs.all(run => run.mask != 0 and not has_gaps(run.taken()))
}

// Converts it to a type of this size.
pub fn Bits.fitted(take self, size: Size, is_signed: Bool) -> Bits {
  require size > 0

  for edit run in @runs {
    if run.shift > 0 and run.mask.bit_width() > size { run.is_cut = true }
  }

  var fitted = @keeping(lowest(size))
  sign: u64 = if is_signed { u64(1) << (size - 1) } else { 0 }
  if (fitted.ones & sign) != 0 { fitted.ones |= ~lowest(size) }
  for edit run in fitted.runs {
    if (run.taken() & sign) != 0 { run.signs |= ~lowest(size) }
  }

  fitted
}

fn Bits.keeping(take self, mask: u64) -> Bits {
  runs = @runs.map(run => Run { ..run, mask: run.mask & mask, signs: run.signs & mask })
  Bits { ..self, ones: @ones & mask, runs: runs.filter(run => run.taken() != 0) }
}

pub fn Bits.shifted_left(take self, count: Size) -> Bits {
  if count >= 64 { return Bits { is_packed: true } }
  runs = @runs.map(run => Run {
    ..run,
    mask: run.mask <<% count,
    signs: run.signs <<% count,
    shift: run.shift + count,
    is_cut: run.is_cut or run.mask.bit_width() + count > 64,
  })

  Bits {
    ..self,
    ones: @ones <<% count,
    runs: runs.filter(run => run.taken() != 0),
    is_packed: true,
  }
}

pub fn Bits.shifted_right(take self, count: Size, is_signed: Bool) -> Bits {
  if count >= 64 and not is_signed { return Bits { is_packed: true } }
  moved = min(count, 63)
  runs = @settled().runs.map(run => Run {
    ..run,
    mask: run.mask >> moved,
    signs: run.signs >> moved,
    shift: run.shift - moved,
  })

  Bits {
    ..self,
    ones: @ones >> moved,
    runs,
    is_packed: true,
    is_lowered: @is_lowered or not runs.is_empty(),
  }.fitted(64 - moved, is_signed)
}

// A mask over several parts only sets the size of the highest.
pub fn Bits.masked(self, mask: u64) -> Bits {
  kept = @settled().keeping(mask)
  runs = kept.runs.map(run => {
    is_bounded = kept.next_above(run) == 64 and (~mask >> run.low()) != 0
    Run { ..run, is_loose: run.is_loose and not is_bounded }
  })

  Bits { ..kept, runs, is_packed: true }
}

pub fn Bits.joined(self, other: Bits) -> Bits {
  Bits {
    ones: @ones | other.ones,
    runs: @runs + other.runs.filter(run => not @runs.has(run)),
    is_packed: true,
    is_lowered: @is_lowered or other.is_lowered,
  }
}

// Where the next part or fixed 1 is, or 64 if there's none.
fn Bits.next_above(self, run: Run) -> Int {
  var starts = @ones
  for other in @runs { starts |= u64(1) << other.low() }
  (starts & ~lowest(run.low() + 1)).trailing_zeros()
}

// Ends each loose run below whatever is next.
pub fn Bits.settled(self) -> Bits {
  runs = @runs.map(run => {
    mask = run.mask & lowest(@next_above(run))
    if run.is_loose and mask != run.mask { Run { ..run, mask, signs: 0 } } else { run }
  })

  Bits { ..self, runs }
}
