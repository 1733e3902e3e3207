// A word is a fixed-width number that one helper call handles. This divides one into rows.
import ./layout { Content, Field, Meaning, version_name }

// Bits count from the word's lowest, and `end` is the first that's above the part.
pub data Part {
  low: Size,
  end: Size,
  meaning: Meaning,
  is_cut: Bool = false,  // it has lost its highest bits, so the zeros above it don't stand for them
}

pub data Word {
  parts: List<Part> = [],
  fixed: u64? = none,          // the bits around a writer's parts. A reader doesn't use them.
  is_packed: Bool = false,     // if not, it's only divided opposite one that is
  may_use_more: Bool = false,  // the reader goes on to a step that isn't interpreted
}

fn Part.has(self, bit: Int) -> Bool { @low <= bit < @end }

// Gives each of a writer's parts the zeros just above it, as far as the reader's field reaches.
pub fn Word.widen(edit self, opposite: [Part]) {
  fixed = @fixed else return
  starts = @parts.map(part => part.low)
  for edit part in @parts {
    field = opposite.first_where(each => each.has(part.end - 1)) else continue
    if part.is_cut or not takes_in(field.meaning.content, part.meaning.content) { continue }
    while part.end < field.end and not starts.has(part.end) and ((fixed >> part.end) & 1) == 0 {
      part.end += 1
    }
  }
}

// A check for a constant isn't a field, but it may stand for the version.
fn takes_in(got: Content, put: Content) -> Bool {
  match got {
    :value([], _) => put is :value(names, _) and names.has(version_name)
    :value(_, _) | :overwritten => true
    :version(_) | :filler | :unknown(_) => false
  }
}

// The rows of a word of this many bits, in the stream's order. `whole` is the helper's call, and
// `opposite` is what the other side has in the same bits.
pub fn Word.rows(self, whole: Field, bits: Size, opposite: [Part]) -> List<Field> {
  claim result.sum(row => size_of(row)) == bits
  claim every bit in 0..bits { result.count(row => has_bit(row, bit)) == 1 }

  var rows = List<Field>(), low: Size = 0
  while low < bits {
    invariant every bit in 0..bits {
      rows.count(row => has_bit(row, bit)) == if bit < low { 1 } else { 0 }
    }

    part = @part_from(low, bits, opposite)
    row = Field { ..whole, width: :bits(part.end - low), meaning: part.meaning, low_bit: none }

    if part.end - low < bits {
      rows.push(Field {
        ..row,
        low_bit: low,
        order: if whole.order is :little { :little } else { :big },
      })
    } else {
      // An undivided constant keeps its sign.
      rows.push(if @parts.is_empty() { Field { ..row, meaning: whole.meaning } } else { row })
    }

    low = part.end
  }

  if whole.order is not :little { rows.reverse() }
  rows
}

spec fn size_of(row: Field) -> Int {
  if row.width is :bits(bits) { bits } else { 0 }
}

spec fn has_bit(row: Field, bit: Int) -> Bool { 0 <= bit - (row.low_bit else 0) < size_of(row) }

// The part that starts at `low`, or else the run of bits that neither side divides.
fn Word.part_from(self, low: Size, bits: Size, opposite: [Part]) -> Part {
  require low < bits
  claim low < result.end <= bits

  if @parts.first_where(part => part.has(low)) is some(part) {
    if part.end > bits { panic("a part is inside its word") }
    return part
  }

  var end = bits
  for edge in (@parts + opposite).flat_map(part => [part.low, part.end]) {
    if low < edge < end { end = edge }
  }

  content: Content = if @fixed is some(fixed) {
    :value([], layout.spelled((fixed <<% (64 - end)) >> (64 - end + low)))
  } else if @may_use_more
      and opposite.any(part => part.has(low) and part.meaning.content is :value([_, ..], _)) {
    :unknown("can't tell whether a later step uses these bits")
  } else {
    :filler
  }

  Part { low, end, meaning: Meaning { content } }
}
