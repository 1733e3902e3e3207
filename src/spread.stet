// Replaces the words in two layouts with their rows. Those depend on what's opposite, so this works
// out which bits of one layout are which of the other.
import ./compare
import ./layout { Field, Step }
import ./word { Part, Word }

// A layout with one step for each helper call. `words` says what's inside some of them.
pub data Calls { steps: List<Step> = [], words: Map<Size, Word> = Map() }

// `start` counts only fixed bits, and a group's once, so it goes on where offsets stop.
type Call { step: Step, start: i128, bits: Size, word: Word? }

pub fn layouts(writer: Calls, reader: Calls) -> (List<Step>, List<Step>) {
  var put = placed(writer), got = placed(reader)
  (written, expected) = divided(put, got)
  :differ(at) | :unclear(at) =
    compare.verdict(compare.for_reader(written, expected), expected) else return (written, expected)

  realign(edit put, edit got, written[..at].sum(step => i128(bits_of(step))))
  divided(put, got)
}

fn bits_of(step: Step) -> Size {
  if step.shape is :field(Field { width: :bits(bits), .. }) { bits } else { 0 }
}

fn placed(calls: Calls) -> List<Call> {
  var found = List<Call>(), start: i128 = 0
  for at, step in calls.steps {
    var word: Word? = copy calls.words.get(at)
    if word is none
        and step.shape is :field(Field { width: :bits(_), .. })
        and step.content() is some(:filler) {
      word = Word {}
    }

    found.push(Call { step: Step { ..step, origin: at }, start, bits: bits_of(step), word })
    start += bits_of(step)
  }

  found
}

fn Call.end(self) -> i128 { @start + @bits }

fn Call.is_little(self) -> Bool { @step.shape is :field(Field { order: :little, .. }) }

fn Call.is_packed(self) -> Bool { @word is some(word) and word.is_packed }

// The other side's calls that have any of this one's bits.
fn Call.among(self, others: [Call]) -> List<Size> {
  first = others.partition_point(other => other.end() <= @start)
  count = others[first..].partition_point(other => other.start < @end())
  List.filled_by(count, at => Size(first + at)).filter(at => others[at].bits > 0)
}

fn divided(writer: [Call], reader: [Call]) -> (List<Step>, List<Step>) {
  var put = opened(writer, reader)
  got = opened(reader, writer)
  for edit call in put {
    opposite = call.opposite(got)
    if edit call.word is some(word) { word.widen(opposite) }
  }

  (steps_of(put, got), steps_of(got, put))
}

// A word stays whole unless either side packs it, or it's one bit and the other side cuts it up.
fn opened(calls: [Call], others: [Call]) -> List<Call> {
  calls.map(call => {
    facing = call.among(others)
    is_open = call.is_packed()
      or facing.any(at => others[at].is_packed())
      or (facing.size > 1 and call.word is some(Word { parts: [Part { end: 1, .. }], .. }))
    if is_open { call } else { Call { ..call, word: none } }
  })
}

fn Call.rows(self, opposite: [Part] = []) -> List<Field> {
  :field(whole) = @step.shape else return []
  if whole.width is :bits(0) { return [] }
  if @word is some(word) { word.rows(whole, @bits, opposite) } else { [whole] }
}

// Each row, with where it starts and ends.
fn Call.placed_rows(self) -> List<(i128, i128, Field)> {
  @rows().map(row => {
    (low, size) = (row.low_bit else 0, if row.width is :bits(bits) { bits } else { 0 })
    start = if @is_little() { @start + low } else { @end() - low - size }
    (start, start + size, row)
  })
}

// The other side's rows, by the bits of this word that they cover.
fn Call.opposite(self, others: [Call]) -> List<Part> {
  var found = List<Part>()
  if @word is none { return found }
  for (start, end, row) in @among(others).flat_map(at => others[at].placed_rows()) {
    if end <= @start or start >= @end() { continue }
    (from, to) = (Int(max(start, @start) - @start), Int(min(end, @end()) - @start))
    low = if @is_little() { from } else { @bits - to }
    found.push(Part { low, end: low + to - from, meaning: row.meaning })
  }

  found
}

fn steps_of(calls: [Call], others: [Call]) -> List<Step> {
  var steps = List<Step>(), moved = List<Size>()
  for call in calls {
    moved.push(steps.size)
    match call.step.shape {
      :field(_) => for row in call.rows(call.opposite(others)) {
        steps.push(Step { ..call.step, shape: :field(row) })
      }
      :end(start) => if steps[moved[start]..].any(step => step.shape is :field(_)) {
        steps.push(Step { ..call.step, shape: :end(moved[start]) })
      } else {
        _ = steps.remove(moved[start])  // It only had padding of size 0, so it isn't a group.
      }
      :repeat(_) | :refusal | :unknown(_) => steps.push(call.step)
    }
  }

  steps
}

// Where one side has a field: in which call, and where its lowest bit is.
type Spot { call: Size, low: i128 }

fn spots(calls: [Call]) -> Map<Text, Spot> {
  var found = Map<Text, Spot>()
  for at, call in calls {
    for (start, end, row) in call.placed_rows() {
      :value(names, _) = row.meaning.content else continue
      spot = Spot { call: at, low: if call.is_little() { start } else { end } }
      for name in names { _ = found.get_or_insert(name, spot) }
    }
  }

  found
}

// A difference at `from` may have put the rest out of step. This leaves gaps so that later calls
// with the same fields are opposite each other again, unless they've traded places with others.
fn realign(edit put: [Call], edit got: [Call], from: i128) {
  expected = spots(got)
  pairs = spots(put).filter_map((name, spot) => (spot, copy try expected.get(name)))

  // The reader's earliest spot, among each pair and those after it.
  var earliest = pairs.map(pair => pair.1)
  for at in reverse 1..pairs.size {
    if (earliest[at].call, earliest[at].low) < (earliest[at - 1].call, earliest[at - 1].low) {
      earliest[at - 1] = earliest[at]
    }
  }

  var put_gaps = Map<Size, i128>(), got_gaps = Map<Size, i128>()
  var lead: i128 = 0, last_put = -1, last_got = -1
  for at, (left, right) in pairs {
    (written, read) = (put[left.call], got[right.call])
    is_first = left.call > last_put
      and right.call > last_got
      and if written.bits == read.bits {
        earliest[at].call == right.call
      } else {
        earliest[at] == right
      }

    last_put = left.call
    last_got = max(last_got, right.call)
    if not is_first or min(written.start, read.start) < from { continue }

    wanted = if written.bits == read.bits {
      read.start - written.start
    } else {
      right.low - left.low
    }

    if wanted > lead {
      put_gaps[left.call] = wanted - lead
    } else {
      got_gaps[right.call] = lead - wanted
    }

    lead = wanted
  }

  leave_gaps(edit put, put_gaps)
  leave_gaps(edit got, got_gaps)
}

fn leave_gaps(edit calls: [Call], gaps: Map<Size, i128>) {
  var total: i128 = 0
  for at, edit call in calls {
    total += gaps.get(at) else 0
    call.start += total
  }
}
