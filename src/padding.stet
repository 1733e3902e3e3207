// Works out the sizes of the calls that pad to a boundary.
import ./compare
import ./layout { Boundary, Field, Step }
import ./offsets
import ./rounds { Uneven }
import ./spread { Calls }

// One side's calls, with its padding sized by the first round of each group.
type Padded { calls: Calls, uneven: Uneven? }

fn Padded.new(given: Calls, limit: Size) -> Padded {
  var steps = sized(given.steps, limit)
  uneven = rounds.first_uneven(given.steps, steps)
  if uneven is some(found) {
    steps = sized(given.steps, min(limit, found.end))
    steps[found.end].is_uneven = true
  }

  Padded { calls: Calls { ..given, steps }, uneven }
}

// Takes the size away from the call that's uneven, and so from those after it.
fn Padded.without_uneven(self, given: Calls) -> Padded {
  if @uneven is some(found) { Padded(given, found.call) } else { self }
}

// The two layouts, with their padding sized and their words divided.
//
// A mistake late in a round can make the padding before it uneven on just one side. That padding
// keeps its first round's size, or it would be blamed in the mistake's place.
pub fn layouts(writer: Calls, reader: Calls) -> (List<Step>, List<Step>) {
  var put = Padded(writer, writer.steps.size), got = Padded(reader, reader.steps.size)
  var rows = spread.layouts(put.calls, got.calls)
  while put.uneven is not none or got.uneven is not none {
    (left, right) = first_unmatched(rows, writer, reader)
    do_first_rounds_match = is_end(writer, left) and is_end(reader, right)
    if not do_first_rounds_match or put.uneven?.end == left { put = put.without_uneven(writer) }
    if not do_first_rounds_match or got.uneven?.end == right { got = got.without_uneven(reader) }

    next = spread.layouts(put.calls, got.calls)
    (next_left, next_right) = first_unmatched(next, writer, reader)
    if not do_first_rounds_match and (next_left < left or next_right < right) { break }
    rows = next
  }

  rows
}

// The position of each side's call at the first difference, which may be past its last.
fn first_unmatched(rows: (List<Step>, List<Step>), writer: Calls, reader: Calls) -> (Size, Size) {
  (written, expected) = rows
  at = match compare.verdict(compare.for_reader(written, expected), expected) {
    :agree => written.size
    :differ(first) | :unclear(first) => first
  }

  (written.get(at)?.origin else writer.steps.size, expected.get(at)?.origin else reader.steps.size)
}

fn is_end(calls: Calls, at: Size) -> Bool { calls.steps.get(at)?.shape is some(:end(_)) }

// Gives a size to each call before `limit` that pads to a boundary, if it has an offset.
fn sized(steps: [Step], limit: Size) -> List<Step> {
  claim result.size == steps.size
  claim every at in 0..steps.size {
    result[at] == if at < limit { sized_at(steps[at], offsets.of(result)[at]) } else { steps[at] }
  }

  var done = List<Step>(), starts: List<Size?> = [0]
  for at, step in steps {
    invariant done.size == at and offsets.are_offsets(done, starts)
    invariant every before in 0..at {
      done[before]
        == if before < limit { sized_at(steps[before], starts[before]) } else { steps[before] }
    }

    done.push(if at < limit { sized_at(step, starts[at]) } else { step })
    starts.push(offsets.offset_after(done, starts, at))
  }

  proof offsets.there_are_no_others(done, starts, done.size)
  done
}

fn sized_at(step: Step, offset: Size?) -> Step {
  :field(field) = step.shape else return step
  (:up_to(boundary), some(here)) = (field.width, offset) else return step
  Step { ..step, shape: :field(Field { ..field, width: :bits(distance(here, boundary)) }) }
}

fn distance(offset: Size, boundary: Boundary) -> Size { offset.round_up(boundary) - offset }

// The rules below say what a user relies on, without using `distance`.

pub proof fn padding_ends_on_the_next_boundary(
  steps: [Step],
  limit: Size,
  at: Size,
  boundary: Boundary,
) {
  require at < min(limit, steps.size), steps[at].boundary() == boundary
  claim if offsets.of(sized(steps, limit))[at] is some(start) and start + boundary <= 1 << 56 {
    offsets.of(sized(steps, limit))[at + 1] is some(end)
      and end % boundary == 0
      and start <= end < start + boundary
  }
}

pub proof fn nothing_else_is_resized(steps: [Step], limit: Size, at: Size) {
  require at < steps.size
  claim if offsets.of(sized(steps, limit))[at] is none or steps[at].boundary() is none {
    sized(steps, limit)[at] == steps[at]
  }
}
