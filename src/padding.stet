// Works out the sizes of the calls that pad to a boundary.
import ./layout { Boundary, Field, Step }
import ./offsets
import ./rounds
import ./spread { Calls }

// The two layouts, with their padding sized and their words divided.
pub fn layouts(writer: Calls, reader: Calls) -> (List<Step>, List<Step>) {
  spread.layouts(padded(writer), padded(reader))
}

// A call whose size may differ from round to round gets none, and so nor do those after it.
fn padded(calls: Calls) -> Calls {
  var steps = sized(calls.steps, calls.steps.size)
  while rounds.first_uneven(calls.steps, steps) is some(uneven) {
    steps = sized(calls.steps, uneven.call)
  }

  Calls { ..calls, steps }
}

// Gives a size to each call before `limit` that pads to a boundary, if it has an offset.
fn sized(steps: [Step], limit: Size) -> List<Step> {
  var done = List<Step>(), starts: List<Size?> = [0]
  for at, step in steps {
    done.push(if at < limit { sized_at(step, starts[at]) } else { step })
    starts.push(offsets.offset_after(done, starts, at))
  }

  done
}

fn sized_at(step: Step, offset: Size?) -> Step {
  :field(field) = step.shape else return step
  (:up_to(boundary), some(here)) = (field.width, offset) else return step
  Step { ..step, shape: :field(Field { ..field, width: :bits(distance(here, boundary)) }) }
}

fn distance(offset: Size, boundary: Boundary) -> Size { offset.round_up(boundary) - offset }
