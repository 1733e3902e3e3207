// Works out the sizes of the calls that pad to a boundary.
import ./layout { Boundary, Field, Step }
import ./offsets
import ./spread { Calls }

// The two layouts, with their padding sized and their words divided.
pub fn layouts(writer: Calls, reader: Calls) -> (List<Step>, List<Step>) {
  spread.layouts(padded(writer), padded(reader))
}

// A group's rounds may pad by different amounts, so this stops at the first group.
fn padded(calls: Calls) -> Calls {
  limit = calls.steps.find_where(step => step.shape is :repeat(_)) else calls.steps.size
  Calls { ..calls, steps: sized(calls.steps, limit) }
}

// Gives a size to each call before `limit` that pads to a boundary, if it has an offset.
fn sized(steps: [Step], limit: Size) -> List<Step> {
  var done = List<Step>(), starts: List<Size?> = [0]
  for at, step in steps {
    done.push(if at < limit { sized_at(step, starts[at]) } else { step })
    starts.push(offsets.offset_after(done, starts, at))
  }

  done
}

fn sized_at(step: Step, offset: Size?) -> Step {
  :field(field) = step.shape else return step
  (:up_to(boundary), some(here)) = (field.width, offset) else return step
  Step { ..step, shape: :field(Field { ..field, width: :bits(distance(here, boundary)) }) }
}

fn distance(offset: Size, boundary: Boundary) -> Size { offset.round_up(boundary) - offset }
