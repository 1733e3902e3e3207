// Padding in a group is sized by the first round's offsets. This finds out whether that size holds
// in the later rounds, which it does if they all start equally far from the boundary.
import ./layout { Boundary, Step }

// The positions of a call that may pad by another amount in a later round, and of its group's end.
pub data Uneven { call: Size, end: Size }

// `sized` is the same layout as `steps`, once its padding has sizes.
pub fn first_uneven(steps: [Step], sized: [Step]) -> Uneven? {
  var by_boundary = Map<Boundary, List<Size>>()
  for at, step in steps {
    if step.boundary() is some(boundary) and sized[at].boundary() is none {
      by_boundary.get_or_insert(boundary, []).push(at)
    }
  }

  by_boundary
    .filter_map((boundary, calls) => uneven_among(calls, boundary, sized))
    .min_by(each => (each.end, each.call))
}

fn uneven_among(calls: [Size], boundary: Boundary, steps: [Step]) -> Uneven? {
  // How far past the boundary each step starts, in the first round of the groups around it.
  var phases: List<Int?> = [0]
  for at, step in steps {
    // The first difference is here at the latest, so it's before any later round.
    if step.shape is :unknown(_) { return none }
    if step.shape is :end(start)
        and phases[at] != phases[start]
        and calls.first_where(call => start < call < at) is some(call) {
      return Uneven { call, end: at }
    }

    phases.push(phase_after(steps, phases, at, boundary))
  }

  none
}

// Unlike an offset, this may be known after a variable-length part.
fn phase_after(steps: [Step], phases: [Int?], at: Size, boundary: Boundary) -> Int? {
  here = phases[at]
  match steps[at].shape {
    :field(field) => match field.width {
      :bits(bits) => ((try here) + bits) % boundary
      :bytes(_) => if 8 % boundary == 0 { here } else { none }
      :up_to(other) => if other % boundary == 0 { 0 } else { none }
      :delimited(_) => none
    }
    :repeat(_) => here
    :end(start) => {
      if here == phases[start] { return here }
      :repeat(:fixed(count)) = steps[start].shape else return none
      if steps[start..at].any(step => step.boundary() is not none) { return none }
      first = try phases[start]
      round = ((try here) - first).floor_mod(boundary)
      Int((i128(round) * count + first) % boundary)
    }
    :refusal | :unknown(_) => none
  }
}
