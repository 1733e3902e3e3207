// Works out where each step of a layout starts.
import ./compare
import ./layout { Step }

// Returns the offset in bits of each step, and then that of the layout's end. Inside a group, it's
// the offset in the first round. There's none after a part whose length isn't fixed.
pub fn of(steps: [Step]) -> List<Size?> {
  claim result.size == steps.size + 1 and result[0] == 0
  claim every at in 0..steps.size { follows(steps, result, at) }

  var offsets: List<Size?> = [0]
  for at in 0..steps.size { offsets.push(offset_after(steps, offsets, at)) }

  offsets
}

// `offsets` has those of the steps up to the one at `at`.
pub fn offset_after(steps: [Step], offsets: [Size?], at: Size) -> Size? {
  require at < steps.size, at < offsets.size

  here = try offsets[at]
  match steps[at].shape {
    :field(field) => if field.width is :bits(bits) { Size.of(here + bits) } else { none }
    :repeat(count) => if count is :fixed(_) { here } else { none }
    :end(start) => {
      if start >= at or steps[at].is_uneven { return none }
      :repeat(:fixed(rounds)) = steps[start].shape else return none
      first = try offsets[start]
      Size.of(try first.checked_add(try (here - first).checked_mul(rounds)))
    }
    :refusal | :unknown(_) => none
  }
}

// The offset after the step at `at` is its own offset plus its length, if that's fixed.
spec fn follows(steps: [Step], offsets: [Size?], at: Int) -> Bool {
  next = offsets[at + 1]
  here = offsets[at] else return next is none
  match steps[at].shape {
    :field(field) => if field.width is :bits(bits) {
      is_exactly(next, here + bits)
    } else {
      next is none
    }
    :repeat(count) => if count is :fixed(_) { next == here } else { next is none }
    :end(start) => if start < at
        and not steps[at].is_uneven
        and steps[start].shape is :repeat(:fixed(rounds))
        and offsets[start] is some(first) {
      is_exactly(next, first + rounds * (here - first))
    } else {
      next is none
    }
    :refusal | :unknown(_) => next is none
  }
}

pub spec fn are_offsets(steps: [Step], offsets: [Size?]) -> Bool {
  offsets.size == steps.size + 1
    and offsets[0] == 0
    and every at in 0..steps.size { follows(steps, offsets, at) }
}

// So offsets that were worked out while a layout was built are the ones that are shown.
pub proof fn there_are_no_others(steps: [Step], offsets: [Size?], end: Size) {
  require are_offsets(steps, offsets), end <= steps.size
  claim every at in 0..=end { offsets[at] == of(steps)[at] }

  if end > 0 { there_are_no_others(steps, offsets, end - 1) }
}

// An offset is left out, and never wrapped, if it's past what a Size holds.
spec fn is_exactly(offset: Size?, bits: Int) -> Bool {
  if offset is some(given) { given == bits } else { not (0 <= bits <= 1 << 56) }
}

// The rules below say what a user relies on, without using `follows`.

spec fn fixed_bits(step: Step) -> Int? {
  if step.shape is :field(field) and field.width is :bits(bits) { bits } else { none }
}

spec fn total_bits(steps: [Step]) -> Int { steps.sum(step => fixed_bits(step) else 0) }

pub proof fn fixed_fields_add_up(steps: [Step], at: Size) {
  require at <= steps.size, every before in 0..at { fixed_bits(steps[before]) is not none }
  require total_bits(steps[..at]) <= 1 << 56
  claim of(steps)[at] is some(offset) and offset == total_bits(steps[..at])

  if at > 0 { fixed_fields_add_up(steps, at - 1) }
}

spec fn has_unknown_length(step: Step) -> Bool {
  match step.shape {
    :field(field) => field.width is not :bits(_)
    :repeat(count) => count is not :fixed(_)
    :end(_) => step.is_uneven
    :refusal | :unknown(_) => true
  }
}

pub proof fn no_offset_is_guessed(steps: [Step], part: Size, at: Size) {
  require part < at <= steps.size, has_unknown_length(steps[part])
  claim of(steps)[at] is none

  if at > part + 1 { no_offset_is_guessed(steps, part, at - 1) }
}

// The positions of the groups that are open before `at`, outermost first.
spec fn open_groups(steps: [Step], at: Int) -> [Int] {
  if not (0 < at <= steps.size) { return [] }
  before = open_groups(steps, at - 1)
  match steps[at - 1].shape {
    :repeat(_) => before + [at - 1]
    :end(_) => before[..max(before.size - 1, 0)]
    else => before
  }
}

spec fn is_well_nested(steps: [Step]) -> Bool {
  every at in 0..steps.size {
    if steps[at].shape is :end(start) {
      open_groups(steps, at).last() is some(open) and open == start
    }
  }
}

// The report gives one bit for the first difference, and one length for layouts that agree.
pub proof fn offsets_are_the_same_until_the_first_difference(
  writer: [Step],
  reader: [Step],
  end: Size,
) {
  require is_well_nested(writer), is_well_nested(reader)
  require match compare.verdict(writer, reader) {
    :agree => end <= writer.size
    :differ(at) | :unclear(at) => end <= at
  }

  claim every at in 0..=end { of(writer)[at] == of(reader)[at] }
  claim open_groups(writer, end) == open_groups(reader, end)

  if end > 0 {
    offsets_are_the_same_until_the_first_difference(writer, reader, end - 1)
  }
}
