// Finds out which of the reader's steps is meant for each of the writer's, wherever it is.
import ./compare
import ./layout { Content, Step }

// For each step, the position of its partner in the other layout.
pub data Partners { writer: List<Size?>, reader: List<Size?> }

fn Partners.new(writer: [Step], reader: [Step]) -> Partners {
  Partners { writer: List.filled(writer.size, none), reader: List.filled(reader.size, none) }
}

fn Partners.join(edit self, left: Size, right: Size) {
  @writer[left] = right
  @reader[right] = left
}

pub fn find_partners(writer: [Step], reader: [Step]) -> Partners {
  if partners_in_order(writer, reader) is some(found) { return found }

  var partners = Partners.new(writer, reader)

  // The count of a group that may end early doesn't tell which group it's meant for.
  if writer.any(step => step.may_end_early) or reader.any(step => step.may_end_early) {
    partners.join_groups_around(named_partners(writer, reader), writer, reader)
  }

  partners.join_by_subject(writer, reader, _ => true)
  partners.join_versions(writer, reader)
  partners.join_padding(writer, reader)
  partners.join_ends(writer, reader)
  partners
}

pub fn is_same_subject(put: Step, got: Step) -> Bool {
  match (put.shape, got.shape) {
    (:field(a), :field(b)) => compare.contents_match(a.content, b.content)
    else => compare.steps_match(put, got)
  }
}

// If one side only leaves steps out, nothing has moved, however many of the steps look alike.
fn partners_in_order(writer: [Step], reader: [Step]) -> Partners? {
  var partners = Partners.new(writer, reader), left = 0, right = 0
  while left < writer.size and right < reader.size {
    if is_same_subject(writer[left], reader[right]) {
      partners.join(left, right)
      left += 1
      right += 1
    } else if writer.size - left > reader.size - right {
      left += 1
    } else if writer.size - left < reader.size - right {
      right += 1
    } else {
      return none
    }
  }

  partners
}

// What two steps have in common if they're about the same thing.
type Subject = place(Text) | constant(Text) | rounds(Size) | counted_by(Text)

fn subjects(step: Step) -> List<Subject> {
  match step.shape {
    :field(field) => {
      :value(names, constant) = field.content else return []
      var found = names.map(name => Subject.place(name))
      if constant is some(text) { found.push(:constant(text)) }
      found
    }
    :repeat(:fixed(rounds)) => [:rounds(rounds)]
    :repeat(:field(names)) => names.map(name => Subject.counted_by(name))
    :repeat(:unwritten(_)) | :end(_) | :refusal | :unknown(_) => []
  }
}

fn Partners.join_by_subject(
  edit self,
  writer: [Step],
  reader: [Step],
  is_wanted: fn(Subject) -> Bool,
) {
  // The positions are in reverse, so that `pop` gives the earliest.
  var waiting = Map<Subject, List<Size>>()
  for at, step in reverse reader {
    for subject in subjects(step) { waiting.get_or_insert(subject, []).push(at) }
  }

  for at, step in writer {
    [subject, ..] = subjects(step) else continue
    if not is_wanted(subject) { continue }
    edit candidates = waiting.get(subject) else continue
    while @writer[at] is none and candidates.pop() is some(other) {
      if @reader[other] is none { @join(at, other) }
    }
  }
}

fn named_partners(writer: [Step], reader: [Step]) -> Partners {
  var partners = Partners.new(writer, reader)
  partners.join_by_subject(writer, reader, subject => subject is :place(_))
  partners
}

// Joins the groups that have the same field in them, unless their counts are known to differ.
fn Partners.join_groups_around(edit self, fields: Partners, writer: [Step], reader: [Step]) {
  (around_put, around_got) = (groups_around(writer), groups_around(reader))
  for at, partner in fields.writer {
    var left = at, right = partner else continue
    while around_put[left] is some(put) and around_got[right] is some(got) {
      is_possible = compare.steps_match(writer[put], reader[got])
        or compare.is_count_in_doubt(writer[put], reader[got])
      if is_possible and @writer[put] is none and @reader[got] is none { @join(put, got) }
      left = put
      right = got
    }
  }
}

// For each step, the start of the innermost group that it's in.
fn groups_around(steps: [Step]) -> List<Size?> {
  var found = List<Size?>(), open: Size? = none
  for at, step in steps {
    found.push(open)
    if step.shape is :repeat(_) { open = at }
    if step.shape is :end(start) { open = found[start] }
  }

  found
}

// A check is only taken to be on the version if no constant needs it.
fn Partners.join_versions(edit self, writer: [Step], reader: [Step]) {
  for at in left_over(writer, @writer, content => content is :version(_)) {
    checks = left_over(reader, @reader, content => content is :value([], _))
    other = checks.first_where(each => is_same_subject(writer[at], reader[each])) else continue
    @join(at, other)
  }
}

// Skipped bits have no name, so they only have partners if each side has as many left over.
fn Partners.join_padding(edit self, writer: [Step], reader: [Step]) {
  padding = left_over(writer, @writer, content => content is :filler | :value([], _))
  skipped = left_over(reader, @reader, content => content is :filler)
  if padding.size == skipped.size {
    for index, at in padding { @join(at, skipped[index]) }
  }
}

fn left_over(steps: [Step], partners: [Size?], is_wanted: fn(Content) -> Bool) -> List<Size> {
  var found = List<Size>()
  for at, step in steps {
    if partners[at] is none and step.shape is :field(field) and is_wanted(field.content) {
      found.push(at)
    }
  }

  found
}

// The end of a group has a partner if its start has.
fn Partners.join_ends(edit self, writer: [Step], reader: [Step]) {
  var ends = Map<Size, Size>()
  for at, step in reader {
    if step.shape is :end(start) and @reader[start] is some(other) { ends[other] = at }
  }

  for at, step in writer {
    if step.shape is :end(start) and ends.get(start) is some(other) { @join(at, other) }
  }
}
