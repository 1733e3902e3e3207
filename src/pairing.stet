// Finds out which of the reader's steps is meant for each of the writer's, wherever it is.
import diff
import ./compare
import ./layout { Content, Field, Step, version_name }

pub data Partners {
  writer: List<Size?>,  // for each step, the position of its partner in the other layout
  reader: List<Size?>,
  are_names_in_order: Bool = false,
  shared_constants: Set<Text> = Set(),  // if so, those that both sides have
}

fn Partners.new(writer: [Step], reader: [Step]) -> Partners {
  Partners { writer: List.filled(writer.size, none), reader: List.filled(reader.size, none) }
}

fn Partners.join(edit self, left: Size, right: Size) {
  @writer[left] = right
  @reader[right] = left
}

pub fn find_partners(writer: [Step], reader: [Step]) -> Partners {
  if partners_in_order(writer, reader) is some(found) { return found }

  named = named_partners(writer, reader)
  var partners = Partners.new(writer, reader)

  // The count of a group that may end early doesn't tell which group it's meant for.
  if writer.any(step => step.may_end_early) or reader.any(step => step.may_end_early) {
    partners.join_groups_around(named, writer, reader)
  }

  is_in_order = named.writer.filter_map(partner => partner).is_sorted()
  partners.are_names_in_order = is_in_order
  partners.join_by_subject(
    writer,
    reader,
    subject => not is_in_order or subject is not :constant(_),
  )
  partners.join_ends(writer, reader)
  if is_in_order { partners.join_constants(writer, reader) }
  partners.join_versions(writer, reader)
  partners.join_padding(writer, reader)
  partners
}

// A constant shares a row with the first step that it matches, which may not be its partner. That
// one mustn't then look as if it had moved, so it gets another partner, or none.
pub fn Partners.note_row(edit self, writer: [Step], reader: [Step], left: Size, right: Size) {
  is_constant = writer[left].content() is some(:value([], _) | :version(_))
  if not (@are_names_in_order and is_constant and is_same_subject(writer[left], reader[right])) {
    return
  }

  (other_left, other_right) = (copy @reader[right], copy @writer[left])
  if other_left is some(at) { @writer[at] = none }
  if other_right is some(at) {
    @reader[at] = none
    if (other_left else @spare_after(writer, left, reader[at])) is some(spare) { @join(spare, at) }
  }

  @join(left, right)
}

// A step for `got`, among those without partners that come straight after `left`.
fn Partners.spare_after(self, writer: [Step], left: Size, got: Step) -> Size? {
  for at in left + 1..writer.size {
    if @writer[at] is not none { break }
    if is_same_subject(writer[at], got) { return at }
  }

  none
}

// Whether two steps without partners are both missing, and not one in place of the other.
pub fn Partners.are_both_missing(self, put: Step, got: Step) -> Bool {
  if @is_surplus(put) {
    @is_surplus(got) or is_named(got)
  } else {
    is_named(put) and @is_surplus(got)
  }
}

fn Partners.is_surplus(self, step: Step) -> Bool {
  step.content() is some(:value([], some(constant))) and @shared_constants.has(constant)
}

fn is_named(step: Step) -> Bool {
  step.content() is some(:value([name, ..], _)) and name != version_name
}

pub fn is_same_subject(put: Step, got: Step) -> Bool {
  match (put.shape, got.shape) {
    (:field(a), :field(b)) => compare.contents_match(a.meaning.content, b.meaning.content)
    (:end(_), :end(_)) => true
    else => compare.steps_match(put, got)
  }
}

// If one side only leaves steps out, nothing has moved, however many of the steps look alike.
fn partners_in_order(writer: [Step], reader: [Step]) -> Partners? {
  var partners = Partners.new(writer, reader), left = 0, right = 0
  while left < writer.size and right < reader.size {
    if is_same_subject(writer[left], reader[right]) {
      partners.join(left, right)
      left += 1
      right += 1
    } else if writer.size - left > reader.size - right {
      left += 1
    } else if writer.size - left < reader.size - right {
      right += 1
    } else {
      return none
    }
  }

  partners
}

// What two steps have in common if they're about the same thing.
type Subject = place(Text) | constant(Text) | rounds(Size) | counted_by(Text)

fn subjects(step: Step) -> List<Subject> {
  match step.shape {
    :field(field) => {
      :value(names, constant) = field.meaning.content else return []
      var found = names.map(name => Subject.place(name))
      if constant is some(text) { found.push(:constant(text)) }
      found
    }
    :repeat(:fixed(rounds)) => [:rounds(rounds)]
    :repeat(:field(names)) => names.map(name => Subject.counted_by(name))
    :repeat(:unwritten(_)) | :end(_) | :refusal | :unknown(_) => []
  }
}

fn Partners.join_by_subject(
  edit self,
  writer: [Step],
  reader: [Step],
  is_wanted: fn(Subject) -> Bool,
) {
  // The positions are in reverse, so that `pop` gives the earliest.
  var waiting = Map<Subject, List<Size>>()
  for at, step in reverse reader {
    for subject in subjects(step) { waiting.get_or_insert(subject, []).push(at) }
  }

  for at, step in writer {
    [subject, ..] = subjects(step) else continue
    if not is_wanted(subject) { continue }
    edit candidates = waiting.get(subject) else continue
    while @writer[at] is none and candidates.pop() is some(other) {
      if @reader[other] is none { @join(at, other) }
    }
  }
}

fn named_partners(writer: [Step], reader: [Step]) -> Partners {
  var partners = Partners.new(writer, reader)
  partners.join_by_subject(writer, reader, subject => subject is :place(_))
  partners
}

// Joins the groups that have the same field in them, unless their counts are known to differ.
fn Partners.join_groups_around(edit self, fields: Partners, writer: [Step], reader: [Step]) {
  (around_put, around_got) = (groups_around(writer), groups_around(reader))
  for at, partner in fields.writer {
    var left = at, right = partner else continue
    while around_put[left] is some(put) and around_got[right] is some(got) {
      is_possible = compare.steps_match(writer[put], reader[got])
        or compare.is_count_in_doubt(writer[put], reader[got])
      if is_possible and @writer[put] is none and @reader[got] is none { @join(put, got) }
      left = put
      right = got
    }
  }
}

// For each step, the start of the innermost group that it's in.
fn groups_around(steps: [Step]) -> List<Size?> {
  var found = List<Size?>(), open: Size? = none
  for at, step in steps {
    found.push(open)
    if step.shape is :repeat(_) { open = at }
    if step.shape is :end(start) { open = found[start] }
  }

  found
}

// What a step could be opposite: its partner, or any step with the same constant.
type Token = pair(left: Size) | constant(Text)

// The positions and tokens of the steps that have one.
fn tokens_of(steps: [Step], token: fn(Size, Step) -> Token?) -> List<(Size, Token)> {
  var found = List<(Size, Token)>()
  for at, step in steps {
    if token(at, step) is some(each) { found.push((at, each)) }
  }

  found
}

// Joins each constant as often as both sides have it, keeping as much in order as it can.
fn Partners.join_constants(edit self, writer: [Step], reader: [Step]) {
  put = tokens_of(writer, (at, step) => match (@writer[at], subjects(step)) {
    (some(_), _) => Token.pair(at)
    (none, [:constant(text)]) => Token.constant(text)
    else => none
  })

  got = tokens_of(reader, (at, step) => match (@reader[at], subjects(step).last()) {
    (some(left), _) => Token.pair(left)
    (none, some(:constant(text))) => Token.constant(text)
    else => none
  })

  var moved = Map<Text, (List<Size>, List<Size>)>()
  for change in diff.items(put.map(each => each.1), got.map(each => each.1)) {
    match change {
      :same(left, right) => if put[left].1 is :constant(text) {
        @join(put[left].0, got[right].0)
        @shared_constants.add(text)
      }
      :removed(left) => if put[left] is (at, :constant(text)) {
        moved.get_or_insert(text, ([], [])).0.push(at)
      }
      :added(right) => if got[right] is (at, :constant(text)) {
        moved.get_or_insert(text, ([], [])).1.push(at)
      }
    }
  }

  (put_ranks, got_ranks) = (ranks(@writer), ranks(@reader))
  for text, (lefts, rights) in moved {
    if lefts.is_empty() or rights.is_empty() { continue }
    @shared_constants.add(text)
    if lefts.size <= rights.size {
      for left in lefts {
        if nearest(rights, @reader, got_ranks, put_ranks[left]) is some(right) {
          @join(left, right)
        }
      }
    } else {
      for right in rights {
        if nearest(lefts, @writer, put_ranks, got_ranks[right]) is some(left) { @join(left, right) }
      }
    }
  }
}

// For each step, how many of those before it have partners.
fn ranks(partners: [Size?]) -> List<Size> {
  var found = List<Size>(), rank: Size = 0
  for partner in partners {
    found.push(rank)
    if partner is not none { rank += 1 }
  }

  found
}

// The candidate without a partner whose rank is closest to `wanted`.
fn nearest(candidates: [Size], partners: [Size?], rank_of: [Size], wanted: Size) -> Size? {
  candidates.filter(at => partners[at] is none).min_by(at => (rank_of[at] - wanted).abs())
}

// A check is only taken to be on the version if it's the nearest that no constant needs.
fn Partners.join_versions(edit self, writer: [Step], reader: [Step]) {
  checks = left_over(reader, @reader, content => content is :value([], _))
  for at in left_over(writer, @writer, content => content is :version(_)) {
    other = nearest(checks, @reader, ranks(@reader), ranks(@writer)[at]) else return
    if is_same_subject(writer[at], reader[other]) { @join(at, other) }
  }
}

// Skipped bits have no name, so they only have partners if each side has as many left over.
fn Partners.join_padding(edit self, writer: [Step], reader: [Step]) {
  padding = left_over(writer, @writer, content => content is :filler | :value([], _))
  skipped = left_over(reader, @reader, content => content is :filler)
  if padding.size == skipped.size {
    for index, at in padding { @join(at, skipped[index]) }
  }
}

fn left_over(steps: [Step], partners: [Size?], is_wanted: fn(Content) -> Bool) -> List<Size> {
  var found = List<Size>()
  for at, step in steps {
    if partners[at] is none and step.shape is :field(field) and is_wanted(field.meaning.content) {
      found.push(at)
    }
  }

  found
}

// The end of a group has a partner if its start has.
fn Partners.join_ends(edit self, writer: [Step], reader: [Step]) {
  var ends = Map<Size, Size>()
  for at, step in reader {
    if step.shape is :end(start) and @reader[start] is some(other) { ends[other] = at }
  }

  for at, step in writer {
    if step.shape is :end(start) and ends.get(start) is some(other) { @join(at, other) }
  }
}
