import ./samples { holding, named, repeat, step }

fn marks_of(writer: [Step], reader: [Step]) -> List<List<Mark>> {
  rows(writer, reader).map(row => row.marks)
}

fn bytes_named(names: Str) -> List<Step> { names.words().map(name => named(name, 8)) }

test "a missing field leaves a gap, and the rest still line up" {
  expect rows(bytes_named("A B C"), bytes_named("A C")) == [
    Row { writer: 0, reader: 0, marks: [] },
    Row { writer: 1, reader: none, marks: [:missing_in_reader] },
    Row { writer: 2, reader: 1, marks: [] },
  ]
  expect marks_of(bytes_named("B"), bytes_named("A B")) == [[:missing_in_writer], []]
}

test "a swap is found across a missing field" {
  expect marks_of(bytes_named("A B C"), bytes_named("C A"))
    == [[:swapped], [:missing_in_reader], [:swapped]]
}

test "a field that's swapped with padding" {
  padding = holding(:value([], "0"), :bits(8))
  skip = holding(:filler, :bits(8))
  expect marks_of([padding, named("A", 8)], [named("A", 8), skip]) == [[:swapped], [:swapped]]
}

test "each way that one field can differ" {
  expect marks_of([named("A", 16)], [named("A", 32)]) == [[:other_size]]
  expect marks_of([named("A", 16)], [named("A", 16, :little)]) == [[:other_order]]
  expect marks_of([named("A", 16)], [named("B", 8)]) == [[:other_field, :other_size]]
  expect marks_of([named("A", 16)], [holding(:filler, :bits(16))]) == [[:missing_in_reader]]
  expect marks_of([named("A", 16)], [holding(:unknown("why"), :bits(16))]) == [[:uninterpreted]]
}

test "groups with different counts are still shown side by side" {
  expect marks_of(
    [repeat(:fixed(10)), named("A[i]", 8), named("B[i]", 8), step(:end(0))],
    [repeat(:fixed(11)), named("A[i]", 8), step(:end(0))],
  ) == [[:other_count], [], [:missing_in_reader], []]
}

test "any two fields that are swapped are marked so, and no others are" (
  widths: List<u8>,
  a: u8,
  b: u8,
) {
  var writer = bytes_named("first second")
  for at, width in widths { writer.push(named("F{at}", width)) }
  first = Int(a) % writer.size
  second = (first + 1 + Int(b) % (writer.size - 1)) % writer.size
  var reader = copy writer
  reader.swap(first, second)

  for at, marks in marks_of(writer, reader) {
    expect marks == if at == first or at == second { [Mark.swapped] } else { List<Mark>() }
  }
}

test "a swap is marked on both sides after an extra skip has put the rows out of step" {
  zero = holding(:value([], "0"), :bits(8))
  writer = [zero, named("A", 8), named("B", 8)]
  reader = [holding(:filler, :bits(8)), zero, named("B", 8), named("A", 8)]
  expect marks_of(writer, reader) == [[], [:swapped], [], [:swapped]]
}

// What one side may have that the other hasn't.
type Noise = extra | unknown | unknown_field | padding | group | resized

fn with_noise(names: [Str], noise: [(u8, Noise)], side: Str) -> List<Step> {
  var steps = List<Step>()
  for at, name in names {
    var bits: Size = 8
    for (place, kind) in noise {
      if Int(place) % names.size != at { continue }
      match kind {
        :extra => steps.push(named("{side}{steps.size}", 8))
        :unknown => steps.push(step(:unknown("why")))
        :unknown_field => steps.push(holding(:unknown("why"), :bits(8)))
        :padding => if side == "writer" { steps.push(holding(:filler, :bits(8))) }
        :group => steps.extend([repeat(:field([side])), step(:end(steps.size))])
        :resized => bits += 1
      }
    }

    steps.push(named(name, bits))
  }

  steps
}

test "both swapped fields are marked, and no others, whatever else differs" (
  left: List<(u8, Noise)>,
  right: List<(u8, Noise)>,
  a: u8,
  b: u8,
) {
  names: List<Str> = ["A", "B", "C", "D", "E"]
  first = Int(a) % 5
  second = (first + 1 + Int(b) % 4) % 5
  var traded = copy names
  traded.swap(first, second)
  writer = with_noise(names, left, "writer")
  reader = with_noise(traded, right, "reader")

  marked = rows(writer, reader).filter(row => row.marks.has(:swapped))
  (early, late) = (names[min(first, second)], names[max(first, second)])
  expect marked.flat_map(row => places_at(writer, row.writer)).join(" ") == "{early} {late}"
  expect marked.flat_map(row => places_at(reader, row.reader)).join(" ") == "{late} {early}"
  expect marked.size == 2
}

type Piece = a | b | wide_a | zero | skip | group | unknown | refusal

fn layout_of(pieces: [Piece]) -> List<Step> {
  var steps = List<Step>()
  for piece in pieces {
    match piece {
      :a | :b => steps.push(named(piece.name, 8))
      :wide_a => steps.push(named("a", 16))
      :zero => steps.push(holding(:value([], "0"), :bits(8)))
      :skip => steps.push(holding(:filler, :bits(8)))
      :group => steps.extend([repeat(:field(["a"])), named("c[i]", 8), step(:end(steps.size))])
      :unknown => steps.push(step(:unknown("why")))
      :refusal => steps.push(step(:refusal))
    }
  }

  steps
}

test "the first marked row is where the verdict says" (
  start: List<Piece>,
  left: List<Piece>,
  right: List<Piece>,
) {
  writer = layout_of(start + left)
  reader = layout_of(start + right)
  first_marked = rows(writer, reader).find_where(row => not row.marks.is_empty())
  match compare.verdict(writer, reader) {
    :agree => expect first_marked is none
    :differ(at) | :unclear(at) => expect first_marked == at
  }
}

test "a refusal comes before the fields that it leaves unread" {
  expect marks_of(bytes_named("A"), [step(:refusal)]) == [[:refused], [:missing_in_reader]]
}

test "a reserved field that's missing isn't a swap with a later one" {
  zero = holding(:value([], "0"), :bits(8))
  expect marks_of([zero, named("A", 8), zero], [named("A", 8), zero])
    == [[:missing_in_reader], [], []]
}

test "if one side only leaves things out, just that many rows are marked, all as missing" (
  drawn: List<(Piece, Bool)>,
) {
  pieces = drawn.filter(each => each.0 is not :wide_a | :unknown | :refusal)
  all = layout_of(pieces.map(each => each.0))
  fewer = layout_of(pieces.filter(each => each.1).map(each => each.0))
  left_out = all.size - fewer.size
  expect marks_of(all, fewer).flat_map(marks => marks)
    == List.filled(left_out, Mark.missing_in_reader)
  expect marks_of(fewer, all).flat_map(marks => marks)
    == List.filled(left_out, Mark.missing_in_writer)
}

fn constant(text: Str) -> Step { holding(:value([], text), :bits(8)) }

test "a version that the reader only checks" {
  version = holding(:version("1"), :bits(8))
  expect marks_of([version, constant("7")], [constant("7"), constant("1")])
    == [[:swapped], [:swapped]]
  expect marks_of([version, constant("1")], [constant("2"), constant("1")]) == [[:other_field], []]
  expect marks_of([version], [holding(:filler, :bits(8))]) == [[:missing_in_reader]]
}

fn add_group(edit steps: List<Step>, rounds: Size, name: Str, may_end_early: Bool = false) {
  start = steps.size
  steps.push(Step { ..repeat(:fixed(rounds)), may_end_early })
  if may_end_early { steps.push(step(:unknown("a break"))) }
  steps.extend([named(name, 8), step(:end(start))])
}

type Rounds = Size where 10 <= it <= 12

test "a group that may end early is opposite its own, whatever counts the other groups have" (
  groups: List<(Rounds, Rounds?)>,
) {
  var plain = List<Step>(), breaking = List<Step>()
  for at, (rounds, limit) in groups {
    add_group(edit plain, rounds, "F{at}")
    add_group(edit breaking, limit else rounds, "F{at}", limit is not none)
  }

  for marks in marks_of(plain, breaking) + marks_of(breaking, plain) {
    expect marks is [] | [:uninterpreted]
  }
}

// What both sides have, and then what only one has. The writer never has fewer zeros than the
// reader, and the reader never has fewer ones.
type Entry =
  | field
  | zero
  | one
  | checked
  | group
  | written_zero
  | read_one
  | written_field
  | read_field

fn layouts_with(entries: [Entry]) -> (List<Step>, List<Step>) {
  var writer = List<Step>(), reader = List<Step>()
  for at, entry in entries {
    next = match entry {
      :zero | :written_zero => constant("0")
      :one | :read_one => constant("1")
      :checked => holding(:value(["F{at}"], "0"), :bits(8))
      :field | :group | :written_field | :read_field => named("F{at}", 8)
    }

    if entry is :group {
      writer.extend([repeat(:fixed(10)), constant("0"), next, step(:end(writer.size))])
      reader.extend([repeat(:fixed(10)), constant("0"), next, step(:end(reader.size))])
      continue
    }

    if entry is not :read_one | :read_field { writer.push(next) }
    if entry is not :written_zero | :written_field { reader.push(next) }
  }

  (writer, reader)
}

test "surplus constants on both sides aren't swaps, and the rest still match" (
  entries: List<Entry>,
) {
  (writer, reader) = layouts_with(entries)
  marks = marks_of(writer, reader)
  expect not marks.any(each => each.has(:swapped))
  expect marks.count(each => each.is_empty())
    == writer.size - entries.count(entry => entry is :written_zero | :written_field)
}

// Digits are constants, and _ is a skip.
fn bytes_of(words: Str) -> List<Step> {
  words.words().map(word => if word == "_" {
    holding(:filler, :bits(8))
  } else if word[0].is_digit() {
    constant(word)
  } else {
    named(word, 8)
  })
}

fn summary(writer: Str, reader: Str) -> Text {
  marks_of(bytes_of(writer), bytes_of(reader))
    .map(marks => "{marks.first()?.name else "-"}")
    .join(" ")
}

test "the surplus is chosen so that the rest stay in order where they can" {
  expect summary("0 2 1 0 A", "1 0 2 1 A") == "missing_in_writer - - - missing_in_reader -"
  expect summary("0 A B C D 0", "A B C 0 D N")
    == "missing_in_reader - - - swapped swapped missing_in_writer"
  expect summary("A B C 0 D N", "0 A B C D 0")
    == "missing_in_writer - - - swapped swapped missing_in_reader"
  expect summary("0 A B", "_ 0 0 A") == "- missing_in_writer missing_in_writer - missing_in_reader"
  expect summary("0 1 0 A", "_ 0 A N") == "- missing_in_reader - - missing_in_writer"
}

test "a surplus is missing even if it's opposite an extra field, but a wrong constant isn't" {
  expect summary("0 A B 0", "N A B 0") == "missing_in_reader missing_in_writer - - -"
  expect summary("N A B 0", "0 A B 0") == "missing_in_reader missing_in_writer - - -"
  expect summary("0 A 0", "1 A 0") == "other_field - -"
  expect summary("0 A", "N A") == "other_field -"
}

test "the version that's swapped with a constant is marked so, even if they're equal" {
  version = holding(:value(["<version>"], "2"), :bits(8))
  other = constant(each("2", "7"))
  expect marks_of([version, other], [other, version]).has([:swapped])
  expect marks_of([other, version], [version, other]).has([:swapped])
}
