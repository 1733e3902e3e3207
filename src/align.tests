import ./samples { holding, named, repeat, step }

fn marks_of(writer: [Step], reader: [Step]) -> List<List<Mark>> {
  rows(writer, reader).map(row => row.marks)
}

fn bytes_named(names: Str) -> List<Step> { names.words().map(name => named(name, 8)) }

test "a missing field leaves a gap, and the rest still line up" {
  expect rows(bytes_named("A B C"), bytes_named("A C")) == [
    Row { writer: 0, reader: 0, marks: [] },
    Row { writer: 1, reader: none, marks: [:missing_in_reader] },
    Row { writer: 2, reader: 1, marks: [] },
  ]
  expect marks_of(bytes_named("B"), bytes_named("A B")) == [[:missing_in_writer], []]
}

test "a swap is found across a missing field" {
  expect marks_of(bytes_named("A B C"), bytes_named("C A"))
    == [[:swapped], [:missing_in_reader], [:swapped]]
}

test "a field that's swapped with padding" {
  padding = holding(:value([], "0"), :bits(8))
  skip = holding(:filler, :bits(8))
  expect marks_of([padding, named("A", 8)], [named("A", 8), skip]) == [[:swapped], [:swapped]]
}

test "each way that one field can differ" {
  expect marks_of([named("A", 16)], [named("A", 32)]) == [[:other_size]]
  expect marks_of([named("A", 16)], [named("A", 16, :little)]) == [[:other_order]]
  expect marks_of([named("A", 16)], [named("B", 8)]) == [[:other_field, :other_size]]
  expect marks_of([named("A", 16)], [holding(:filler, :bits(16))]) == [[:missing_in_reader]]
  expect marks_of([named("A", 16)], [holding(:unknown("why"), :bits(16))]) == [[:uninterpreted]]
}

test "groups with different counts are still shown side by side" {
  expect marks_of(
    [repeat(:fixed(10)), named("A[i]", 8), named("B[i]", 8), step(:end(0))],
    [repeat(:fixed(11)), named("A[i]", 8), step(:end(0))],
  ) == [[:other_count], [], [:missing_in_reader], []]
}

test "any two fields that are swapped are marked so, and no others are" (
  widths: List<u8>,
  a: u8,
  b: u8,
) {
  var writer = bytes_named("first second")
  for at, width in widths { writer.push(named("F{at}", width)) }
  first = Int(a) % writer.size
  second = (first + 1 + Int(b) % (writer.size - 1)) % writer.size
  var reader = copy writer
  reader.swap(first, second)

  for at, marks in marks_of(writer, reader) {
    expect marks == if at == first or at == second { [Mark.swapped] } else { List<Mark>() }
  }
}

type Piece = a | b | wide_a | zero | skip | group | unknown | refusal

fn layout_of(pieces: [Piece]) -> List<Step> {
  var steps = List<Step>()
  for piece in pieces {
    match piece {
      :a | :b => steps.push(named(piece.name, 8))
      :wide_a => steps.push(named("a", 16))
      :zero => steps.push(holding(:value([], "0"), :bits(8)))
      :skip => steps.push(holding(:filler, :bits(8)))
      :group => steps.extend([repeat(:field(["a"])), named("c[i]", 8), step(:end(steps.size))])
      :unknown => steps.push(step(:unknown("why")))
      :refusal => steps.push(step(:refusal))
    }
  }

  steps
}

test "the first marked row is where the verdict says" (
  start: List<Piece>,
  left: List<Piece>,
  right: List<Piece>,
) {
  writer = layout_of(start + left)
  reader = layout_of(start + right)
  first_marked = rows(writer, reader).find_where(row => not row.marks.is_empty())
  match compare.verdict(writer, reader) {
    :agree => expect first_marked is none
    :differ(at) | :unclear(at) => expect first_marked == at
  }
}

test "a refusal comes before the fields that it leaves unread" {
  expect marks_of(bytes_named("A"), [step(:refusal)]) == [[:refused], [:missing_in_reader]]
}
