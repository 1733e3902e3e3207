import ./layout { Meaning }
import ./offsets
import ./report
import ./samples { holding, named, repeat, step }

// A packed byte with a field in its lowest bits.
fn byte_with(name: Str, end: Size, fixed: u64? = none) -> (Step, Word?) {
  parts: List<Part> = [Part { low: 0, end, meaning: Meaning { content: :value([name], none) } }]
  (holding(:unknown("it's packed"), :bits(8)), Word { parts, fixed, is_packed: true })
}

fn calls_of(all: [(Step, Word?)]) -> Calls {
  var calls = Calls { steps: all.map(each => each.0) }
  for at, (_, inside) in all {
    if inside is some(word) { calls.words[at] = word }
  }

  calls
}

fn brief(steps: [Step]) -> Text {
  steps.map(each => "{report.subject(each)}:{bits_of(each)}").join("; ")
}

fn shown(writer: [(Step, Word?)], reader: [(Step, Word?)]) -> Text {
  (put, got) = layouts(calls_of(writer), calls_of(reader))
  "{brief(put)} | {brief(got)}"
}

test "a constant or a skip is only divided opposite a packed word" {
  zero = holding(:value([], "0"), :bits(8))
  skip = holding(:filler, :bits(4))
  expect shown([(zero, Word { fixed: 0 })], [(skip, none), (skip, none)])
    == "= 0:8 | (unused):4; (unused):4"
  expect shown([(zero, Word { fixed: 0 })], [byte_with("A", 3)]) == "= 0:5; = 0:3 | (unused):5; A:3"
  expect shown([byte_with("A", 3, 0)], [(skip, none), (skip, none)])
    == "= 0:4; = 0:1; A:3 | (unused):4; (unused):1; (unused):3"
}

test "words are opposite each other again after a missing field" {
  extra = named("X", each(3, 8, 16))
  (put, got) = (byte_with("A", 3, 0), byte_with("A", 6))
  expect shown([(extra, none), put], [got]) == "{brief([extra])}; = 0:2; A:6 | (unused):2; A:6"
  expect shown([put], [(extra, none), got]) == "= 0:2; A:6 | {brief([extra])}; (unused):2; A:6"
}

test "words that have traded places are divided by the bits that are really opposite" {
  expect shown([byte_with("A", 1, 0), byte_with("B", 2, 0)], [byte_with("B", 2), byte_with("A", 1)])
    == "= 0:6; A:2; = 0:6; B:2 | (unused):6; B:2; (unused):6; (unused):1; A:1"
}

test "offsets stay exact after a group of words" {
  group = calls_of([
    byte_with("A", 3),
    (repeat(:fixed(10)), none),
    byte_with("B", 1),
    (step(:end(1)), none),
  ])
  expect offsets.of(layouts(Calls {}, group).1) == [0, 5, 8, 8, 15, 16, 88]
}
