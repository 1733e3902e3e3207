import ./samples { holding, named, repeat, step }

test "offsets count bits, and not bytes" {
  expect of([named("A", 3), named("B", 12), named("C", 1)]) == [0, 3, 15, 16]
  expect of([]) == [0]
}

test "a variable-length part has an offset, and nothing after it has" {
  variable = each(
    holding(:filler, :delimited("varint")),
    holding(:filler, :bytes(:field(["N"]))),
    repeat(:field(["N"])),
    step(:unknown("a goto")),
  )
  expect of([named("N", 8), variable, named("B", 8)]) == [0, 8, none, none]
}

test "offsets go on after a field whose width is known, even if what it holds isn't" {
  expect of([holding(:unknown("a mask"), :bits(16)), named("B", 8)]) == [0, 16, 24]
}

test "an offset that's too large is left out" {
  expect of([repeat(:fixed(1 << 50)), named("A", 1 << 50), step(:end(0))]) == [0, 0, 1 << 50, none]
}

type Small = Int where 1 <= it <= 9

test "nested groups of a fixed count are as long as all their rounds" (
  outer: Small,
  inner: Small,
  widths: [Small; 3],
) {
  steps = [
    named("A", widths[0]),
    repeat(:fixed(outer)),
    repeat(:fixed(inner)),
    named("B", widths[1]),
    step(:end(2)),
    named("C", widths[2]),
    step(:end(1)),
  ]

  var total: Int = widths[0]
  for _ in 0..outer {
    for _ in 0..inner { total += widths[1] }
    total += widths[2]
  }

  expect of(steps)[5] == widths[0] + inner * widths[1]
  expect of(steps)[7] == total
}
