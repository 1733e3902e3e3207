import ./layout { Order }
import ./report
import ./samples

fn part(name: Str, low: Size, end: Size) -> Part {
  Part { low, end, meaning: Meaning { content: :value([name], none) } }
}

fn shown(word: Word, opposite: [Part], order: Order = :big) -> Text {
  word.rows(Field { width: :bits(8), order, meaning: Meaning { content: :filler } }, 8, opposite)
    .map(row => "{report.subject(samples.step(:field(row)))}:{report.size(row)}")
    .join("; ")
}

test "parts are listed in their word's order, or else from the highest bit down" {
  word = Word { parts: [part("A", 0, 3), part("B", 3, 4)], fixed: 0x50 }
  expect shown(word, [], each(Order.big, :unordered)) == "= 5:4 big; B:1 big; A:3 big"
  expect shown(word, [], :little) == "A:3 little; B:1 little; = 5:4 little"
  expect shown(Word { parts: [part("A", 0, 8)] }, [], :unordered) == "A:8"
}

test "the other side's rows divide constants and unused bits, but not parts" {
  opposite = [part("X", 0, 2), part("Y", 2, 6), part("Z", 6, 8)]
  parts: List<Part> = [part("A", 0, 4)]
  expect shown(Word { parts, fixed: 0x90 }, opposite) == "= 2:2 big; = 1:2 big; A:4 big"
  expect shown(Word { parts }, opposite) == "(unused):2 big; (unused):2 big; A:4 big"
  expect shown(Word { parts, may_use_more: true }, opposite[2..])
    == "?:2 big; (unused):2 big; A:4 big"
}

fn widened(take word: Word, field: Part) -> Text {
  word.widen([field])
  shown(word, [])
}

test "a part gets the zeros above it, up to the end of the reader's field, a 1 or another part" {
  low = part("A", 0, 2)
  expect widened(Word { parts: [low], fixed: 0 }, part("A", 0, 5)) == "= 0:3 big; A:5 big"
  expect widened(Word { parts: [low], fixed: 0x10 }, part("A", 0, 8)) == "= 1:4 big; A:4 big"
  expect widened(Word { parts: [low, part("B", 6, 8)], fixed: 0 }, part("A", 0, 8))
    == "B:2 big; A:6 big"

  other = each(part("A", 0, 1), part("B", 2, 8), Part {
    low: 0,
    end: 8,
    meaning: Meaning { content: :filler },
  })

  expect widened(Word { parts: [low], fixed: 0 }, other) == "= 0:6 big; A:2 big"
}
