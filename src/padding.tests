import ./report
import ./samples { holding, named, pad_to, repeat, step }

// 12 is a field, _4 is a skip and >8 pads to a boundary. [ ] is a group of 10 rounds, and ( ) is
// one with a variable count.
fn layout_of(words: Str) -> List<Step> {
  var steps = List<Step>(), open = List<Size>()
  for word in words.words() {
    if word is "[" | "(" { open.push(steps.size) }
    number = Size(word.trim_prefix("_").trim_prefix(">").to_int() else 0)
    steps.push(match word {
      "[" => repeat(:fixed(10))
      "(" => repeat(:field(["N"]))
      "]" | ")" => step(:end(open.pop() else panic("a group is open")))
      "?" => step(:unknown("a goto"))
      "bytes" => holding(:filler, :bytes(:field(["N"])), :unordered)
      "varint" => holding(:filler, :delimited(word), :unordered)
      _ if word.starts_with("_") => holding(:filler, :bits(number), :unordered)
      _ if word.starts_with(">") => pad_to(number)
      else => named("F", number, :unordered)
    })
  }

  steps
}

// The sizes of the rows that the calls get.
fn sizes(words: Str) -> Text {
  steps = layout_of(words)
  layouts(Calls { steps }, Calls { steps }).0
    .filter(row => steps[row.origin].boundary() is not none)
    .filter_map(row => if row.shape is :field(field) { report.size(field) } else { none })
    .join(", ")
}

test sizes {
  "3 >8 >8 >24 1 >1 >7"    => "5, 16, 3"
  "8 [ 12 >8 ] >32"        => "4, 24"
  "4 [ >8 12 ] >8"         => "4, 4"
  "4 [ 12 >8 ] >8"         => "to 8, to 8"
  "8 [ >8 12 ]"            => "to 8"
  "8 [ 12 >8 8 >32 ]"      => "4, to 32"
  "[ 3 [ 10 >8 3 ] 5 ]"    => "3"
  "[ 3 [ 10 >8 3 ] 4 ]"    => "to 8"
  "8 ( 12 >8 )"            => "to 8"
  "[ 12 >8 varint ]"       => "to 8"
  "[ 12 >8 varint >16 ]"   => "4, to 16"
  "[ 12 >8 bytes ]"        => "4"
  "[ 12 >16 bytes ]"       => "to 16"
  "[ 12 >8 ( 16 ) ]"       => "4"
  "[ 12 >8 ( 12 ) ]"       => "to 8"
  "[ 12 >8 bytes [ 12 ] ]" => "4"
  "72057594037927936 1 >8" => "to 8"
}

fn verdict_on(writer: Str, reader: Str) -> compare.Verdict {
  (put, got) = layouts(Calls { steps: layout_of(writer) }, Calls { steps: layout_of(reader) })
  compare.verdict(put, got)
}

test "uneven padding matches itself, and no fixed skip" {
  expect verdict_on("4 [ 12 >8 ] 8", "4 [ 12 >8 ] 8") == :agree
  expect verdict_on("4 [ 12 >8 ] 8", each("4 [ 12 ] 8", "4 [ 12 _4 ] 8")) == :differ(3)
  expect verdict_on(each("2 [ 12 _2 ]", "2 [ 12 _4 ]"), "2 [ 12 >8 ]") == :differ(3)
}

test "padding that only a later difference makes uneven still matches" {
  (one, other, expected) = each(
    ("[ 12 >8 4 ]", "[ 12 >8 8 ]", compare.Verdict.differ(3)),
    ("[ 12 >8 4 ]", "[ 12 _4 8 ]", compare.Verdict.differ(3)),
    ("[ 8 >8 4 ]", "[ 8 >8 ]", compare.Verdict.differ(2)),
    ("[ 12 >8 varint ]", "[ 12 >8 8 ]", compare.Verdict.differ(3)),
    ("[ 1 >8 2 [ 12 >8 ] ]", "[ 1 >8 2 [ 12 _2 ] ]", compare.Verdict.differ(6)),
    ("[ 12 >8 ? ]", "[ 12 >8 4 ]", compare.Verdict.unclear(3)),
    ("[ 12 >8 ? ]", "[ 12 _4 ]", compare.Verdict.unclear(3)),
  )
  expect verdict_on(one, other) == expected and verdict_on(other, one) == expected
}
