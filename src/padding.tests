import ./report
import ./samples { holding, named, pad_to, repeat, step }

// 12 is a field, _4 is a skip and >8 pads to a boundary. [ ] is a group of 10 rounds, and ( ) is
// one with a variable count.
fn layout_of(words: Str) -> List<Step> {
  var steps = List<Step>(), open = List<Size>()
  for word in words.words() {
    if word is "[" | "(" { open.push(steps.size) }
    number = Size(word.trim_prefix("_").trim_prefix(">").to_int() else 0)
    steps.push(match word {
      "[" => repeat(:fixed(10))
      "(" => repeat(:field(["N"]))
      "]" | ")" => step(:end(open.pop() else panic("a group is open")))
      "?" => step(:unknown("a goto"))
      "bytes" => holding(:filler, :bytes(:field(["N"])), :unordered)
      "varint" => holding(:filler, :delimited(word), :unordered)
      _ if word.starts_with("_") => holding(:filler, :bits(number), :unordered)
      _ if word.starts_with(">") => pad_to(number)
      else => named("F", number, :unordered)
    })
  }

  steps
}

// The sizes of the rows that the calls get.
fn sizes(words: Str) -> Text {
  steps = layout_of(words)
  layouts(Calls { steps }, Calls { steps }).0
    .filter(row => steps[row.origin].boundary() is not none)
    .filter_map(row => if row.shape is :field(field) { report.size(field) } else { none })
    .join(", ")
}

test sizes {
  "3 >8 >8 >24 1 >1 >7"    => "5, 16, 3"
  "8 [ 12 >8 ] >32"        => "4, 24"
  "4 [ >8 12 ] >8"         => "4, 4"
  "4 [ 12 >8 ] >8"         => "to 8, to 8"
  "8 [ >8 12 ]"            => "to 8"
  "8 [ 12 >8 8 >32 ]"      => "4, to 32"
  "[ 3 [ 10 >8 3 ] 5 ]"    => "3"
  "[ 3 [ 10 >8 3 ] 4 ]"    => "to 8"
  "8 ( 12 >8 )"            => "to 8"
  "[ 12 >8 varint ]"       => "to 8"
  "[ 12 >8 varint >16 ]"   => "4, to 16"
  "[ 12 >8 bytes ]"        => "4"
  "[ 12 >16 bytes ]"       => "to 16"
  "[ 12 >8 ( 16 ) ]"       => "4"
  "[ 12 >8 ( 12 ) ]"       => "to 8"
  "[ 12 >8 bytes [ 12 ] ]" => "4"
  "72057594037927936 1 >8" => "to 8"
}

fn verdict_on(writer: Str, reader: Str) -> compare.Verdict {
  (put, got) = layouts(Calls { steps: layout_of(writer) }, Calls { steps: layout_of(reader) })
  compare.verdict(put, got)
}

test "uneven padding matches itself, and no fixed skip" {
  expect verdict_on("4 [ 12 >8 ] 8", "4 [ 12 >8 ] 8") == :agree
  expect verdict_on("4 [ 12 >8 ] 8", each("4 [ 12 ] 8", "4 [ 12 _4 ] 8")) == :differ(3)
  expect verdict_on(each("2 [ 12 _2 ]", "2 [ 12 _4 ]"), "2 [ 12 >8 ]") == :differ(3)
}

test "padding that only a later difference makes uneven still matches" {
  (one, other, expected) = each(
    ("[ 12 >8 4 ]", "[ 12 >8 8 ]", compare.Verdict.differ(3)),
    ("[ 12 >8 4 ]", "[ 12 _4 8 ]", compare.Verdict.differ(3)),
    ("[ 8 >8 4 ]", "[ 8 >8 ]", compare.Verdict.differ(2)),
    ("[ 12 >8 varint ]", "[ 12 >8 8 ]", compare.Verdict.differ(3)),
    ("[ 1 >8 2 [ 12 >8 ] ]", "[ 1 >8 2 [ 12 _2 ] ]", compare.Verdict.differ(6)),
    ("[ 12 >8 ? ]", "[ 12 >8 4 ]", compare.Verdict.unclear(3)),
    ("[ 12 >8 ? ]", "[ 12 _4 ]", compare.Verdict.unclear(3)),
  )
  expect verdict_on(one, other) == expected and verdict_on(other, one) == expected
}

// A slow model, which runs every round of every group.

type Run { bits: Int = 0, starts: Map<Size, Int> = Map(), lengths: Map<Size, List<Int>> = Map() }

// `seed` decides the lengths of the variable parts.
fn Run.go_through(edit self, steps: [Step], first: Size, seed: u8) {
  var at = first
  while at < steps.size and steps[at].shape is not :end(_) {
    start = @bits
    _ = @starts.get_or_insert(at, start)
    drawn = (start * 7 + Int(seed)) % 11 % 4
    match steps[at].shape {
      :field(field) => {
        match field.width {
          :bits(bits) => @bits += bits
          :bytes(_) => @bits += 8 * drawn
          :delimited(_) => @bits += drawn
          :up_to(boundary) => while @bits % boundary != 0 { @bits += 1 }
        }

        @lengths.get_or_insert(at, []).push(@bits - start)
      }
      :repeat(count) => {
        total = if count is :fixed(number) { number } else { drawn }
        for _ in 0..total { @go_through(steps, at + 1, seed) }
        at = steps.find_where(each => each.shape == :end(at)) else panic("each group has an end")
      }
      else => panic("the model has no unknown steps")
    }

    at += 1
  }
}

// Runs the calls, and checks each offset and size that their rows give.
fn checked_run(steps: [Step], rows: [Step], seed: u8) -> Run {
  var run = Run {}
  run.go_through(steps, 0, seed)
  starts = offsets.of(rows)
  if starts[rows.size] is some(total) { expect total == run.bits }
  for at, row in rows {
    :field(field) = row.shape else continue
    if starts[at] is some(start) { expect run.starts.get(row.origin) == start }
    (:bits(bits), some(lengths)) = (field.width, run.lengths.get(row.origin)) else continue
    expect lengths[0] == bits
    expect lengths.all(length => length == bits) or rows.any(each => each.is_uneven)
  }

  run
}

table Piece     | word: Str {
  one           | "1"
  nibble        | "4"
  byte          | "8"
  twelve        | "12"
  skip          | "_4"
  to_byte       | ">8"
  to_word       | ">16"
  to_six        | ">6"
  bytes         | "bytes"
  varint        | "varint"
  fixed_group   | "["
  counted_group | "("
  close         | "]"
}

// Closes the groups, and nests at most three, since the model runs them out in full.
fn nested(pieces: [Piece]) -> List<Step> {
  var words = "", depth = 0
  for piece in pieces {
    change = if piece is :fixed_group | :counted_group {
      1
    } else if piece is :close {
      -1
    } else {
      0
    }

    if not (0 <= depth + change <= 3) { continue }
    depth += change
    words += " {piece.word}"
  }

  layout_of(words + " ]".repeat(depth))
}

// Two sides that start alike, and then may go their own ways.
fn check_against_model(common: [Piece], left: [Piece], right: [Piece], seed: u8) {
  (writer, reader) = (nested(common + left), nested(common + right))
  (put, got) = layouts(Calls { steps: writer }, Calls { steps: reader })
  (written, read) = (checked_run(writer, put, seed), checked_run(reader, got, seed))
  match compare.verdict(put, got) {
    :agree => {
      expect written.bits == read.bits
      for at, row in put {
        expect written.starts.get(row.origin) == read.starts.get(got[at].origin)
        expect written.lengths.get(row.origin) == read.lengths.get(got[at].origin)
      }
    }
    :differ(at) | :unclear(at) => {
      // A loop that only one side leaves empty is a group that the other lacks.
      var alike = 0
      while alike < min(writer.size, reader.size)
          and writer[alike] == reader[alike]
          and has_group(put, alike) == has_group(got, alike) {
        alike += 1
      }

      expect (put[at..] + got[at..]).all(row => row.origin >= alike)
    }
  }
}

fn has_group(rows: [Step], origin: Int) -> Bool {
  rows.any(row => row.origin == origin and row.shape is :repeat(_))
}

test "offsets and sizes are the real ones, and calls that both sides make alike match" (
  before: List<Piece>,
  inside: List<Piece>,
  left: List<Piece>,
  right: List<Piece>,
  seed: u8,
) {
  common = before.first_items(2) + [Piece.fixed_group] + inside
  check_against_model(common, left, right, seed)
  check_against_model(common, left, left, seed)
}

test "so it is for every short group" {
  (first, second) = (each(Piece.all), each(Piece.all))
  for third in Piece.all {
    for left in Piece.all {
      for right in Piece.all {
        check_against_model([:nibble, :fixed_group, first, second, third], [left], [right], 1)
      }
    }
  }
}

test "calls that pad to no boundary are left as they were" (left: List<Piece>, right: List<Piece>) {
  writer = Calls { steps: nested(left.filter(piece => not piece.word.starts_with(">"))) }
  reader = Calls { steps: nested(right.filter(piece => not piece.word.starts_with(">"))) }
  expect layouts(writer, reader) == spread.layouts(writer, reader)
}
