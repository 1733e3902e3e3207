// Lines two layouts up in rows, and marks what's wrong in each. Whether they agree, and where
// they stop agreeing, doesn't depend on this.
import ./compare
import ./layout { Field, Meaning, Step }
import ./pairing { Partners, find_partners, is_same_subject }

pub table Mark      | label: Str {
  swapped           | "swapped"
  missing_in_reader | "missing in the reader"
  missing_in_writer | "missing in the writer"
  other_field       | "different field"
  other_constant    | "different constant"
  inverted          | "inverted"
  other_size        | "different size"
  other_order       | "different byte order"
  other_encoding    | "different encoding"
  other_count       | "different count"
  refused           | "version refused"
  uninterpreted     | "not interpreted"
}

// `writer` and `reader` are positions in the two layouts.
pub data Row { writer: Size?, reader: Size?, marks: List<Mark> }

pub fn rows(writer: [Step], reader: [Step]) -> List<Row> {
  // Every step is shown once, in its own order.
  claim result.filter_map(row => row.writer) == range_list(0, writer.size)
  claim result.filter_map(row => row.reader) == range_list(0, reader.size)

  // No difference goes unmarked, and nothing else is marked.
  claim every row in result { row.marks.is_empty() == is_a_match(row, writer, reader) }

  // So the first marked row is the one that the verdict names.
  claim is_first_marked_at_verdict(result, writer, reader)

  claim is_in_order(result, writer.size, reader.size)
  claim are_strays_marked(result, writer, reader)

  var rows = line_up(writer, reader)
  mark_strays(edit rows, writer, reader)
  rows
}

fn line_up(writer: [Step], reader: [Step]) -> List<Row> {
  claim result.filter_map(row => row.writer) == range_list(0, writer.size)
  claim result.filter_map(row => row.reader) == range_list(0, reader.size)
  claim every row in result { row.marks.is_empty() == is_a_match(row, writer, reader) }
  claim is_in_order(result, writer.size, reader.size)
  claim is_first_marked_at_verdict(result, writer, reader)

  var partners = find_partners(writer, reader)
  var rows = List<Row>(), left: Size = 0, right: Size = 0
  while left < writer.size or right < reader.size {
    invariant left <= writer.size and rows.filter_map(row => row.writer) == range_list(0, left)
    invariant right <= reader.size and rows.filter_map(row => row.reader) == range_list(0, right)
    invariant every row in rows { row.marks.is_empty() == is_a_match(row, writer, reader) }
    invariant is_in_order(rows, left, right)
    invariant match compare.verdict(writer, reader) {
      :agree => left == right and every row in rows { row.marks.is_empty() }
      :differ(at) | :unclear(at) => (if rows.size <= at {
        left == rows.size and right == rows.size
      } else {
        not rows[at].marks.is_empty()
      }) and every before in 0..min(at, rows.size) { rows[before].marks.is_empty() }
    }

    layout = if right == reader.size {
      Placing.writer_alone
    } else if left == writer.size {
      :reader_alone
    } else {
      place(writer[left], reader[right], partners, left, right)
    }

    match layout {
      :writer_alone => {
        rows.push(Row {
          writer: left,
          reader: none,
          marks: [lone(writer[left], :missing_in_reader)],
        })

        left += 1
      }
      :reader_alone => {
        rows.push(Row {
          writer: none,
          reader: right,
          marks: [lone(reader[right], :missing_in_writer)],
        })

        right += 1
      }
      :together | :swapped => {
        marks = if layout is :swapped {
          [Mark.swapped]
        } else {
          differences(writer[left], reader[right])
        }

        rows.push(Row { writer: left, reader: right, marks })
        partners.note_row(writer, reader, left, right)
        left += 1
        right += 1
      }
    }
  }

  rows
}

// A field that both sides have, but that isn't opposite itself, is out of order. Lining up finds
// most of them, but an earlier difference can put it out of step.
fn mark_strays(edit rows: List<Row>, writer: [Step], reader: [Step]) {
  claim rows.size == (old rows).size and every at in 0..rows.size {
    rows[at].writer == (old rows)[at].writer
      and rows[at].reader == (old rows)[at].reader
      and (rows[at].marks == (old rows)[at].marks
        or (not rows[at].marks.is_empty() and not is_a_match(rows[at], writer, reader)))
  }

  claim are_strays_marked(rows, writer, reader)

  strays = rows.map(row => strays_in(row, writer, reader))
  written = Set.of(strays.flat_map(each => each.written))
  expected = Set.of(strays.flat_map(each => each.expected))
  for at, stray in strays {
    if stray.written.any(name => expected.has(name))
        or stray.expected.any(name => written.has(name)) {
      rows[at].marks.retain(mark => mark is :uninterpreted)
      rows[at].marks.push(:swapped)
    }
  }
}

// The places that a row's steps name, unless the two are about the same thing.
data Strays { written: List<Text>, expected: List<Text> }

fn strays_in(row: Row, writer: [Step], reader: [Step]) -> Strays {
  if row.writer is some(left)
      and row.reader is some(right)
      and is_same_subject(writer[left], reader[right]) {
    return Strays { written: [], expected: [] }
  }

  Strays { written: places_at(writer, row.writer), expected: places_at(reader, row.reader) }
}

fn places_at(steps: [Step], position: Size?) -> List<Text> {
  if position is some(at)
      and steps[at].shape is :field(field)
      and field.meaning.content is :value(names, _) {
    names
  } else {
    []
  }
}

spec fn are_strays_marked(rows: [Row], writer: [Step], reader: [Step]) -> Bool {
  every put in rows {
    every got in rows {
      every name in strays_in(put, writer, reader).written {
        if strays_in(got, writer, reader).expected.has(name) {
          put.marks.has(:swapped) and got.marks.has(:swapped)
        }
      }
    }
  }
}

spec fn is_in_order(rows: [Row], writer_size: Int, reader_size: Int) -> Bool {
  every later in 0..rows.size {
    (if rows[later].writer is some(left) {
      left < writer_size and every at in 0..later {
        if rows[at].writer is some(other) { other < left }
      }
    })
      and (if rows[later].reader is some(right) {
        right < reader_size and every at in 0..later {
          if rows[at].reader is some(other) { other < right }
        }
      })
  }
}

spec fn is_first_marked_at_verdict(rows: [Row], writer: [Step], reader: [Step]) -> Bool {
  match compare.verdict(writer, reader) {
    :agree => every row in rows { row.marks.is_empty() }
    :differ(at) | :unclear(at) => at < rows.size
      and not rows[at].marks.is_empty()
      and every before in 0..at { rows[before].marks.is_empty() }
  }
}

spec fn is_a_match(row: Row, writer: [Step], reader: [Step]) -> Bool {
  row.writer is some(left)
    and row.reader is some(right)
    and left < writer.size
    and right < reader.size
    and compare.steps_match(writer[left], reader[right])
}

type Placing = together | swapped | writer_alone | reader_alone

// A step "has a partner" if the other layout has the same field or group, anywhere.
fn place(put: Step, got: Step, partners: Partners, left: Size, right: Size) -> Placing {
  if is_same_subject(put, got) { return :together }
  put_has_partner = partners.writer[left] is not none
  got_has_partner = partners.reader[right] is not none
  if put_has_partner and got_has_partner {
    return if compare.is_count_in_doubt(put, got) { :together } else { :swapped }
  }

  if put_has_partner { return :reader_alone }
  if got_has_partner or partners.are_both_missing(put, got) { return :writer_alone }

  match (put.shape, got.shape) {
    (:field(_), :field(_)) | (:repeat(_), :repeat(_)) => :together
    (:unknown(_), :unknown(_)) | (:refusal, :refusal) => :together
    (:unknown(_) | :refusal, _) => :writer_alone
    (_, :unknown(_) | :refusal) | (:end(_), _) => :reader_alone
    else => :writer_alone
  }
}

fn lone(step: Step, missing: Mark) -> Mark {
  if step.doubt() is not none {
    :uninterpreted
  } else if step.shape is :refusal {
    :refused
  } else {
    missing
  }
}

fn differences(put: Step, got: Step) -> List<Mark> {
  claim result.is_empty() == compare.steps_match(put, got)

  var marks = List<Mark>()
  if compare.steps_match(put, got) { return marks }
  if put.doubt() is not none or got.doubt() is not none { marks.push(:uninterpreted) }

  match (put.shape, got.shape) {
    (:field(a), :field(b)) => {
      if marks.is_empty() and not compare.contents_match(a.meaning.content, b.meaning.content) {
        marks.push(
          if b.meaning.content is :filler | :overwritten {
            :missing_in_reader
          } else {
            :other_field
          }
        )
      }

      if marks.is_empty() and not compare.constants_match(a.meaning.content, b.meaning.content) {
        marks.push(:other_constant)
      }

      if marks.is_empty() and compare.is_inverted(a.meaning, b.meaning) { marks.push(:inverted) }
      if not compare.widths_match(a.width, b.width) { marks.push(:other_size) }
      if not compare.orders_match(a, b) and (a.width == b.width or marks.is_empty()) {
        marks.push(:other_order)
      }

      if not compare.encodings_match(a.meaning, b.meaning) { marks.push(:other_encoding) }
    }
    (:repeat(_), :repeat(_)) =>
      marks.push(if compare.is_count_in_doubt(put, got) { :uninterpreted } else { :other_count })
    (:end(_), :end(_)) => marks.push(:other_size)
    (:refusal, _) => marks.push(:refused)
    else => if marks.is_empty() { marks.push(:other_field) }
  }

  marks
}

// The rule below says what a user relies on, without using the lining up or the matching rules.

// Whether a reader's step could be meant for a writer's: they share a place or a constant.
spec fn has_something_in_common(put: Step, got: Step) -> Bool {
  put.shape is :field(a)
    and got.shape is :field(b)
    and match (a.meaning.content, b.meaning.content) {
      (:value([], constant), :value(_, checked)) => constant is not none and constant == checked
      (:value(names, _), :value(places, _)) => any name in names { places.has(name) }
      else => false
    }
}

// The writer takes one named field at `put`, the reader stores it at `got`, and neither has any
// other step that could be meant.
spec fn is_one_field(writer: [Step], reader: [Step], put: Int, got: Int) -> Bool {
  0 <= put < writer.size
    and 0 <= got < reader.size
    and writer[put].shape is :field(Field { meaning: Meaning { content: :value([_], _), .. }, .. })
    and (every at in 0..reader.size {
      has_something_in_common(writer[put], reader[at]) == (at == got)
    })
    and (every at in 0..writer.size {
      has_something_in_common(writer[at], reader[got]) == (at == put)
    })
}

spec fn is_marked_swapped(rows: [Row], put: Int, got: Int) -> Bool {
  every row in rows {
    if (row.writer is some(left) and left == put) or (row.reader is some(right) and right == got) {
      row.marks.has(:swapped)
    }
  }
}

// Whatever else the layouts have, before, between or after the two. It's one of them and not both,
// since A B C against C B A only marks A and C.
pub proof fn fields_in_swapped_order_are_marked(
  writer: [Step],
  reader: [Step],
  a_put: Size,
  a_got: Size,
  b_put: Size,
  b_got: Size,
) {
  require is_one_field(writer, reader, a_put, a_got), is_one_field(writer, reader, b_put, b_got)
  require a_put < b_put, b_got < a_got
  claim is_marked_swapped(rows(writer, reader), a_put, a_got)
    or is_marked_swapped(rows(writer, reader), b_put, b_got)

  // The rows are in order, so they can't both be opposite themselves.
  a_field_is_opposite_itself_or_marked(rows(writer, reader), writer, reader, a_put, a_got)
  a_field_is_opposite_itself_or_marked(rows(writer, reader), writer, reader, b_put, b_got)
}

proof fn a_field_is_opposite_itself_or_marked(
  rows: [Row],
  writer: [Step],
  reader: [Step],
  put: Size,
  got: Size,
) {
  require rows.filter_map(row => row.writer) == range_list(0, writer.size)
  require rows.filter_map(row => row.reader) == range_list(0, reader.size)
  require is_in_order(rows, writer.size, reader.size), are_strays_marked(rows, writer, reader)
  require is_one_field(writer, reader, put, got)
  claim is_marked_swapped(rows, put, got)
    or any row in rows { row.writer == put and row.reader == got }

  prove rows.filter_map(row => row.writer)[put] == put
  prove rows.filter_map(row => row.reader)[got] == got
}
