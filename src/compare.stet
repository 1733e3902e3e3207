// Decides whether a writer's layout and a reader's agree, and where they stop agreeing.
import ./layout { Content, Count, Field, Meaning, Order, Step, Width, version_name }

// `at` is the position of the first step that has no match. Both layouts match before it.
pub type Verdict = agree | differ(at: Size) | unclear(at: Size)

pub fn verdict(writer: [Step], reader: [Step]) -> Verdict {
  claim (result is :agree)
    == (writer.size == reader.size and match_up_to(writer, reader, writer.size))
  claim if result is :differ(at) | :unclear(at) {
    match_up_to(writer, reader, at) and not match_at(writer, reader, at)
  }

  claim if result is :differ(at) | :unclear(at) {
    (at < writer.size or at < reader.size)
      and (result is :unclear(_))
        == ((at < writer.size and is_uninterpreted(writer[at]))
          or (at < reader.size and is_uninterpreted(reader[at])))
  }

  for at in 0..max(writer.size, reader.size) {
    if at < writer.size and at < reader.size and steps_match(writer[at], reader[at]) { continue }
    return if is_doubtful(writer, at) or is_doubtful(reader, at) {
      :unclear(at)
    } else {
      :differ(at)
    }
  }

  :agree
}

fn is_doubtful(steps: [Step], at: Size) -> Bool {
  at < steps.size and steps[at].doubt() is not none
}

// The writer's layout, as it's compared with this reader's. One that takes the version from no
// field may check it as it would a constant.
pub fn for_reader(writer: [Step], reader: [Step]) -> List<Step> {
  if reader.any(step => version_in(step) is not none) { return writer }
  writer.map(step => if step.shape is :field(field) and version_in(step) is some(number) {
    meaning = Meaning { ..field.meaning, content: :version(number) }
    Step { ..step, shape: :field(Field { ..field, meaning }) }
  } else {
    step
  })
}

fn version_in(step: Step) -> Text? {
  some(:value([name], number)) = step.content() else return none
  if name == version_name { number } else { none }
}

pub fn steps_match(written: Step, expected: Step) -> Bool {
  match written.shape {
    :field(put) => expected.shape is :field(got)
      and contents_match(put.meaning.content, got.meaning.content)
      and constants_match(put.meaning.content, got.meaning.content)
      and not is_inverted(put.meaning, got.meaning)
      and widths_match(put.width, got.width)
      and orders_match(put, got)
      and encodings_match(put.meaning, got.meaning)
    :repeat(put) => expected.shape is :repeat(got) and counts_match(put, got)
    :end(_) => expected.shape is :end(_) and not written.is_uneven and not expected.is_uneven
    :refusal | :unknown(_) => false
  }
}

// A reader may skip a constant or padding, but not a part of the record.
pub fn contents_match(put: Content, got: Content) -> Bool {
  match put {
    :value(names, constant) => if names.is_empty() {
      got is :filler or (got is :value(_, checked) and checked is not none and checked == constant)
    } else {
      got is :value(places, _) and places.has(names[0])
    }
    :version(constant) => got is :value([], some(checked)) and checked == constant
    :filler => got is :filler
    :overwritten | :unknown(_) => false
  }
}

// A check that only one side makes isn't compared.
pub fn constants_match(put: Content, got: Content) -> Bool {
  :value(_, some(written)) = put else return true
  :value(_, some(expected)) = got else return true
  written == expected
}

// Whether just one side takes 1 to mean false.
pub fn is_inverted(put: Meaning, got: Meaning) -> Bool {
  put.content is :value([name, ..], _) and put.inverted.has(name) != got.inverted.has(name)
}

// Only a field that both steps have can be encoded differently.
pub fn encodings_match(put: Meaning, got: Meaning) -> Bool {
  :value([name, ..], _) = put.content else return true
  not contents_match(put.content, got.content) or put.encodings.get(name) == got.encodings.get(name)
}

pub fn widths_match(put: Width, got: Width) -> Bool {
  match put {
    :bits(_) | :delimited(_) | :up_to(_) => put == got
    :bytes(count) => got is :bytes(other) and counts_match(count, other)
  }
}

// Skipped bits have no order, and nor has a single byte. But two helpers that both give an order
// for a few bits may pack them from different ends. So may a word and a helper that gives none.
pub fn orders_match(put: Field, got: Field) -> Bool {
  if put.order == got.order or got.meaning.content is :filler { return true }
  :bits(bits) = put.width else return false
  has_part = put.low_bit is not none or got.low_bit is not none
  (bits == 8 or (bits < 8 and not has_part))
    and (put.order is :unordered or got.order is :unordered)
}

pub fn counts_match(put: Count, got: Count) -> Bool {
  match put {
    :fixed(_) => put == got
    :field(names) => not names.is_empty() and got is :field(places) and places.has(names[0])
    :unwritten(_) => false
  }
}

// Whether these are two groups whose counts differ, though they may run equally often.
pub fn is_count_in_doubt(written: Step, expected: Step) -> Bool {
  written.shape is :repeat(put)
    and expected.shape is :repeat(got)
    and not counts_match(put, got)
    and (written.may_end_early or expected.may_end_early)
}

spec fn match_at(writer: [Step], reader: [Step], at: Int) -> Bool {
  0 <= at < writer.size and at < reader.size and steps_match(writer[at], reader[at])
}

spec fn match_up_to(writer: [Step], reader: [Step], end: Int) -> Bool {
  every at in 0..end { match_at(writer, reader, at) }
}

// The rules below say what must never happen, without using the matching rules above.

spec fn is_uninterpreted(step: Step) -> Bool {
  step.shape is :unknown(_)
    or (step.shape is :field(field) and field.meaning.content is :unknown(_))
}

pub proof fn an_uninterpreted_step_never_agrees(writer: [Step], reader: [Step], at: Size) {
  require (at < writer.size and is_uninterpreted(writer[at]))
    or (at < reader.size and is_uninterpreted(reader[at]))
  claim verdict(writer, reader) is not :agree
}

spec fn holds_only(step: Step, name: Text) -> Bool {
  step.shape is :field(field) and field.meaning.content is :value(names, _) and names == [name]
}

// The reader may keep the value in other places too.
spec fn is_read_into(step: Step, name: Text, instead_of: Text) -> Bool {
  step.shape is :field(field)
    and field.meaning.content is :value(names, _)
    and names.has(name)
    and not names.has(instead_of)
}

// Whatever their widths, and whatever lies between them, they're reported no later than the first.
pub proof fn swapped_fields_never_agree(
  writer: [Step],
  reader: [Step],
  first: Size,
  second: Size,
  a: Text,
  b: Text,
) {
  require first < second < writer.size, second < reader.size, a != b
  require holds_only(writer[first], a), holds_only(writer[second], b)
  require is_read_into(reader[first], b, a), is_read_into(reader[second], a, b)
  claim verdict(writer, reader) is :differ(at) | :unclear(at) and at <= first
}

pub proof fn a_field_is_read_as_it_was_written(
  writer: [Step],
  reader: [Step],
  at: Size,
  name: Text,
) {
  require at < writer.size, holds_only(writer[at], name)
  claim if verdict(writer, reader) is :agree and writer[at].shape is :field(put) {
    reader[at].shape is :field(got)
      and got.meaning.content is :value(places, _)
      and places.has(name)
      and (if put.width is :bits(bits) {
        got.width == :bits(bits) and (bits <= 8 or got.order == put.order)
      })
  }
}

pub proof fn no_boolean_comes_back_inverted(
  writer: [Step],
  reader: [Step],
  at: Size,
  name: Text,
  sent: Bool,
) {
  require verdict(writer, reader) is :agree, at < writer.size, holds_only(writer[at], name)
  claim passed_through(reader[at], name, passed_through(writer[at], name, sent)) == sent
}

// A boolean on its way into a step's bit, or out of it.
spec fn passed_through(step: Step, name: Text, truth: Bool) -> Bool {
  if step.shape is :field(field) and field.meaning.inverted.has(name) { not truth } else { truth }
}

// A float's bits are never taken for a number, or for those of a float of another size.
pub proof fn both_sides_handle_a_floats_bits_or_neither(
  writer: [Step],
  reader: [Step],
  at: Size,
  name: Text,
  size: Size,
) {
  require verdict(writer, reader) is :agree, at < writer.size, holds_only(writer[at], name)
  claim has_float_bits(reader[at], name, size) == has_float_bits(writer[at], name, size)
}

spec fn has_float_bits(step: Step, name: Text, size: Size) -> Bool {
  step.shape is :field(field)
    and field.meaning.encodings.get(name) is some(casts)
    and casts.has(:to_bits(size))
}

// Every field takes as much of the stream on both sides, whether it's named, a constant or padding.
pub proof fn agreeing_fields_are_equally_long(writer: [Step], reader: [Step], at: Size) {
  require verdict(writer, reader) is :agree, at < writer.size
  claim if writer[at].shape is :field(put) {
    reader[at].shape is :field(got) and match put.width {
      :bits(bits) => got.width == :bits(bits)
      :delimited(encoding) => got.width == :delimited(encoding)
      :up_to(boundary) => got.width == :up_to(boundary)
      :bytes(count) => got.width is :bytes(other) and is_same_number(count, other)
    }
  }
}

pub proof fn agreeing_groups_have_the_same_rounds(writer: [Step], reader: [Step], at: Size) {
  require verdict(writer, reader) is :agree, at < writer.size
  claim if writer[at].shape is :repeat(count) {
    reader[at].shape is :repeat(other) and is_same_number(count, other)
  }

  claim (writer[at].shape is :end(_)) == (reader[at].shape is :end(_))
}

// A number that isn't in the stream is never the same, since the reader can't know it.
spec fn is_same_number(written: Count, expected: Count) -> Bool {
  match (written, expected) {
    (:fixed(a), :fixed(b)) => a == b
    (:field([name, ..]), :field(places)) => places.has(name)
    else => false
  }
}

// The places that hold the number of a group's rounds, or of a field's bytes.
spec fn counted_by(step: Step) -> [Text] {
  match step.shape {
    :repeat(:field(names)) | :field(Field { width: :bytes(:field(names)), .. }) => names
    else => []
  }
}

spec fn places_of(step: Step) -> [Text] {
  if step.shape is :field(field) and field.meaning.content is :value(names, _) { names } else { [] }
}

// The reader never counts by the wrong field. If the writer's count is the field at `source`, and
// the reader's is the one at `used`, they're the same. A place only ends up with one field.
pub proof fn a_count_is_taken_from_where_it_was_written(
  writer: [Step],
  reader: [Step],
  at: Size,
  source: Size,
  used: Size,
  name: Text,
) {
  require verdict(writer, reader) is :agree, at < writer.size, source < at, used < at
  require counted_by(writer[at]) == [name], holds_only(writer[source], name)
  require counted_by(reader[at]) == places_of(reader[used])
  require source == used
    or not (places_of(reader[source]).has(name) and places_of(reader[used]).has(name))
  claim used == source
}

// A constant or padding never ends up in the record unchecked, and never fails the reader's check.
pub proof fn a_constant_is_skipped_or_expected(writer: [Step], reader: [Step], at: Size) {
  require verdict(writer, reader) is :agree, at < writer.size
  claim if writer[at].shape is :field(put) and places_of(writer[at]).is_empty() {
    reader[at].shape is :field(got)
      and (got.meaning.content is :filler
        or (put.meaning.content is :value(_, some(constant)) | :version(constant)
          and got.meaning.content is :value(_, some(expected))
          and expected == constant))
  }
}

spec fn holds(step: Step, names: [Text], constant: Text) -> Bool {
  step.shape is :field(Field { meaning: Meaning { content: :value(places, some(number)), .. }, .. })
    and places == names
    and number == constant
}

// The version is never skipped. Unless it's kept, it's checked by a reader that has no other.
pub proof fn the_version_is_kept_or_checked(
  writer: [Step],
  reader: [Step],
  at: Size,
  other: Size,
  number: Text,
) {
  require at < writer.size, holds(writer[at], [version_name], number), other < reader.size
  claim if verdict(for_reader(writer, reader), reader) is :agree {
    places_of(reader[at]).has(version_name)
      or (holds(reader[at], [], number) and not holds(reader[other], [version_name], number))
  }
}

// Whichever comes first, and even in the version that the constant equals.
pub proof fn the_version_swapped_with_a_constant_never_agrees(
  writer: [Step],
  reader: [Step],
  put: Size,
  got: Size,
  number: Text,
  constant: Text,
) {
  require put < writer.size, put < reader.size, got < reader.size
  require holds(writer[put], [version_name], number), holds(reader[got], [version_name], number)
  require holds(reader[put], [], constant)
  claim verdict(for_reader(writer, reader), reader) is :differ(at) | :unclear(at) and at <= put
}

// So the other rules hold of the layout that the writer really has.
pub proof fn only_the_version_depends_on_the_reader(writer: [Step], reader: [Step], at: Size) {
  require at < writer.size
  claim for_reader(writer, reader).size == writer.size
  claim for_reader(writer, reader)[at] == writer[at]
    or (holds_only(writer[at], version_name)
      and writer[at].shape is :field(field)
      and for_reader(writer, reader)[at].shape is :field(compared)
      and compared.width == field.width
      and compared.order == field.order)
}

// Whether or not the field has a name, the reader doesn't reject the only value that's written.
pub proof fn no_field_is_held_to_two_constants(writer: [Step], reader: [Step], at: Size) {
  require verdict(writer, reader) is :agree, at < writer.size
  claim if writer[at].shape
        is :field(Field { meaning: Meaning { content: :value(_, some(written)), .. }, .. })
      and reader[at].shape
        is :field(Field { meaning: Meaning { content: :value(_, some(expected)), .. }, .. }) {
    written == expected
  }
}

pub proof fn nothing_is_read_in_another_byte_order(writer: [Step], reader: [Step], at: Size) {
  require verdict(writer, reader) is :agree, at < writer.size
  claim if writer[at].shape is :field(put)
      and reader[at].shape is :field(got)
      and got.meaning.content is not :filler {
    (put.order, got.order) is not (:big, :little) | (:little, :big)
      and (got.order == put.order or (put.width is :bits(bits) and bits <= 8))
  }
}

// With the same offset and size, that makes them the same bits.
pub proof fn a_part_is_read_from_the_same_end(writer: [Step], reader: [Step], at: Size) {
  require verdict(writer, reader) is :agree, at < writer.size
  claim if writer[at].shape is :field(put)
      and reader[at].shape is :field(got)
      and (put.low_bit, got.low_bit) is not (none, none)
      and got.meaning.content is not :filler {
    got.order == put.order
      or (put.width == :bits(8) and (put.order, got.order) is (:unordered, _) | (_, :unordered))
  }
}

pub proof fn a_refused_version_never_agrees(writer: [Step], reader: [Step], at: Size) {
  require (at < writer.size and writer[at].shape is :refusal)
    or (at < reader.size and reader[at].shape is :refusal)
  claim verdict(writer, reader) is not :agree
}

pub proof fn an_uneven_group_never_agrees(writer: [Step], reader: [Step], at: Size) {
  require (at < writer.size and writer[at].shape is :end(_) and writer[at].is_uneven)
    or (at < reader.size and reader[at].shape is :end(_) and reader[at].is_uneven)
  claim verdict(writer, reader) is not :agree
}

spec fn is_plain(step: Step) -> Bool {
  match step.shape {
    :field(field) => (field.meaning.content is :filler | :value([_, ..], _) | :value(_, some(_)))
      and (if field.width is :bytes(count) { count is :fixed(_) | :field([_, ..]) })
    :repeat(count) => count is :fixed(_) | :field([_, ..])
    :end(_) => not step.is_uneven
    :refusal | :unknown(_) => false
  }
}

// The rules above would all hold if nothing ever agreed.
pub proof fn a_layout_agrees_with_itself(steps: [Step]) {
  require every step in steps { is_plain(step) }
  claim verdict(steps, steps) is :agree
}
