// A layout is what one function writes or reads in one version: its steps, in the stream's order.

pub type Order = big | little | unordered

// How many times a group repeats, or how many bytes a field has.
pub type Count =
  | fixed(Size)
  | field(names: List<Text>)  // the value of an earlier field
  | unwritten(name: Text)     // a number that the writer knows, and hasn't put in the stream

// In bits, counted from the record's start.
pub type Boundary = Size where it > 0

pub type Width =
  | bits(Size)
  | bytes(Count)
  | delimited(encoding: Text)  // the field marks its own end, as a varint does
  | up_to(Boundary)            // padding, as far as the next multiple

// What a field holds. A writer's field has at most one name, which is where it comes from. A
// reader's has a name for each place where it ends up. Either has a constant if it's checked
// against one.
pub type Content =
  | value(names: List<Text>, constant: Text?)
  | version(constant: Text)  // a writer's, for a reader that takes it from no field
  | filler                   // padding that's written, or bits that are skipped on purpose
  | overwritten              // read into the record, and then replaced by a later field
  | unknown(reason: Text)

// Both sides give the version this name, since one may have it in a field and the other not.
pub const version_name = "<version>"

// Turns a float of this size into its bits, or back.
pub type Cast = to_bits(size: Size) | from_bits(size: Size)

pub fn Cast.inverse(self) -> Cast {
  match self {
    :to_bits(size) => :from_bits(size)
    :from_bits(size) => :to_bits(size)
  }
}

// For each place in the record that has any, the casts that lead from there to the stream.
pub type Encodings = Map<Text, List<Cast>>

// What a field, or a part of a word, stands for.
pub data Meaning {
  content: Content,
  inverted: List<Text> = [],  // the booleans among its names that are false when it's 1
  encodings: Encodings = Map(),
}

pub data Field {
  width: Width,
  order: Order,
  meaning: Meaning,
  low_bit: Size? = none,  // in its word, if it's only a part of that
}

pub type Shape =
  | field(Field)
  | repeat(Count)
  | end(start: Size)  // closes the group that the `repeat` at position `start` opened
  | refusal           // the function fails here, whatever the record holds
  | unknown(reason: Text)

pub data Site { file: Text, line: Int }

pub data Step {
  shape: Shape,
  site: Site,
  may_end_early: Bool = false,  // it opens a group that an unknown step may leave
  is_uneven: Bool = false,      // it closes a group whose rows only hold for the first round
  origin: Size = 0,             // its position before words were divided
}

// Returns none unless it's a field.
pub fn Step.content(self) -> read Content? {
  if @shape is :field(field) { field.meaning.content } else { none }
}

// Why this step couldn't be interpreted, if it couldn't.
pub fn Step.doubt(self) -> Text? {
  match @shape {
    :unknown(reason) | :field(Field { meaning: Meaning { content: :unknown(reason), .. }, .. }) =>
      reason
    :field(_) | :repeat(_) | :end(_) | :refusal => none
  }
}

pub fn Step.boundary(self) -> Boundary? {
  if @shape is :field(Field { width: :up_to(boundary), .. }) { boundary } else { none }
}

// Constants are compared by their text, so both sides have to spell them this way.
pub fn spelled(number: i128) -> Text {
  if Int.of(number) is some(small) and small > 255 {
    "0x{small.to_radix(16, 1)}"
  } else {
    "{number}"
  }
}
