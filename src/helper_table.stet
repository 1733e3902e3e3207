// Reads the table: the package's basic helpers, the versions, and the pairs to compare.
import ./layout { Boundary, Order }

pub type Side = write | read

// How much of the stream a helper uses. Arguments count from 1, and don't include a receiver.
pub type Extent =
  | bits(Size)
  | bits_in_argument(Size)
  | bytes_in_argument(Size)
  | whole_slice
  | delimited(encoding: Text)
  | boundary(Boundary)
  | boundary_in_argument(Size, unit: Size)  // the argument counts units of this many bits

pub fn Extent.is_to_boundary(self) -> Bool { self is :boundary(_) | :boundary_in_argument(_, _) }

pub type Role = transfer(side: Side, extent: Extent, order: Order) | ignored

pub data Entry { role: Role, line: Int }
pub data Pair { writer: Text, reader: Text, versions: List<Int>, line: Int }

pub data Table {
  entries: Map<Text, Entry>,
  pairs: List<Pair>,
  version_holders: Map<Text, Int>,  // the line of each variable, and of each Type.Field
}

// `line` is none for something that the table lacks.
pub data TableError { line: Int?, message: Text }

pub fn parse(text: Str) -> Table {
  // With nothing to compare, every pair would agree.
  claim if succeeds {
    not result.pairs.is_empty() and every pair in result.pairs { not pair.versions.is_empty() }
  }

  var entries = Map<Text, Entry>(), pairs = List<Pair>(), version_holders = Map<Text, Int>()
  var versions = List<Int>()
  for index, whole_line in text.lines() {
    line = index + 1
    words = whole_line.cut('#').0.words().list()
    match words {
      [] => {}
      ["versions", _, ..] => {
        if not versions.is_empty() {
          fail TableError { line, message: "the versions are declared twice" }
        }

        versions = parse_versions(words[1..], line)
      }
      ["version-in", _, ..] => for name in words[1..] {
        _ = version_holders.get_or_insert(name, line)
      }
      ["pair", writer, reader, ..] =>
        pairs.push(Pair { writer, reader, versions: parse_versions(words[3..], line), line })
      ["ignore", name] => add_entry(edit entries, name, Entry { role: :ignored, line })
      [word, name, width, ..] if Side.from_name(word) is some(side) => {
        extent = parse_extent(width, line)
        if extent.is_to_boundary() and words.size > 3 {
          fail TableError {
            line,
            message: "expected nothing after {width}, since padding has no order",
          }
        }

        role = Role.transfer(side, extent, parse_order(words[3..], line))
        add_entry(edit entries, name, Entry { role, line })
      }
      [word, ..] => fail TableError { line, message: "expected {usage(word)}" }
    }
  }

  if pairs.is_empty() {
    fail TableError { line: none, message: "no pair is declared" }
  }

  Table { entries, pairs: with_versions(pairs, versions), version_holders }
}

table usage(word: Str) -> Str {
  "versions"   => "versions NUMBER..."
  "version-in" => "version-in NAME..."
  "pair"       => "pair WRITER READER [VERSION...]"
  "ignore"     => "ignore FUNCTION"
  "write"      => "write FUNCTION WIDTH [big|little]"
  "read"       => "read FUNCTION WIDTH [big|little]"
  else         => "write, read, ignore, versions, version-in or pair"
}

fn add_entry(edit entries: Map<Text, Entry>, name: Str, take entry: Entry) {
  if entries.has(name) {
    fail TableError { line: entry.line, message: "{name} is listed twice" }
  }

  entries[name] = entry
}

fn with_versions(pairs: [Pair], declared: [Int]) -> List<Pair> {
  claim if succeeds {
    result.size == pairs.size and every pair in result { not pair.versions.is_empty() }
  }

  if declared.is_empty() and pairs.any(pair => pair.versions.is_empty()) {
    fail TableError { line: none, message: "no versions are declared" }
  }

  pairs.map(pair => if pair.versions.is_empty() {
    Pair { ..pair, versions: declared }
  } else {
    pair
  })
}

fn parse_versions(words: [Str], line: Int) -> List<Int> {
  var versions = List<Int>()
  for word in words {
    version = word.to_int() else fail TableError { line, message: "{word} isn't a version number" }
    if versions.has(version) {
      fail TableError { line, message: "version {word} is listed twice" }
    }

    versions.push(version)
  }

  versions
}

fn parse_extent(word: Str, line: Int) -> Extent {
  expected = if word.starts_with("align:") {
    "a number above 0, argN or argN*8 after align:"
  } else {
    "a number of bits, argN, argN*8, bytes or delimited:NAME"
  }

  extent_of(word)
    else fail TableError { line, message: "{word} isn't a width: expected {expected}" }
}

fn extent_of(word: Str) -> Extent? {
  if word == "bytes" { return :whole_slice }
  if word.strip_prefix("delimited:") is some(encoding) {
    return if encoding.is_empty() { none } else { :delimited(encoding) }
  }

  boundary = word.strip_prefix("align:") else return counted_extent(word)
  match try counted_extent(boundary) {
    :bits(bits) => :boundary(bits)
    :bits_in_argument(number) => :boundary_in_argument(number, 1)
    :bytes_in_argument(number) => :boundary_in_argument(number, 8)
    else => none
  }
}

fn counted_extent(word: Str) -> Extent? {
  argument = word.strip_prefix("arg") else return :bits(try positive(word))
  if argument.strip_suffix("*8") is some(digits) { return :bytes_in_argument(try positive(digits)) }
  :bits_in_argument(try positive(argument))
}

fn positive(digits: Str) -> Size? {
  number = try Size.of(try digits.parse_digits(10))
  if number > 0 { number } else { none }
}

fn parse_order(words: [Str], line: Int) -> Order {
  match words {
    [] => :unordered
    ["big"] => :big
    ["little"] => :little
    else => fail TableError { line, message: "expected big or little after the width" }
  }
}
