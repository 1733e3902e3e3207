test "a table with every kind of line" {
  parsed = parse("""
    # A comment, and then a blank line.

    versions 1 2
    version-in version Header.Version
    write Writer.U16 16 big  # a comment
    read  Reader.Bits arg1 little
    ignore Writer.Flush
    pair Encode Decode
    pair EncodeNew DecodeNew 2
    """)

  expect parsed.entries == Map.of_pairs([
    ("Writer.U16", Entry { role: :transfer(:write, :bits(16), :big), line: 5 }),
    ("Reader.Bits", Entry { role: :transfer(:read, :bits_in_argument(1), :little), line: 6 }),
    ("Writer.Flush", Entry { role: :ignored, line: 7 }),
  ])
  expect parsed.version_holders.keys() == ["version", "Header.Version"]
  expect parsed.pairs == [
    Pair { writer: "Encode", reader: "Decode", versions: [1, 2], line: 8 },
    Pair { writer: "EncodeNew", reader: "DecodeNew", versions: [2], line: 9 },
  ]
}

test extent_of {
  "12"                   => :bits(12)
  "arg2"                 => :bits_in_argument(2)
  "arg1*8"               => :bytes_in_argument(1)
  "bytes"                => :whole_slice
  "delimited:varint"     => :delimited("varint")
  "align:8"              => :boundary(8)
  "align:arg2"           => :boundary_in_argument(2, 1)
  "align:arg1*8"         => :boundary_in_argument(1, 8)
  "0"                    => none
  "-8"                   => none
  "arg0"                 => none
  "arg1*4"               => none
  "delimited:"           => none
  "99999999999999999999" => none
}

fn complaint(text: Str) -> Text {
  _ = parse(text) catch e { return "{e.line else 0}: {e.message}" }
  "accepted"
}

test complaint {
  ""                       => "0: no pair is declared"
  "pair A B"               => "0: no versions are declared"
  "pair A B 1"             => "accepted"
  "pair A"                 => "1: expected pair WRITER READER [VERSION...]"
  "versions 1\nversions 2" => "2: the versions are declared twice"
  "versions 1 1"           => "1: version 1 is listed twice"
  "versions v1"            => "1: v1 isn't a version number"
  "write A 8\nread A 8"    => "2: A is listed twice"
  "write A 16 middle"      => "1: expected big or little after the width"
  "write A"                => "1: expected write FUNCTION WIDTH [big|little]"
  "put A 8"                => "1: expected write, read, ignore, versions, version-in or pair"
}

test "a boundary is a number above 0 or an argument" {
  bad = each("", "0", "-8", "4*8", "arg0", "arg1*4", "bytes", "delimited:varint", "align:8")
  expect complaint("write A align:{bad}")
    == "1: align:{bad} isn't a width: expected a number above 0, argN or argN*8 after align:"
}

test "a boundary takes no order" {
  width = each("align:8", "align:arg1", "align:arg1*8")
  expect complaint("read A {width} {each("big", "little")}")
    == "1: expected nothing after {width}, since padding has no order"
}
