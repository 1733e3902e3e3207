test "a writer's version is a parameter, a field of the record or a field of the stream" {
  holder = each("version", "f.Version", "w.version", "g.Version")
  body = "g := *f; w.U8(uint8({holder})); if {holder} >= 2 \{ w.U8(f.A) } else \{ w.U8(f.B) }"
  expect writes(body, version: 1) == "<version> = 1:8; B:8"
  expect writes(body, version: 2) == "<version> = 2:8; A:8"
}

test "a field that's put in a holder is the version, even if it was written before" {
  expect writes("w.U8(f.A); version = f.A; w.U8(version)") == "<version> = 1:8; <version> = 1:8"
}

test "a reader's version is the field that it puts in a holder" {
  start = each(
    "f.Version = r.U8(); v := f.Version",
    "v := r.U8(); f.Version = v",
    "version := r.U8(); v := int(version)",
    "r.Into(&f.Version); v := f.Version",
    `*f = Frame{Version: r.U8()}; v := f.Version`,
  )
  body = "{start}; if v > 1 && !(v == 3) \{ f.A = r.U8() }"
  expect reads(body, version: 1) == "<version> = 1:8"
  expect reads(body, version: 2) == "<version> = 2:8; A:8"
  expect reads(body, version: 3) == "<version> = 3:8"
}

test "a version that's checked before it's put in a holder is still refused" {
  check = each("v != 2", "v < 2", "v != 2 && v != 3")
  body = "v := r.U8(); if {check} \{ return ErrBad }; f.Version = v"
  expect reads(body, version: 1) == "(refuses)"
  expect reads(body, version: 2) == "<version> = 2:8"
  expect reads("{body}; defer r.U8()", version: 1) == "(refuses)"
  expect writes("v := f.A; if {check} \{ return ErrBad }; version = v; w.U8(version)")
    == "(refuses)"
}

test "what's computed from the version before it's put in a holder isn't the version" {
  expect writes("w.U8(f.A - 1); version = f.A; _ = version") == "= 0:8"
  expect writes(`if f.A == 9 { version = f.A; _ = version }; w.U8(f.A)`).starts_with(on_data)
}

test "a large version is spelled like the constant that it has to match" {
  expect writes("w.U16(300); w.U16(uint16(w.version))", version: 300)
    == "= 0x12c:16 big; <version> = 0x12c:16 big"
}

test "the version isn't known before it's read, or if it could be either of two fields" {
  expect reads(`if f.Version > 1 { r.U8() }`).starts_with("?(this branch depends")
  expect reads("f.Version = r.U8(); version := r.U8()")
    .ends_with("?(more than one field holds the version)")
  expect reads("f.Version = r.U8() + 1").ends_with("?(the version is computed from what's read)")
  expect writes(`if version-2 > 5 { w.U8(f.A) }`).starts_with("?(this branch depends")
}

test "a switch, with its default, fallthrough and break" {
  body = `
    switch version {
    default: return fmt.Errorf("version %d", version)
    case 3: w.U8(f.A); fallthrough
    case 1, 2: w.U8(f.B); if version == 2 { break }; w.U8(f.N)
    case 4: return nil
    }
    w.U8(0)
    `
  expect writes(body, version: 1) == "B:8; N:8; = 0:8"
  expect writes(body, version: 2) == "B:8; = 0:8"
  expect writes(body, version: 3) == "A:8; B:8; N:8; = 0:8"
  expect writes(body, version: 4) == ""
  expect writes(body, version: 5) == "(refuses)"
}

test "each comparison of the version, and sums with it" (version: Small, other: Small) {
  (sign, is_true) = each(
    ("==", version == other),
    ("!=", version != other),
    ("<", version < other),
    ("<=", version <= other),
    (">", version > other),
    (">=", version >= other),
  )
  body = "on := version {sign} {other} && true; if on \{ w.Pad(int(version)*6/2 + 1) }"
  expect writes(body, version: version) == if is_true { "(unused):{3 * version + 1}" } else { "" }
}

test "a function's own stream only has the version if it's given it" {
  rest = `w.U8(f.A); if w.version == 1 { w.U8(f.B) }; return w.buf`
  expect marshals("w := W\{}; {rest}").contains(on_data)
  expect marshals("w := W\{version: int(f.Version)}; {rest}") == "A:8; B:8"
}

test "no holder that a function makes for itself has the version unless it's put there" (
  version: Small,
) {
  holder =
    each("w.version", "(&w).version", "*(&w.version)", "g.Version", "new(W).version", "version")
  start = each("var w W", `w := W{}`, "w := *new(W)", `w := W{version: 0}`)
  first = each("", "w.U8(f.A);")
  body = "{start}; var g Frame; var version int; {first} w.U8(uint8({holder})); return w.buf"
  expect not reduced("func F(f *Frame) []byte \{ {body} }", :write, version).contains(version_name)
}

table Byte | put: Str          | get: Str {
  version  | "w.U8(f.Version)" | "f.Version = r.U8()"
  one      | "w.U8(1)"         | `if r.U8() != 1 { panic(0) }`
  two      | "w.U8(2)"         | `if r.U8() != 2 { panic(0) }`
  field    | "w.U8(f.A)"       | `f.A = r.U8(); if f.A != 2 { panic(0) }`
  skipped  | "w.Pad(8)"        | "r.U8()"
}

test "the version has to be kept, or else be checked by a reader that has it from nowhere else" {
  version = each(1, 2)
  opposite = each(Byte.all)

  // The other byte is always read correctly.
  same = if version == 1 { Byte.one } else { :two }
  (put, get) = each(
    (Byte.one, Byte.one),
    (Byte.two, Byte.skipped),
    (same, Byte.version),
    (Byte.version, Byte.version),
  )
  (writer, reader) = each(
    ("{Byte.version.put}; {put.put}", "{opposite.get}; {get.get}"),
    ("{put.put}; {Byte.version.put}", "{get.get}; {opposite.get}"),
  )
  expect (verdict_on(writer, reader, version) is :agree)
    == (get is not :version and (opposite is :version or opposite == same))
}

test "a reader for one version may still refuse it" {
  check = each("v > 1", "v > global")
  reader = "v := r.U8(); if {check} \{ panic(0) }; if v != 2 \{ panic(0) }"
  expect verdict_on(Byte.version.put, reader, 2) is not :agree
}

test "a check on the version is still found after padding that has no row" {
  reader = `r.Align(); v := r.U8(); if v > 1 { panic(0) }; if v != 2 { panic(0) }`
  expect on_one_line(compared("w.U8(f.Version)", reader, 2).reader) == "(refuses)"
}

test "the version may be a part, and a check on its bits may refuse it" {
  keep = "f.Version = v >> 5; f.A = v & 31"
  around = each("CHECK; {keep}", "{keep}; CHECK", "f.Version = v; {keep}; CHECK")
  body = "v := r.U8(); {around}".replace("CHECK", `if TEST { return ErrBad }`)
  exact = body.replace("TEST", each("v>>5 > 1", "v&0xe0 != 0x20"))
  expect reads(exact, version: 1) == "<version> = 1:3 big; A:5 big"
  expect reads(exact, version: 2) == "(refuses)"
  expect reads(body.replace("TEST", each("v >= 0x40", "v>>6 != 0")), version: 2).contains("?(")
}

test "a reader for one version may check it in a part" {
  writer = "w.U8(f.Version<<4 | f.A)"
  reader = `v := r.U8(); if v&0xf0 != 0x20 { panic(0) }; f.A = v & 15`
  expect verdict_on(writer, reader, 1) == :differ(0)
  expect verdict_on(writer, reader, 2) == :agree
  expect verdict_on(writer, "{reader}; if v > 0x1f \{ panic(0) }", 2) is not :agree
  expect verdict_on("w.U8(f.Version & 7)", `if r.U8() != 2 { panic(0) }`, 2) == :agree
}

test "a boolean may overlap the version" {
  expect reads("v := r.U8(); f.Version = v >> 1; f.On = v&2 != 0")
    == "?(<version> and On overlap):8"
}

test "knowing the version may put an unknown step where it was read" {
  rejected = `if f.On { if r.U8()&16 == 0 { return ErrBad }; return ErrBad }`
  version = `v := r.U8() >> 4; if v > 1 { return ErrBad }; f.Version = v`
  expect reads("{rejected}; {version}").starts_with(on_data)
}
