test "a boolean is inverted if just one side takes 1 to mean false" {
  (put, is_put_inverted) = each(
    ("f.On", false),
    ("!f.On", true),
    ("!!f.On", false),
    ("f.On == false", true),
    ("false != f.On", false),
  )
  (get, is_got_inverted) = each(
    ("r.Bool()", false),
    ("!r.Bool()", true),
    ("r.U8() != 0", false),
    ("r.U8() == 0", true),
    ("r.U8() == 1", false),
    ("1 != r.U8()", true),
    ("!(r.U8() == 0)", false),
    ("(r.U8() == 1) == false", true),
  )
  found = compared("w.Bool({put})", "f.On = {get}")
  expect brief(found.writer[0]) == if is_put_inverted { "!On:8" } else { "On:8" }
  expect brief(found.reader[0]) == if is_got_inverted { "!On:8" } else { "On:8" }
  expect found.rows[0].marks.map(mark => mark.label).join(", ")
    == if is_put_inverted == is_got_inverted { "" } else { "inverted" }
}

test "a boolean that's compared with another constant may not be the one that was written" {
  expect verdict_on("w.Bool(f.On)", "f.On = r.U8() == 'N'") == :unclear(0)
  expect verdict_on("w.U8(f.A)", "f.A = r.U8(); f.On = f.A == 7") == :agree
}

const flag_helpers = `
  func bit(b bool) uint8 { if b { return 1 }; return 0 }
  func named(b bool) (n int) { switch b { case true: n++ }; return }
  func cased(b bool) uint8 { switch { case !b: return 0 }; return 1 }
  func set(v, mask uint8, b bool) uint8 { if !b { return v }; return v | mask }
  func put(w *W, b bool) { if b { w.U8(1); return }; w.U8(0) }
  `

test "each way to set a boolean's bit" {
  body = each(
    `v := f.A; if X { v |= 0x80 }; w.U8(v)`,
    `v := f.A & 127 | 128; if !X { v &^= 128 }; w.U8(v)`,
    `v := f.A; if X { v |= 128 } else { v &^= 128 }; w.U8(v)`,
    `var h Point; if X { h.Y = 128 }; w.U8(h.Y | f.A)`,
    `if X { w.U8(f.A | 128) } else { w.U8(f.A) }`,
    `v := f.A; for i, b := range []bool{X} { if !b { continue }; v |= 128 >> i }; w.U8(v)`,
    "w.U8(bit(X)<<7 | f.A)",
    "w.U8(uint8(named(X))<<7 | f.A)",
    "w.U8(cased(X && version > 0)<<7 | f.A)",
    "w.U8(set(f.A, 128, X))",
  )
  sign = each("", "!")
  expect writes(body.replace("X", "{sign}f.On"), flag_helpers) == "{sign}On:1 big; A:7 big"
}

test "a boolean may be a whole number" {
  body = each("w.U8(bit(f.On))", "put(w, f.On)", `if f.On { w.Bool(true) } else { w.Bool(false) }`)
  expect writes(body, flag_helpers) == "On:8"
  expect writes(`if f.On { return w.U16(0) }; return w.U16(1)`) == "!On:16 big"
  expect writes("w.Varint(named(f.On))", flag_helpers) == "On:varint"

  writer = `if f.On { w.U8(1) } else { w.U8(0) }`
  reader = each("f.On = r.U8() == 1", "f.On = r.U8()&1 != 0", "r.Bits(7); f.On = r.Bits(1) != 0")
  expect verdict_on(writer, reader) == :agree
  expect verdict_on(writer, "f.On = r.U8() == 2") == :unclear(0)
}

test "a branch on a boolean that does more than set its bit" {
  body = each(
    `if f.On { v |= 3 }; w.U8(v)`,
    `if f.On { v |= 1 } else { v |= 2 }; w.U8(v)`,
    `if f.On { v |= f.A<<1 | 1 }; w.U8(v)`,
    `if f.On && f.Off { v |= 1 }; w.U8(v)`,
    `if f.On { if f.Off { v |= 1 } }; w.U8(v)`,
    `if f.On { v |= 1; w.U8(f.A) }; w.U8(v)`,
    `if f.On { w.U8(1); w.U8(f.A) } else { w.U8(0) }`,
    `if f.On { w.U8(1) } else { w.U16(0) }`,
    `if f.On { w.U8(1) } else { w.Pad(8) }`,
    `if f.On { w.U8(1) }; w.U8(0)`,
    `if f.On { w.U8(1); return nil }; w.U8(0); w.U8(f.A)`,
    "w.U8(bit(f.A > 3))",
  )
  expect writes("var v uint8; {body}", flag_helpers).starts_with(on_data)
  expect writes(`var limit uint8; if f.On { limit = 1 }; if version+1 > limit { return ErrBad }`)
    == "?({may_refuse})"
}

test "a word keeps its size if a boolean's bit is set in a way that can't be followed" {
  change = each("v += 1", "v ^= 1", "v |= 1 << f.N", "v |= global")
  expect writes("v := f.A << 4; if f.On \{ {change} }; w.U8(v)") == "?({not_a_field}):8"
}

test "a reader may set a boolean in a branch, or in only some versions" {
  expect reads(`if r.U8()&1 != 0 { f.On = true }`) == "(unused):7 big; On:1 big"
  expect reads(`f.On = true; if r.U8() == 1 { f.On = false }`) == "!On:8"

  cases = `switch r.U8() { case 0: case 1: f.On = true; default: return ErrBad }`
  expect reads(cases) == "On:8"
  expect reads(cases.replace("case 1", "case 255")).contains(on_data)

  body = "v := r.U8(); f.Version = v >> 1; f.On = v&1 != 0 && f.Version > 1"
  expect reads(body, version: 1) == "<version> = 1:7 big; (unused):1 big"
  expect reads(body, version: 2) == "<version> = 2:7 big; On:1 big"
}
