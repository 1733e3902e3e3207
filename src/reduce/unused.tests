test "a value that's computed with isn't skipped, even if it's also thrown away" {
  body = each(
    "m := r.U8(); _ = m; f.A = m & 21",
    "m := r.U8(); f.A = m & 21; _ = m",
    "m := r.U8(); f.A = uint8(float32(m)) & 15; _ = m",
  )
  expect reads(body) == "?({not_kept}):8"
}

test "bytes that are checked one by one aren't skipped, even if they're then thrown away" {
  magic = `func magic(r *R) []byte { m := r.Raw(2); if m[0] != 'F' { panic(0) }; return m }`
  expect reads("magic(r)", magic) == "?({not_kept}):16"
}

test "bits that are only checked for some records aren't unused" {
  check = each(`if f.On { if v&2 != 0 { return ErrBad } }`, `if f.On && v&2 != 0 { return ErrBad }`)
  expect reads("v := r.U8(); f.On = v&1 != 0; {check}") == "?({not_kept}):8"
}

test "a word may have no parts in some versions" {
  body = each(
    `v := r.U8(); if f.Version > 1 { f.A = v >> 4 }`,
    `v := r.U8() >> 4; if f.Version > 1 { f.A = v }`,
    `var v uint8; r.Into(&v); if f.Version > 1 { f.A = v >> 4 }`,
    "unpack(f, r.U8())",
  )
  unpack = `func unpack(f *Frame, v uint8) { if f.Version > 1 { f.A = v >> 4 } }`
  expect reads("f.Version = r.U8(); {body}", unpack, 1) == "<version> = 1:8; (unused):8"
  expect reads("f.Version = r.U8(); {body}", unpack, 2)
    == "<version> = 2:8; A:4 big; (unused):4 big"
}

test "bits that the trace loses sight of aren't unused" {
  use = each(
    "f.B = hash(v)",
    "f.B = hash(&v)",
    `if (Point{v, 0}) != f.Pos { return ErrBad }`,
    `for i := range f.Table { f.Table[i] = v & 1; v >>= 1 }`,
    `var last uint8; for range 20 { last = v & 15 }; f.B = last`,
  )
  expect reads("v := r.U8(); {each("", "f.A = v >> 4")}; {use}") == "?({not_kept}):8"

  reader = `v := r.U8(); f.A = v >> 4; func() { f.B = v & 15 }()`
  expect verdict_on("w.U8(f.A<<4 | f.B)", reader) == :unclear(1)
  expect verdict_on("w.U8(f.A << 4)", reader) == :unclear(2)
}

test "nor are those in a list that it loses sight of" {
  body = each(
    `f.Data = []byte{1}; for range 20 { f.Data = append(f.Data, r.U8()&15) }`,
    `var t [20]byte; for i := range t { t[i] = r.U8() & 15 }; f.Data = t[:global]`,
  )
  expect reads(body) == "repeat 20 \{; ?({not_kept}):8; }"
}

test "a group may read each of its words into the same variable" {
  round = each("f.Table[i] = v & 15", "p.X = v & 15; f.Table[i] = p.X")
  expect reads("var v uint8; var p Point; for i := range 20 \{ v = r.U8(); {round} }")
    == `repeat 20 {; (unused):4 big; Table[i]:4 big; }`
}
