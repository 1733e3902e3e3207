test "a writer's fields are named after where they come from" {
  expect writes("w.U8(f.A); w.U16(f.Wide); w.U8(f.Pos.X); w.U8(f.Next.Y)")
    == "A:8; Wide:16 big; Pos.X:8; Next.Y:8"
  expect writes("a, b := f.A, f.B; a, b = b, a; w.U8(a); w.U8(b)") == "B:8; A:8"
  expect writes("p := &f.Pos; q := f.Pos; w.U8(p.X); w.U8(q.Y)") == "Pos.X:8; Pos.Y:8"
  expect writes("var z uint8; w.U16(0xCAFE); w.U8(z); w.Varint(-1)")
    == "= 0xcafe:16 big; = 0:8; = -1:varint"
}

test "a reader's fields are named after where they end up" {
  expect reads("f.A = r.U8(); f.Wide, _ = r.U16(); r.Into(&f.Pos.X)") == "A:8; Wide:16 big; Pos.X:8"
  expect reads("a := r.U8(); b := r.U8(); f.B, f.A = a, b") == "B:8; A:8"
  expect reads("f.A = r.U8(); f.B = r.U8(); f.A, f.B = f.B, f.A") == "B:8; A:8"
  expect reads(`f.Next = &Point{Y: r.U8(), X: r.U8()}`) == "Next.Y:8; Next.X:8"
  expect reads("f.A = r.U8(); f.B = f.A") == "A, B:8"
  expect reads("r.U8(); _ = r.U8()") == "(unused):8; (unused):8"
  expect reads("f.A = r.U8(); f.A = r.U8()") == "(overwritten):8; A:8"
}

test "a width may be an argument, if it's the same in every run" {
  expect writes("n := 3; w.Bits(uint64(f.A), n+2); w.Pad(n)") == "A:5 big; (unused):3"
  expect reads("f.A = uint8(r.Bits(5))") == "A:5 big"
  expect writes("w.Bits(1, int(f.N))") == "?(can't tell how many bits W.Bits uses)"
  expect writes("w.Bits(4, 2)") == "?(4 doesn't fit in 2 bits):2 big"
  expect writes("n := uint8(200); w.Pad(int(n + n))") == "?(can't tell how many bits W.Pad uses)"
}

test "padding of no bits isn't a field" {
  expect writes("w.Pad(int(version) - 1); w.U8(f.A)") == "A:8"
  expect reads(`if r.Bits(0) != 0 { return ErrBad }; r.Fill(nil)`) == ""
  expect reads(`if r.Bits(0) != 1 { return ErrBad }`) == "(refuses)"
}

test "padding that has no offset shows its boundary in bits" {
  expect writes("w.Varint(1); w.Align(); w.PadTo(4); w.PadTo(int(version))", version: 2)
    == "= 1:varint; (unused):to 8; (unused):to 32; (unused):to 16"
  expect reads(
    `r.Varint(); f.A = uint8(r.Align()); if err := r.SkipTo(3); err != nil { return err }`
  ) == "(unused):varint; (unused):to 8; (unused):to 3"
}

test "a boundary has to be a constant above 0" {
  boundary = each("0", "-1", "int(f.N)", "int(global)", "1 << 62")
  expect writes("w.PadTo({boundary})") == "?(can't tell how many bits W.PadTo uses)"
  expect reads("r.SkipTo({boundary})") == "?(can't tell how many bits R.SkipTo uses)"
}

test "padding that has a size is like any other" {
  writer = each(
    "w.Bits(uint64(f.A), 3); w.Align()",
    "w.Bits(uint64(f.A), 3); w.Pad(5)",
    "w.U8(f.A<<5 | 9)",
  )
  reader =
    each("f.A = uint8(r.Bits(3)); r.Align()", "f.A = uint8(r.Bits(3)); r.SkipTo(2); r.Align()")
  is_cut_differently = writer.contains("Bits") and reader.contains("SkipTo")
  expect verdict_on(writer, reader)
    == if is_cut_differently { compare.Verdict.differ(1) } else { :agree }
  expect verdict_on(writer, "f.A = r.U8() >> 5") == :agree
  expect verdict_on("w.Pad(12); w.Align()", "r.Bits(12); r.SkipTo(16)") == :agree
}

test "padding has a size after a ? only if that has one" {
  expect writes("w.Bits(uint64(f.A^f.B), 3); w.Align()").ends_with("; (unused):5")
  expect writes("defer w.Flush(); w.Align()").ends_with("; (unused):to 8")
}

test "each round of a short loop pads by its own offset" {
  expect writes(`w.Pad(4); for range 2 { w.Bits(1, 12); w.Align() }`)
    == "(unused):4; = 1:12 big; = 1:12 big; (unused):4"
}

test "a loop that only pads by nothing isn't a group" {
  expect writes(`w.U8(f.A); for range 10 { for range 10 { w.Align() } }; w.U8(f.B)`) == "A:8; B:8"
  expect writes(`for range 10 { w.Align(); sort.Sort(nil) }`)
    == "?(can't interpret a call of sort.Sort)"
  expect writes(`w.Pad(1); for range 10 { w.Align() }`)
    == `(unused):1; repeat 10 {; (unused):to 8; }`
}

test "padding to a boundary doesn't keep a round from being skipped" {
  round = each(
    `w.Align(); if i < 10 { w.U8(f.Table[i]) }`,
    `if i < 10 { w.U8(f.Table[i]) } else { w.Align() }`,
    `if i >= 10 { w.Align(); continue }; w.U8(f.Table[i])`,
  )
  expect verdict_on("for i := range 20 \{ {round} }", `for i := range 10 { f.Table[i] = r.U8() }`)
    == :unclear(0)
}

test "a group that only pads is known to have its count" {
  expect verdict_on(`w.Pad(1); for range 20 { w.Align() }`, `r.Bits(1); for range 10 { r.Align() }`)
    == :differ(1)
}
