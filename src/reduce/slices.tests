test "a writer's bytes have a fixed length, or one that it has written" {
  expect writes(`w.Raw([]byte("FDR")); w.Raw(f.Tag[:]); w.Raw(make([]byte, 2))`)
    == `= "FDR":24; Tag:32; (unused):16`
  expect writes("w.U8(uint8(len(f.Name))); w.Raw([]byte(f.Name))")
    == "len(Name):8; Name:8 * len(Name)"
  expect writes("w.U8(f.N); w.Raw(f.Data[:f.N])") == "N:8; Data:8 * N"
  expect writes(`if len(f.Data) != 6 { return ErrBad }; w.Raw(f.Data)`) == "Data:48"
  expect writes("w.U8(uint8(len(f.Data) + 1)); w.Raw(f.Data)")
    == "len(Data):8; Data:8 * len(Data) (not written)"
}

test "a reader's bytes are counted by an earlier field" {
  body = each(
    "f.Name = string(r.Raw(int(r.U8())))",
    "b := make([]byte, r.U8()); r.Fill(b); f.Name = string(b)",
    "n := int(r.U8()); f.Name = string(append([]byte(nil), r.Raw(n)...))",
  )
  expect reads(body) == "len(Name):8; Name:8 * len(Name)"
}

test "a reader's bytes of a fixed length" {
  expect reads(each("r.Fill(f.Tag[:])", "copy(f.Tag[:], r.Raw(4))", "f.Tag = [4]byte(r.Raw(4))"))
    == "Tag:32"
  expect reads(`if string(r.Raw(3)) != "FDR" { return ErrBad }; r.Raw(1)`)
    == `= "FDR":24; (unused):8`
  expect reads("b := make([]byte, 1); r.Fill(b); f.Name = string(b); r.Fill(b); f.Data = b")
    == "Name:8; Data:8"
}

test "single items" {
  expect writes("w.U8(f.Tag[1]); w.U8(f.Points[0].X)") == "Tag[1]:8; Points[0].X:8"
  expect reads(`f.Tag[1] = r.U8(); f.Data = []byte{0, r.U8()}`) == "Tag[1]:8; Data[1]:8"
  expect reads("f.Data = append(f.Data[:0], r.U8()); f.Data = append(f.Data, r.U8())")
    == "Data[0]:8; Data[1]:8"
}

test "uses of bytes that can't be followed" {
  expect reads("f.A = r.buf[r.pos]") == "?(this uses the stream's bytes without a helper)"
  expect reads("f.Data = r.Raw(4)[:2]") == "?({not_kept}):32"
  expect reads("copy(f.Tag[:], r.Raw(5))")
    .ends_with("?(can't tell that this copies the whole slice)")
  expect reads("n, _ := r.U16(); f.Data = r.Raw(int(uint8(n)))")
    .ends_with("?(can't tell how many bits R.Raw uses)")
  expect reads("a := make([]byte, 0, 9); f.Data = append(a, r.U8()); a = append(a, 1)")
    .ends_with("?(can't tell what this append changes)")
}

test "a check may look at the first item of a list that was read" {
  expect reads(
    `f.Data = r.Raw(int(r.U8())); if len(f.Data) > 0 && f.Data[0] == 0 { return ErrBad }`
  ) == "len(Data):8; Data:8 * len(Data)"
}

test "a count or an index that a conversion may cut short" {
  expect writes("w.U16(f.Wide); w.Raw(f.Data[:uint8(f.Wide)])").contains("?(")
  expect writes(`w.Varint(len(f.Data)); for i := range uint8(len(f.Data)) { w.U8(f.Data[i]) }`)
    .contains("?(")
  expect reads("f.Data = r.Raw(int(uint8(r.Varint())))").contains("?(")
  expect writes(`for i := range 300 { w.U8(f.Data[uint8(i)]) }`).contains("?(")

  // These lose nothing that the field could hold.
  expect writes("n := uint8(len(f.Data)); w.Bits(uint64(n), 4); w.Raw(f.Data[:n])")
    == "len(Data):4 big; Data:8 * len(Data)"
  expect reads("f.Data = r.Raw(int(r.Varint()))") == "len(Data):varint; Data:8 * len(Data)"
}

test "a length that's cut short on its way into a wider field isn't the count" {
  expect writes("n := uint8(len(f.Data)); w.U16(uint16(n)); w.Raw(f.Data)").contains("?(")
}

test "lists that share a buffer overwrite each other" {
  list = `func list(r *R, into []byte) []byte { for range r.U8() { into = append(into, r.U8()) }; return into }`
  start = "t := make([]byte, 0, 64)"
  shared = each(
    `f.Data = list(r, t); f.Rows = [][]byte{list(r, t)}`,
    `for range r.U8() { f.Rows = append(f.Rows, list(r, t)) }`,
    `for range r.U8() { f.Rows = append(f.Rows, list(r, t[:0])) }`,
    "u := t[:2]; f.Data = list(r, t); u[1] = 0",
  )
  expect reads("{start}; {shared}", list).contains("?(")
  expect reads("{start}; f.Data = list(r, t)", list)
    == `len(Data):8; repeat len(Data) {; Data[i]:8; }`
}

test "bytes that are appended to one buffer overwrite each other" {
  shared = each(
    "t := make([]byte, 0, 9); f.Data = append(t, r.Raw(2)...); f.Name = string(append(t, r.Raw(2)...))",
    "f.Data = r.Raw(2); _ = append(f.Data[:0], 9)",
  )
  expect reads(shared).contains("?(")
}

test "a pointer into a list may not survive an append" {
  add = `f.Points = append(f.Points, Point{})`
  expect reads("{add}; p := &f.Points[0]; {add}; p.X = r.U8()").contains("?(")
  expect reads("{add}; {add}; p := &f.Points[0]; p.X = r.U8()") == "Points[0].X:8"
}

test "a list that's too long to count" {
  expect writes(`_ = append(make([]struct{}, 1<<56), struct{}{}); w.U8(f.A)`) == "A:8"
}
