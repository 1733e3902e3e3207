test "what can't be followed is an unknown step, and the trace goes on" {
  expect writes("defer w.U8(f.A); w.U8(f.B)") == "?(can't interpret a defer); B:8"
  expect writes("w.U8(global)") == "?(can't tell which part of the record is written):8"
  expect writes("f.A = f.B; w.U8(f.A)") == "?(the writer changes its record); A:8"
  expect writes("w.buf = nil") == "?(this changes the stream without a helper)"
  expect writes("other := *w").starts_with("?(this copies the stream)")
  expect writes("new(W).U8(f.A)") == "?(can't tell that W.U8 is given the record's stream)"
  expect writes("new(R).U8()") == "?(R.U8 is a helper for the other direction)"
  expect reads("global = r.U8()") == "?({not_kept}):8; ?(can't tell what this changes)"
  expect reads("p := f.Pos; p.X = r.U8()") == "?({not_kept}):8"
}

test "a variable that's declared under a label" {
  expect writes(`again: a := f.A; w.U8(a); goto again`)
    == "?(can't interpret a label); A:8; ?(can't interpret a jump by goto)"
}

test "more of what can't be followed" {
  expect writes(`defer func() { recover() }(); panic(0)`) == "?(can't interpret a defer)"
  expect writes("clear(f.Data)") == "?(can't interpret this use of clear)"
  expect writes("w.Bits(two())", `func two() (uint64, int) { return 1, 2 }`).contains("?(")
  expect writes("a, ok := any(f.A).(uint8); _ = ok; w.U8(a)").contains("?(")
  expect writes("n := 300; w.Pad(int(uint8(n)))").contains("?(")
  expect writes("w.Pad(int(int8(w.version)))", version: 200).contains("?(")
  expect writes(`for _, p := range f.Points { version := p.X; _ = version }`)
    .contains("its own version")
  expect reads(`for i := range f.Table { f.Table[i] = r.U8() }; f.Table[3] = r.U8()`).contains("?(")
  expect reads(`f.Table[3] = r.U8(); for i := range f.Table { f.Table[i] = r.U8() }`).contains("?(")
  expect reads("m := r.U8(); f.A = min(m, 9); _ = m") == "?({not_kept}):8"
  expect reads("f.Data = append(r.Raw(int(r.U8())), 0)").contains("?(")
  expect reads(`f.Name = string(rune(r.U8()))`) == "?({not_kept}):8"
  expect marshals(`var b struct{ w W }; b.w.U8(f.A); return b.w.buf`).contains("?(")
}
