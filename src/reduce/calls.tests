test "the package's own functions are followed" {
  put = `func (p Point) put(w *W) { w.U8(p.X); w.U8(p.Y) }`
  expect writes("f.Pos.put(w); f.Next.put(w)", put) == "Pos.X:8; Pos.Y:8; Next.X:8; Next.Y:8"
  expect reads(
    "f.B, f.A = two(r)",
    `func two(r *R) (a, b uint8) { b = r.U8(); a = r.U8(); return }`,
  ) == "A:8; B:8"
  expect reads("f.Pos.get(r)", `func (p *Point) get(r *R) { p.X = r.U8() }`) == "Pos.X:8"

  // With a value receiver, the field is read into a copy.
  expect reads("f.Pos.get(r)", `func (p Point) get(r *R) { p.X = r.U8() }`) == "?({not_kept}):8"
}

test "a call that can't be followed is an unknown step, unless the table ignores it" {
  expect writes("F(w, f, 1)") == "?(F is recursive)"
  expect writes("sort.Sort(nil)") == "?(can't interpret a call of sort.Sort)"
  expect writes("hook(w)", "var hook func(*W)") == "?(can't interpret a call of hook)"
  expect writes("all(1, 2)", `func all(...int) {}`) == "?(can't interpret the arguments of all)"
  expect writes("s.Put()", `type S interface{ Put() }; var s S`)
    == "?(S.Put has no body here, and isn't in the table)"
  expect writes("w.Flush(); fmt.Println(f)") == ""
}

test "a method that fmt may call isn't passed over" {
  more = `func (f *Frame) String() string { f.A, f.B = f.B, f.A; return "" }`
  expect reads(`f.A = r.U8(); f.B = r.U8(); f.Name = fmt.Sprintf("%v", f)`, more).contains("?(")
  expect reads(`f.A = r.U8(); f.Name = fmt.Sprintf("%v", f.Pos)`, more) == "A:8"
  expect reads(`f.A = r.U8(); if f.A > 9 { return fmt.Errorf("%v", f) }`, more) == "A:8"
}
