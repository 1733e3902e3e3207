test "fixed counts" {
  expect writes(`for _, b := range f.Tag { w.U8(b) }`) == "Tag[0]:8; Tag[1]:8; Tag[2]:8; Tag[3]:8"
  expect reads(`for _, p := range []*uint8{&f.B, &f.A} { *p = r.U8() }`) == "B:8; A:8"
  expect reads(`for i := range f.Table { f.Table[i] = r.U8() }`) == `repeat 20 {; Table[i]:8; }`
}

test "a range over a pointer to an array sees changes to it" {
  loop_over = `{ if i == 0 { t[1] = f.N }; w.U8(v) }`
  expect writes("t := [2]uint8\{f.A, f.B}; for i, v := range t {loop_over}") == "A:8; B:8"
  expect writes("t := [2]uint8\{f.A, f.B}; for i, v := range &t {loop_over}") == "A:8; N:8"
}

test "a short loop may end early, in the versions that say so" {
  body = `for i, b := range f.Tag { if i == 1 && version == 1 { break }; if i == 2 { return nil }; w.U8(b) }; w.U8(f.A)`
  expect writes(body, version: 1) == "Tag[0]:8; A:8"
  expect writes(body, version: 2) == "Tag[0]:8; Tag[1]:8"
}

test "loops that can't be followed" {
  expect reads(`for i := 0; i < int(r.U8()); i++ { }`).contains(loop_changes)
  expect writes(`for i := 0; i < 20; i++ { w.U8(f.Table[i]); i++ }`).contains(loop_changes)
  expect writes(`n := 4; for i := 0; i < n; i++ { w.U8(0); n-- }`).contains(loop_changes)
  expect writes(`for i := 1; i < 20; i++ { w.U8(0) }`).starts_with("?(can't interpret a loop")
  expect writes(`for i := 0; i < 20-i; i++ { w.U8(0) }`).starts_with("?(can't interpret a loop")
  expect writes(`for range f.Name { w.U8(0) }`) == "?(can't tell how many rounds this loop has)"
  expect writes(`for range 20 { w.U8(0); break }`).contains("?(this loop ends early)")
  expect writes(`for _, b := range f.Table { if b == 0 { continue }; w.U8(b) }`).contains(on_data)
  expect reads(`for range 20 { version := r.U8(); _ = version }`).contains("its own version")

  put = `func put(w *W, b uint8) error { if b > 9 { return ErrBad }; w.U8(b); return nil }`
  expect writes(`var err error; for _, b := range f.Table { err = put(w, b) }; return err`, put)
    .contains("may stop early")
}
