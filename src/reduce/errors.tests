test "the trace follows the run in which the helpers succeed" {
  expect writes(`if err := w.U16(f.Wide); err != nil { return err }; w.U8(f.A)`)
    == "Wide:16 big; A:8"
  expect reads("f.A = r.U8(); return r.err") == "A:8"
  expect reads("return other", "var other error") == "?(can't tell whether this succeeds)"
}

test "a called function's check counts only if its error is passed on" {
  put = `func put(w *W, p Point) error { if p.X > 9 { return ErrBad }; w.U8(p.X); return nil }`
  expect writes(`if err := put(w, f.Pos); err != nil { return err }; w.U8(f.A)`, put)
    == "Pos.X:8; A:8"
  expect writes("return put(w, f.Pos)", put) == "Pos.X:8"
  expect writes("put(w, f.Pos); w.U8(f.A)", put)
    == "Pos.X:8; A:8; ?(put may stop early, and its error isn't passed on)"
  expect writes(`if put(w, f.Pos) != nil { return nil }; w.U8(f.A)`, put).contains(on_data)
  expect writes(`if f.On { put(w, Point{X: 1}) }`, put).starts_with(on_data)
}

test "a function that may stop early isn't taken to finish" {
  more = `
    func put(w *W, f *Frame) error { if f.A > 9 { return ErrBad }; w.U8(f.A); return nil }
    func fails(w *W, f *Frame) error { if f.A > 9 { return ErrBad }; w.U8(f.A); return ErrBad }
    func either(w *W, f *Frame) error { if f.A > 9 { if f.On { return ErrBad }; panic(0) }; w.U8(f.A); return nil }
    func next(w *W, f *Frame, err error) error { if f.B > 9 { return ErrBad }; w.U8(f.B); return err }
    func must(err error) bool { if err != nil { panic(err) }; return true }
    func outer(w *W, f *Frame) error { if f.B > 9 { return ErrBad }; return put(w, f) }
    `
  unchecked = each(
    `if err := put(w, f); err == nil { return fmt.Errorf("%w", err) }`,
    "fails(w, f)",
    "either(w, f)",
    "err := put(w, f); next(w, f, err); return err",
    `err := put(w, f); for range f.Points { if err != nil { return err } }`,
    "err := put(w, f); _ = f.On || must(err)",
    "outer(w, f)",
  )
  expect writes(unchecked, more).contains("may stop early")
  expect writes("return outer(w, f)", more) == "A:8"
  expect writes("return fails(w, f)", more) == "(refuses)"
  expect writes(`if f.On { return fails(w, f) }; w.U8(f.B)`, more) == "B:8"
}

test "both sides of a branch may return an error that they've checked" {
  valid = `func valid(n uint8) error { if n > 9 { return ErrBad }; return nil }`
  side = `err := valid(f.A); if err != nil { return err }; return err`
  expect writes("w.U8(f.A); if f.On \{ {side} } else \{ {side} }", valid) == "A:8"
}

test "an error that holds a nil pointer or an empty struct isn't nil" {
  more = `
    type Bad struct{}
    func (Bad) Error() string { return "" }
    func check() *Bad { return nil }
    `
  expect reads(each("return check()", "var bad Bad; return bad"), more) == "(refuses)"
  expect reads(`if bad := check(); bad != nil { return bad }; f.A = r.U8()`, more) == "A:8"
}

test "a nil error doesn't equal a nil pointer" {
  bad = `type Bad struct{}; func (*Bad) Error() string { return "" }`
  expect reads(`var err error; if err != (*Bad)(nil) { return ErrBad }`, bad) == "(refuses)"
}

test "an error that's always there refuses the version, whichever others it's compared with" {
  known = `func known(v uint8) error { if v > 1 { return ErrBad }; return nil }`
  test = each(
    `if err != nil && err != errors.ErrUnsupported { return err }`,
    `switch err { case nil, errors.ErrUnsupported: default: return err }`,
  )
  body = "err := known(version); {test}; w.U8(f.A)"
  expect writes(body, known, 1) == "A:8"
  expect writes(body, known, 2) == "(refuses)"
}

test "a check on the record may compare the error that it's about to return" {
  more = `
    func valid(n uint8) error { if n > 9 { return ErrBad }; return nil }
    func same(err error) error { return err }
    `
  check = `if err != nil { if same(err) == ErrBad { panic(0) }; return err }`
  expect writes("err := valid(f.A); {check}; w.U8(f.A)", more) == "A:8"
}

test "an error that may not be nil isn't taken to be, even after a check" {
  ending = each("return logged()", "return other", `if f.On { return logged() }`)
  expect writes("if f.A > 9 \{ return ErrBad }; w.U8(f.A); {ending}", "var other error")
    == "A:8; ?({may_not_succeed})"
}
