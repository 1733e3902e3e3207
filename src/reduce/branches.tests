test "a check that rejects some records isn't part of the layout" {
  reject = each("return ErrBad", `return fmt.Errorf("%v", f)`, "return &Bad\{}", `panic("bad")`)
  bad = `type Bad struct{}; func (*Bad) Error() string { return "" }`
  expect writes("if f.A > 9 \{ {reject} }; w.U8(f.A)", bad) == "A:8"
  expect writes("if f.A <= 9 \{ w.U8(f.A) } else \{ {reject} }", bad) == "A:8"
  expect writes("if f.A > 1 \{ if f.B > 2 && f.On \{ {reject} } }; w.U8(f.A)", bad) == "A:8"
}

test "a check tells which constant a reader expects" {
  expect reads(`if r.U8() != 7 { return ErrBad }`) == "= 7:8"
  expect reads(`if r.U8() != 'F' || 'D' != r.U8() { return ErrBad }`) == "= 70:8; = 68:8"
  expect reads(`f.A = r.U8(); ok := f.A == 7; if !ok { return ErrBad }`) == "A = 7:8"
  expect reads(`switch r.U8() { case 7: default: return ErrBad }`) == "= 7:8"
  expect reads(`if m := r.U8(); m != 7 && m != 8 { return ErrBad }`) == "?({not_kept}):8"
  expect reads(`f.On = r.U8() != 0`) == "On:8"
  expect reduced(
    `func F(r *R, f *Frame, version uint8) { if r.U8() != version { panic(0) } }`,
    :read,
  ) == "<version> = 1:8"
}

test "checks that no record could pass" {
  expect reads(`if m := r.U8(); m != 7 || m != 8 { return ErrBad }`).contains(contradiction)
  expect reads(`s := string(r.Raw(1)); if s != "A" { panic(0) }; if s != "B" { panic(0) }`)
    .contains(contradiction)
  expect reads(`if m := r.U8(); m != 7 || m != 7 { return ErrBad }`) == "= 7:8"
}

test "a check that only some records reach shows nothing about the rest" {
  three = `func three(n uint8) bool { if n != 3 { panic(0) }; return true }`
  expect writes("_ = three(f.N); w.Pad(int(f.N))", three) == "(unused):3"
  partly =
    each("_ = f.On || three(f.N)", `for range f.Points { three(f.N) }`, `if f.On { three(f.N) }`)
  expect writes("{partly}; w.Pad(int(f.N))", three) == "?(can't tell how many bits W.Pad uses)"
}

test "any other branch on the record is an unknown step" {
  expect writes(`if f.On { w.U8(f.A); w.U8(f.B) }`) == "{on_data}; A:8; B:8"
  expect writes(`if f.On { return nil }; w.U8(f.A)`) == "{on_data}; A:8"
  expect writes(`a := f.A; if f.On { a = f.B }; w.U8(a)`) == "{on_data}; B:8"
  expect writes(`if f.On { goto end; return ErrBad }; end:`).starts_with(on_data)
  expect reads(`if global > 1 && r.U8() != 7 { return ErrBad }`).contains(on_data)
  expect reads(`f.On = global > 1 || r.U8() == 7`).contains(partly_run)
  expect reads(`if (global > 1 || r.U8() == 7) && global > 2 { return ErrBad }`)
    .contains(partly_run)
}

test "two sides of a branch that each return a new value aren't the same" {
  pick = each(
    `func pick(f *Frame) *Point { if f.On { return &Point{X: f.A} } else { return &Point{X: f.B} } }`,
    `type Box struct{ *Point }; func pick(f *Frame) Box { if f.On { return Box{&Point{X: f.A}} } else { return Box{&Point{X: f.B}} } }`,
  )
  expect writes("w.U8(pick(f).X)", pick).starts_with(on_data)
  expect reads(
    "same(f).A = r.U8()",
    `func same(f *Frame) *Frame { if global > 0 { return f } else { return f } }`,
  ) == "A:8"
}

test "nested branches on the record don't take exponential time" {
  body = "if f.On \{ w.U8(f.A); ".repeat(40) + "}".repeat(40)
  expect writes(body).count(on_data) == 40
}
