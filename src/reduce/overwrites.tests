const scratch_helpers = `
  var hook func(uint8) uint8
  func low(p *uint8) uint8 { return *p & 15 }
  func (f Frame) lowB() uint8 { return f.B & 15 }
  func (f Frame) isOn() bool { return f.On }
  `

test "a field that's computed with and then overwritten gives what a local variable would" {
  field = each("f.B", "f.Pos.Y", "f.Table[3]")
  use = each(
    "f.A = X & 15; LAST",
    "f.A = X * 2; LAST",
    "X++; f.A = X >> 1; X--; LAST",
    "f.A = low(&X); LAST",
    "f.A = hash(X); LAST",
    "f.A = hook(X); LAST",
    "global = X; LAST",
    "f.A = uint8(r.Bits(int(X))); LAST",
    "r.Raw(int(X)); LAST",
    `for range X { f.Data = append(f.Data, r.U8()) }; LAST`,
    `if X > 9 { return ErrBad }; LAST`,
    `if X != 9 { return ErrBad }; LAST`,
    `if f.On { if X > 9 { return ErrBad } }; LAST`,
    `if f.On { f.A = 0 } else { f.A = X & 15 }; LAST`,
    "kept := X; LAST; f.A = kept & 15",
    "f.A = X * 2; LAST; f.A = r.U8()",
    "f.A = X; f.N = f.A & 15; LAST; f.A = r.U8()",
  )
  body = "{each("X = r.U8()", "r.Into(&X)")}; {use}".replace("LAST", "{field} = r.U8()")
  expect reads(body.replace("X", field), scratch_helpers)
    == reads("var t uint8; {body.replace("X", "t")}", scratch_helpers)
}

test "bytes that are computed with and then overwritten give what a local array would" {
  use = each(
    "f.A = X[0]",
    "f.A = hash(X[:])",
    `f.On = string(X[:2]) == "on"`,
    `if string(X[:]) > "on" { return ErrBad }`,
    `for _, b := range X { f.A += b }`,
  )
  body = "r.Fill(X[:]); {use}; r.Fill(f.Tag[:])"
  expect reads(body.replace("X", "f.Tag")) == reads("var t [4]byte; {body.replace("X", "t")}")
}

test "a scratch field may be used through a copy of the record" {
  body = each("f.A = f.lowB(); f.B = r.U8()", "g := *f; f.B = r.U8(); f.A = g.lowB()")
  expect reads("f.B = r.U8(); {body}", scratch_helpers) == "(unused):4 big; A:4 big; B:8"
}

test "a field that's overwritten unused is missing, whatever was done before it was stored" {
  body = each(
    "f.Volts = float32(r.U8()) / 10; f.Volts = float32(r.U8()) / 10",
    `a := r.U8(); if a > 9 { return ErrBad }; f.A = a; f.A = r.U8()`,
    `g := Frame{A: r.U8(), B: r.U8()}; f.A = g.A; f.A = g.B`,
    `*f = Frame{A: r.U8()}; f.A = r.U8()`,
    `f.A = r.U8(); if f.isOn() { return fmt.Errorf("%v", *f) }; f.A = r.U8()`,
    "f.A = r.U8(); f.A = r.U8(); f.B = hook(f.A & 15)",
    "r.Fill(f.Tag[:]); r.Fill(f.Tag[:])",
    "copy(f.Tag[:], r.Raw(4)); copy(f.Tag[:], r.Raw(4))",
  )
  expect reads(body, scratch_helpers).starts_with("(overwritten)")
}
