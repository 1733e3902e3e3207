test "a check on the version that can't be worked out isn't taken to pass" {
  check = each("f.Version > global", "!known[f.Version]", "f.Version&1 == 0")
  body = "f.Version = r.U8(); if {check} \{ return ErrBad }"
  expect reads(body, "var known map[uint8]bool", version: 2).contains("?(")
}

test "a check on the record may use a package's variables" {
  check = each(
    `if f.A > global { return ErrBad }`,
    `if f.A > limits[version] { return ErrBad }`,
    `if global > 0 && f.A > 9 { return ErrBad }`,
    `if global > 0 { if f.A > 9 { return ErrBad } }`,
  )
  expect writes("{check}; w.U8(f.A)", "var limits [3]uint8") == "A:8"
}

test "a comparison of structs may refuse the version" {
  body = `if specFor(version) == (Point{}) { return ErrBad }; w.U8(f.A)`
  spec_for = `func specFor(v uint8) Point { if v == 1 { return Point{X: 9} }; return Point{} }`
  expect writes(body, spec_for, 1) == "A:8"
  expect writes(body, spec_for, 2) == "(refuses)"
}

test "a check on a long loop's counter may refuse the version" {
  body = `
    n := 8
    if version >= 2 { n = 12 }
    for i := 0; i < n; i++ { if i >= 8 { return ErrBad }; w.U8(f.Table[i]) }
    `
  expect not writes(body, version: 1).contains("?")
  expect writes(body, version: 2) == "repeat 12 \{; ?({may_refuse}); Table[i]:8; }"
}

test "a version is refused by what every round of a long loop leaves behind" {
  body = each(
    `ok := true; for range 20 { ok = ok && f.Version == 1 }; return ok`,
    `ok := true; for range 20 { if f.Version > 1 { ok = false } }; return ok`,
    `n := uint8(0); for range 20 { n = f.Version + 1 }; return n < 3`,
  )
  source = "func F(w *W, f *Frame) bool \{ w.U8(f.A); {body} }"
  expect reduced(source, :write, 1) == "A:8"
  expect reduced(source, :write, 2) == "(refuses)"
}

// The layouts of a writer and a reader that reject a record if `test` holds, where v is the
// version.
fn with_parameters(test: Str) -> List<Text> {
  check = "if {test} \{ return ErrBad }; return nil"
  more = `func next(n int) int { return n + 1 }`
  writer = "w.U8(f.Version); w.U8(f.A); v := int(f.Version); buf := w.buf"
  reader = "v := int(r.U8()); f.Version = uint8(v); f.A = r.U8(); buf := r.buf"
  [
    reduced("func F(w *W, f *Frame, limit int) error \{ {writer}; {check} }\n{more}", :write, 2),
    reduced("func F(r *R, f *Frame, limit int) error \{ {reader}; {check} }\n{more}", :read, 2),
  ]
}

const sums: List<Text> = [
  "X",
  "(X + 1)",
  "(9 - X)",
  "X*3/2",
  "-(X)",
  "(X & 1)",
  "(int(1) << X)",
  "int(uint8(X) - 9)",
  "int(float64(X) * 1.5)",
  "max(X, 1)",
  "next(X)",
  "int(math.Sqrt(float64(X)))",
]

test "whatever is worked out from the version, a check against a parameter may refuse it" {
  sum = each(sums).replace("X", each(sums)).replace("X", "v")
  for layout in with_parameters("{sum} > limit") { expect layout.ends_with("?({may_refuse})") }
}

test "it may refuse the version however the check and its limit are written" {
  test = each(
    "v+1 > X",
    "X == v*2",
    "n := v + 1; n - X > 0",
    "X > 0 && v+1 > limit",
    "bad := !(v <= limit || X == 0); bad",
  ).replace("X", each(sums).replace("X", "limit"))
  for layout in with_parameters(test) { expect layout.ends_with("?({may_refuse})") }
}

test "the limit may be a part of a parameter" {
  test = each(
    "v > o.Max",
    "v > d.Max",
    "v > limits[0]",
    "v > len(limits)",
    "!allowed[v]",
    "v > r.newest",
  )
  expect reduced(
    """
      type Options struct\{ Max int }
      func (d *Options) check(o Options, r *R, v int, limits []int, allowed map[int]bool) \{
        if {test} \{ panic(0) }
      }
      func F(r *R, f *Frame, o Options, limits []int, allowed map[int]bool) \{
        f.Version = r.U8(); o.check(o, r, int(f.Version)+1, limits, allowed)
      }
      """,
    :read,
  ).ends_with("?({may_refuse})")
}

test "a check that the record has a part in, or that the version has none in, still passes" {
  test = each(
    "int(f.A) > X",
    "int(f.A&15) > X",
    "int(f.A)+limit > X",
    "len(buf) < X",
    "X > limit && f.A > 9",
  ).replace("X", each(sums).replace("X", each("(v+1)", "limit")))
  expect with_parameters(test) == ["<version> = 2:8; A:8", "<version> = 2:8; A:8"]
}
