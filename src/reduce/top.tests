test "which parameter is the record" {
  expect reduced(`func F(w *W, t [2]uint8) { w.U8(t[1]) }`, :write) == "record[1]:8"
  expect reduced(`func F(w *W, a, b *Frame) { w.U8(a.A) }`, :write)
    == "?(can't tell which parameter or result is the record)"
}

test "a reader may return its record" {
  expect reduced(`func F(r *R) Point { return Point{r.U8(), r.U8()} }`, :read) == "X:8; Y:8"
  expect reduced(`func F(r *R) (p *Point) { p = new(Point); p.Y = r.U8(); return }`, :read) == "Y:8"
  expect reduced(`func F(r *R, p Point) { p.X = r.U8() }`, :read)
    == "?(can't tell which parameter or result is the record)"
}

test "a version that always panics is refused" {
  expect writes(`w.U8(f.A); if version > 1 { panic("too new") }`, version: 2) == "(refuses)"
}

// Ways to fail unless TEST holds: with the result `ok bool`, and the same with an error.
const ways_to_fail: List<(Text, Text)> = [
  ("return TEST", `if !(TEST) { return ErrBad }`),
  ("ok = TEST; return", `if ok := TEST; !ok { return ErrBad }`),
  (`if !(TEST) { return false }; return true`, `if !(TEST) { return ErrBad }`),
  (`if TEST { return true }; return false`, `if TEST { return nil }; return ErrBad`),
  (`if ok = TEST; !ok { return }; return true`, `if ok := TEST; !ok { return ErrBad }`),
  (
    `switch { case TEST: return true; default: return }`,
    `switch { case TEST: return nil; default: return ErrBad }`,
  ),
]

test "a reader's false rejects a record exactly as an error does" {
  test = each(
    "f.Version == 1",
    "v == 2",
    "f.Version > global",
    "f.A < 9",
    "f.A == 7",
    "r.U8() == 7",
    "f.Version == 2 && r.U8() == 7",
    "isNew(f.Version)",
    "get(r, f) == nil",
    "r.err != nil",
  )
  more = `
    func isNew(v uint8) bool { if v < 2 { return false }; return true }
    func get(r *R, f *Frame) error { if r.U8() != 3 { return ErrBad }; return nil }
    `
  start = "v := r.U8(); f.Version = v; f.A = r.U8()"
  way = each(ways_to_fail)
  (ending, with_error) = (way.0.replace("TEST", test), way.1.replace("TEST", test))
  version = each(1, 2)
  expect reduced("func F(r *R, f *Frame) (ok bool) \{ {start}; {ending} }\n{more}", :read, version)
    == reads("{start}; {with_error}", more, version)
}

test "a writer's false rejects a record exactly as an error does" {
  test = each("f.Version == 1", "f.Version == 2", "global > 1", "f.On", "f.A == 7", "false")
  way = each(ways_to_fail)
  (ending, with_error) = (way.0.replace("TEST", test), way.1.replace("TEST", test))
  expect reduced("func F(w *W, f *Frame) (ok bool) \{ w.U8(f.A); {ending} }", :write)
    == writes("w.U8(f.A); {with_error}")
}

test "false may come after other results" {
  header = "func F(r *R) (f Frame, ok bool)"
  expect reduced("{header} \{ f.Version = r.U8(); return f, f.Version == 1 }", :read, 2)
    == "(refuses)"
  expect reduced("{header} \{ return Frame\{A: r.U8()}, r.U8() == 7 && r.U8() == 8 }", :read)
    == "A:8; = 7:8; = 8:8"
  expect reduced("{header} \{ return f, r.U8() == 7 || r.U8() == 8 }", :read).contains(partly_run)
  expect reduced("{header} \{ return get() }\nfunc get() (f Frame, ok bool) \{ return }", :read)
    == "(refuses)"
}

test "no other result rejects a record" {
  get = `func get(r *R, f *Frame) bool { f.A = r.U8(); return false }`
  expect reduced("func F(r *R, f *Frame) bool \{ get(r, f); return true }\n{get}", :read) == "A:8"
  expect reduced(`func F(r *R, f *Frame) (bool, int) { f.A = r.U8(); return false, -1 }`, :read)
    == "A:8"

  sync = `func sync(r *R) bool { if r.U8() != 7 { return false }; return true }`
  expect reduced("func F(r *R, f *Frame) bool \{ return sync(r) }\n{sync}", :read).contains(on_data)
}

test "a rejection that's only a guess doesn't hide the fields before it" {
  (kind, good, bad) = each(("bool", "true", "false"), ("error", "nil", "ErrBad"))
  ending = each(
    "if f.A < 9 \{ return {good} }; return {bad}",
    "if f.A < 9 \{ return {good} }; panic(0)",
    "out = {good}; if f.A > 9 \{ out = {bad} }; return",
  )
  expect reduced(
    "func F(r *R, f *Frame) (out {kind}) \{ f.B = r.U8(); f.A = r.U8(); {ending} }",
    :read,
  ) == "B:8; A:8; {on_data}"
}
