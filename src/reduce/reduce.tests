import ../findings { Comparison }
import ../go_source { GoSource, SourceFile }
import ../helper_table
import ../report

const prelude = `
  package p
  import ("errors"; "fmt"; "math"; "sort")
  var ErrBad = errors.New("bad")
  var global uint8
  func takes(version uint8) {}
  func hash(value any) uint8 { return 0 }
  func logged(values ...any) error { return nil }
  type W struct{ buf []byte; err error; version int }
  func (w *W) U8(v uint8) {}
  func (w *W) U16(v uint16) error { return nil }
  func (w *W) Bool(v bool) {}
  func (w *W) Varint(v int) {}
  func (w *W) Bits(v uint64, n int) {}
  func (w *W) Pad(n int) {}
  func (w *W) Align() {}
  func (w *W) PadTo(bytes int) {}
  func (w *W) Raw(data []byte) {}
  func (w *W) Flush() error { w.buf = nil; return nil }
  type R struct{ buf []byte; pos, newest int; err error }
  func (r *R) U8() uint8 { return 0 }
  func (r *R) U16() (uint16, error) { return 0, nil }
  func (r *R) Bool() bool { return false }
  func (r *R) Varint() uint64 { return 0 }
  func (r *R) Into(v *uint8) {}
  func (r *R) Raw(n int) []byte { return nil }
  func (r *R) Fill(into []byte) {}
  func (r *R) Bits(n int) uint64 { return 0 }
  func (r *R) Align() int { return 0 }
  func (r *R) SkipTo(bits int) error { return nil }
  type Point struct{ X, Y uint8 }
  type Frame struct {
    Version, A, B, N uint8
    Wide uint16
    Volts float32
    On, Off bool
    Trim int8
    Name string
    Data []byte
    Tag [4]byte
    Table [20]uint8
    Grid [10][10]uint8
    Pos Point
    Next *Point
    Points, Others []Point
    Rows [][]uint8
  }
  `

const helpers = `
  write W.U8 8
  write W.U16 16 big
  write W.Varint delimited:varint
  read R.U8 8
  read R.U16 16 big
  read R.Into 8
  read R.Varint delimited:varint
  write W.Bool 8
  read R.Bool 8
  write W.Raw bytes
  read R.Raw arg1*8
  read R.Fill bytes
  write W.Bits arg2 big
  write W.Pad arg1
  read R.Bits arg1 big
  write W.Align align:8
  write W.PadTo align:arg1*8
  read R.Align align:8
  read R.SkipTo align:arg1
  ignore W.Flush
  ignore hash
  ignore logged
  ignore errors.Join
  version-in version Frame.Version W.version
  ignore fmt.Println
  pair F F 1
  `

// The layout of the function F in `source`, on one line.
fn reduced(source: Str, side: Side, version: Int = 1) -> Text {
  package = GoSource.load([SourceFile { name: "a.go", contents: "{prelude}\n{source}".bytes }])
  found = Catalog(package, helper_table.parse(helpers))
  function = found.function("F") else panic("the source has an F")
  var state = Subject { catalog: found, function, side, version }.best_trace()
  doubt_shifted(edit state, [])
  on_one_line(padding.layouts(state.calls(), Calls {}).0)
}

fn on_one_line(steps: [Step]) -> Text { steps.map(step => brief(step)).join("; ") }

fn brief(step: Step) -> Text {
  subject = if step.doubt() is some(reason) { "?({reason})" } else { report.subject(step) }
  if step.shape is :field(field) { "{subject}:{report.size(field)}" } else { subject }
}

// `more` is for other declarations.
fn writes(body: Str, more: Str = "", version: Int = 1) -> Text {
  reduced(
    "func F(w *W, f *Frame, version uint8) error \{\n{body}\nreturn nil }\n{more}",
    :write,
    version,
  )
}

fn reads(body: Str, more: Str = "", version: Int = 1) -> Text {
  reduced("func F(r *R, f *Frame) error \{\n{body}\nreturn nil }\n{more}", :read, version)
}

test "a writer's fields are named after where they come from" {
  expect writes("w.U8(f.A); w.U16(f.Wide); w.U8(f.Pos.X); w.U8(f.Next.Y)")
    == "A:8; Wide:16 big; Pos.X:8; Next.Y:8"
  expect writes("a, b := f.A, f.B; a, b = b, a; w.U8(a); w.U8(b)") == "B:8; A:8"
  expect writes("p := &f.Pos; q := f.Pos; w.U8(p.X); w.U8(q.Y)") == "Pos.X:8; Pos.Y:8"
  expect writes("var z uint8; w.U16(0xCAFE); w.U8(z); w.Varint(-1)")
    == "= 0xcafe:16 big; = 0:8; = -1:varint"
}

test "a reader's fields are named after where they end up" {
  expect reads("f.A = r.U8(); f.Wide, _ = r.U16(); r.Into(&f.Pos.X)") == "A:8; Wide:16 big; Pos.X:8"
  expect reads("a := r.U8(); b := r.U8(); f.B, f.A = a, b") == "B:8; A:8"
  expect reads("f.A = r.U8(); f.B = r.U8(); f.A, f.B = f.B, f.A") == "B:8; A:8"
  expect reads(`f.Next = &Point{Y: r.U8(), X: r.U8()}`) == "Next.Y:8; Next.X:8"
  expect reads("f.A = r.U8(); f.B = f.A") == "A, B:8"
  expect reads("r.U8(); _ = r.U8()") == "(unused):8; (unused):8"
  expect reads("f.A = r.U8(); f.A = r.U8()") == "(overwritten):8; A:8"
}

test "a reader may return its record" {
  expect reduced(`func F(r *R) Point { return Point{r.U8(), r.U8()} }`, :read) == "X:8; Y:8"
  expect reduced(`func F(r *R) (p *Point) { p = new(Point); p.Y = r.U8(); return }`, :read) == "Y:8"
  expect reduced(`func F(r *R, p Point) { p.X = r.U8() }`, :read)
    == "?(can't tell which parameter or result is the record)"
}

test "what can't be followed is an unknown step, and the trace goes on" {
  expect writes("defer w.U8(f.A); w.U8(f.B)") == "?(can't interpret a defer); B:8"
  expect writes("w.U8(global)") == "?(can't tell which part of the record is written):8"
  expect writes("f.A = f.B; w.U8(f.A)") == "?(the writer changes its record); A:8"
  expect writes("w.buf = nil") == "?(this changes the stream without a helper)"
  expect writes("other := *w").starts_with("?(this copies the stream)")
  expect writes("new(W).U8(f.A)") == "?(can't tell that W.U8 is given the record's stream)"
  expect writes("new(R).U8()") == "?(R.U8 is a helper for the other direction)"
  expect reads("global = r.U8()") == "?({not_kept}):8; ?(can't tell what this changes)"
  expect reads("p := f.Pos; p.X = r.U8()") == "?({not_kept}):8"
}

test "a width may be an argument, if it's the same in every run" {
  expect writes("n := 3; w.Bits(uint64(f.A), n+2); w.Pad(n)") == "A:5 big; (unused):3"
  expect reads("f.A = uint8(r.Bits(5))") == "A:5 big"
  expect writes("w.Bits(1, int(f.N))") == "?(can't tell how many bits W.Bits uses)"
  expect writes("w.Bits(4, 2)") == "?(4 doesn't fit in 2 bits):2 big"
  expect writes("n := uint8(200); w.Pad(int(n + n))") == "?(can't tell how many bits W.Pad uses)"
}

test "a field keeps its name in other units, but not when it's mixed" {
  expect writes("w.U16(uint16(f.Volts*100 + 0.5))") == "Volts:16 big"
  expect writes("w.Bits(uint64(math.Float32bits(f.Volts)), 32)") == "Volts:32 big"
  expect reads("f.Volts = float32(r.U8()) / {each("10", "(8 | 2)")}") == "Volts:8"
  expect reads("f.Volts = math.Float32frombits(uint32(r.Bits(32)))") == "Volts:32 big"

  mixed = each("f.A + f.B", "f.A<<4 + f.B", "uint8(f.Wide >> 8)", "^f.A")
  expect writes("w.U8({mixed})") == "?(can't tell which part of the record is written):8"
  expect reads("f.A = r.U8() % 16") == "?({not_kept}):8"
}

test "the package's own functions are followed" {
  put = `func (p Point) put(w *W) { w.U8(p.X); w.U8(p.Y) }`
  expect writes("f.Pos.put(w); f.Next.put(w)", put) == "Pos.X:8; Pos.Y:8; Next.X:8; Next.Y:8"
  expect reads(
    "f.B, f.A = two(r)",
    `func two(r *R) (a, b uint8) { b = r.U8(); a = r.U8(); return }`,
  ) == "A:8; B:8"
  expect reads("f.Pos.get(r)", `func (p *Point) get(r *R) { p.X = r.U8() }`) == "Pos.X:8"

  // With a value receiver, the field is read into a copy.
  expect reads("f.Pos.get(r)", `func (p Point) get(r *R) { p.X = r.U8() }`) == "?({not_kept}):8"
}

test "a call that can't be followed is an unknown step, unless the table ignores it" {
  expect writes("F(w, f, 1)") == "?(F is recursive)"
  expect writes("sort.Sort(nil)") == "?(can't interpret a call of sort.Sort)"
  expect writes("hook(w)", "var hook func(*W)") == "?(can't interpret a call of hook)"
  expect writes("all(1, 2)", `func all(...int) {}`) == "?(can't interpret the arguments of all)"
  expect writes("s.Put()", `type S interface{ Put() }; var s S`)
    == "?(S.Put has no body here, and isn't in the table)"
  expect writes("w.Flush(); fmt.Println(f)") == ""
}

test "the trace follows the run in which the helpers succeed" {
  expect writes(`if err := w.U16(f.Wide); err != nil { return err }; w.U8(f.A)`)
    == "Wide:16 big; A:8"
  expect reads("f.A = r.U8(); return r.err") == "A:8"
  expect reads("return other", "var other error") == "?(can't tell whether this succeeds)"
}

const on_data = "?(this branch depends on something other than the version)"

test "a check that rejects some records isn't part of the layout" {
  reject = each("return ErrBad", `return fmt.Errorf("%v", f)`, "return &Bad\{}", `panic("bad")`)
  bad = `type Bad struct{}; func (*Bad) Error() string { return "" }`
  expect writes("if f.A > 9 \{ {reject} }; w.U8(f.A)", bad) == "A:8"
  expect writes("if f.A <= 9 \{ w.U8(f.A) } else \{ {reject} }", bad) == "A:8"
  expect writes("if f.A > 1 \{ if f.B > 2 && f.On \{ {reject} } }; w.U8(f.A)", bad) == "A:8"
}

test "a check tells which constant a reader expects" {
  expect reads(`if r.U8() != 7 { return ErrBad }`) == "= 7:8"
  expect reads(`if r.U8() != 'F' || 'D' != r.U8() { return ErrBad }`) == "= 70:8; = 68:8"
  expect reads(`f.A = r.U8(); ok := f.A == 7; if !ok { return ErrBad }`) == "A = 7:8"
  expect reads(`switch r.U8() { case 7: default: return ErrBad }`) == "= 7:8"
  expect reads(`if m := r.U8(); m != 7 && m != 8 { return ErrBad }`) == "?({not_kept}):8"
  expect reads(`f.On = r.U8() != 0`) == "On:8"
  expect reduced(
    `func F(r *R, f *Frame, version uint8) { if r.U8() != version { panic(0) } }`,
    :read,
  ) == "<version> = 1:8"
}

test "any other branch on the record is an unknown step" {
  expect writes(`if f.On { w.U8(f.A); w.U8(f.B) }`) == "{on_data}; A:8; B:8"
  expect writes(`if f.On { return nil }; w.U8(f.A)`) == "{on_data}; A:8"
  expect writes(`a := f.A; if f.On { a = f.B }; w.U8(a)`) == "{on_data}; B:8"
  expect writes(`if f.On { goto end; return ErrBad }; end:`).starts_with(on_data)
  expect reads(`if global > 1 && r.U8() != 7 { return ErrBad }`).contains(on_data)
  expect reads(`f.On = global > 1 || r.U8() == 7`).contains(partly_run)
  expect reads(`if (global > 1 || r.U8() == 7) && global > 2 { return ErrBad }`)
    .contains(partly_run)
}

test "two sides of a branch that each return a new value aren't the same" {
  pick = each(
    `func pick(f *Frame) *Point { if f.On { return &Point{X: f.A} } else { return &Point{X: f.B} } }`,
    `type Box struct{ *Point }; func pick(f *Frame) Box { if f.On { return Box{&Point{X: f.A}} } else { return Box{&Point{X: f.B}} } }`,
  )
  expect writes("w.U8(pick(f).X)", pick).starts_with(on_data)
  expect reads(
    "same(f).A = r.U8()",
    `func same(f *Frame) *Frame { if global > 0 { return f } else { return f } }`,
  ) == "A:8"
}

test "a called function's check counts only if its error is passed on" {
  put = `func put(w *W, p Point) error { if p.X > 9 { return ErrBad }; w.U8(p.X); return nil }`
  expect writes(`if err := put(w, f.Pos); err != nil { return err }; w.U8(f.A)`, put)
    == "Pos.X:8; A:8"
  expect writes("return put(w, f.Pos)", put) == "Pos.X:8"
  expect writes("put(w, f.Pos); w.U8(f.A)", put)
    == "Pos.X:8; A:8; ?(put may stop early, and its error isn't passed on)"
  expect writes(`if put(w, f.Pos) != nil { return nil }; w.U8(f.A)`, put).contains(on_data)
  expect writes(`if f.On { put(w, Point{X: 1}) }`, put).starts_with(on_data)
}

test "checks that no record could pass" {
  expect reads(`if m := r.U8(); m != 7 || m != 8 { return ErrBad }`).contains(contradiction)
  expect reads(`s := string(r.Raw(1)); if s != "A" { panic(0) }; if s != "B" { panic(0) }`)
    .contains(contradiction)
  expect reads(`if m := r.U8(); m != 7 || m != 7 { return ErrBad }`) == "= 7:8"
}

test "a function that may stop early isn't taken to finish" {
  more = `
    func put(w *W, f *Frame) error { if f.A > 9 { return ErrBad }; w.U8(f.A); return nil }
    func fails(w *W, f *Frame) error { if f.A > 9 { return ErrBad }; w.U8(f.A); return ErrBad }
    func either(w *W, f *Frame) error { if f.A > 9 { if f.On { return ErrBad }; panic(0) }; w.U8(f.A); return nil }
    func next(w *W, f *Frame, err error) error { if f.B > 9 { return ErrBad }; w.U8(f.B); return err }
    func must(err error) bool { if err != nil { panic(err) }; return true }
    func outer(w *W, f *Frame) error { if f.B > 9 { return ErrBad }; return put(w, f) }
    `
  unchecked = each(
    `if err := put(w, f); err == nil { return fmt.Errorf("%w", err) }`,
    "fails(w, f)",
    "either(w, f)",
    "err := put(w, f); next(w, f, err); return err",
    `err := put(w, f); for range f.Points { if err != nil { return err } }`,
    "err := put(w, f); _ = f.On || must(err)",
    "outer(w, f)",
  )
  expect writes(unchecked, more).contains("may stop early")
  expect writes("return outer(w, f)", more) == "A:8"
  expect writes("return fails(w, f)", more) == "(refuses)"
  expect writes(`if f.On { return fails(w, f) }; w.U8(f.B)`, more) == "B:8"
}

test "a check that only some records reach shows nothing about the rest" {
  three = `func three(n uint8) bool { if n != 3 { panic(0) }; return true }`
  expect writes("_ = three(f.N); w.Pad(int(f.N))", three) == "(unused):3"
  partly =
    each("_ = f.On || three(f.N)", `for range f.Points { three(f.N) }`, `if f.On { three(f.N) }`)
  expect writes("{partly}; w.Pad(int(f.N))", three) == "?(can't tell how many bits W.Pad uses)"
}

test "a version that always panics is refused" {
  expect writes(`w.U8(f.A); if version > 1 { panic("too new") }`, version: 2) == "(refuses)"
}

fn marshals(body: Str) -> Text { reduced("func F(f *Frame) []byte \{ {body} }", :write) }

fn unmarshals(body: Str) -> Text {
  reduced("func F(data []byte) (f Frame) \{ {body}; return }", :read)
}

test "a function may make its own stream" {
  start = each("var w W", `w := &W{buf: make([]byte, 0, 64)}`, "w := new(W)")
  expect marshals("{start}; w.U8(f.A); return w.buf") == "A:8"
  expect unmarshals(`if len(data) < 1 { panic(0) }; r := R{buf: data}; f.A = r.U8()`) == "A:8"
}

test "its own stream has to hold the whole record, and nothing else" {
  spoiled = each(
    `return []byte{f.A}`,
    `w := W{buf: []byte{1}}; w.U8(f.A); return w.buf`,
    "var w W; w.U8(f.A); return append(w.buf, 1)",
    "var w W; w.U8(f.A); early := w.buf; w.U8(f.B); return early",
    "var w, other W; w.U8(f.A); other.U8(f.B); return w.buf",
  )
  expect marshals(spoiled).contains("?(")
}

test "a reader's own stream has to start at the first byte" {
  spoiled = each(
    `r := R{buf: data[1:]}; f.A = r.U8()`,
    `r := R{buf: data, pos: 1}; f.A = r.U8()`,
    `r := R{}; f.A = r.U8()`,
    `r := R{buf: data}; f.A = r.U8(); f.B = data[1]`,
    `for i := range f.Table { r := R{buf: data}; f.Table[i] = r.U8() }`,
  )
  expect unmarshals(spoiled).contains("?(")
}

test "nested branches on the record don't take exponential time" {
  body = "if f.On \{ w.U8(f.A); ".repeat(40) + "}".repeat(40)
  expect writes(body).count(on_data) == 40
}

test "a variable that's declared under a label" {
  expect writes(`again: a := f.A; w.U8(a); goto again`)
    == "?(can't interpret a label); A:8; ?(can't interpret a jump by goto)"
}

type Small = Int where 0 <= it <= 4

test "which parameter is the record" {
  expect reduced(`func F(w *W, t [2]uint8) { w.U8(t[1]) }`, :write) == "record[1]:8"
  expect reduced(`func F(w *W, a, b *Frame) { w.U8(a.A) }`, :write)
    == "?(can't tell which parameter or result is the record)"
}

test "more of what can't be followed" {
  expect writes(`defer func() { recover() }(); panic(0)`) == "?(can't interpret a defer)"
  expect writes("clear(f.Data)") == "?(can't interpret this use of clear)"
  expect writes("w.Bits(two())", `func two() (uint64, int) { return 1, 2 }`).contains("?(")
  expect writes("a, ok := any(f.A).(uint8); _ = ok; w.U8(a)").contains("?(")
  expect writes("n := 300; w.Pad(int(uint8(n)))").contains("?(")
  expect writes("w.Pad(int(int8(w.version)))", version: 200).contains("?(")
  expect writes(`for _, p := range f.Points { version := p.X; _ = version }`)
    .contains("its own version")
  expect reads(`for i := range f.Table { f.Table[i] = r.U8() }; f.Table[3] = r.U8()`).contains("?(")
  expect reads(`f.Table[3] = r.U8(); for i := range f.Table { f.Table[i] = r.U8() }`).contains("?(")
  expect reads("m := r.U8(); f.A = min(m, 9); _ = m") == "?({not_kept}):8"
  expect reads("f.Data = append(r.Raw(int(r.U8())), 0)").contains("?(")
  expect reads(`f.Name = string(rune(r.U8()))`) == "?({not_kept}):8"
  expect marshals(`var b struct{ w W }; b.w.U8(f.A); return b.w.buf`).contains("?(")
}

test "an error that holds a nil pointer or an empty struct isn't nil" {
  more = `
    type Bad struct{}
    func (Bad) Error() string { return "" }
    func check() *Bad { return nil }
    `
  expect reads(each("return check()", "var bad Bad; return bad"), more) == "(refuses)"
  expect reads(`if bad := check(); bad != nil { return bad }; f.A = r.U8()`, more) == "A:8"
}

test "a method that fmt may call isn't passed over" {
  more = `func (f *Frame) String() string { f.A, f.B = f.B, f.A; return "" }`
  expect reads(`f.A = r.U8(); f.B = r.U8(); f.Name = fmt.Sprintf("%v", f)`, more).contains("?(")
  expect reads(`f.A = r.U8(); f.Name = fmt.Sprintf("%v", f.Pos)`, more) == "A:8"
  expect reads(`f.A = r.U8(); if f.A > 9 { return fmt.Errorf("%v", f) }`, more) == "A:8"
}

test "both sides of a branch may return an error that they've checked" {
  valid = `func valid(n uint8) error { if n > 9 { return ErrBad }; return nil }`
  side = `err := valid(f.A); if err != nil { return err }; return err`
  expect writes("w.U8(f.A); if f.On \{ {side} } else \{ {side} }", valid) == "A:8"
}

test "padding of no bits isn't a field" {
  expect writes("w.Pad(int(version) - 1); w.U8(f.A)") == "A:8"
  expect reads(`if r.Bits(0) != 0 { return ErrBad }; r.Fill(nil)`) == ""
  expect reads(`if r.Bits(0) != 1 { return ErrBad }`) == "(refuses)"
}

// Ways to fail unless TEST holds: with the result `ok bool`, and the same with an error.
const ways_to_fail: List<(Text, Text)> = [
  ("return TEST", `if !(TEST) { return ErrBad }`),
  ("ok = TEST; return", `if ok := TEST; !ok { return ErrBad }`),
  (`if !(TEST) { return false }; return true`, `if !(TEST) { return ErrBad }`),
  (`if TEST { return true }; return false`, `if TEST { return nil }; return ErrBad`),
  (`if ok = TEST; !ok { return }; return true`, `if ok := TEST; !ok { return ErrBad }`),
  (
    `switch { case TEST: return true; default: return }`,
    `switch { case TEST: return nil; default: return ErrBad }`,
  ),
]

test "a reader's false rejects a record exactly as an error does" {
  test = each(
    "f.Version == 1",
    "v == 2",
    "f.Version > global",
    "f.A < 9",
    "f.A == 7",
    "r.U8() == 7",
    "f.Version == 2 && r.U8() == 7",
    "isNew(f.Version)",
    "get(r, f) == nil",
    "r.err != nil",
  )
  more = `
    func isNew(v uint8) bool { if v < 2 { return false }; return true }
    func get(r *R, f *Frame) error { if r.U8() != 3 { return ErrBad }; return nil }
    `
  start = "v := r.U8(); f.Version = v; f.A = r.U8()"
  way = each(ways_to_fail)
  (ending, with_error) = (way.0.replace("TEST", test), way.1.replace("TEST", test))
  version = each(1, 2)
  expect reduced("func F(r *R, f *Frame) (ok bool) \{ {start}; {ending} }\n{more}", :read, version)
    == reads("{start}; {with_error}", more, version)
}

test "a writer's false rejects a record exactly as an error does" {
  test = each("f.Version == 1", "f.Version == 2", "global > 1", "f.On", "f.A == 7", "false")
  way = each(ways_to_fail)
  (ending, with_error) = (way.0.replace("TEST", test), way.1.replace("TEST", test))
  expect reduced("func F(w *W, f *Frame) (ok bool) \{ w.U8(f.A); {ending} }", :write)
    == writes("w.U8(f.A); {with_error}")
}

test "false may come after other results" {
  header = "func F(r *R) (f Frame, ok bool)"
  expect reduced("{header} \{ f.Version = r.U8(); return f, f.Version == 1 }", :read, 2)
    == "(refuses)"
  expect reduced("{header} \{ return Frame\{A: r.U8()}, r.U8() == 7 && r.U8() == 8 }", :read)
    == "A:8; = 7:8; = 8:8"
  expect reduced("{header} \{ return f, r.U8() == 7 || r.U8() == 8 }", :read).contains(partly_run)
  expect reduced("{header} \{ return get() }\nfunc get() (f Frame, ok bool) \{ return }", :read)
    == "(refuses)"
}

test "no other result rejects a record" {
  get = `func get(r *R, f *Frame) bool { f.A = r.U8(); return false }`
  expect reduced("func F(r *R, f *Frame) bool \{ get(r, f); return true }\n{get}", :read) == "A:8"
  expect reduced(`func F(r *R, f *Frame) (bool, int) { f.A = r.U8(); return false, -1 }`, :read)
    == "A:8"

  sync = `func sync(r *R) bool { if r.U8() != 7 { return false }; return true }`
  expect reduced("func F(r *R, f *Frame) bool \{ return sync(r) }\n{sync}", :read).contains(on_data)
}

fn verdict_on(writer: Str, reader: Str, version: Int = 1) -> compare.Verdict {
  compared(writer, reader, version).verdict()
}

fn compared(writer: Str, reader: Str, version: Int = 1) -> Comparison {
  source = """
    {prelude}
    func F(w *W, f *Frame) \{ {writer} }
    func G(r *R, f *Frame) \{ {reader} }
    """
  package = GoSource.load([SourceFile { name: "a.go", contents: source.bytes }])
  found = Catalog(package, helper_table.parse(helpers))
  functions = found.package.functions.last_items(2)
  (put, got) = layouts_of(found, functions[0], functions[1], version)
  Comparison(version, put, got)
}

test "a rejection that's only a guess doesn't hide the fields before it" {
  (kind, good, bad) = each(("bool", "true", "false"), ("error", "nil", "ErrBad"))
  ending = each(
    "if f.A < 9 \{ return {good} }; return {bad}",
    "if f.A < 9 \{ return {good} }; panic(0)",
    "out = {good}; if f.A > 9 \{ out = {bad} }; return",
  )
  expect reduced(
    "func F(r *R, f *Frame) (out {kind}) \{ f.B = r.U8(); f.A = r.U8(); {ending} }",
    :read,
  ) == "B:8; A:8; {on_data}"
}

test "padding that has no offset shows its boundary in bits" {
  expect writes("w.Varint(1); w.Align(); w.PadTo(4); w.PadTo(int(version))", version: 2)
    == "= 1:varint; (unused):to 8; (unused):to 32; (unused):to 16"
  expect reads(
    `r.Varint(); f.A = uint8(r.Align()); if err := r.SkipTo(3); err != nil { return err }`
  ) == "(unused):varint; (unused):to 8; (unused):to 3"
}

test "a boundary has to be a constant above 0" {
  boundary = each("0", "-1", "int(f.N)", "int(global)", "1 << 62")
  expect writes("w.PadTo({boundary})") == "?(can't tell how many bits W.PadTo uses)"
  expect reads("r.SkipTo({boundary})") == "?(can't tell how many bits R.SkipTo uses)"
}

test "padding that has a size is like any other" {
  writer = each(
    "w.Bits(uint64(f.A), 3); w.Align()",
    "w.Bits(uint64(f.A), 3); w.Pad(5)",
    "w.U8(f.A<<5 | 9)",
  )
  reader =
    each("f.A = uint8(r.Bits(3)); r.Align()", "f.A = uint8(r.Bits(3)); r.SkipTo(2); r.Align()")
  is_cut_differently = writer.contains("Bits") and reader.contains("SkipTo")
  expect verdict_on(writer, reader)
    == if is_cut_differently { compare.Verdict.differ(1) } else { :agree }
  expect verdict_on(writer, "f.A = r.U8() >> 5") == :agree
  expect verdict_on("w.Pad(12); w.Align()", "r.Bits(12); r.SkipTo(16)") == :agree
}

test "padding has a size after a ? only if that has one" {
  expect writes("w.Bits(uint64(f.A^f.B), 3); w.Align()").ends_with("; (unused):5")
  expect writes("defer w.Flush(); w.Align()").ends_with("; (unused):to 8")
}

test "each round of a short loop pads by its own offset" {
  expect writes(`w.Pad(4); for range 2 { w.Bits(1, 12); w.Align() }`)
    == "(unused):4; = 1:12 big; = 1:12 big; (unused):4"
}

test "a loop that only pads by nothing isn't a group" {
  expect writes(`w.U8(f.A); for range 10 { for range 10 { w.Align() } }; w.U8(f.B)`) == "A:8; B:8"
  expect writes(`for range 10 { w.Align(); sort.Sort(nil) }`)
    == "?(can't interpret a call of sort.Sort)"
  expect writes(`w.Pad(1); for range 10 { w.Align() }`)
    == `(unused):1; repeat 10 {; (unused):to 8; }`
}

test "padding to a boundary doesn't keep a round from being skipped" {
  round = each(
    `w.Align(); if i < 10 { w.U8(f.Table[i]) }`,
    `if i < 10 { w.U8(f.Table[i]) } else { w.Align() }`,
    `if i >= 10 { w.Align(); continue }; w.U8(f.Table[i])`,
  )
  expect verdict_on("for i := range 20 \{ {round} }", `for i := range 10 { f.Table[i] = r.U8() }`)
    == :unclear(0)
}

test "a group that only pads is known to have its count" {
  expect verdict_on(`w.Pad(1); for range 20 { w.Align() }`, `r.Bits(1); for range 10 { r.Align() }`)
    == :differ(1)
}

test "an error that's always there refuses the version, whichever others it's compared with" {
  known = `func known(v uint8) error { if v > 1 { return ErrBad }; return nil }`
  test = each(
    `if err != nil && err != errors.ErrUnsupported { return err }`,
    `switch err { case nil, errors.ErrUnsupported: default: return err }`,
  )
  body = "err := known(version); {test}; w.U8(f.A)"
  expect writes(body, known, 1) == "A:8"
  expect writes(body, known, 2) == "(refuses)"
}

test "a nil error doesn't equal a nil pointer" {
  bad = `type Bad struct{}; func (*Bad) Error() string { return "" }`
  expect reads(`var err error; if err != (*Bad)(nil) { return ErrBad }`, bad) == "(refuses)"
}

test "a check on the record may compare the error that it's about to return" {
  more = `
    func valid(n uint8) error { if n > 9 { return ErrBad }; return nil }
    func same(err error) error { return err }
    `
  check = `if err != nil { if same(err) == ErrBad { panic(0) }; return err }`
  expect writes("err := valid(f.A); {check}; w.U8(f.A)", more) == "A:8"
}

test "an error that may not be nil isn't taken to be, even after a check" {
  ending = each("return logged()", "return other", `if f.On { return logged() }`)
  expect writes("if f.A > 9 \{ return ErrBad }; w.U8(f.A); {ending}", "var other error")
    == "A:8; ?({may_not_succeed})"
}

test "an ignored call that only some records make succeeds if it's tested" {
  call = each(`if f.On { err = logged() }`, `if f.On { err = logged(1) } else { err = logged(2) }`)
  expect writes("var err error; {call}; if err != nil \{ return err }; return err") == ""
  expect writes("var err error; {call}; return err") == "?({may_not_succeed})"
}

test "an imported call that's ignored may pass on a nil error" {
  expect reads("return errors.Join(r.err)") == ""
  expect reads("return errors.Join(ErrBad)") == "?({may_not_succeed})"
}

test "an ignored call may be given the record that a reader is about to return" {
  reader = `func F(r *R) (*Point, error) { p := Point{X: r.U8()}; return &p, logged(GIVEN) }`
  expect reduced(reader.replace("GIVEN", each("p", "&p")), :read) == "X:8"
  expect reduced(reader.replace("GIVEN", "p.X"), :read) == "X:8; ?({may_not_succeed})"
}

test "a version that always divides by zero is refused" {
  body = `var step uint8; if version == 1 { step = 5 }; w.U8(f.A / step)`
  expect writes(body, version: 1) == "A:8"
  expect writes(body, version: 2) == "(refuses)"
}

test "a zero that's converted to a float isn't taken for a scale" {
  expect writes("step := 0; w.U8(uint8(f.Volts * float32(step)))") == "?({not_a_field}):8"
}
