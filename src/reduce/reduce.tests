import ../findings { Comparison }
import ../go_source { GoSource, SourceFile }
import ../helper_table
import ../report

const prelude = `
  package p
  import ("errors"; "fmt"; "math"; "sort")
  var ErrBad = errors.New("bad")
  var global uint8
  func takes(version uint8) {}
  func hash(value any) uint8 { return 0 }
  func logged(values ...any) error { return nil }
  type W struct{ buf []byte; err error; version int }
  func (w *W) U8(v uint8) {}
  func (w *W) U16(v uint16) error { return nil }
  func (w *W) Bool(v bool) {}
  func (w *W) Varint(v int) {}
  func (w *W) Bits(v uint64, n int) {}
  func (w *W) Pad(n int) {}
  func (w *W) Align() {}
  func (w *W) PadTo(bytes int) {}
  func (w *W) Raw(data []byte) {}
  func (w *W) Flush() error { w.buf = nil; return nil }
  type R struct{ buf []byte; pos, newest int; err error }
  func (r *R) U8() uint8 { return 0 }
  func (r *R) U16() (uint16, error) { return 0, nil }
  func (r *R) Bool() bool { return false }
  func (r *R) Varint() uint64 { return 0 }
  func (r *R) Into(v *uint8) {}
  func (r *R) Raw(n int) []byte { return nil }
  func (r *R) Fill(into []byte) {}
  func (r *R) Bits(n int) uint64 { return 0 }
  func (r *R) Align() int { return 0 }
  func (r *R) SkipTo(bits int) error { return nil }
  type Point struct{ X, Y uint8 }
  type Frame struct {
    Version, A, B, N uint8
    Wide uint16
    Volts float32
    On, Off bool
    Trim int8
    Name string
    Data []byte
    Tag [4]byte
    Table [20]uint8
    Grid [10][10]uint8
    Pos Point
    Next *Point
    Points, Others []Point
    Rows [][]uint8
  }
  `

const helpers = `
  write W.U8 8
  write W.U16 16 big
  write W.Varint delimited:varint
  read R.U8 8
  read R.U16 16 big
  read R.Into 8
  read R.Varint delimited:varint
  write W.Bool 8
  read R.Bool 8
  write W.Raw bytes
  read R.Raw arg1*8
  read R.Fill bytes
  write W.Bits arg2 big
  write W.Pad arg1
  read R.Bits arg1 big
  write W.Align align:8
  write W.PadTo align:arg1*8
  read R.Align align:8
  read R.SkipTo align:arg1
  ignore W.Flush
  ignore hash
  ignore logged
  ignore errors.Join
  version-in version Frame.Version W.version
  ignore fmt.Println
  pair F F 1
  `

// The layout of the function F in `source`, on one line.
fn reduced(source: Str, side: Side, version: Int = 1) -> Text {
  package = GoSource.load([SourceFile { name: "a.go", contents: "{prelude}\n{source}".bytes }])
  found = Catalog(package, helper_table.parse(helpers))
  function = found.function("F") else panic("the source has an F")
  var state = Subject { catalog: found, function, side, version }.best_trace()
  doubt_shifted(edit state, [])
  on_one_line(padding.layouts(state.calls(), Calls {}).0)
}

fn on_one_line(steps: [Step]) -> Text { steps.map(step => brief(step)).join("; ") }

fn brief(step: Step) -> Text {
  subject = if step.doubt() is some(reason) { "?({reason})" } else { report.subject(step) }
  if step.shape is :field(field) { "{subject}:{report.size(field)}" } else { subject }
}

// `more` is for other declarations.
fn writes(body: Str, more: Str = "", version: Int = 1) -> Text {
  reduced(
    "func F(w *W, f *Frame, version uint8) error \{\n{body}\nreturn nil }\n{more}",
    :write,
    version,
  )
}

fn reads(body: Str, more: Str = "", version: Int = 1) -> Text {
  reduced("func F(r *R, f *Frame) error \{\n{body}\nreturn nil }\n{more}", :read, version)
}

test "a writer's fields are named after where they come from" {
  expect writes("w.U8(f.A); w.U16(f.Wide); w.U8(f.Pos.X); w.U8(f.Next.Y)")
    == "A:8; Wide:16 big; Pos.X:8; Next.Y:8"
  expect writes("a, b := f.A, f.B; a, b = b, a; w.U8(a); w.U8(b)") == "B:8; A:8"
  expect writes("p := &f.Pos; q := f.Pos; w.U8(p.X); w.U8(q.Y)") == "Pos.X:8; Pos.Y:8"
  expect writes("var z uint8; w.U16(0xCAFE); w.U8(z); w.Varint(-1)")
    == "= 0xcafe:16 big; = 0:8; = -1:varint"
}

test "a reader's fields are named after where they end up" {
  expect reads("f.A = r.U8(); f.Wide, _ = r.U16(); r.Into(&f.Pos.X)") == "A:8; Wide:16 big; Pos.X:8"
  expect reads("a := r.U8(); b := r.U8(); f.B, f.A = a, b") == "B:8; A:8"
  expect reads("f.A = r.U8(); f.B = r.U8(); f.A, f.B = f.B, f.A") == "B:8; A:8"
  expect reads(`f.Next = &Point{Y: r.U8(), X: r.U8()}`) == "Next.Y:8; Next.X:8"
  expect reads("f.A = r.U8(); f.B = f.A") == "A, B:8"
  expect reads("r.U8(); _ = r.U8()") == "(unused):8; (unused):8"
  expect reads("f.A = r.U8(); f.A = r.U8()") == "(overwritten):8; A:8"
}

test "a reader may return its record" {
  expect reduced(`func F(r *R) Point { return Point{r.U8(), r.U8()} }`, :read) == "X:8; Y:8"
  expect reduced(`func F(r *R) (p *Point) { p = new(Point); p.Y = r.U8(); return }`, :read) == "Y:8"
  expect reduced(`func F(r *R, p Point) { p.X = r.U8() }`, :read)
    == "?(can't tell which parameter or result is the record)"
}

test "what can't be followed is an unknown step, and the trace goes on" {
  expect writes("defer w.U8(f.A); w.U8(f.B)") == "?(can't interpret a defer); B:8"
  expect writes("w.U8(global)") == "?(can't tell which part of the record is written):8"
  expect writes("f.A = f.B; w.U8(f.A)") == "?(the writer changes its record); A:8"
  expect writes("w.buf = nil") == "?(this changes the stream without a helper)"
  expect writes("other := *w").starts_with("?(this copies the stream)")
  expect writes("new(W).U8(f.A)") == "?(can't tell that W.U8 is given the record's stream)"
  expect writes("new(R).U8()") == "?(R.U8 is a helper for the other direction)"
  expect reads("global = r.U8()") == "?({not_kept}):8; ?(can't tell what this changes)"
  expect reads("p := f.Pos; p.X = r.U8()") == "?({not_kept}):8"
}

test "a width may be an argument, if it's the same in every run" {
  expect writes("n := 3; w.Bits(uint64(f.A), n+2); w.Pad(n)") == "A:5 big; (unused):3"
  expect reads("f.A = uint8(r.Bits(5))") == "A:5 big"
  expect writes("w.Bits(1, int(f.N))") == "?(can't tell how many bits W.Bits uses)"
  expect writes("w.Bits(4, 2)") == "?(4 doesn't fit in 2 bits):2 big"
  expect writes("n := uint8(200); w.Pad(int(n + n))") == "?(can't tell how many bits W.Pad uses)"
}

test "a field keeps its name in other units, but not when it's mixed" {
  expect writes("w.U16(uint16(f.Volts*100 + 0.5))") == "Volts:16 big"
  expect writes("w.Bits(uint64(math.Float32bits(f.Volts)), 32)") == "Volts:32 big"
  expect reads("f.Volts = float32(r.U8()) / {each("10", "(8 | 2)")}") == "Volts:8"
  expect reads("f.Volts = math.Float32frombits(uint32(r.Bits(32)))") == "Volts:32 big"

  mixed = each("f.A + f.B", "f.A<<4 + f.B", "uint8(f.Wide >> 8)", "^f.A")
  expect writes("w.U8({mixed})") == "?(can't tell which part of the record is written):8"
  expect reads("f.A = r.U8() % 16") == "?({not_kept}):8"
}

test "the package's own functions are followed" {
  put = `func (p Point) put(w *W) { w.U8(p.X); w.U8(p.Y) }`
  expect writes("f.Pos.put(w); f.Next.put(w)", put) == "Pos.X:8; Pos.Y:8; Next.X:8; Next.Y:8"
  expect reads(
    "f.B, f.A = two(r)",
    `func two(r *R) (a, b uint8) { b = r.U8(); a = r.U8(); return }`,
  ) == "A:8; B:8"
  expect reads("f.Pos.get(r)", `func (p *Point) get(r *R) { p.X = r.U8() }`) == "Pos.X:8"

  // With a value receiver, the field is read into a copy.
  expect reads("f.Pos.get(r)", `func (p Point) get(r *R) { p.X = r.U8() }`) == "?({not_kept}):8"
}

test "a call that can't be followed is an unknown step, unless the table ignores it" {
  expect writes("F(w, f, 1)") == "?(F is recursive)"
  expect writes("sort.Sort(nil)") == "?(can't interpret a call of sort.Sort)"
  expect writes("hook(w)", "var hook func(*W)") == "?(can't interpret a call of hook)"
  expect writes("all(1, 2)", `func all(...int) {}`) == "?(can't interpret the arguments of all)"
  expect writes("s.Put()", `type S interface{ Put() }; var s S`)
    == "?(S.Put has no body here, and isn't in the table)"
  expect writes("w.Flush(); fmt.Println(f)") == ""
}

const on_data = "?(this branch depends on something other than the version)"

test "a version that always panics is refused" {
  expect writes(`w.U8(f.A); if version > 1 { panic("too new") }`, version: 2) == "(refuses)"
}

fn marshals(body: Str) -> Text { reduced("func F(f *Frame) []byte \{ {body} }", :write) }

fn unmarshals(body: Str) -> Text {
  reduced("func F(data []byte) (f Frame) \{ {body}; return }", :read)
}

test "a function may make its own stream" {
  start = each("var w W", `w := &W{buf: make([]byte, 0, 64)}`, "w := new(W)")
  expect marshals("{start}; w.U8(f.A); return w.buf") == "A:8"
  expect unmarshals(`if len(data) < 1 { panic(0) }; r := R{buf: data}; f.A = r.U8()`) == "A:8"
}

test "its own stream has to hold the whole record, and nothing else" {
  spoiled = each(
    `return []byte{f.A}`,
    `w := W{buf: []byte{1}}; w.U8(f.A); return w.buf`,
    "var w W; w.U8(f.A); return append(w.buf, 1)",
    "var w W; w.U8(f.A); early := w.buf; w.U8(f.B); return early",
    "var w, other W; w.U8(f.A); other.U8(f.B); return w.buf",
  )
  expect marshals(spoiled).contains("?(")
}

test "a reader's own stream has to start at the first byte" {
  spoiled = each(
    `r := R{buf: data[1:]}; f.A = r.U8()`,
    `r := R{buf: data, pos: 1}; f.A = r.U8()`,
    `r := R{}; f.A = r.U8()`,
    `r := R{buf: data}; f.A = r.U8(); f.B = data[1]`,
    `for i := range f.Table { r := R{buf: data}; f.Table[i] = r.U8() }`,
  )
  expect unmarshals(spoiled).contains("?(")
}

test "a variable that's declared under a label" {
  expect writes(`again: a := f.A; w.U8(a); goto again`)
    == "?(can't interpret a label); A:8; ?(can't interpret a jump by goto)"
}

type Small = Int where 0 <= it <= 4

test "which parameter is the record" {
  expect reduced(`func F(w *W, t [2]uint8) { w.U8(t[1]) }`, :write) == "record[1]:8"
  expect reduced(`func F(w *W, a, b *Frame) { w.U8(a.A) }`, :write)
    == "?(can't tell which parameter or result is the record)"
}

test "more of what can't be followed" {
  expect writes(`defer func() { recover() }(); panic(0)`) == "?(can't interpret a defer)"
  expect writes("clear(f.Data)") == "?(can't interpret this use of clear)"
  expect writes("w.Bits(two())", `func two() (uint64, int) { return 1, 2 }`).contains("?(")
  expect writes("a, ok := any(f.A).(uint8); _ = ok; w.U8(a)").contains("?(")
  expect writes("n := 300; w.Pad(int(uint8(n)))").contains("?(")
  expect writes("w.Pad(int(int8(w.version)))", version: 200).contains("?(")
  expect writes(`for _, p := range f.Points { version := p.X; _ = version }`)
    .contains("its own version")
  expect reads(`for i := range f.Table { f.Table[i] = r.U8() }; f.Table[3] = r.U8()`).contains("?(")
  expect reads(`f.Table[3] = r.U8(); for i := range f.Table { f.Table[i] = r.U8() }`).contains("?(")
  expect reads("m := r.U8(); f.A = min(m, 9); _ = m") == "?({not_kept}):8"
  expect reads("f.Data = append(r.Raw(int(r.U8())), 0)").contains("?(")
  expect reads(`f.Name = string(rune(r.U8()))`) == "?({not_kept}):8"
  expect marshals(`var b struct{ w W }; b.w.U8(f.A); return b.w.buf`).contains("?(")
}

test "a method that fmt may call isn't passed over" {
  more = `func (f *Frame) String() string { f.A, f.B = f.B, f.A; return "" }`
  expect reads(`f.A = r.U8(); f.B = r.U8(); f.Name = fmt.Sprintf("%v", f)`, more).contains("?(")
  expect reads(`f.A = r.U8(); f.Name = fmt.Sprintf("%v", f.Pos)`, more) == "A:8"
  expect reads(`f.A = r.U8(); if f.A > 9 { return fmt.Errorf("%v", f) }`, more) == "A:8"
}

test "padding of no bits isn't a field" {
  expect writes("w.Pad(int(version) - 1); w.U8(f.A)") == "A:8"
  expect reads(`if r.Bits(0) != 0 { return ErrBad }; r.Fill(nil)`) == ""
  expect reads(`if r.Bits(0) != 1 { return ErrBad }`) == "(refuses)"
}

// Ways to fail unless TEST holds: with the result `ok bool`, and the same with an error.
const ways_to_fail: List<(Text, Text)> = [
  ("return TEST", `if !(TEST) { return ErrBad }`),
  ("ok = TEST; return", `if ok := TEST; !ok { return ErrBad }`),
  (`if !(TEST) { return false }; return true`, `if !(TEST) { return ErrBad }`),
  (`if TEST { return true }; return false`, `if TEST { return nil }; return ErrBad`),
  (`if ok = TEST; !ok { return }; return true`, `if ok := TEST; !ok { return ErrBad }`),
  (
    `switch { case TEST: return true; default: return }`,
    `switch { case TEST: return nil; default: return ErrBad }`,
  ),
]

test "a reader's false rejects a record exactly as an error does" {
  test = each(
    "f.Version == 1",
    "v == 2",
    "f.Version > global",
    "f.A < 9",
    "f.A == 7",
    "r.U8() == 7",
    "f.Version == 2 && r.U8() == 7",
    "isNew(f.Version)",
    "get(r, f) == nil",
    "r.err != nil",
  )
  more = `
    func isNew(v uint8) bool { if v < 2 { return false }; return true }
    func get(r *R, f *Frame) error { if r.U8() != 3 { return ErrBad }; return nil }
    `
  start = "v := r.U8(); f.Version = v; f.A = r.U8()"
  way = each(ways_to_fail)
  (ending, with_error) = (way.0.replace("TEST", test), way.1.replace("TEST", test))
  version = each(1, 2)
  expect reduced("func F(r *R, f *Frame) (ok bool) \{ {start}; {ending} }\n{more}", :read, version)
    == reads("{start}; {with_error}", more, version)
}

test "a writer's false rejects a record exactly as an error does" {
  test = each("f.Version == 1", "f.Version == 2", "global > 1", "f.On", "f.A == 7", "false")
  way = each(ways_to_fail)
  (ending, with_error) = (way.0.replace("TEST", test), way.1.replace("TEST", test))
  expect reduced("func F(w *W, f *Frame) (ok bool) \{ w.U8(f.A); {ending} }", :write)
    == writes("w.U8(f.A); {with_error}")
}

test "false may come after other results" {
  header = "func F(r *R) (f Frame, ok bool)"
  expect reduced("{header} \{ f.Version = r.U8(); return f, f.Version == 1 }", :read, 2)
    == "(refuses)"
  expect reduced("{header} \{ return Frame\{A: r.U8()}, r.U8() == 7 && r.U8() == 8 }", :read)
    == "A:8; = 7:8; = 8:8"
  expect reduced("{header} \{ return f, r.U8() == 7 || r.U8() == 8 }", :read).contains(partly_run)
  expect reduced("{header} \{ return get() }\nfunc get() (f Frame, ok bool) \{ return }", :read)
    == "(refuses)"
}

test "no other result rejects a record" {
  get = `func get(r *R, f *Frame) bool { f.A = r.U8(); return false }`
  expect reduced("func F(r *R, f *Frame) bool \{ get(r, f); return true }\n{get}", :read) == "A:8"
  expect reduced(`func F(r *R, f *Frame) (bool, int) { f.A = r.U8(); return false, -1 }`, :read)
    == "A:8"

  sync = `func sync(r *R) bool { if r.U8() != 7 { return false }; return true }`
  expect reduced("func F(r *R, f *Frame) bool \{ return sync(r) }\n{sync}", :read).contains(on_data)
}

fn verdict_on(writer: Str, reader: Str, version: Int = 1) -> compare.Verdict {
  compared(writer, reader, version).verdict()
}

fn compared(writer: Str, reader: Str, version: Int = 1) -> Comparison {
  source = """
    {prelude}
    func F(w *W, f *Frame) \{ {writer} }
    func G(r *R, f *Frame) \{ {reader} }
    """
  package = GoSource.load([SourceFile { name: "a.go", contents: source.bytes }])
  found = Catalog(package, helper_table.parse(helpers))
  functions = found.package.functions.last_items(2)
  (put, got) = layouts_of(found, functions[0], functions[1], version)
  Comparison(version, put, got)
}

test "a rejection that's only a guess doesn't hide the fields before it" {
  (kind, good, bad) = each(("bool", "true", "false"), ("error", "nil", "ErrBad"))
  ending = each(
    "if f.A < 9 \{ return {good} }; return {bad}",
    "if f.A < 9 \{ return {good} }; panic(0)",
    "out = {good}; if f.A > 9 \{ out = {bad} }; return",
  )
  expect reduced(
    "func F(r *R, f *Frame) (out {kind}) \{ f.B = r.U8(); f.A = r.U8(); {ending} }",
    :read,
  ) == "B:8; A:8; {on_data}"
}

test "padding that has no offset shows its boundary in bits" {
  expect writes("w.Varint(1); w.Align(); w.PadTo(4); w.PadTo(int(version))", version: 2)
    == "= 1:varint; (unused):to 8; (unused):to 32; (unused):to 16"
  expect reads(
    `r.Varint(); f.A = uint8(r.Align()); if err := r.SkipTo(3); err != nil { return err }`
  ) == "(unused):varint; (unused):to 8; (unused):to 3"
}

test "a boundary has to be a constant above 0" {
  boundary = each("0", "-1", "int(f.N)", "int(global)", "1 << 62")
  expect writes("w.PadTo({boundary})") == "?(can't tell how many bits W.PadTo uses)"
  expect reads("r.SkipTo({boundary})") == "?(can't tell how many bits R.SkipTo uses)"
}

test "padding that has a size is like any other" {
  writer = each(
    "w.Bits(uint64(f.A), 3); w.Align()",
    "w.Bits(uint64(f.A), 3); w.Pad(5)",
    "w.U8(f.A<<5 | 9)",
  )
  reader =
    each("f.A = uint8(r.Bits(3)); r.Align()", "f.A = uint8(r.Bits(3)); r.SkipTo(2); r.Align()")
  is_cut_differently = writer.contains("Bits") and reader.contains("SkipTo")
  expect verdict_on(writer, reader)
    == if is_cut_differently { compare.Verdict.differ(1) } else { :agree }
  expect verdict_on(writer, "f.A = r.U8() >> 5") == :agree
  expect verdict_on("w.Pad(12); w.Align()", "r.Bits(12); r.SkipTo(16)") == :agree
}

test "padding has a size after a ? only if that has one" {
  expect writes("w.Bits(uint64(f.A^f.B), 3); w.Align()").ends_with("; (unused):5")
  expect writes("defer w.Flush(); w.Align()").ends_with("; (unused):to 8")
}

test "each round of a short loop pads by its own offset" {
  expect writes(`w.Pad(4); for range 2 { w.Bits(1, 12); w.Align() }`)
    == "(unused):4; = 1:12 big; = 1:12 big; (unused):4"
}

test "a loop that only pads by nothing isn't a group" {
  expect writes(`w.U8(f.A); for range 10 { for range 10 { w.Align() } }; w.U8(f.B)`) == "A:8; B:8"
  expect writes(`for range 10 { w.Align(); sort.Sort(nil) }`)
    == "?(can't interpret a call of sort.Sort)"
  expect writes(`w.Pad(1); for range 10 { w.Align() }`)
    == `(unused):1; repeat 10 {; (unused):to 8; }`
}

test "padding to a boundary doesn't keep a round from being skipped" {
  round = each(
    `w.Align(); if i < 10 { w.U8(f.Table[i]) }`,
    `if i < 10 { w.U8(f.Table[i]) } else { w.Align() }`,
    `if i >= 10 { w.Align(); continue }; w.U8(f.Table[i])`,
  )
  expect verdict_on("for i := range 20 \{ {round} }", `for i := range 10 { f.Table[i] = r.U8() }`)
    == :unclear(0)
}

test "a group that only pads is known to have its count" {
  expect verdict_on(`w.Pad(1); for range 20 { w.Align() }`, `r.Bits(1); for range 10 { r.Align() }`)
    == :differ(1)
}

test "a version that always divides by zero is refused" {
  body = `var step uint8; if version == 1 { step = 5 }; w.U8(f.A / step)`
  expect writes(body, version: 1) == "A:8"
  expect writes(body, version: 2) == "(refuses)"
}

test "a zero that's converted to a float isn't taken for a scale" {
  expect writes("step := 0; w.U8(uint8(f.Volts * float32(step)))") == "?({not_a_field}):8"
}
