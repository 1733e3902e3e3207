// What the tests of every part share: a Go package, its table and ways to trace a function in it.
import ../findings { Comparison }
import ../go_source { GoSource, SourceFile }
import ../helper_table
import ../report

const prelude = `
  package p
  import ("errors"; "fmt"; "math"; "sort")
  var ErrBad = errors.New("bad")
  var global uint8
  func takes(version uint8) {}
  func hash(value any) uint8 { return 0 }
  func logged(values ...any) error { return nil }
  type W struct{ buf []byte; err error; version int }
  func (w *W) U8(v uint8) {}
  func (w *W) U16(v uint16) error { return nil }
  func (w *W) Bool(v bool) {}
  func (w *W) Varint(v int) {}
  func (w *W) Bits(v uint64, n int) {}
  func (w *W) Pad(n int) {}
  func (w *W) Align() {}
  func (w *W) PadTo(bytes int) {}
  func (w *W) Raw(data []byte) {}
  func (w *W) Flush() error { w.buf = nil; return nil }
  type R struct{ buf []byte; pos, newest int; err error }
  func (r *R) U8() uint8 { return 0 }
  func (r *R) U16() (uint16, error) { return 0, nil }
  func (r *R) Bool() bool { return false }
  func (r *R) Varint() uint64 { return 0 }
  func (r *R) Into(v *uint8) {}
  func (r *R) Raw(n int) []byte { return nil }
  func (r *R) Fill(into []byte) {}
  func (r *R) Bits(n int) uint64 { return 0 }
  func (r *R) Align() int { return 0 }
  func (r *R) SkipTo(bits int) error { return nil }
  type Point struct{ X, Y uint8 }
  type Frame struct {
    Version, A, B, N uint8
    Wide uint16
    Volts float32
    On, Off bool
    Trim int8
    Name string
    Data []byte
    Tag [4]byte
    Table [20]uint8
    Grid [10][10]uint8
    Pos Point
    Next *Point
    Points, Others []Point
    Rows [][]uint8
  }
  `

const helpers = `
  write W.U8 8
  write W.U16 16 big
  write W.Varint delimited:varint
  read R.U8 8
  read R.U16 16 big
  read R.Into 8
  read R.Varint delimited:varint
  write W.Bool 8
  read R.Bool 8
  write W.Raw bytes
  read R.Raw arg1*8
  read R.Fill bytes
  write W.Bits arg2 big
  write W.Pad arg1
  read R.Bits arg1 big
  write W.Align align:8
  write W.PadTo align:arg1*8
  read R.Align align:8
  read R.SkipTo align:arg1
  ignore W.Flush
  ignore hash
  ignore logged
  ignore errors.Join
  version-in version Frame.Version W.version
  ignore fmt.Println
  pair F F 1
  `

// The layout of the function F in `source`, on one line.
fn reduced(source: Str, side: Side, version: Int = 1) -> Text {
  package = GoSource.load([SourceFile { name: "a.go", contents: "{prelude}\n{source}".bytes }])
  found = Catalog(package, helper_table.parse(helpers))
  function = found.function("F") else panic("the source has an F")
  var state = Subject { catalog: found, function, side, version }.best_trace()
  doubt_shifted(edit state, [])
  on_one_line(padding.layouts(state.calls(), Calls {}).0)
}

fn on_one_line(steps: [Step]) -> Text { steps.map(step => brief(step)).join("; ") }

fn brief(step: Step) -> Text {
  subject = if step.doubt() is some(reason) { "?({reason})" } else { report.subject(step) }
  if step.shape is :field(field) { "{subject}:{report.size(field)}" } else { subject }
}

// `more` is for other declarations.
fn writes(body: Str, more: Str = "", version: Int = 1) -> Text {
  reduced(
    "func F(w *W, f *Frame, version uint8) error \{\n{body}\nreturn nil }\n{more}",
    :write,
    version,
  )
}

fn reads(body: Str, more: Str = "", version: Int = 1) -> Text {
  reduced("func F(r *R, f *Frame) error \{\n{body}\nreturn nil }\n{more}", :read, version)
}

const on_data = "?(this branch depends on something other than the version)"

fn marshals(body: Str) -> Text { reduced("func F(f *Frame) []byte \{ {body} }", :write) }

fn unmarshals(body: Str) -> Text {
  reduced("func F(data []byte) (f Frame) \{ {body}; return }", :read)
}

type Small = Int where 0 <= it <= 4

fn verdict_on(writer: Str, reader: Str, version: Int = 1) -> compare.Verdict {
  compared(writer, reader, version).verdict()
}

fn compared(writer: Str, reader: Str, version: Int = 1) -> Comparison {
  source = """
    {prelude}
    func F(w *W, f *Frame) \{ {writer} }
    func G(r *R, f *Frame) \{ {reader} }
    """
  package = GoSource.load([SourceFile { name: "a.go", contents: source.bytes }])
  found = Catalog(package, helper_table.parse(helpers))
  functions = found.package.functions.last_items(2)
  (put, got) = layouts_of(found, functions[0], functions[1], version)
  Comparison(version, put, got)
}
