// These tests run the real main on a simulated machine, and so do those in command/, which share
// this prelude and table.
import server/scenarios { CommandResult, run_command, write_file }

const prelude = `
  package p

  import (
    "errors"
    "fmt"
  )

  var ErrBad = errors.New("bad record")

  // The table says what each helper does, so their bodies are left out.
  type W struct{ buf []byte; err error }
  type R struct{ buf []byte; err error }

  func (w *W) U8(v uint8)           {}
  func (w *W) U16(v uint16)         {}
  func (w *W) L16(v uint16)         {}
  func (w *W) U32(v uint32)         {}
  func (w *W) F32(v float32)        {}
  func (w *W) Varint(v uint64)      {}
  func (w *W) Bits(v uint64, n int) {}
  func (w *W) Raw(v []byte)         {}
  func (w *W) Pad(bits int)         {}
  func (w *W) Align()               {}
  func (w *W) PadTo(bytes int)      {}
  func (w *W) Flush() error         { return w.err }
  func (r *R) U8() uint8            { return 0 }
  func (r *R) U16() uint16          { return 0 }
  func (r *R) L16() uint16          { return 0 }
  func (r *R) U32() uint32          { return 0 }
  func (r *R) Varint() uint64       { return 0 }
  func (r *R) Bits(n int) uint64    { return 0 }
  func (r *R) Raw(n int) []byte     { return nil }
  func (r *R) Fill(v []byte)        {}
  func (r *R) Skip(bits int)        {}
  func (r *R) Align()               {}
  func (r *R) SkipTo(bits int)      {}

  func bit(b bool) uint8 {
    if b {
      return 1
    }
    return 0
  }

  func errorf(s string, a ...any) error { return fmt.Errorf(s, a...) }

  func wrap(err error) error {
    if err == nil {
      return nil
    }
    return fmt.Errorf("record: %w", err)
  }

  func known(version int) error {
    if version > 1 {
      return ErrBad
    }
    return nil
  }
  `

const helpers = `
  write W.U8 8
  write W.U16 16 big
  write W.L16 16 little
  write W.U32 32 big
  write W.F32 32 big
  write W.Varint delimited:varint
  write W.Bits arg2 big
  write W.Raw bytes
  write W.Pad arg1
  write W.Align align:8
  write W.PadTo align:arg1*8
  read R.U8 8
  read R.U16 16 big
  read R.L16 16 little
  read R.U32 32 big
  read R.Varint delimited:varint
  read R.Bits arg1 big
  read R.Raw arg1*8
  read R.Fill bytes
  read R.Skip arg1
  read R.Align align:8
  read R.SkipTo align:arg1
  ignore W.Flush
  ignore errorf
  ignore wrap
  `

pub fn with_tool(scene: fn()) {
  files = [("p/lib.go", prelude), ("p/a_test.go", "not Go"), ("p/notes.txt", "not Go")]
  scenarios.run(main, autostart: false, files: files.map(x => (x.0, x.1.bytes)), scene)
}

// `source` starts on line 3 of a.go. The table has `versions`, then `pairs`, and then the helpers.
pub fn run_on(
  source: Str,
  versions: Str = "versions 1",
  pairs: Str = "pair Enc Dec",
) -> CommandResult {
  write_file("p/a.go", "package p\n\n{source}")
  write_file("table", "{versions}\n{pairs}\n{helpers}")
  run_command("table p")
}

pub fn error(message: Str) -> CommandResult {
  CommandResult { exit_code: 2, stderr: "agreement: {message}\n" }
}

// The verdict on a writer and a reader that have these bodies.
pub fn headline(writer: Str, reader: Str) -> Text {
  source = """
    type Fix struct\{ Lat, Lon uint16 }
    func body(version uint16) \{}
    func Enc(w *W, f Fix) \{ {writer} }
    func Dec(r *R, f *Fix) \{ {reader} }
    """
  run_on(source, "versions 1\nversion-in version").stdout.lines()[2]
}

const fixes = `
  type Fix struct{ Lat, Lon uint16 }
  func Encode(w *W, f Fix) { w.U16(f.Lat); w.U16(f.Lon) }
  func Decode(r *R, f *Fix) { f.Lat = r.U16(); f.Lon = r.U16() }
  func Swapped(r *R, f *Fix) { f.Lon = r.U16(); f.Lat = r.U16() }
  func Odd(r *R, f *Fix) { f.Lat = r.U16(); f.Lon = r.U16(); defer r.U16() }
  `

fn run_with(pairs: Str) -> CommandResult { run_on(fixes, pairs: pairs) }

test "a swap is shown, and sets the exit code" with scenarios {
  with_tool(() => {
    expect run_with("pair Encode Swapped") == CommandResult {
      exit_code: 1,
      stdout: `
        Encode and Swapped: DIFFER

        Version 1: the first difference is at bit 0: swapped
           bit  writer  size    line    |  bit  reader  size    line
        >    0  Lat     16 big  a.go:4  |    0  Lon     16 big  a.go:6  swapped
        !   16  Lon     16 big  a.go:4  |   16  Lat     16 big  a.go:6  swapped

        `,
    }
  })
}

test "the exit code covers every pair" with scenarios {
  with_tool(() => {
    expect run_with("pair Encode Decode").exit_code == 0
    expect run_with("pair Encode Decode\npair Encode Odd").exit_code == 3
    expect run_with("pair Encode Odd\npair Encode Swapped\npair Encode Decode").exit_code == 1
  })
}

test "bad input is explained" with scenarios {
  with_tool(() => {
    expect run_with("") == error("table: no pair is declared")
    expect run_with("pair Encode Nope") == error("table:2: the package has no function Nope")
    expect run_command("missing p") == error("missing: no such file or folder")
    expect run_command("table missing") == error("missing: no such file or folder")
    expect run_command("table .") == error("there are no Go files to read")
    write_file("broken/b.go", "package p\nvar x = y")
    expect run_command("table broken") == error("b.go:2:9: undefined: y")
  })
}

test "each pair gets its own verdict, in its own versions" with scenarios {
  source = `
    func PutOdd(w *W, f *T) {
      w.U16(f.A ^ f.B)
    }

    func PutLittle(w *W, f *T) {
      w.L16(f.A)
    }

    func Enc(w *W, f *T) {
      w.U16(f.A)
    }

    func Dec(r *R, f *T) error {
      f.A = r.U16()
      return r.err
    }

    type T struct{ A, B uint16 }
    `
  expected = CommandResult {
    exit_code: 1,
    stdout: `
      PutOdd and Dec: CAN'T TELL

      Version 1: can't tell what happens at bit 0
         bit  writer  size    line    |  bit  reader  size    line
      >    0  ?       16 big  a.go:4  |    0  A       16 big  a.go:16  not interpreted
         a.go:4, in the writer: can't tell which part of the record is written

      PutLittle and Dec: DIFFER

      Version 7: the first difference is at bit 0: different byte order
         bit  writer  size       line    |  bit  reader  size    line
      >    0  A       16 little  a.go:8  |    0  A       16 big  a.go:16  different byte order

      Enc and Dec: agree

      Version 1: the layouts match, and are 16 bits long
         bit  writer  size    line     |  bit  reader  size    line
           0  A       16 big  a.go:12  |    0  A       16 big  a.go:16

      `,
  }

  with_tool(() => {
    expect run_on(source, pairs: "pair PutOdd Dec\npair PutLittle Dec 7\npair Enc Dec") == expected
  })
}
