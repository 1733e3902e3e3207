// These tests run the real main on a simulated machine.
import server/scenarios { CommandResult, run_command, write_file }

const prelude = `
  package p

  import (
    "errors"
    "fmt"
  )

  var ErrBad = errors.New("bad record")

  // The table says what each helper does, so their bodies are left out.
  type W struct{ buf []byte; err error }
  type R struct{ buf []byte; err error }

  func (w *W) U8(v uint8)           {}
  func (w *W) U16(v uint16)         {}
  func (w *W) L16(v uint16)         {}
  func (w *W) U32(v uint32)         {}
  func (w *W) Bits(v uint64, n int) {}
  func (w *W) Raw(v []byte)         {}
  func (w *W) Pad(bits int)         {}
  func (w *W) Align()               {}
  func (w *W) PadTo(bytes int)      {}
  func (w *W) Flush() error         { return w.err }
  func (r *R) U8() uint8            { return 0 }
  func (r *R) U16() uint16          { return 0 }
  func (r *R) L16() uint16          { return 0 }
  func (r *R) U32() uint32          { return 0 }
  func (r *R) Bits(n int) uint64    { return 0 }
  func (r *R) Raw(n int) []byte     { return nil }
  func (r *R) Fill(v []byte)        {}
  func (r *R) Skip(bits int)        {}
  func (r *R) Align()               {}
  func (r *R) SkipTo(bits int)      {}

  func bit(b bool) uint8 {
    if b {
      return 1
    }
    return 0
  }

  func errorf(s string, a ...any) error { return fmt.Errorf(s, a...) }

  func wrap(err error) error {
    if err == nil {
      return nil
    }
    return fmt.Errorf("record: %w", err)
  }

  func known(version int) error {
    if version > 1 {
      return ErrBad
    }
    return nil
  }
  `

const helpers = `
  write W.U8 8
  write W.U16 16 big
  write W.L16 16 little
  write W.U32 32 big
  write W.Bits arg2 big
  write W.Raw bytes
  write W.Pad arg1
  write W.Align align:8
  write W.PadTo align:arg1*8
  read R.U8 8
  read R.U16 16 big
  read R.L16 16 little
  read R.U32 32 big
  read R.Bits arg1 big
  read R.Raw arg1*8
  read R.Fill bytes
  read R.Skip arg1
  read R.Align align:8
  read R.SkipTo align:arg1
  ignore W.Flush
  ignore errorf
  ignore wrap
  `

fn with_tool(scene: fn()) {
  files = [("p/lib.go", prelude), ("p/a_test.go", "not Go"), ("p/notes.txt", "not Go")]
  scenarios.run(main, autostart: false, files: files.map(x => (x.0, x.1.bytes)), scene)
}

// `source` starts on line 3 of a.go. The table has `versions`, then `pairs`, and then the helpers.
fn run_on(source: Str, versions: Str = "versions 1", pairs: Str = "pair Enc Dec") -> CommandResult {
  write_file("p/a.go", "package p\n\n{source}")
  write_file("table", "{versions}\n{pairs}\n{helpers}")
  run_command("table p")
}

fn error(message: Str) -> CommandResult {
  CommandResult { exit_code: 2, stderr: "agreement: {message}\n" }
}

// The verdict on a writer and a reader that have these bodies.
fn headline(writer: Str, reader: Str) -> Text {
  source = """
    type Fix struct\{ Lat, Lon uint16 }
    func body(version uint16) \{}
    func Enc(w *W, f Fix) \{ {writer} }
    func Dec(r *R, f *Fix) \{ {reader} }
    """
  run_on(source, "versions 1\nversion-in version").stdout.lines()[2]
}

const fixes = `
  type Fix struct{ Lat, Lon uint16 }
  func Encode(w *W, f Fix) { w.U16(f.Lat); w.U16(f.Lon) }
  func Decode(r *R, f *Fix) { f.Lat = r.U16(); f.Lon = r.U16() }
  func Swapped(r *R, f *Fix) { f.Lon = r.U16(); f.Lat = r.U16() }
  func Odd(r *R, f *Fix) { f.Lat = r.U16(); f.Lon = r.U16(); defer r.U16() }
  `

fn run_with(pairs: Str) -> CommandResult { run_on(fixes, pairs: pairs) }

test "a swap is shown, and sets the exit code" with scenarios {
  with_tool(() => {
    expect run_with("pair Encode Swapped") == CommandResult {
      exit_code: 1,
      stdout: `
        Encode and Swapped: DIFFER

        Version 1: the first difference is at bit 0: swapped
           bit  writer  size    line    |  bit  reader  size    line
        >    0  Lat     16 big  a.go:4  |    0  Lon     16 big  a.go:6  swapped
        !   16  Lon     16 big  a.go:4  |   16  Lat     16 big  a.go:6  swapped

        `,
    }
  })
}

test "the exit code covers every pair" with scenarios {
  with_tool(() => {
    expect run_with("pair Encode Decode").exit_code == 0
    expect run_with("pair Encode Decode\npair Encode Odd").exit_code == 3
    expect run_with("pair Encode Odd\npair Encode Swapped\npair Encode Decode").exit_code == 1
  })
}

test "bad input is explained" with scenarios {
  with_tool(() => {
    expect run_with("") == error("table: no pair is declared")
    expect run_with("pair Encode Nope") == error("table:2: the package has no function Nope")
    expect run_command("missing p") == error("missing: no such file or folder")
    expect run_command("table missing") == error("missing: no such file or folder")
    expect run_command("table .") == error("there are no Go files to read")
    write_file("broken/b.go", "package p\nvar x = y")
    expect run_command("table broken") == error("b.go:2:9: undefined: y")
  })
}

test "the version is a field like any other, if both records have it" with scenarios {
  with_tool(() => {
    writer = "version := f.Lat; w.U16(version)"
    expect headline(writer, "version := r.U16(); f.Lon = version")
      == "Version 1: the first difference is at bit 0: different field"
    expect headline("{writer}; w.U16(f.Lon)", "f.Lon = r.U16(); f.Lat = r.U16(); body(f.Lon)")
      == "Version 1: the first difference is at bit 0: swapped"
    expect headline(writer, "body(r.U16())").contains("the layouts match")
  })
}

test "a field that's passed on as the version needn't be looked at" with scenarios {
  with_tool(() => {
    expect headline("w.U16(f.Lat); body(f.Lat)", "f.Lat = r.U16(); body(f.Lat)")
      .contains("the layouts match")
  })
}

test "a field that each side holds to a different constant" with scenarios {
  with_tool(() => {
    writer = `if f.Lat != 7 { panic(0) }; w.U16(f.Lat)`
    expect headline(writer, `f.Lat = r.U16(); if f.Lat != 8 { panic(0) }`)
      == "Version 1: the first difference is at bit 0: different constant"
    expect headline(writer, `f.Lat = r.U16(); if f.Lat != 7 { panic(0) }`)
      .contains("the layouts match")
  })
}

test "a misspelled holder of the version is an error" with scenarios {
  pair = `
    func Enc(w *W, f *T) {
      w.U8(f.Version)
      w.U16(f.A)
    }

    func Dec(r *R, f *T) error {
      f.Version = r.U8()
      if f.Version > 1 { return ErrBad }
      f.A = r.U16()
      return nil
    }

    type T struct{ Version uint8; A uint16 }
    `
  expected = error("table:2: the package has no variable, parameter or field T.Verison")

  with_tool(() => {
    expect run_on(pair, "versions 1 2\nversion-in T.Verison") == expected
  })
}

test "a reader that returns false after its last field refuses the version" with scenarios {
  pair = `
    func Enc(w *W, f *T) {
      w.U8(f.Version)
      w.U16(f.A)
    }

    func Dec(r *R, f *T) bool {
      f.Version = r.U8()
      f.A = r.U16()
      if f.Version > 1 { return false }
      return true
    }

    type T struct{ Version uint8; A uint16 }
    `
  expected = CommandResult {
    exit_code: 1,
    stdout: `
      Enc and Dec: DIFFER

      Version 1: the layouts match, and are 24 bits long
         bit  writer         size    line    |  bit  reader         size    line
           0  <version> = 1  8       a.go:4  |    0  <version> = 1  8       a.go:9
           8  A              16 big  a.go:5  |    8  A              16 big  a.go:10

      Version 2: the first difference is at bit 0: version refused
         bit  writer         size    line    |  bit  reader     size  line
      >                                      |    0  (refuses)        a.go:8  version refused
      !    0  <version> = 2  8       a.go:4  |                                missing in the reader
      !    8  A              16 big  a.go:5  |                                missing in the reader

      `,
  }

  with_tool(() => {
    expect run_on(pair, "versions 1 2\nversion-in T.Version") == expected
  })
}

test "a reader may return false for a bad sync word" with scenarios {
  pair = `
    func Enc(w *W, f *T) {
      w.U16(0xEB90)
      w.U16(f.A)
    }

    func Dec(r *R, f *T) bool {
      if r.U16() != 0xEB90 { return false }
      f.A = r.U16()
      return true
    }

    type T struct{ A uint16 }
    `
  expected = CommandResult {
    exit_code: 0,
    stdout: `
      Enc and Dec: agree

      Version 1: the layouts match, and are 32 bits long
         bit  writer    size    line    |  bit  reader    size    line
           0  = 0xeb90  16 big  a.go:4  |    0  = 0xeb90  16 big  a.go:9
          16  A         16 big  a.go:5  |   16  A         16 big  a.go:10

      `,
  }

  with_tool(() => { expect run_on(pair) == expected })
}

test "a sum with the version that's compared with another parameter may refuse it" with scenarios {
  pair = `
    func Enc(w *W, f *T) {
      w.U8(f.Version)
      w.U16(f.A)
    }

    func Dec(r *R, f *T, limit uint8) error {
      f.Version = r.U8()
      if f.Version+1 > limit { return ErrBad }
      f.A = r.U16()
      return nil
    }

    type T struct{ Version uint8; A uint16 }
    `
  expected = CommandResult {
    exit_code: 3,
    stdout: `
      Enc and Dec: CAN'T TELL

      Version 1: can't tell what happens at bit 8
         bit  writer         size    line    |  bit  reader         size    line
           0  <version> = 1  8       a.go:4  |    0  <version> = 1  8       a.go:9
      >                                      |    8  ?                      a.go:10  not interpreted
           8  A              16 big  a.go:5  |       A              16 big  a.go:11
         a.go:10, in the reader: can't tell whether this check refuses the version

      Version 2: can't tell what happens at bit 8
         bit  writer         size    line    |  bit  reader         size    line
           0  <version> = 2  8       a.go:4  |    0  <version> = 2  8       a.go:9
      >                                      |    8  ?                      a.go:10  not interpreted
           8  A              16 big  a.go:5  |       A              16 big  a.go:11
         a.go:10, in the reader: can't tell whether this check refuses the version

      `,
  }

  with_tool(() => {
    expect run_on(pair, "versions 1 2\nversion-in T.Version") == expected
  })
}

test "a reader for one version matches in that version" with scenarios {
  pair = `
    func Enc(w *W, f *T) {
      w.U8(f.Version)
      w.U16(f.A)
    }

    func Dec(r *R, f *T) error {
      if r.U8() != 2 { return ErrBad }
      f.A = r.U16()
      return nil
    }

    type T struct{ Version uint8; A uint16 }
    `
  expected = CommandResult {
    exit_code: 1,
    stdout: `
      Enc and Dec: DIFFER

      Version 1: the first difference is at bit 0: different field
         bit  writer         size    line    |  bit  reader  size    line
      >    0  <version> = 1  8       a.go:4  |    0  = 2     8       a.go:9   different field
           8  A              16 big  a.go:5  |    8  A       16 big  a.go:10

      Version 2: the layouts match, and are 24 bits long
         bit  writer         size    line    |  bit  reader  size    line
           0  <version> = 2  8       a.go:4  |    0  = 2     8       a.go:9
           8  A              16 big  a.go:5  |    8  A       16 big  a.go:10

      `,
  }

  with_tool(() => {
    expect run_on(pair, "versions 1 2\nversion-in T.Version") == expected
  })
}

test "a loop that breaks early isn't said to have a different count" with scenarios {
  pair = `
    func Enc(w *W, f *T) {
      w.U8(f.N)
      for i := 0; i < int(f.N); i++ {
        w.U16(f.Vals[i])
      }
    }

    func Dec(r *R, f *T) {
      f.N = r.U8()
      for i := range f.Vals {
        if i >= int(f.N) { break }
        f.Vals[i] = r.U16()
      }
    }

    type T struct{ N uint8; Vals [20]uint16 }
    `
  expected = CommandResult {
    exit_code: 3,
    stdout: `
      Enc and Dec: CAN'T TELL

      Version 1: can't tell what happens at bit 8
         bit  writer      size    line    |  bit  reader       size    line
           0  N           8       a.go:4  |    0  N            8       a.go:11
      >    8  repeat N {          a.go:5  |    8  repeat 20 {          a.go:12  not interpreted
      !                                   |    8    ?                  a.go:13  not interpreted
                Vals[i]   16 big  a.go:6  |         Vals[i]    16 big  a.go:14
              }                           |       }
         a.go:13, in the reader: this branch depends on something other than the version

      `,
  }

  with_tool(() => { expect run_on(pair) == expected })
}

test "a group that's missing before one that may end early is still a difference" with scenarios {
  with_tool(() => {
    writer = `for range 10 { w.U16(1) }; for range 20 { w.U16(2) }`
    reader = `for range 20 { if f.Lat > 0 { break }; if r.U16() != 2 { panic(0) } }`
    expect headline(writer, reader)
      == "Version 1: the first difference is at bit 0: missing in the reader"
  })
}

test "a field that's used as scratch isn't said to be missing" with scenarios {
  pair = `
    func Enc(w *W, f *T) {
      w.U16(f.A)
      w.U16(f.B)
    }

    func Dec(r *R, f *T) {
      f.B = r.U16()
      f.A = f.B & 0xfff
      f.B = r.U16()
    }

    type T struct{ A, B uint16 }
    `
  expected = CommandResult {
    exit_code: 1,
    stdout: `
      Enc and Dec: DIFFER

      Version 1: the first difference is at bit 0: missing in the writer
         bit  writer  size    line    |  bit  reader    size    line
      >                               |    0  (unused)  4 big   a.go:9   missing in the writer
      !    0  A       16 big  a.go:4  |    4  A         12 big  a.go:9   different size
          16  B       16 big  a.go:5  |   16  B         16 big  a.go:11

      `,
  }

  with_tool(() => { expect run_on(pair) == expected })
}

test "a missing reserved byte isn't a swap when the reader also has an extra field" with scenarios {
  pair = `
    func Enc(w *W, f *T) {
      w.U8(0)
      w.U16(f.A)
      w.U16(f.B)
      w.U8(0)
    }

    func Dec(r *R, f *T) error {
      f.A = r.U16()
      f.B = r.U16()
      if r.U8() != 0 { return ErrBad }
      f.N = r.U8()
      return nil
    }

    type T struct{ N uint8; A, B uint16 }
    `
  expected = CommandResult {
    exit_code: 1,
    stdout: `
      Enc and Dec: DIFFER

      Version 1: the first difference is at bit 0: missing in the reader
         bit  writer  size    line    |  bit  reader  size    line
      >    0  = 0     8       a.go:4  |                                missing in the reader
           8  A       16 big  a.go:5  |    0  A       16 big  a.go:11
          24  B       16 big  a.go:6  |   16  B       16 big  a.go:12
          40  = 0     8       a.go:7  |   32  = 0     8       a.go:13
      !                               |   40  N       8       a.go:14  missing in the writer

      `,
  }

  with_tool(() => { expect run_on(pair) == expected })
}

test "each part of a word is a row" with scenarios {
  pair = `
    func Enc(w *W, f *T) {
      v := f.A<<11 | f.B<<5 | f.C
      if f.Valid { v |= 1 << 10 }
      w.U16(v)
      w.U8(f.N)
    }

    func Dec(r *R, f *T) error {
      v := r.U16()
      f.C = v & 31
      f.B = (v & 0x3e0) >> 5
      f.Valid = v&(1<<10) != 0
      f.A = v >> 11
      f.N = r.U8()
      return nil
    }

    type T struct{ N uint8; A, B, C uint16; Valid bool }
    `
  expected = CommandResult {
    exit_code: 0,
    stdout: `
      Enc and Dec: agree

      Version 1: the layouts match, and are 24 bits long
         bit  writer  size   line    |  bit  reader  size   line
           0  A       5 big  a.go:6  |    0  A       5 big  a.go:11
           5  Valid   1 big  a.go:6  |    5  Valid   1 big  a.go:11
           6  B       5 big  a.go:6  |    6  B       5 big  a.go:11
          11  C       5 big  a.go:6  |   11  C       5 big  a.go:11
          16  N       8      a.go:7  |   16  N       8      a.go:16

      `,
  }

  with_tool(() => { expect run_on(pair) == expected })
}

test "swapped and inverted flags are marked" with scenarios {
  pair = `
    func Enc(w *W, f *T) {
      w.U8(bit(f.Gear)<<2 | bit(f.Flaps)<<1 | bit(!f.Stall))
    }

    func Dec(r *R, f *T) error {
      b := r.U8()
      f.Gear = b&2 != 0
      f.Flaps = b&4 == 4
      f.Stall = b&1 == 1
      return nil
    }

    type T struct{ Gear, Flaps, Stall bool }
    `
  expected = CommandResult {
    exit_code: 1,
    stdout: `
      Enc and Dec: DIFFER

      Version 1: the first difference is at bit 5: swapped
         bit  writer  size   line    |  bit  reader    size   line
           0  = 0     5 big  a.go:4  |    0  (unused)  5 big  a.go:8
      >    5  Gear    1 big  a.go:4  |    5  Flaps     1 big  a.go:8  swapped
      !    6  Flaps   1 big  a.go:4  |    6  Gear      1 big  a.go:8  swapped
      !    7  !Stall  1 big  a.go:4  |    7  Stall     1 big  a.go:8  inverted

      `,
  }

  with_tool(() => { expect run_on(pair) == expected })
}

test "a reader that leaves out a flag, or masks away bits, differs" with scenarios {
  pair = `
    func Enc(w *W, f *T) {
      w.U8(bit(f.Gear)<<1 | bit(f.Flaps))
      w.U16(f.A<<12 | f.B&0xfff)
    }

    func Dec(r *R, f *T) error {
      f.Flaps = r.U8()&1 != 0
      v := r.U16()
      f.A = v >> 12
      f.B = v & 0x7ff
      return nil
    }

    type T struct{ A, B uint16; Gear, Flaps bool }
    `
  expected = CommandResult {
    exit_code: 1,
    stdout: `
      Enc and Dec: DIFFER

      Version 1: the first difference is at bit 6: missing in the reader
         bit  writer  size    line    |  bit  reader    size    line
           0  = 0     6 big   a.go:4  |    0  (unused)  6 big   a.go:9
      >    6  Gear    1 big   a.go:4  |    6  (unused)  1 big   a.go:9   missing in the reader
           7  Flaps   1 big   a.go:4  |    7  Flaps     1 big   a.go:9
           8  A       4 big   a.go:5  |    8  A         4 big   a.go:10
      !                               |   12  (unused)  1 big   a.go:10  missing in the writer
      !   12  B       12 big  a.go:5  |   13  B         11 big  a.go:10  different size

      `,
  }

  with_tool(() => { expect run_on(pair) == expected })
}

test "the version, a count and a group's fields may be parts" with scenarios {
  pair = `
    func Enc(w *W, f *T) {
      b := f.Version<<5 | uint8(len(f.Samples))&15
      if f.Version >= 2 && f.Valid { b |= 16 }
      w.U8(b)
      for _, s := range f.Samples {
        w.U16(s.Channel<<12 | s.Value&0xfff)
      }
    }

    func Dec(r *R, f *T) error {
      b := r.U8()
      f.Version = b >> 5
      if f.Version >= 2 { f.Valid = b&16 != 0 }
      f.Samples = make([]Sample, b&15)
      for i := range f.Samples {
        v := r.U16()
        f.Samples[i] = Sample{Channel: v >> 12, Value: v & 0xfff}
      }
      return nil
    }

    type T struct{ Version uint8; Valid bool; Samples []Sample }
    type Sample struct{ Channel, Value uint16 }
    `
  expected = CommandResult {
    exit_code: 0,
    stdout: `
      Enc and Dec: agree

      Version 1: the layouts match, and their length varies
         bit  writer                 size    line    |  bit  reader                 size    line
           0  <version> = 1          3 big   a.go:6  |    0  <version> = 1          3 big   a.go:13
           3  = 0 [v1]               1 big   a.go:6  |    3  (unused) [v1]          1 big   a.go:13
           4  len(Samples)           4 big   a.go:6  |    4  len(Samples)           4 big   a.go:13
           8  repeat len(Samples) {          a.go:7  |    8  repeat len(Samples) {          a.go:17
                Samples[i].Channel   4 big   a.go:8  |         Samples[i].Channel   4 big   a.go:18
                Samples[i].Value     12 big  a.go:8  |         Samples[i].Value     12 big  a.go:18
              }                                      |       }

      Version 2: the layouts match, and their length varies
         bit  writer                 size    line    |  bit  reader                 size    line
           0  <version> = 2          3 big   a.go:6  |    0  <version> = 2          3 big   a.go:13
           3  Valid [v2]             1 big   a.go:6  |    3  Valid [v2]             1 big   a.go:13
           4  len(Samples)           4 big   a.go:6  |    4  len(Samples)           4 big   a.go:13
           8  repeat len(Samples) {          a.go:7  |    8  repeat len(Samples) {          a.go:17
                Samples[i].Channel   4 big   a.go:8  |         Samples[i].Channel   4 big   a.go:18
                Samples[i].Value     12 big  a.go:8  |         Samples[i].Value     12 big  a.go:18
              }                                      |       }

      `,
  }

  with_tool(() => {
    expect run_on(pair, "versions 1 2\nversion-in T.Version") == expected
  })
}

test "a little word's parts are listed from its lowest bit up" with scenarios {
  pair = `
    func Enc(w *W, f *T) {
      w.U8(f.N)
      w.L16(0x5000 | (f.B&63)<<3 | f.A&7)
    }

    func Dec(r *R, f *T) error {
      f.N = r.U8()
      v := r.L16()
      if v>>12 != 5 { return ErrBad }
      f.A = v & 7
      f.B = v >> 3 & 63
      return nil
    }

    type T struct{ N uint8; A, B uint16 }
    `
  expected = CommandResult {
    exit_code: 0,
    stdout: `
      Enc and Dec: agree

      Version 1: the layouts match, and are 24 bits long
         bit  writer  size      line    |  bit  reader    size      line
           0  N       8         a.go:4  |    0  N         8         a.go:9
           8  A       3 little  a.go:5  |    8  A         3 little  a.go:10
          11  B       6 little  a.go:5  |   11  B         6 little  a.go:10
          17  = 0     3 little  a.go:5  |   17  (unused)  3 little  a.go:10
          20  = 5     4 little  a.go:5  |   20  = 5       4 little  a.go:10

      `,
  }

  with_tool(() => { expect run_on(pair) == expected })
}

test "only one side need pack" with scenarios {
  pair = `
    func Enc(w *W, f *T) {
      w.U8(f.N<<4 | f.M&15)
      w.U16(f.A & 0xfff)
      if f.Valid { w.U8(1) } else { w.U8(0) }
    }

    func Dec(r *R, f *T) error {
      f.N = uint8(r.Bits(4))
      f.M = uint8(r.Bits(4))
      f.A = r.U16()
      f.Valid = r.U8() != 0
      return nil
    }

    type T struct{ N, M uint8; A uint16; Valid bool }
    `
  expected = CommandResult {
    exit_code: 0,
    stdout: `
      Enc and Dec: agree

      Version 1: the layouts match, and are 32 bits long
         bit  writer  size    line    |  bit  reader  size    line
           0  N       4 big   a.go:4  |    0  N       4 big   a.go:10
           4  M       4 big   a.go:4  |    4  M       4 big   a.go:11
           8  A       16 big  a.go:5  |    8  A       16 big  a.go:12
          24  Valid   8       a.go:6  |   24  Valid   8       a.go:13

      `,
  }

  with_tool(() => { expect run_on(pair) == expected })
}

test "a reader's parts may overlap" with scenarios {
  pair = `
    func Enc(w *W, f *T) {
      w.U8(f.N<<4 | f.M&15)
      w.U16(f.A)
    }

    func Dec(r *R, f *T) error {
      b := r.U8()
      f.N = b >> 3
      f.M = b & 15
      f.A = r.U16()
      return nil
    }

    type T struct{ N, M uint8; A uint16 }
    `
  expected = CommandResult {
    exit_code: 3,
    stdout: `
      Enc and Dec: CAN'T TELL

      Version 1: can't tell what happens at bit 0
         bit  writer  size    line    |  bit  reader  size    line
      >    0  N       4 big   a.go:4  |    0  ?       8       a.go:9   not interpreted, different size
      !    4  M       4 big   a.go:4  |                                missing in the reader
           8  A       16 big  a.go:5  |    8  A       16 big  a.go:12
         a.go:9, in the reader: M and N overlap

      `,
  }

  with_tool(() => { expect run_on(pair) == expected })
}

test "a part that may be negative overlaps what's above it" with scenarios {
  pair = `
    func Enc(w *W, f *T) {
      w.U16(uint16(f.N)<<8 | uint16(f.Trim))
    }

    func Dec(r *R, f *T) error {
      v := r.U16()
      f.N = uint8(v >> 8)
      f.Trim = int8(v)
      return nil
    }

    type T struct{ N uint8; Trim int8 }
    `
  expected = CommandResult {
    exit_code: 3,
    stdout: `
      Enc and Dec: CAN'T TELL

      Version 1: can't tell what happens at bit 0
         bit  writer  size    line    |  bit  reader  size   line
      >    0  ?       16 big  a.go:4  |    0  N       8 big  a.go:8  not interpreted, different size
      !                               |    8  Trim    8 big  a.go:8  missing in the writer
         a.go:4, in the writer: N and Trim overlap

      `,
  }

  with_tool(() => { expect run_on(pair) == expected })
}

test "padding that has no offset only matches the same boundary" with scenarios {
  pair = `
    func Enc(w *W, f *T, version int) {
      w.U8(uint8(len(f.Samples)))
      for _, s := range f.Samples {
        w.Bits(uint64(s), 12)
      }
      w.Align()
      w.U16(f.B)
      w.PadTo(4)
      w.U16(f.C)
    }

    func Dec(r *R, f *T, version int) {
      f.Samples = make([]uint16, r.U8())
      for i := range f.Samples {
        f.Samples[i] = uint16(r.Bits(12))
      }
      r.SkipTo(8)
      f.B = r.U16()
      r.SkipTo(16)
      f.C = r.U16()
    }

    type T struct{ B, C uint16; Samples []uint16 }
    `
  expected = CommandResult {
    exit_code: 1,
    stdout: `
      Enc and Dec: DIFFER

      Version 1: the first difference is at the row marked >: different size
         bit  writer                 size    line     |  bit  reader                 size    line
           0  len(Samples)           8       a.go:4   |    0  len(Samples)           8       a.go:15
           8  repeat len(Samples) {          a.go:5   |    8  repeat len(Samples) {          a.go:16
                Samples[i]           12 big  a.go:6   |         Samples[i]           12 big  a.go:17
              }                                       |       }
              (unused)               to 8    a.go:8   |       (unused)               to 8    a.go:19
              B                      16 big  a.go:9   |       B                      16 big  a.go:20
      >       (unused)               to 32   a.go:10  |       (unused)               to 16   a.go:21  different size
              C                      16 big  a.go:11  |       C                      16 big  a.go:22

      `,
  }

  with_tool(() => {
    expect run_on(pair, "versions 1\nversion-in version") == expected
  })
}

test "a boundary that isn't constant can't be interpreted" with scenarios {
  pair = `
    func Enc(w *W, f *T, version int) {
      w.U8(f.N)
      w.PadTo(int(f.N))
      w.U16(f.B)
    }

    func Dec(r *R, f *T, version int) {
      f.N = r.U8()
      r.SkipTo(int(f.N) * 8)
      f.B = r.U16()
    }

    type T struct{ N uint8; B uint16 }
    `
  expected = CommandResult {
    exit_code: 3,
    stdout: `
      Enc and Dec: CAN'T TELL

      Version 1: can't tell what happens at bit 8
         bit  writer  size    line    |  bit  reader  size    line
           0  N       8       a.go:4  |    0  N       8       a.go:10
      >    8  ?               a.go:5  |    8  ?               a.go:11  not interpreted
              B       16 big  a.go:6  |       B       16 big  a.go:12
         a.go:5, in the writer: can't tell how many bits W.PadTo uses
         a.go:11, in the reader: can't tell how many bits R.SkipTo uses

      `,
  }

  with_tool(() => {
    expect run_on(pair, "versions 1\nversion-in version") == expected
  })
}

test "an order after a boundary is an error" with scenarios {
  expected = error("table:1: expected nothing after align:8, since padding has no order")
  with_tool(() => { expect run_on("", "read R.Align align:8 big") == expected })
}

test "padding reaches from its offset to the boundary, and has no row if it's there already"
    with scenarios {
  pair = `
    func Enc(w *W, f *T, version int) {
      w.Bits(uint64(f.A), 12)
      w.Align()
      w.U8(f.N)
      w.Align()
      w.U16(f.B)
      w.PadTo(4)
      w.U16(f.C)
    }

    func Dec(r *R, f *T, version int) {
      f.A = uint16(r.Bits(12))
      r.Align()
      f.N = r.U8()
      f.B = r.U16()
      r.SkipTo(32)
      f.C = r.U16()
    }

    type T struct{ N uint8; A, B, C uint16 }
    `
  expected = CommandResult {
    exit_code: 0,
    stdout: `
      Enc and Dec: agree

      Version 1: the layouts match, and are 80 bits long
         bit  writer    size    line     |  bit  reader    size    line
           0  A         12 big  a.go:4   |    0  A         12 big  a.go:14
          12  (unused)  4       a.go:5   |   12  (unused)  4       a.go:15
          16  N         8       a.go:6   |   16  N         8       a.go:16
          24  B         16 big  a.go:8   |   24  B         16 big  a.go:17
          40  (unused)  24      a.go:9   |   40  (unused)  24      a.go:18
          64  C         16 big  a.go:10  |   64  C         16 big  a.go:19

      `,
  }

  with_tool(() => {
    expect run_on(pair, "versions 1\nversion-in version") == expected
  })
}

test "a reader that forgets to skip to the boundary differs" with scenarios {
  pair = `
    func Enc(w *W, f *T, version int) {
      w.Bits(uint64(f.A), 12)
      w.Align()
      w.U16(f.B)
    }

    func Dec(r *R, f *T, version int) {
      f.A = uint16(r.Bits(12))
      f.B = r.U16()
    }

    type T struct{ A, B uint16 }
    `
  expected = CommandResult {
    exit_code: 1,
    stdout: `
      Enc and Dec: DIFFER

      Version 1: the first difference is at bit 12: missing in the reader
         bit  writer    size    line    |  bit  reader  size    line
           0  A         12 big  a.go:4  |    0  A       12 big  a.go:10
      >   12  (unused)  4       a.go:5  |                                missing in the reader
          16  B         16 big  a.go:6  |   12  B       16 big  a.go:11

      `,
  }

  with_tool(() => {
    expect run_on(pair, "versions 1\nversion-in version") == expected
  })
}

test "each version's padding goes by its own offsets" with scenarios {
  pair = `
    func Enc(w *W, f *T, version int) {
      w.Bits(uint64(f.A), 10)
      if version >= 2 { w.Bits(uint64(f.N), 2) }
      w.Align()
      w.U16(f.B)
    }

    func Dec(r *R, f *T, version int) {
      f.A = uint16(r.Bits(10))
      if version >= 2 { f.N = uint8(r.Bits(2)) }
      r.Skip(6)
      f.B = r.U16()
    }

    type T struct{ N uint8; A, B uint16 }
    `
  expected = CommandResult {
    exit_code: 1,
    stdout: `
      Enc and Dec: DIFFER

      Version 1: the layouts match, and are 32 bits long
         bit  writer    size    line    |  bit  reader    size    line
           0  A         10 big  a.go:4  |    0  A         10 big  a.go:11
          10  (unused)  6       a.go:6  |   10  (unused)  6       a.go:13
          16  B         16 big  a.go:7  |   16  B         16 big  a.go:14

      Version 2: the first difference is at bit 12: different size
         bit  writer    size    line    |  bit  reader    size    line
           0  A         10 big  a.go:4  |    0  A         10 big  a.go:11
          10  N [v2]    2 big   a.go:5  |   10  N [v2]    2 big   a.go:12
      >   12  (unused)  4       a.go:6  |   12  (unused)  6       a.go:13  different size
          16  B         16 big  a.go:7  |   18  B         16 big  a.go:14

      `,
  }

  with_tool(() => {
    expect run_on(pair, "versions 1 2\nversion-in version") == expected
  })
}

test "padding in a group has a size if that's the same in every round" with scenarios {
  pair = `
    func Enc(w *W, f *T, version int) {
      w.U8(f.N)
      for _, v := range f.Words {
        w.Bits(uint64(v), 12)
        w.Align()
      }
      w.U16(f.B)
    }

    func Dec(r *R, f *T, version int) {
      f.N = r.U8()
      for i := range f.Words {
        f.Words[i] = r.U16() >> 4
      }
      f.B = r.U16()
    }

    type T struct{ N uint8; B uint16; Words [10]uint16 }
    `
  expected = CommandResult {
    exit_code: 0,
    stdout: `
      Enc and Dec: agree

      Version 1: the layouts match, and are 184 bits long
         bit  writer       size    line    |  bit  reader       size    line
           0  N            8       a.go:4  |    0  N            8       a.go:13
           8  repeat 10 {          a.go:5  |    8  repeat 10 {          a.go:14
           8    Words[i]   12 big  a.go:6  |    8    Words[i]   12 big  a.go:15
          20    (unused)   4       a.go:7  |   20    (unused)   4 big   a.go:15
              }                            |       }
         168  B            16 big  a.go:9  |  168  B            16 big  a.go:17

      `,
  }

  with_tool(() => {
    expect run_on(pair, "versions 1\nversion-in version") == expected
  })
}

test "padding isn't blamed for a later mistake in its round" with scenarios {
  pair = `
    func Enc(w *W, f *T, version int) {
      for _, v := range f.Words {
        w.Bits(uint64(v), 12); w.Align(); w.Pad(8)
      }
      w.U8(f.N)
    }

    func Dec(r *R, f *T, version int) {
      for i := range f.Words {
        f.Words[i] = uint16(r.Bits(12)); r.Align(); r.Skip(4)
      }
      f.N = r.U8()
    }

    type T struct{ N uint8; Words [10]uint16 }
    `
  expected = CommandResult {
    exit_code: 1,
    stdout: `
      Enc and Dec: DIFFER

      Version 1: the first difference is at bit 16: different size
         bit  writer       size    line    |  bit  reader       size    line
           0  repeat 10 {          a.go:4  |    0  repeat 10 {          a.go:11
           0    Words[i]   12 big  a.go:5  |    0    Words[i]   12 big  a.go:12
          12    (unused)   4       a.go:5  |   12    (unused)   4       a.go:12
      >   16    (unused)   8       a.go:5  |   16    (unused)   4       a.go:12  different size
      !       }                            |       }            varies           different size
         240  N            8       a.go:7  |       N            8       a.go:14

      `,
  }

  with_tool(() => {
    expect run_on(pair, "versions 1\nversion-in version") == expected
  })
}

test "shifts that lose nothing, and floats that are encoded alike, agree" with scenarios {
  pair = `
    import "math"

    func Enc(w *W, f *T, version int) error {
      w.Bits(uint64(f.A<<4|f.B&15), 8)
      w.U16(uint16(f.C << 4))
      w.U16(uint16(f.D) << 4)
      w.U16(uint16((f.E & 15) << 4))
      w.U32(math.Float32bits(f.X * 2))
      w.U16(uint16(f.Y * 10))
      return w.Flush()
    }

    func Dec(r *R, f *T, version int) error {
      v := r.Bits(8)
      f.A = uint8(v >> 4)
      f.B = uint8(v & 15)
      f.C = uint8(r.U16() >> 4 & 15)
      f.D = uint8(r.U16() >> 4)
      f.E = uint8(r.U16() >> 4)
      f.X = math.Float32frombits(r.U32()) / 2
      f.Y = float32(r.U16()) / 10
      return r.err
    }

    type T struct{ A, B, C, D, E uint8; X, Y float32 }
    `
  expected = CommandResult {
    exit_code: 0,
    stdout: `
      Enc and Dec: agree

      Version 1: the layouts match, and are 104 bits long
         bit  writer  size    line     |  bit  reader    size    line
           0  A       4 big   a.go:6   |    0  A         4 big   a.go:16
           4  B       4 big   a.go:6   |    4  B         4 big   a.go:16
           8  = 0     8 big   a.go:7   |    8  (unused)  8 big   a.go:19
          16  C       4 big   a.go:7   |   16  C         4 big   a.go:19
          20  = 0     4 big   a.go:7   |   20  (unused)  4 big   a.go:19
          24  = 0     4 big   a.go:8   |   24  (unused)  4 big   a.go:20
          28  D       8 big   a.go:8   |   28  D         8 big   a.go:20
          36  = 0     4 big   a.go:8   |   36  (unused)  4 big   a.go:20
          40  = 0     4 big   a.go:9   |   40  (unused)  4 big   a.go:21
          44  E       8 big   a.go:9   |   44  E         8 big   a.go:21
          52  = 0     4 big   a.go:9   |   52  (unused)  4 big   a.go:21
          56  X       32 big  a.go:10  |   56  X         32 big  a.go:22
          88  Y       16 big  a.go:11  |   88  Y         16 big  a.go:23

      `,
  }

  with_tool(() => {
    expect run_on(pair, "versions 1\nversion-in version") == expected
  })
}

test "errors that are passed through ignored calls, and slices that have room, agree"
    with scenarios {
  pair = `
    func Enc(w *W, f *T, version int) error {
      w.U8(f.N)
      w.Raw(f.Data[:f.N])
      if version == 1 {
        return w.Flush()
      }
      w.Raw(f.Tag[:4])
      return w.Flush()
    }

    func Dec(r *R, f *T, version int) error {
      f.N = r.U8()
      room := make([]byte, 0, f.N)
      f.Data = room[:f.N]
      r.Fill(f.Data)
      if version == 1 {
        return wrap(r.err)
      }
      copy(f.Tag[:4], r.Raw(4))
      return r.err
    }

    type T struct{ N uint8; Tag [6]byte; Data []byte }
    `
  expected = CommandResult {
    exit_code: 0,
    stdout: `
      Enc and Dec: agree

      Version 1: the layouts match, and their length varies
         bit  writer  size   line    |  bit  reader        size              line
           0  N       8      a.go:4  |    0  N, len(Data)  8                 a.go:14
           8  Data    8 * N  a.go:5  |    8  Data          8 * N, len(Data)  a.go:17

      Version 2: the layouts match, and their length varies
         bit  writer    size   line    |  bit  reader        size              line
           0  N         8      a.go:4  |    0  N, len(Data)  8                 a.go:14
           8  Data      8 * N  a.go:5  |    8  Data          8 * N, len(Data)  a.go:17
              Tag [v2]  32     a.go:9  |       Tag [v2]      32                a.go:21

      `,
  }

  with_tool(() => {
    expect run_on(pair, "versions 1 2\nversion-in version") == expected
  })
}

test "a shift inside a conversion leaves a part fewer bits" with scenarios {
  pair = `
    func Enc(w *W, f *T, version int) error {
      w.U16(uint16(f.A<<4) | uint16(f.B&15))
      return w.Flush()
    }

    func Dec(r *R, f *T, version int) error {
      v := r.U16()
      f.A = uint8(v >> 4)
      f.B = uint8(v & 15)
      return r.err
    }

    type T struct{ A, B uint8 }
    `
  expected = CommandResult {
    exit_code: 1,
    stdout: `
      Enc and Dec: DIFFER

      Version 1: the first difference is at bit 4: missing in the reader
         bit  writer  size   line    |  bit  reader    size   line
           0  = 0     4 big  a.go:4  |    0  (unused)  4 big  a.go:9
      >    4  = 0     4 big  a.go:4  |                                missing in the reader
      !    8  A       4 big  a.go:4  |    4  A         8 big  a.go:9  different size
          12  B       4 big  a.go:4  |   12  B         4 big  a.go:9

      `,
  }

  with_tool(() => {
    expect run_on(pair, "versions 1\nversion-in version") == expected
  })
}

test "a float's bits that are read as its value have a different encoding" with scenarios {
  pair = `
    import "math"

    func Enc(w *W, f *T, version int) error {
      w.U8(f.A)
      w.U32(math.Float32bits(f.X))
      w.U8(f.B)
      return w.Flush()
    }

    func Dec(r *R, f *T, version int) error {
      f.A = r.U8()
      f.X = float32(r.U32())
      f.B = r.U8()
      return r.err
    }

    type T struct{ A, B uint8; X float32 }
    `
  expected = CommandResult {
    exit_code: 1,
    stdout: `
      Enc and Dec: DIFFER

      Version 1: the first difference is at bit 8: different encoding
         bit  writer  size    line    |  bit  reader  size    line
           0  A       8       a.go:6  |    0  A       8       a.go:13
      >    8  X       32 big  a.go:7  |    8  X       32 big  a.go:14  different encoding
          40  B       8       a.go:8  |   40  B       8       a.go:15

      `,
  }

  with_tool(() => {
    expect run_on(pair, "versions 1\nversion-in version") == expected
  })
}

test "a version that's rejected by comparing two errors is refused" with scenarios {
  pair = `
    func Enc(w *W, f *T, version int) error {
      w.U8(f.A)
      return w.Flush()
    }

    func Dec(r *R, f *T, version int) error {
      if err := known(version); err == ErrBad {
        return err
      }
      f.A = r.U8()
      return r.err
    }

    type T struct{ A uint8 }
    `
  expected = CommandResult {
    exit_code: 1,
    stdout: `
      Enc and Dec: DIFFER

      Version 1: the layouts match, and are 8 bits long
         bit  writer  size  line    |  bit  reader  size  line
           0  A       8     a.go:4  |    0  A       8     a.go:12

      Version 2: the first difference is at bit 0: version refused
         bit  writer  size  line    |  bit  reader     size  line
      >                             |    0  (refuses)        a.go:8  version refused
      !    0  A       8     a.go:4  |                                missing in the reader

      `,
  }

  with_tool(() => {
    expect run_on(pair, "versions 1 2\nversion-in version") == expected
  })
}

test "a check that's made before its field is read may refuse the version" with scenarios {
  pair = `
    func Enc(w *W, f *T, version int) error {
      w.U8(f.Version)
      w.U8(f.A)
      return w.Flush()
    }

    func Dec(r *R, f *T, version int) error {
      if f.Version != 1 {
        return ErrBad
      }
      f.Version = r.U8()
      f.A = r.U8()
      return r.err
    }

    type T struct{ Version, A uint8 }
    `
  expected = CommandResult {
    exit_code: 1,
    stdout: `
      Enc and Dec: DIFFER

      Version 1: the first difference is at bit 0: version refused
         bit  writer         size  line    |  bit  reader     size  line
      >                                    |    0  (refuses)        a.go:9  version refused
      !    0  <version> = 1  8     a.go:4  |                                missing in the reader
      !    8  A              8     a.go:5  |                                missing in the reader

      `,
  }

  with_tool(() => {
    expect run_on(pair, "versions 1\nversion-in T.Version") == expected
  })
}

test "an ignored call's error that's returned untested can't be interpreted" with scenarios {
  pair = `
    func Enc(w *W, f *T, version int) error {
      w.U8(f.A)
      return w.Flush()
    }

    func Dec(r *R, f *T, version int) error {
      f.A = r.U8()
      if version > 1 {
        return errorf("version %d", version)
      }
      return r.err
    }

    type T struct{ A uint8 }
    `
  expected = CommandResult {
    exit_code: 3,
    stdout: `
      Enc and Dec: CAN'T TELL

      Version 1: the layouts match, and are 8 bits long
         bit  writer  size  line    |  bit  reader  size  line
           0  A       8     a.go:4  |    0  A       8     a.go:9

      Version 2: can't tell what happens at bit 8
         bit  writer  size  line    |  bit  reader  size  line
           0  A       8     a.go:4  |    0  A       8     a.go:9
      >                             |    8  ? [v2]        a.go:8  not interpreted
         a.go:8, in the reader: can't tell whether this succeeds

      `,
  }

  with_tool(() => {
    expect run_on(pair, "versions 1 2\nversion-in version") == expected
  })
}

test "an array that's sliced past its length can't be interpreted" with scenarios {
  pair = `
    func Enc(w *W, f *T, version int) error {
      n := 6
      if version >= 2 {
        n = 8
      }
      w.Raw(f.Tag[:n])
      return w.Flush()
    }

    func Dec(r *R, f *T, version int) error {
      n := 6
      if version >= 2 {
        n = 8
      }
      copy(f.Tag[:n], r.Raw(n))
      return r.err
    }

    type T struct{ Tag [6]byte }
    `
  expected = CommandResult {
    exit_code: 3,
    stdout: `
      Enc and Dec: CAN'T TELL

      Version 1: the layouts match, and are 48 bits long
         bit  writer  size  line    |  bit  reader  size  line
           0  Tag     48    a.go:8  |    0  Tag     48    a.go:17

      Version 2: can't tell what happens at bit 64
         bit  writer  size  line    |  bit  reader  size  line
           0  Tag     64    a.go:8  |    0  Tag     64    a.go:17
      >   64  ? [v2]        a.go:8  |   64  ? [v2]        a.go:17  not interpreted
         a.go:8, in the writer: can't tell that this list is long enough
         a.go:17, in the reader: can't tell that this list is long enough

      `,
  }

  with_tool(() => {
    expect run_on(pair, "versions 1 2\nversion-in version") == expected
  })
}
