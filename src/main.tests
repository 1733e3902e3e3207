// These tests run the real main on a simulated machine.
import server/scenarios { CommandResult, run_command, write_file }

const helpers = `
  versions 1
  write Stream.Put 16 big
  read Stream.Get 16 big

  `

const source = `
  package p
  type Stream struct{}
  func (s *Stream) Put(v uint16) {}
  func (s *Stream) Get() uint16 { return 0 }
  type Fix struct{ Lat, Lon uint16 }
  func Encode(s *Stream, f Fix) { s.Put(f.Lat); s.Put(f.Lon) }
  func Decode(s *Stream, f *Fix) { f.Lat = s.Get(); f.Lon = s.Get() }
  func Swapped(s *Stream, f *Fix) { f.Lon = s.Get(); f.Lat = s.Get() }
  func Odd(s *Stream, f *Fix) { f.Lat = s.Get(); f.Lon = s.Get(); defer s.Get() }
  `

fn with_tool(scene: fn()) {
  files = [("p/a.go", source), ("p/a_test.go", "not Go"), ("p/notes.txt", "not Go")]
  scenarios.run(main, autostart: false, files: files.map(x => (x.0, x.1.bytes)), scene)
}

fn run_with(pairs: Str) -> CommandResult {
  write_file("table", "{helpers}{pairs}")
  run_command("table p")
}

test "a swap is shown, and sets the exit code" with scenarios {
  with_tool(() => {
    expect run_with("pair Encode Swapped") == CommandResult {
      exit_code: 1,
      stdout: `
        Encode and Swapped: DIFFER

        Version 1: the first difference is at bit 0: swapped
           bit  writer  size    line    |  bit  reader  size    line
        >    0  Lat     16 big  a.go:6  |    0  Lon     16 big  a.go:8  swapped
        !   16  Lon     16 big  a.go:6  |   16  Lat     16 big  a.go:8  swapped

        `,
    }
  })
}

test "the exit code covers every pair" with scenarios {
  with_tool(() => {
    expect run_with("pair Encode Decode").exit_code == 0
    expect run_with("pair Encode Decode\npair Encode Odd").exit_code == 3
    expect run_with("pair Encode Odd\npair Encode Swapped\npair Encode Decode").exit_code == 1
  })
}

fn error(message: Str) -> CommandResult {
  CommandResult { exit_code: 2, stderr: "agreement: {message}\n" }
}

test "bad input is explained" with scenarios {
  with_tool(() => {
    expect run_with("") == error("table: no pair is declared")
    expect run_with("pair Encode Nope") == error("table:4: the package has no function Nope")
    expect run_command("missing p") == error("missing: no such file or folder")
    expect run_command("table missing") == error("missing: no such file or folder")
    expect run_command("table .") == error("there are no Go files to read")
    write_file("p/b.go", "package p\nvar x = y")
    expect run_command("table p") == error("b.go:2:9: undefined: y")
  })
}

// The verdict on two more functions, which have these bodies.
fn headline(writer: Str, reader: Str) -> Text {
  write_file(
    "p/b.go",
    """
      package p
      func body(version uint16) \{}
      func W(s *Stream, f Fix) \{ {writer} }
      func R(s *Stream, f *Fix) \{ {reader} }
      """,
  )
  run_with("version-in version\npair W R").stdout.lines()[2]
}

test "the version is a field like any other, if both records have it" with scenarios {
  with_tool(() => {
    writer = "version := f.Lat; s.Put(version)"
    expect headline(writer, "version := s.Get(); f.Lon = version")
      == "Version 1: the first difference is at bit 0: different field"
    expect headline("{writer}; s.Put(f.Lon)", "f.Lon = s.Get(); f.Lat = s.Get(); body(f.Lon)")
      == "Version 1: the first difference is at bit 0: swapped"
    expect headline(writer, "body(s.Get())").contains("the layouts match")
  })
}

test "a field that's passed on as the version needn't be looked at" with scenarios {
  with_tool(() => {
    expect headline("s.Put(f.Lat); body(f.Lat)", "f.Lat = s.Get(); body(f.Lat)")
      .contains("the layouts match")
  })
}

test "a field that each side holds to a different constant" with scenarios {
  with_tool(() => {
    writer = `if f.Lat != 7 { panic(0) }; s.Put(f.Lat)`
    expect headline(writer, `f.Lat = s.Get(); if f.Lat != 8 { panic(0) }`)
      == "Version 1: the first difference is at bit 0: different constant"
    expect headline(writer, `f.Lat = s.Get(); if f.Lat != 7 { panic(0) }`)
      .contains("the layouts match")
  })
}

const streams = `
  package p
  import "errors"
  var ErrBad = errors.New("bad")
  type W struct{ buf []byte }
  type R struct{ buf []byte }
  func (w *W) U8(v uint8)   { w.buf = append(w.buf, v) }
  func (w *W) U16(v uint16) { w.buf = append(w.buf, byte(v>>8), byte(v)) }
  func (r *R) U8() uint8    { v := r.buf[0]; r.buf = r.buf[1:]; return v }
  func (r *R) U16() uint16  { hi := r.U8(); return uint16(hi)<<8 | uint16(r.U8()) }
  type T struct { Version, N uint8; A, B uint16; Vals [20]uint16 }
  `

// Compares the functions Enc and Dec. `versions` is the start of the table.
fn run_on(pair: Str, versions: Str) -> CommandResult {
  write_file("p/lib.go", streams)
  write_file("p/a.go", "package p\n\n{pair}")
  write_file(
    "table",
    "{versions}\nwrite W.U8 8\nwrite W.U16 16 big\nread R.U8 8\nread R.U16 16 big\npair Enc Dec",
  )
  run_command("table p")
}

test "a misspelled holder of the version is an error" with scenarios {
  pair = `
    func Enc(w *W, f *T) {
      w.U8(f.Version)
      w.U16(f.A)
    }

    func Dec(r *R, f *T) error {
      f.Version = r.U8()
      if f.Version > 1 { return ErrBad }
      f.A = r.U16()
      return nil
    }
    `
  expected = error("table:2: the package has no variable, parameter or field T.Verison")

  with_tool(() => {
    expect run_on(pair, "versions 1 2\nversion-in T.Verison") == expected
  })
}

test "a reader that returns false after its last field refuses the version" with scenarios {
  pair = `
    func Enc(w *W, f *T) {
      w.U8(f.Version)
      w.U16(f.A)
    }

    func Dec(r *R, f *T) bool {
      f.Version = r.U8()
      f.A = r.U16()
      if f.Version > 1 { return false }
      return true
    }
    `
  expected = CommandResult {
    exit_code: 1,
    stdout: `
      Enc and Dec: DIFFER

      Version 1: the layouts match, and are 24 bits long
         bit  writer         size    line    |  bit  reader         size    line
           0  <version> = 1  8       a.go:4  |    0  <version> = 1  8       a.go:9
           8  A              16 big  a.go:5  |    8  A              16 big  a.go:10

      Version 2: the first difference is at bit 0: version refused
         bit  writer         size    line    |  bit  reader     size  line
      >                                      |    0  (refuses)        a.go:8  version refused
      !    0  <version> = 2  8       a.go:4  |                                missing in the reader
      !    8  A              16 big  a.go:5  |                                missing in the reader

      `,
  }

  with_tool(() => {
    expect run_on(pair, "versions 1 2\nversion-in T.Version") == expected
  })
}

test "a reader may return false for a bad sync word" with scenarios {
  pair = `
    func Enc(w *W, f *T) {
      w.U16(0xEB90)
      w.U16(f.A)
    }

    func Dec(r *R, f *T) bool {
      if r.U16() != 0xEB90 { return false }
      f.A = r.U16()
      return true
    }
    `
  expected = CommandResult {
    exit_code: 0,
    stdout: `
      Enc and Dec: agree

      Version 1: the layouts match, and are 32 bits long
         bit  writer    size    line    |  bit  reader    size    line
           0  = 0xeb90  16 big  a.go:4  |    0  = 0xeb90  16 big  a.go:9
          16  A         16 big  a.go:5  |   16  A         16 big  a.go:10

      `,
  }

  with_tool(() => { expect run_on(pair, "versions 1") == expected })
}

test "a sum with the version that's compared with another parameter may refuse it" with scenarios {
  pair = `
    func Enc(w *W, f *T) {
      w.U8(f.Version)
      w.U16(f.A)
    }

    func Dec(r *R, f *T, limit uint8) error {
      f.Version = r.U8()
      if f.Version+1 > limit { return ErrBad }
      f.A = r.U16()
      return nil
    }
    `
  expected = CommandResult {
    exit_code: 3,
    stdout: `
      Enc and Dec: CAN'T TELL

      Version 1: can't tell what happens at bit 8
         bit  writer         size    line    |  bit  reader         size    line
           0  <version> = 1  8       a.go:4  |    0  <version> = 1  8       a.go:9
      >                                      |    8  ?                      a.go:10  not interpreted
           8  A              16 big  a.go:5  |       A              16 big  a.go:11
         a.go:10, in the reader: can't tell whether this check refuses the version

      Version 2: can't tell what happens at bit 8
         bit  writer         size    line    |  bit  reader         size    line
           0  <version> = 2  8       a.go:4  |    0  <version> = 2  8       a.go:9
      >                                      |    8  ?                      a.go:10  not interpreted
           8  A              16 big  a.go:5  |       A              16 big  a.go:11
         a.go:10, in the reader: can't tell whether this check refuses the version

      `,
  }

  with_tool(() => {
    expect run_on(pair, "versions 1 2\nversion-in T.Version") == expected
  })
}

test "a reader for one version matches in that version" with scenarios {
  pair = `
    func Enc(w *W, f *T) {
      w.U8(f.Version)
      w.U16(f.A)
    }

    func Dec(r *R, f *T) error {
      if r.U8() != 2 { return ErrBad }
      f.A = r.U16()
      return nil
    }
    `
  expected = CommandResult {
    exit_code: 1,
    stdout: `
      Enc and Dec: DIFFER

      Version 1: the first difference is at bit 0: different field
         bit  writer         size    line    |  bit  reader  size    line
      >    0  <version> = 1  8       a.go:4  |    0  = 2     8       a.go:9   different field
           8  A              16 big  a.go:5  |    8  A       16 big  a.go:10

      Version 2: the layouts match, and are 24 bits long
         bit  writer         size    line    |  bit  reader  size    line
           0  <version> = 2  8       a.go:4  |    0  = 2     8       a.go:9
           8  A              16 big  a.go:5  |    8  A       16 big  a.go:10

      `,
  }

  with_tool(() => {
    expect run_on(pair, "versions 1 2\nversion-in T.Version") == expected
  })
}

test "a loop that breaks early isn't said to have a different count" with scenarios {
  pair = `
    func Enc(w *W, f *T) {
      w.U8(f.N)
      for i := 0; i < int(f.N); i++ {
        w.U16(f.Vals[i])
      }
    }

    func Dec(r *R, f *T) {
      f.N = r.U8()
      for i := range f.Vals {
        if i >= int(f.N) { break }
        f.Vals[i] = r.U16()
      }
    }
    `
  expected = CommandResult {
    exit_code: 3,
    stdout: `
      Enc and Dec: CAN'T TELL

      Version 1: can't tell what happens at bit 8
         bit  writer      size    line    |  bit  reader       size    line
           0  N           8       a.go:4  |    0  N            8       a.go:11
      >    8  repeat N {          a.go:5  |    8  repeat 20 {          a.go:12  not interpreted
      !                                   |    8    ?                  a.go:13  not interpreted
                Vals[i]   16 big  a.go:6  |         Vals[i]    16 big  a.go:14
              }                           |       }
         a.go:13, in the reader: this branch depends on something other than the version

      `,
  }

  with_tool(() => { expect run_on(pair, "versions 1") == expected })
}

test "a group that's missing before one that may end early is still a difference" with scenarios {
  with_tool(() => {
    writer = `for range 10 { s.Put(1) }; for range 20 { s.Put(2) }`
    reader = `for range 20 { if f.Lat > 0 { break }; if s.Get() != 2 { panic(0) } }`
    expect headline(writer, reader)
      == "Version 1: the first difference is at bit 0: missing in the reader"
  })
}

test "a field that's used as scratch isn't said to be missing" with scenarios {
  pair = `
    func Enc(w *W, f *T) {
      w.U16(f.A)
      w.U16(f.B)
    }

    func Dec(r *R, f *T) {
      f.B = r.U16()
      f.A = f.B & 0xfff
      f.B = r.U16()
    }
    `
  expected = CommandResult {
    exit_code: 1,
    stdout: `
      Enc and Dec: DIFFER

      Version 1: the first difference is at bit 0: missing in the writer
         bit  writer  size    line    |  bit  reader    size    line
      >                               |    0  (unused)  4 big   a.go:9   missing in the writer
      !    0  A       16 big  a.go:4  |    4  A         12 big  a.go:9   different size
          16  B       16 big  a.go:5  |   16  B         16 big  a.go:11

      `,
  }

  with_tool(() => { expect run_on(pair, "versions 1") == expected })
}

test "a missing reserved byte isn't a swap when the reader also has an extra field" with scenarios {
  pair = `
    func Enc(w *W, f *T) {
      w.U8(0)
      w.U16(f.A)
      w.U16(f.B)
      w.U8(0)
    }

    func Dec(r *R, f *T) error {
      f.A = r.U16()
      f.B = r.U16()
      if r.U8() != 0 { return ErrBad }
      f.N = r.U8()
      return nil
    }
    `
  expected = CommandResult {
    exit_code: 1,
    stdout: `
      Enc and Dec: DIFFER

      Version 1: the first difference is at bit 0: missing in the reader
         bit  writer  size    line    |  bit  reader  size    line
      >    0  = 0     8       a.go:4  |                                missing in the reader
           8  A       16 big  a.go:5  |    0  A       16 big  a.go:11
          24  B       16 big  a.go:6  |   16  B       16 big  a.go:12
          40  = 0     8       a.go:7  |   32  = 0     8       a.go:13
      !                               |   40  N       8       a.go:14  missing in the writer

      `,
  }

  with_tool(() => { expect run_on(pair, "versions 1") == expected })
}
