// What the whole command prints for fields, constants and floats.
import server/scenarios { CommandResult }
import ../main { headline, run_on, with_tool }

test "a field that each side holds to a different constant" with scenarios {
  with_tool(() => {
    writer = `if f.Lat != 7 { panic(0) }; w.U16(f.Lat)`
    expect headline(writer, `f.Lat = r.U16(); if f.Lat != 8 { panic(0) }`)
      == "Version 1: the first difference is at bit 0: different constant"
    expect headline(writer, `f.Lat = r.U16(); if f.Lat != 7 { panic(0) }`)
      .contains("the layouts match")
  })
}

test "a reader may return false for a bad sync word" with scenarios {
  pair = `
    func Enc(w *W, f *T) {
      w.U16(0xEB90)
      w.U16(f.A)
    }

    func Dec(r *R, f *T) bool {
      if r.U16() != 0xEB90 { return false }
      f.A = r.U16()
      return true
    }

    type T struct{ A uint16 }
    `
  expected = CommandResult {
    exit_code: 0,
    stdout: `
      Enc and Dec: agree

      Version 1: the layouts match, and are 32 bits long
         bit  writer    size    line    |  bit  reader    size    line
           0  = 0xeb90  16 big  a.go:4  |    0  = 0xeb90  16 big  a.go:9
          16  A         16 big  a.go:5  |   16  A         16 big  a.go:10

      `,
  }

  with_tool(() => { expect run_on(pair) == expected })
}

test "a field that's used as scratch isn't said to be missing" with scenarios {
  pair = `
    func Enc(w *W, f *T) {
      w.U16(f.A)
      w.U16(f.B)
    }

    func Dec(r *R, f *T) {
      f.B = r.U16()
      f.A = f.B & 0xfff
      f.B = r.U16()
    }

    type T struct{ A, B uint16 }
    `
  expected = CommandResult {
    exit_code: 1,
    stdout: `
      Enc and Dec: DIFFER

      Version 1: the first difference is at bit 0: missing in the writer
         bit  writer  size    line    |  bit  reader    size    line
      >                               |    0  (unused)  4 big   a.go:9   missing in the writer
      !    0  A       16 big  a.go:4  |    4  A         12 big  a.go:9   different size
          16  B       16 big  a.go:5  |   16  B         16 big  a.go:11

      `,
  }

  with_tool(() => { expect run_on(pair) == expected })
}

test "a missing reserved byte isn't a swap when the reader also has an extra field" with scenarios {
  pair = `
    func Enc(w *W, f *T) {
      w.U8(0)
      w.U16(f.A)
      w.U16(f.B)
      w.U8(0)
    }

    func Dec(r *R, f *T) error {
      f.A = r.U16()
      f.B = r.U16()
      if r.U8() != 0 { return ErrBad }
      f.N = r.U8()
      return nil
    }

    type T struct{ N uint8; A, B uint16 }
    `
  expected = CommandResult {
    exit_code: 1,
    stdout: `
      Enc and Dec: DIFFER

      Version 1: the first difference is at bit 0: missing in the reader
         bit  writer  size    line    |  bit  reader  size    line
      >    0  = 0     8       a.go:4  |                                missing in the reader
           8  A       16 big  a.go:5  |    0  A       16 big  a.go:11
          24  B       16 big  a.go:6  |   16  B       16 big  a.go:12
          40  = 0     8       a.go:7  |   32  = 0     8       a.go:13
      !                               |   40  N       8       a.go:14  missing in the writer

      `,
  }

  with_tool(() => { expect run_on(pair) == expected })
}

test "a float's bits that are read as its value have a different encoding" with scenarios {
  pair = `
    import "math"

    func Enc(w *W, f *T, version int) error {
      w.U8(f.A)
      w.U32(math.Float32bits(f.X))
      w.U8(f.B)
      return w.Flush()
    }

    func Dec(r *R, f *T, version int) error {
      f.A = r.U8()
      f.X = float32(r.U32())
      f.B = r.U8()
      return r.err
    }

    type T struct{ A, B uint8; X float32 }
    `
  expected = CommandResult {
    exit_code: 1,
    stdout: `
      Enc and Dec: DIFFER

      Version 1: the first difference is at bit 8: different encoding
         bit  writer  size    line    |  bit  reader  size    line
           0  A       8       a.go:6  |    0  A       8       a.go:13
      >    8  X       32 big  a.go:7  |    8  X       32 big  a.go:14  different encoding
          40  B       8       a.go:8  |   40  B       8       a.go:15

      `,
  }

  with_tool(() => {
    expect run_on(pair, "versions 1\nversion-in version") == expected
  })
}

test "a different constant and an overwritten field are both marked" with scenarios {
  pair = `
    func Enc(w *W, f *T) error {
      if f.Kind != 7 {
        return ErrBad
      }
      w.U8(f.Kind)
      w.U16(f.A)
      w.U16(f.B)
      return nil
    }

    func Dec(r *R, f *T) error {
      f.Kind = r.U8()
      if f.Kind != 8 {
        return ErrBad
      }
      f.B = r.U16()
      f.B = r.U16()
      return r.err
    }

    type T struct{ Kind uint8; A, B uint16 }
    `
  expected = CommandResult {
    exit_code: 1,
    stdout: `
      Enc and Dec: DIFFER

      Version 1: the first difference is at bit 0: different constant
         bit  writer    size    line    |  bit  reader         size    line
      >    0  Kind = 7  8       a.go:7  |    0  Kind = 8       8       a.go:14  different constant
      !    8  A         16 big  a.go:8  |    8  (overwritten)  16 big  a.go:18  missing in the reader
          24  B         16 big  a.go:9  |   24  B              16 big  a.go:19

      `,
  }

  with_tool(() => { expect run_on(pair) == expected })
}

test "a helper whose value is a float handles its bits" with scenarios {
  pair = `
    import "math"

    func Enc(w *W, f *T) {
      w.F32(f.X)
      w.F32(f.Y)
    }

    func Dec(r *R, f *T) error {
      f.X = math.Float32frombits(r.U32())
      f.Y = float32(r.U32())
      return r.err
    }

    type T struct{ X, Y float32 }
    `
  expected = CommandResult {
    exit_code: 1,
    stdout: `
      Enc and Dec: DIFFER

      Version 1: the first difference is at bit 32: different encoding
         bit  writer  size    line    |  bit  reader  size    line
           0  X       32 big  a.go:6  |    0  X       32 big  a.go:11
      >   32  Y       32 big  a.go:7  |   32  Y       32 big  a.go:12  different encoding

      `,
  }

  with_tool(() => { expect run_on(pair) == expected })
}
