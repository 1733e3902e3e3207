// What the whole command prints for packed words.
import server/scenarios { CommandResult }
import ../main { run_on, with_tool }

test "each part of a word is a row" with scenarios {
  pair = `
    func Enc(w *W, f *T) {
      v := f.A<<11 | f.B<<5 | f.C
      if f.Valid { v |= 1 << 10 }
      w.U16(v)
      w.U8(f.N)
    }

    func Dec(r *R, f *T) error {
      v := r.U16()
      f.C = v & 31
      f.B = (v & 0x3e0) >> 5
      f.Valid = v&(1<<10) != 0
      f.A = v >> 11
      f.N = r.U8()
      return nil
    }

    type T struct{ N uint8; A, B, C uint16; Valid bool }
    `
  expected = CommandResult {
    exit_code: 0,
    stdout: `
      Enc and Dec: agree

      Version 1: the layouts match, and are 24 bits long
         bit  writer  size   line    |  bit  reader  size   line
           0  A       5 big  a.go:6  |    0  A       5 big  a.go:11
           5  Valid   1 big  a.go:6  |    5  Valid   1 big  a.go:11
           6  B       5 big  a.go:6  |    6  B       5 big  a.go:11
          11  C       5 big  a.go:6  |   11  C       5 big  a.go:11
          16  N       8      a.go:7  |   16  N       8      a.go:16

      `,
  }

  with_tool(() => { expect run_on(pair) == expected })
}

test "swapped and inverted flags are marked" with scenarios {
  pair = `
    func Enc(w *W, f *T) {
      w.U8(bit(f.Gear)<<2 | bit(f.Flaps)<<1 | bit(!f.Stall))
    }

    func Dec(r *R, f *T) error {
      b := r.U8()
      f.Gear = b&2 != 0
      f.Flaps = b&4 == 4
      f.Stall = b&1 == 1
      return nil
    }

    type T struct{ Gear, Flaps, Stall bool }
    `
  expected = CommandResult {
    exit_code: 1,
    stdout: `
      Enc and Dec: DIFFER

      Version 1: the first difference is at bit 5: swapped
         bit  writer  size   line    |  bit  reader    size   line
           0  = 0     5 big  a.go:4  |    0  (unused)  5 big  a.go:8
      >    5  Gear    1 big  a.go:4  |    5  Flaps     1 big  a.go:8  swapped
      !    6  Flaps   1 big  a.go:4  |    6  Gear      1 big  a.go:8  swapped
      !    7  !Stall  1 big  a.go:4  |    7  Stall     1 big  a.go:8  inverted

      `,
  }

  with_tool(() => { expect run_on(pair) == expected })
}

test "a reader that leaves out a flag, or masks away bits, differs" with scenarios {
  pair = `
    func Enc(w *W, f *T) {
      w.U8(bit(f.Gear)<<1 | bit(f.Flaps))
      w.U16(f.A<<12 | f.B&0xfff)
    }

    func Dec(r *R, f *T) error {
      f.Flaps = r.U8()&1 != 0
      v := r.U16()
      f.A = v >> 12
      f.B = v & 0x7ff
      return nil
    }

    type T struct{ A, B uint16; Gear, Flaps bool }
    `
  expected = CommandResult {
    exit_code: 1,
    stdout: `
      Enc and Dec: DIFFER

      Version 1: the first difference is at bit 6: missing in the reader
         bit  writer  size    line    |  bit  reader    size    line
           0  = 0     6 big   a.go:4  |    0  (unused)  6 big   a.go:9
      >    6  Gear    1 big   a.go:4  |    6  (unused)  1 big   a.go:9   missing in the reader
           7  Flaps   1 big   a.go:4  |    7  Flaps     1 big   a.go:9
           8  A       4 big   a.go:5  |    8  A         4 big   a.go:10
      !                               |   12  (unused)  1 big   a.go:10  missing in the writer
      !   12  B       12 big  a.go:5  |   13  B         11 big  a.go:10  different size

      `,
  }

  with_tool(() => { expect run_on(pair) == expected })
}

test "the version, a count and a group's fields may be parts" with scenarios {
  pair = `
    func Enc(w *W, f *T) {
      b := f.Version<<5 | uint8(len(f.Samples))&15
      if f.Version >= 2 && f.Valid { b |= 16 }
      w.U8(b)
      for _, s := range f.Samples {
        w.U16(s.Channel<<12 | s.Value&0xfff)
      }
    }

    func Dec(r *R, f *T) error {
      b := r.U8()
      f.Version = b >> 5
      if f.Version >= 2 { f.Valid = b&16 != 0 }
      f.Samples = make([]Sample, b&15)
      for i := range f.Samples {
        v := r.U16()
        f.Samples[i] = Sample{Channel: v >> 12, Value: v & 0xfff}
      }
      return nil
    }

    type T struct{ Version uint8; Valid bool; Samples []Sample }
    type Sample struct{ Channel, Value uint16 }
    `
  expected = CommandResult {
    exit_code: 0,
    stdout: `
      Enc and Dec: agree

      Version 1: the layouts match, and their length varies
         bit  writer                 size    line    |  bit  reader                 size    line
           0  <version> = 1          3 big   a.go:6  |    0  <version> = 1          3 big   a.go:13
           3  = 0 [v1]               1 big   a.go:6  |    3  (unused) [v1]          1 big   a.go:13
           4  len(Samples)           4 big   a.go:6  |    4  len(Samples)           4 big   a.go:13
           8  repeat len(Samples) {          a.go:7  |    8  repeat len(Samples) {          a.go:17
                Samples[i].Channel   4 big   a.go:8  |         Samples[i].Channel   4 big   a.go:18
                Samples[i].Value     12 big  a.go:8  |         Samples[i].Value     12 big  a.go:18
              }                                      |       }

      Version 2: the layouts match, and their length varies
         bit  writer                 size    line    |  bit  reader                 size    line
           0  <version> = 2          3 big   a.go:6  |    0  <version> = 2          3 big   a.go:13
           3  Valid [v2]             1 big   a.go:6  |    3  Valid [v2]             1 big   a.go:13
           4  len(Samples)           4 big   a.go:6  |    4  len(Samples)           4 big   a.go:13
           8  repeat len(Samples) {          a.go:7  |    8  repeat len(Samples) {          a.go:17
                Samples[i].Channel   4 big   a.go:8  |         Samples[i].Channel   4 big   a.go:18
                Samples[i].Value     12 big  a.go:8  |         Samples[i].Value     12 big  a.go:18
              }                                      |       }

      `,
  }

  with_tool(() => {
    expect run_on(pair, "versions 1 2\nversion-in T.Version") == expected
  })
}

test "a little word's parts are listed from its lowest bit up" with scenarios {
  pair = `
    func Enc(w *W, f *T) {
      w.U8(f.N)
      w.L16(0x5000 | (f.B&63)<<3 | f.A&7)
    }

    func Dec(r *R, f *T) error {
      f.N = r.U8()
      v := r.L16()
      if v>>12 != 5 { return ErrBad }
      f.A = v & 7
      f.B = v >> 3 & 63
      return nil
    }

    type T struct{ N uint8; A, B uint16 }
    `
  expected = CommandResult {
    exit_code: 0,
    stdout: `
      Enc and Dec: agree

      Version 1: the layouts match, and are 24 bits long
         bit  writer  size      line    |  bit  reader    size      line
           0  N       8         a.go:4  |    0  N         8         a.go:9
           8  A       3 little  a.go:5  |    8  A         3 little  a.go:10
          11  B       6 little  a.go:5  |   11  B         6 little  a.go:10
          17  = 0     3 little  a.go:5  |   17  (unused)  3 little  a.go:10
          20  = 5     4 little  a.go:5  |   20  = 5       4 little  a.go:10

      `,
  }

  with_tool(() => { expect run_on(pair) == expected })
}

test "only one side need pack" with scenarios {
  pair = `
    func Enc(w *W, f *T) {
      w.U8(f.N<<4 | f.M&15)
      w.U16(f.A & 0xfff)
      if f.Valid { w.U8(1) } else { w.U8(0) }
    }

    func Dec(r *R, f *T) error {
      f.N = uint8(r.Bits(4))
      f.M = uint8(r.Bits(4))
      f.A = r.U16()
      f.Valid = r.U8() != 0
      return nil
    }

    type T struct{ N, M uint8; A uint16; Valid bool }
    `
  expected = CommandResult {
    exit_code: 0,
    stdout: `
      Enc and Dec: agree

      Version 1: the layouts match, and are 32 bits long
         bit  writer  size    line    |  bit  reader  size    line
           0  N       4 big   a.go:4  |    0  N       4 big   a.go:10
           4  M       4 big   a.go:4  |    4  M       4 big   a.go:11
           8  A       16 big  a.go:5  |    8  A       16 big  a.go:12
          24  Valid   8       a.go:6  |   24  Valid   8       a.go:13

      `,
  }

  with_tool(() => { expect run_on(pair) == expected })
}

test "a reader's parts may overlap" with scenarios {
  pair = `
    func Enc(w *W, f *T) {
      w.U8(f.N<<4 | f.M&15)
      w.U16(f.A)
    }

    func Dec(r *R, f *T) error {
      b := r.U8()
      f.N = b >> 3
      f.M = b & 15
      f.A = r.U16()
      return nil
    }

    type T struct{ N, M uint8; A uint16 }
    `
  expected = CommandResult {
    exit_code: 3,
    stdout: `
      Enc and Dec: CAN'T TELL

      Version 1: can't tell what happens at bit 0
         bit  writer  size    line    |  bit  reader  size    line
      >    0  N       4 big   a.go:4  |    0  ?       8       a.go:9   not interpreted, different size
      !    4  M       4 big   a.go:4  |                                missing in the reader
           8  A       16 big  a.go:5  |    8  A       16 big  a.go:12
         a.go:9, in the reader: M and N overlap

      `,
  }

  with_tool(() => { expect run_on(pair) == expected })
}

test "a part that may be negative overlaps what's above it" with scenarios {
  pair = `
    func Enc(w *W, f *T) {
      w.U16(uint16(f.N)<<8 | uint16(f.Trim))
    }

    func Dec(r *R, f *T) error {
      v := r.U16()
      f.N = uint8(v >> 8)
      f.Trim = int8(v)
      return nil
    }

    type T struct{ N uint8; Trim int8 }
    `
  expected = CommandResult {
    exit_code: 3,
    stdout: `
      Enc and Dec: CAN'T TELL

      Version 1: can't tell what happens at bit 0
         bit  writer  size    line    |  bit  reader  size   line
      >    0  ?       16 big  a.go:4  |    0  N       8 big  a.go:8  not interpreted, different size
      !                               |    8  Trim    8 big  a.go:8  missing in the writer
         a.go:4, in the writer: N and Trim overlap

      `,
  }

  with_tool(() => { expect run_on(pair) == expected })
}

test "shifts that lose nothing, and floats that are encoded alike, agree" with scenarios {
  pair = `
    import "math"

    func Enc(w *W, f *T, version int) error {
      w.Bits(uint64(f.A<<4|f.B&15), 8)
      w.U16(uint16(f.C << 4))
      w.U16(uint16(f.D) << 4)
      w.U16(uint16((f.E & 15) << 4))
      w.U32(math.Float32bits(f.X * 2))
      w.U16(uint16(f.Y * 10))
      return w.Flush()
    }

    func Dec(r *R, f *T, version int) error {
      v := r.Bits(8)
      f.A = uint8(v >> 4)
      f.B = uint8(v & 15)
      f.C = uint8(r.U16() >> 4 & 15)
      f.D = uint8(r.U16() >> 4)
      f.E = uint8(r.U16() >> 4)
      f.X = math.Float32frombits(r.U32()) / 2
      f.Y = float32(r.U16()) / 10
      return r.err
    }

    type T struct{ A, B, C, D, E uint8; X, Y float32 }
    `
  expected = CommandResult {
    exit_code: 0,
    stdout: `
      Enc and Dec: agree

      Version 1: the layouts match, and are 104 bits long
         bit  writer  size    line     |  bit  reader    size    line
           0  A       4 big   a.go:6   |    0  A         4 big   a.go:16
           4  B       4 big   a.go:6   |    4  B         4 big   a.go:16
           8  = 0     8 big   a.go:7   |    8  (unused)  8 big   a.go:19
          16  C       4 big   a.go:7   |   16  C         4 big   a.go:19
          20  = 0     4 big   a.go:7   |   20  (unused)  4 big   a.go:19
          24  = 0     4 big   a.go:8   |   24  (unused)  4 big   a.go:20
          28  D       8 big   a.go:8   |   28  D         8 big   a.go:20
          36  = 0     4 big   a.go:8   |   36  (unused)  4 big   a.go:20
          40  = 0     4 big   a.go:9   |   40  (unused)  4 big   a.go:21
          44  E       8 big   a.go:9   |   44  E         8 big   a.go:21
          52  = 0     4 big   a.go:9   |   52  (unused)  4 big   a.go:21
          56  X       32 big  a.go:10  |   56  X         32 big  a.go:22
          88  Y       16 big  a.go:11  |   88  Y         16 big  a.go:23

      `,
  }

  with_tool(() => {
    expect run_on(pair, "versions 1\nversion-in version") == expected
  })
}

test "a shift inside a conversion leaves a part fewer bits" with scenarios {
  pair = `
    func Enc(w *W, f *T, version int) error {
      w.U16(uint16(f.A<<4) | uint16(f.B&15))
      return w.Flush()
    }

    func Dec(r *R, f *T, version int) error {
      v := r.U16()
      f.A = uint8(v >> 4)
      f.B = uint8(v & 15)
      return r.err
    }

    type T struct{ A, B uint8 }
    `
  expected = CommandResult {
    exit_code: 1,
    stdout: `
      Enc and Dec: DIFFER

      Version 1: the first difference is at bit 4: missing in the reader
         bit  writer  size   line    |  bit  reader    size   line
           0  = 0     4 big  a.go:4  |    0  (unused)  4 big  a.go:9
      >    4  = 0     4 big  a.go:4  |                                missing in the reader
      !    8  A       4 big  a.go:4  |    4  A         8 big  a.go:9  different size
          12  B       4 big  a.go:4  |   12  B         4 big  a.go:9

      `,
  }

  with_tool(() => {
    expect run_on(pair, "versions 1\nversion-in version") == expected
  })
}
