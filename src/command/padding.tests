// What the whole command prints for padding to a boundary.
import server/scenarios { CommandResult }
import ../main { error, run_on, with_tool }

test "padding reaches from its offset to the boundary, and has no row if it's there already"
    with scenarios {
  pair = `
    func Enc(w *W, f *T, version int) {
      w.Bits(uint64(f.A), 12)
      w.Align()
      w.U8(f.N)
      w.Align()
      w.U16(f.B)
      w.PadTo(4)
      w.U16(f.C)
    }

    func Dec(r *R, f *T, version int) {
      f.A = uint16(r.Bits(12))
      r.Align()
      f.N = r.U8()
      f.B = r.U16()
      r.SkipTo(32)
      f.C = r.U16()
    }

    type T struct{ N uint8; A, B, C uint16 }
    `
  expected = CommandResult {
    exit_code: 0,
    stdout: `
      Enc and Dec: agree

      Version 1: the layouts match, and are 80 bits long
         bit  writer    size    line     |  bit  reader    size    line
           0  A         12 big  a.go:4   |    0  A         12 big  a.go:14
          12  (unused)  4       a.go:5   |   12  (unused)  4       a.go:15
          16  N         8       a.go:6   |   16  N         8       a.go:16
          24  B         16 big  a.go:8   |   24  B         16 big  a.go:17
          40  (unused)  24      a.go:9   |   40  (unused)  24      a.go:18
          64  C         16 big  a.go:10  |   64  C         16 big  a.go:19

      `,
  }

  with_tool(() => {
    expect run_on(pair, "versions 1\nversion-in version") == expected
  })
}

test "a reader that forgets to skip to the boundary differs" with scenarios {
  pair = `
    func Enc(w *W, f *T, version int) {
      w.Bits(uint64(f.A), 12)
      w.Align()
      w.U16(f.B)
    }

    func Dec(r *R, f *T, version int) {
      f.A = uint16(r.Bits(12))
      f.B = r.U16()
    }

    type T struct{ A, B uint16 }
    `
  expected = CommandResult {
    exit_code: 1,
    stdout: `
      Enc and Dec: DIFFER

      Version 1: the first difference is at bit 12: missing in the reader
         bit  writer    size    line    |  bit  reader  size    line
           0  A         12 big  a.go:4  |    0  A       12 big  a.go:10
      >   12  (unused)  4       a.go:5  |                                missing in the reader
          16  B         16 big  a.go:6  |   12  B       16 big  a.go:11

      `,
  }

  with_tool(() => {
    expect run_on(pair, "versions 1\nversion-in version") == expected
  })
}

test "each version's padding goes by its own offsets" with scenarios {
  pair = `
    func Enc(w *W, f *T, version int) {
      w.Bits(uint64(f.A), 10)
      if version >= 2 { w.Bits(uint64(f.N), 2) }
      w.Align()
      w.U16(f.B)
    }

    func Dec(r *R, f *T, version int) {
      f.A = uint16(r.Bits(10))
      if version >= 2 { f.N = uint8(r.Bits(2)) }
      r.Skip(6)
      f.B = r.U16()
    }

    type T struct{ N uint8; A, B uint16 }
    `
  expected = CommandResult {
    exit_code: 1,
    stdout: `
      Enc and Dec: DIFFER

      Version 1: the layouts match, and are 32 bits long
         bit  writer    size    line    |  bit  reader    size    line
           0  A         10 big  a.go:4  |    0  A         10 big  a.go:11
          10  (unused)  6       a.go:6  |   10  (unused)  6       a.go:13
          16  B         16 big  a.go:7  |   16  B         16 big  a.go:14

      Version 2: the first difference is at bit 12: different size
         bit  writer    size    line    |  bit  reader    size    line
           0  A         10 big  a.go:4  |    0  A         10 big  a.go:11
          10  N [v2]    2 big   a.go:5  |   10  N [v2]    2 big   a.go:12
      >   12  (unused)  4       a.go:6  |   12  (unused)  6       a.go:13  different size
          16  B         16 big  a.go:7  |   18  B         16 big  a.go:14

      `,
  }

  with_tool(() => {
    expect run_on(pair, "versions 1 2\nversion-in version") == expected
  })
}

test "padding that has no offset only matches the same boundary" with scenarios {
  pair = `
    func Enc(w *W, f *T, version int) {
      w.U8(uint8(len(f.Samples)))
      for _, s := range f.Samples {
        w.Bits(uint64(s), 12)
      }
      w.Align()
      w.U16(f.B)
      w.PadTo(4)
      w.U16(f.C)
    }

    func Dec(r *R, f *T, version int) {
      f.Samples = make([]uint16, r.U8())
      for i := range f.Samples {
        f.Samples[i] = uint16(r.Bits(12))
      }
      r.SkipTo(8)
      f.B = r.U16()
      r.SkipTo(16)
      f.C = r.U16()
    }

    type T struct{ B, C uint16; Samples []uint16 }
    `
  expected = CommandResult {
    exit_code: 1,
    stdout: `
      Enc and Dec: DIFFER

      Version 1: the first difference is at the row marked >: different size
         bit  writer                 size    line     |  bit  reader                 size    line
           0  len(Samples)           8       a.go:4   |    0  len(Samples)           8       a.go:15
           8  repeat len(Samples) {          a.go:5   |    8  repeat len(Samples) {          a.go:16
                Samples[i]           12 big  a.go:6   |         Samples[i]           12 big  a.go:17
              }                                       |       }
              (unused)               to 8    a.go:8   |       (unused)               to 8    a.go:19
              B                      16 big  a.go:9   |       B                      16 big  a.go:20
      >       (unused)               to 32   a.go:10  |       (unused)               to 16   a.go:21  different size
              C                      16 big  a.go:11  |       C                      16 big  a.go:22

      `,
  }

  with_tool(() => {
    expect run_on(pair, "versions 1\nversion-in version") == expected
  })
}

test "padding in a group has a size if that's the same in every round" with scenarios {
  pair = `
    func Enc(w *W, f *T, version int) {
      w.U8(f.N)
      for _, v := range f.Words {
        w.Bits(uint64(v), 12)
        w.Align()
      }
      w.U16(f.B)
    }

    func Dec(r *R, f *T, version int) {
      f.N = r.U8()
      for i := range f.Words {
        f.Words[i] = r.U16() >> 4
      }
      f.B = r.U16()
    }

    type T struct{ N uint8; B uint16; Words [10]uint16 }
    `
  expected = CommandResult {
    exit_code: 0,
    stdout: `
      Enc and Dec: agree

      Version 1: the layouts match, and are 184 bits long
         bit  writer       size    line    |  bit  reader       size    line
           0  N            8       a.go:4  |    0  N            8       a.go:13
           8  repeat 10 {          a.go:5  |    8  repeat 10 {          a.go:14
           8    Words[i]   12 big  a.go:6  |    8    Words[i]   12 big  a.go:15
          20    (unused)   4       a.go:7  |   20    (unused)   4 big   a.go:15
              }                            |       }
         168  B            16 big  a.go:9  |  168  B            16 big  a.go:17

      `,
  }

  with_tool(() => {
    expect run_on(pair, "versions 1\nversion-in version") == expected
  })
}

test "padding isn't blamed for a later mistake in its round" with scenarios {
  pair = `
    func Enc(w *W, f *T, version int) {
      for _, v := range f.Words {
        w.Bits(uint64(v), 12); w.Align(); w.Pad(8)
      }
      w.U8(f.N)
    }

    func Dec(r *R, f *T, version int) {
      for i := range f.Words {
        f.Words[i] = uint16(r.Bits(12)); r.Align(); r.Skip(4)
      }
      f.N = r.U8()
    }

    type T struct{ N uint8; Words [10]uint16 }
    `
  expected = CommandResult {
    exit_code: 1,
    stdout: `
      Enc and Dec: DIFFER

      Version 1: the first difference is at bit 16: different size
         bit  writer       size    line    |  bit  reader       size    line
           0  repeat 10 {          a.go:4  |    0  repeat 10 {          a.go:11
           0    Words[i]   12 big  a.go:5  |    0    Words[i]   12 big  a.go:12
          12    (unused)   4       a.go:5  |   12    (unused)   4       a.go:12
      >   16    (unused)   8       a.go:5  |   16    (unused)   4       a.go:12  different size
      !       }                            |       }            varies           different size
         240  N            8       a.go:7  |       N            8       a.go:14

      `,
  }

  with_tool(() => {
    expect run_on(pair, "versions 1\nversion-in version") == expected
  })
}

test "a boundary that isn't constant can't be interpreted" with scenarios {
  pair = `
    func Enc(w *W, f *T, version int) {
      w.U8(f.N)
      w.PadTo(int(f.N))
      w.U16(f.B)
    }

    func Dec(r *R, f *T, version int) {
      f.N = r.U8()
      r.SkipTo(int(f.N) * 8)
      f.B = r.U16()
    }

    type T struct{ N uint8; B uint16 }
    `
  expected = CommandResult {
    exit_code: 3,
    stdout: `
      Enc and Dec: CAN'T TELL

      Version 1: can't tell what happens at bit 8
         bit  writer  size    line    |  bit  reader  size    line
           0  N       8       a.go:4  |    0  N       8       a.go:10
      >    8  ?               a.go:5  |    8  ?               a.go:11  not interpreted
              B       16 big  a.go:6  |       B       16 big  a.go:12
         a.go:5, in the writer: can't tell how many bits W.PadTo uses
         a.go:11, in the reader: can't tell how many bits R.SkipTo uses

      `,
  }

  with_tool(() => {
    expect run_on(pair, "versions 1\nversion-in version") == expected
  })
}

test "an order after a boundary is an error" with scenarios {
  expected = error("table:1: expected nothing after align:8, since padding has no order")
  with_tool(() => { expect run_on("", "read R.Align align:8 big") == expected })
}

test "padding in a group has no size if its rounds differ" with scenarios {
  pair = `
    func Enc(w *W, f *T) {
      w.Bits(uint64(f.N), 4)
      for _, v := range f.Words {
        w.Bits(uint64(v), 12)
        w.Align()
      }
      w.U16(f.A)
    }

    func Dec(r *R, f *T) error {
      f.N = uint8(r.Bits(4))
      for i := range f.Words {
        f.Words[i] = uint16(r.Bits(12))
        r.Align()
      }
      f.A = r.U16()
      return r.err
    }

    type T struct{ N uint8; A uint16; Words [10]uint16 }
    `
  expected = CommandResult {
    exit_code: 0,
    stdout: `
      Enc and Dec: agree

      Version 1: the layouts match, and their length varies
         bit  writer       size    line    |  bit  reader       size    line
           0  N            4 big   a.go:4  |    0  N            4 big   a.go:13
           4  repeat 10 {          a.go:5  |    4  repeat 10 {          a.go:14
           4    Words[i]   12 big  a.go:6  |    4    Words[i]   12 big  a.go:15
          16    (unused)   to 8    a.go:7  |   16    (unused)   to 8    a.go:16
              }                            |       }
              A            16 big  a.go:9  |       A            16 big  a.go:18

      `,
  }

  with_tool(() => { expect run_on(pair) == expected })
}
