// What the whole command prints for groups and lists.
import server/scenarios { CommandResult }
import ../main { headline, run_on, with_tool }

test "a loop that breaks early isn't said to have a different count" with scenarios {
  pair = `
    func Enc(w *W, f *T) {
      w.U8(f.N)
      for i := 0; i < int(f.N); i++ {
        w.U16(f.Vals[i])
      }
    }

    func Dec(r *R, f *T) {
      f.N = r.U8()
      for i := range f.Vals {
        if i >= int(f.N) { break }
        f.Vals[i] = r.U16()
      }
    }

    type T struct{ N uint8; Vals [20]uint16 }
    `
  expected = CommandResult {
    exit_code: 3,
    stdout: `
      Enc and Dec: CAN'T TELL

      Version 1: can't tell what happens at bit 8
         bit  writer      size    line    |  bit  reader       size    line
           0  N           8       a.go:4  |    0  N            8       a.go:11
      >    8  repeat N {          a.go:5  |    8  repeat 20 {          a.go:12  not interpreted
      !                                   |    8    ?                  a.go:13  not interpreted
                Vals[i]   16 big  a.go:6  |         Vals[i]    16 big  a.go:14
              }                           |       }
         a.go:13, in the reader: this branch depends on something other than the version

      `,
  }

  with_tool(() => { expect run_on(pair) == expected })
}

test "a group that's missing before one that may end early is still a difference" with scenarios {
  with_tool(() => {
    writer = `for range 10 { w.U16(1) }; for range 20 { w.U16(2) }`
    reader = `for range 20 { if f.Lat > 0 { break }; if r.U16() != 2 { panic(0) } }`
    expect headline(writer, reader)
      == "Version 1: the first difference is at bit 0: missing in the reader"
  })
}

test "errors that are passed through ignored calls, and slices that have room, agree"
    with scenarios {
  pair = `
    func Enc(w *W, f *T, version int) error {
      w.U8(f.N)
      w.Raw(f.Data[:f.N])
      if version == 1 {
        return w.Flush()
      }
      w.Raw(f.Tag[:4])
      return w.Flush()
    }

    func Dec(r *R, f *T, version int) error {
      f.N = r.U8()
      room := make([]byte, 0, f.N)
      f.Data = room[:f.N]
      r.Fill(f.Data)
      if version == 1 {
        return wrap(r.err)
      }
      copy(f.Tag[:4], r.Raw(4))
      return r.err
    }

    type T struct{ N uint8; Tag [6]byte; Data []byte }
    `
  expected = CommandResult {
    exit_code: 0,
    stdout: `
      Enc and Dec: agree

      Version 1: the layouts match, and their length varies
         bit  writer  size   line    |  bit  reader        size              line
           0  N       8      a.go:4  |    0  N, len(Data)  8                 a.go:14
           8  Data    8 * N  a.go:5  |    8  Data          8 * N, len(Data)  a.go:17

      Version 2: the layouts match, and their length varies
         bit  writer    size   line    |  bit  reader        size              line
           0  N         8      a.go:4  |    0  N, len(Data)  8                 a.go:14
           8  Data      8 * N  a.go:5  |    8  Data          8 * N, len(Data)  a.go:17
              Tag [v2]  32     a.go:9  |       Tag [v2]      32                a.go:21

      `,
  }

  with_tool(() => {
    expect run_on(pair, "versions 1 2\nversion-in version") == expected
  })
}

test "an array that's sliced past its length can't be interpreted" with scenarios {
  pair = `
    func Enc(w *W, f *T, version int) error {
      n := 6
      if version >= 2 {
        n = 8
      }
      w.Raw(f.Tag[:n])
      return w.Flush()
    }

    func Dec(r *R, f *T, version int) error {
      n := 6
      if version >= 2 {
        n = 8
      }
      copy(f.Tag[:n], r.Raw(n))
      return r.err
    }

    type T struct{ Tag [6]byte }
    `
  expected = CommandResult {
    exit_code: 3,
    stdout: `
      Enc and Dec: CAN'T TELL

      Version 1: the layouts match, and are 48 bits long
         bit  writer  size  line    |  bit  reader  size  line
           0  Tag     48    a.go:8  |    0  Tag     48    a.go:17

      Version 2: can't tell what happens at bit 64
         bit  writer  size  line    |  bit  reader  size  line
           0  Tag     64    a.go:8  |    0  Tag     64    a.go:17
      >   64  ? [v2]        a.go:8  |   64  ? [v2]        a.go:17  not interpreted
         a.go:8, in the writer: can't tell that this list is long enough
         a.go:17, in the reader: can't tell that this list is long enough

      `,
  }

  with_tool(() => {
    expect run_on(pair, "versions 1 2\nversion-in version") == expected
  })
}

test "a short loop is written out, and offsets go on past nested groups" with scenarios {
  pair = `
    func Enc(w *W, f *T) {
      for _, v := range f.Pair {
        w.U8(v)
      }
      for i := range f.Grid {
        for j := range f.Grid[i] {
          w.Bits(uint64(f.Grid[i][j]), 3)
        }
      }
      w.Varint(f.Seq)
      w.U16(f.A)
    }

    func Dec(r *R, f *T) error {
      f.Pair[0] = r.U8()
      f.Pair[1] = r.U8()
      for i := 0; i < 10; i++ {
        for j := range 12 {
          f.Grid[i][j] = uint8(r.Bits(3))
        }
      }
      f.Seq = r.Varint()
      f.A = r.U16()
      return r.err
    }

    type T struct{ A uint16; Seq uint64; Pair [2]uint8; Grid [10][12]uint8 }
    `
  expected = CommandResult {
    exit_code: 0,
    stdout: `
      Enc and Dec: agree

      Version 1: the layouts match, and their length varies
         bit  writer          size    line     |  bit  reader          size    line
           0  Pair[0]         8       a.go:5   |    0  Pair[0]         8       a.go:17
           8  Pair[1]         8       a.go:5   |    8  Pair[1]         8       a.go:18
          16  repeat 10 {             a.go:7   |   16  repeat 10 {             a.go:19
          16    repeat 12 {           a.go:8   |   16    repeat 12 {           a.go:20
          16      Grid[i][j]  3 big   a.go:9   |   16      Grid[i][j]  3 big   a.go:21
                }                              |         }
              }                                |       }
         376  Seq             varint  a.go:12  |  376  Seq             varint  a.go:24
              A               16 big  a.go:13  |       A               16 big  a.go:25

      `,
  }

  with_tool(() => { expect run_on(pair) == expected })
}

test "a group that's counted by a length that isn't written differs" with scenarios {
  pair = `
    func Enc(w *W, f *T) {
      w.U8(f.N)
      for _, v := range f.Vals {
        w.U16(v)
      }
    }

    func Dec(r *R, f *T) error {
      f.N = r.U8()
      for range f.N {
        f.Vals = append(f.Vals, r.U16())
      }
      return r.err
    }

    type T struct{ N uint8; Vals []uint16 }
    `
  expected = CommandResult {
    exit_code: 1,
    stdout: `
      Enc and Dec: DIFFER

      Version 1: the first difference is at bit 8: different count
         bit  writer                            size    line    |  bit  reader                 size    line
           0  N                                 8       a.go:4  |    0  N, len(Vals)           8       a.go:11
      >    8  repeat len(Vals) (not written) {          a.go:5  |    8  repeat N, len(Vals) {          a.go:12  different count
                Vals[i]                         16 big  a.go:6  |         Vals[i]              16 big  a.go:13
              }                                                 |       }

      `,
  }

  with_tool(() => { expect run_on(pair) == expected })
}
