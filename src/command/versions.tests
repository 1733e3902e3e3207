// What the whole command prints for the version, and for checks that may refuse it.
import server/scenarios { CommandResult }
import ../main { error, headline, run_on, with_tool }

test "the version is a field like any other, if both records have it" with scenarios {
  with_tool(() => {
    writer = "version := f.Lat; w.U16(version)"
    expect headline(writer, "version := r.U16(); f.Lon = version")
      == "Version 1: the first difference is at bit 0: different field"
    expect headline("{writer}; w.U16(f.Lon)", "f.Lon = r.U16(); f.Lat = r.U16(); body(f.Lon)")
      == "Version 1: the first difference is at bit 0: swapped"
    expect headline(writer, "body(r.U16())").contains("the layouts match")
  })
}

test "a field that's passed on as the version needn't be looked at" with scenarios {
  with_tool(() => {
    expect headline("w.U16(f.Lat); body(f.Lat)", "f.Lat = r.U16(); body(f.Lat)")
      .contains("the layouts match")
  })
}

test "a misspelled holder of the version is an error" with scenarios {
  pair = `
    func Enc(w *W, f *T) {
      w.U8(f.Version)
      w.U16(f.A)
    }

    func Dec(r *R, f *T) error {
      f.Version = r.U8()
      if f.Version > 1 { return ErrBad }
      f.A = r.U16()
      return nil
    }

    type T struct{ Version uint8; A uint16 }
    `
  expected = error("table:2: the package has no variable, parameter or field T.Verison")

  with_tool(() => {
    expect run_on(pair, "versions 1 2\nversion-in T.Verison") == expected
  })
}

test "a reader for one version matches in that version" with scenarios {
  pair = `
    func Enc(w *W, f *T) {
      w.U8(f.Version)
      w.U16(f.A)
    }

    func Dec(r *R, f *T) error {
      if r.U8() != 2 { return ErrBad }
      f.A = r.U16()
      return nil
    }

    type T struct{ Version uint8; A uint16 }
    `
  expected = CommandResult {
    exit_code: 1,
    stdout: `
      Enc and Dec: DIFFER

      Version 1: the first difference is at bit 0: different field
         bit  writer         size    line    |  bit  reader  size    line
      >    0  <version> = 1  8       a.go:4  |    0  = 2     8       a.go:9   different field
           8  A              16 big  a.go:5  |    8  A       16 big  a.go:10

      Version 2: the layouts match, and are 24 bits long
         bit  writer         size    line    |  bit  reader  size    line
           0  <version> = 2  8       a.go:4  |    0  = 2     8       a.go:9
           8  A              16 big  a.go:5  |    8  A       16 big  a.go:10

      `,
  }

  with_tool(() => {
    expect run_on(pair, "versions 1 2\nversion-in T.Version") == expected
  })
}

test "a reader that returns false after its last field refuses the version" with scenarios {
  pair = `
    func Enc(w *W, f *T) {
      w.U8(f.Version)
      w.U16(f.A)
    }

    func Dec(r *R, f *T) bool {
      f.Version = r.U8()
      f.A = r.U16()
      if f.Version > 1 { return false }
      return true
    }

    type T struct{ Version uint8; A uint16 }
    `
  expected = CommandResult {
    exit_code: 1,
    stdout: `
      Enc and Dec: DIFFER

      Version 1: the layouts match, and are 24 bits long
         bit  writer         size    line    |  bit  reader         size    line
           0  <version> = 1  8       a.go:4  |    0  <version> = 1  8       a.go:9
           8  A              16 big  a.go:5  |    8  A              16 big  a.go:10

      Version 2: the first difference is at bit 0: version refused
         bit  writer         size    line    |  bit  reader     size  line
      >                                      |    0  (refuses)        a.go:8  version refused
      !    0  <version> = 2  8       a.go:4  |                                missing in the reader
      !    8  A              16 big  a.go:5  |                                missing in the reader

      `,
  }

  with_tool(() => {
    expect run_on(pair, "versions 1 2\nversion-in T.Version") == expected
  })
}

test "a sum with the version that's compared with another parameter may refuse it" with scenarios {
  pair = `
    func Enc(w *W, f *T) {
      w.U8(f.Version)
      w.U16(f.A)
    }

    func Dec(r *R, f *T, limit uint8) error {
      f.Version = r.U8()
      if f.Version+1 > limit { return ErrBad }
      f.A = r.U16()
      return nil
    }

    type T struct{ Version uint8; A uint16 }
    `
  expected = CommandResult {
    exit_code: 3,
    stdout: `
      Enc and Dec: CAN'T TELL

      Version 1: can't tell what happens at bit 8
         bit  writer         size    line    |  bit  reader         size    line
           0  <version> = 1  8       a.go:4  |    0  <version> = 1  8       a.go:9
      >                                      |    8  ?                      a.go:10  not interpreted
           8  A              16 big  a.go:5  |       A              16 big  a.go:11
         a.go:10, in the reader: can't tell whether this check refuses the version

      Version 2: can't tell what happens at bit 8
         bit  writer         size    line    |  bit  reader         size    line
           0  <version> = 2  8       a.go:4  |    0  <version> = 2  8       a.go:9
      >                                      |    8  ?                      a.go:10  not interpreted
           8  A              16 big  a.go:5  |       A              16 big  a.go:11
         a.go:10, in the reader: can't tell whether this check refuses the version

      `,
  }

  with_tool(() => {
    expect run_on(pair, "versions 1 2\nversion-in T.Version") == expected
  })
}

test "a version that's rejected by comparing two errors is refused" with scenarios {
  pair = `
    func Enc(w *W, f *T, version int) error {
      w.U8(f.A)
      return w.Flush()
    }

    func Dec(r *R, f *T, version int) error {
      if err := known(version); err == ErrBad {
        return err
      }
      f.A = r.U8()
      return r.err
    }

    type T struct{ A uint8 }
    `
  expected = CommandResult {
    exit_code: 1,
    stdout: `
      Enc and Dec: DIFFER

      Version 1: the layouts match, and are 8 bits long
         bit  writer  size  line    |  bit  reader  size  line
           0  A       8     a.go:4  |    0  A       8     a.go:12

      Version 2: the first difference is at bit 0: version refused
         bit  writer  size  line    |  bit  reader     size  line
      >                             |    0  (refuses)        a.go:8  version refused
      !    0  A       8     a.go:4  |                                missing in the reader

      `,
  }

  with_tool(() => {
    expect run_on(pair, "versions 1 2\nversion-in version") == expected
  })
}

test "a check that's made before its field is read may refuse the version" with scenarios {
  pair = `
    func Enc(w *W, f *T, version int) error {
      w.U8(f.Version)
      w.U8(f.A)
      return w.Flush()
    }

    func Dec(r *R, f *T, version int) error {
      if f.Version != 1 {
        return ErrBad
      }
      f.Version = r.U8()
      f.A = r.U8()
      return r.err
    }

    type T struct{ Version, A uint8 }
    `
  expected = CommandResult {
    exit_code: 1,
    stdout: `
      Enc and Dec: DIFFER

      Version 1: the first difference is at bit 0: version refused
         bit  writer         size  line    |  bit  reader     size  line
      >                                    |    0  (refuses)        a.go:9  version refused
      !    0  <version> = 1  8     a.go:4  |                                missing in the reader
      !    8  A              8     a.go:5  |                                missing in the reader

      `,
  }

  with_tool(() => {
    expect run_on(pair, "versions 1\nversion-in T.Version") == expected
  })
}

test "an ignored call's error that's returned untested can't be interpreted" with scenarios {
  pair = `
    func Enc(w *W, f *T, version int) error {
      w.U8(f.A)
      return w.Flush()
    }

    func Dec(r *R, f *T, version int) error {
      f.A = r.U8()
      if version > 1 {
        return errorf("version %d", version)
      }
      return r.err
    }

    type T struct{ A uint8 }
    `
  expected = CommandResult {
    exit_code: 3,
    stdout: `
      Enc and Dec: CAN'T TELL

      Version 1: the layouts match, and are 8 bits long
         bit  writer  size  line    |  bit  reader  size  line
           0  A       8     a.go:4  |    0  A       8     a.go:9

      Version 2: can't tell what happens at bit 8
         bit  writer  size  line    |  bit  reader  size  line
           0  A       8     a.go:4  |    0  A       8     a.go:9
      >                             |    8  ? [v2]        a.go:8  not interpreted
         a.go:8, in the reader: can't tell whether this succeeds

      `,
  }

  with_tool(() => {
    expect run_on(pair, "versions 1 2\nversion-in version") == expected
  })
}

test "functions that make their own streams are compared in each version" with scenarios {
  pair = `
    func (f *T) Marshal() []byte {
      var w W
      w.U8(f.Version)
      w.U16(f.A)
      if f.Version >= 2 {
        w.U16(f.B)
      }
      return w.buf
    }

    func Parse(data []byte) (*T, error) {
      r := &R{buf: data}
      v := r.U8()
      if v > 2 {
        return nil, ErrBad
      }
      f := &T{Version: v, A: r.U16()}
      if v == 2 {
        f.B = r.U16()
      }
      return f, r.err
    }

    type T struct{ Version uint8; A, B uint16 }
    `
  expected = CommandResult {
    exit_code: 1,
    stdout: `
      T.Marshal and Parse: DIFFER

      Version 1: the layouts match, and are 24 bits long
         bit  writer         size    line    |  bit  reader         size    line
           0  <version> = 1  8       a.go:5  |    0  <version> = 1  8       a.go:15
           8  A              16 big  a.go:6  |    8  A              16 big  a.go:19

      Version 2: the layouts match, and are 40 bits long
         bit  writer         size    line    |  bit  reader         size    line
           0  <version> = 2  8       a.go:5  |    0  <version> = 2  8       a.go:15
           8  A              16 big  a.go:6  |    8  A              16 big  a.go:19
          24  B [v2 v3]      16 big  a.go:8  |   24  B [v2]         16 big  a.go:21

      Version 3: the first difference is at bit 0: version refused
         bit  writer         size    line    |  bit  reader     size  line
      >                                      |    0  (refuses)        a.go:13  version refused
      !    0  <version> = 3  8       a.go:5  |                                 missing in the reader
      !    8  A              16 big  a.go:6  |                                 missing in the reader
      !   24  B [v2 v3]      16 big  a.go:8  |                                 missing in the reader

      `,
  }

  with_tool(() => {
    expect run_on(pair, "versions 1 2 3\nversion-in T.Version", "pair T.Marshal Parse") == expected
  })
}

test "a check on a field that only later versions read refuses the earlier ones" with scenarios {
  pair = `
    func Enc(w *W, f *T, version int) {
      v := f.Kind << 1
      if f.Gear {
        v |= 1
      }
      w.U8(v)
      if version >= 2 {
        w.U16(f.A)
      }
    }

    func Dec(r *R, f *T, version int) error {
      v := r.U8()
      f.Kind = v >> 1
      if v&1 != 0 {
        f.Gear = true
      }
      if version >= 2 {
        f.A = r.U16()
      }
      if f.A == 0 {
        return ErrBad
      }
      return r.err
    }

    type T struct{ Kind uint8; A uint16; Gear bool }
    `
  expected = CommandResult {
    exit_code: 1,
    stdout: `
      Enc and Dec: DIFFER

      Version 1: the first difference is at bit 0: version refused
         bit  writer  size   line    |  bit  reader     size  line
      >                              |    0  (refuses)        a.go:14  version refused
      !    0  Kind    7 big  a.go:8  |                                 missing in the reader
      !    7  Gear    1 big  a.go:8  |                                 missing in the reader

      Version 2: the layouts match, and are 24 bits long
         bit  writer  size    line     |  bit  reader  size    line
           0  Kind    7 big   a.go:8   |    0  Kind    7 big   a.go:15
           7  Gear    1 big   a.go:8   |    7  Gear    1 big   a.go:15
           8  A [v2]  16 big  a.go:10  |    8  A       16 big  a.go:21

      `,
  }

  with_tool(() => {
    expect run_on(pair, "versions 1 2\nversion-in version") == expected
  })
}
