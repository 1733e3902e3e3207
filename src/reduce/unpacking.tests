test "each way to take a word apart" {
  body = each(
    "f.A = v >> 4; f.B = 15 & v; _ = v",
    "_ = v; f.A = v & 0xf0 >> 4; f.B = v &^ 0xf0",
    "f.A = uint8(int8(v) >> 4); f.B = v << 4 >> 4",
    "f.A = v & 0xf0 / 16; f.B = v&15 + 1",
    "f.B = v & 15; v >>= 4; f.A = v & 15; v >>= 2",
    "f.A, f.B = cut(int(v), 4, 4), cut(int(v), 0, 4)",
    "f.B = v; f.A = f.B >> 4; f.B &= 15",
    `f.A = v >> 4; f.B = v & 15; f.N = f.A & 3; f.Wide = uint16(f.A & 5); if f.B&1 != 0 || v > 99 { return ErrBad }`,
  )
  expect reads(
    "v := r.U8(); {body}",
    `func cut(v, at, n int) uint8 { return uint8(v >> at & ^(-1 << n)) }`,
  ) == "A:4 big; B:4 big"
}

test "a word that's kept whole is one row" {
  start = "v, _ := r.U16(); f.Wide = v"
  expect reads("{start}; f.A = uint8(v >> 8); f.On = v&5 != 0; f.Version = uint8(v & 7)")
    == "Wide:16 big"
  expect reads("{start}; f.A = uint8(v >> 8); f.B = uint8(v)") == "Wide, B:16 big"
  expect reads("{start}; r.Raw(int(v & 7))")
    == "Wide:16 big; ?(can't tell how many bits R.Raw uses)"
  expect reads("{start}; version := v & 7; if version > 1 \{ r.U8() }").contains(on_data)

  narrowed = `version, _ := r.U16(); f.Version = uint8(version); if version > 1 { return ErrBad }`
  expect reads(narrowed, version: 1) == "<version> = 1:16 big"
  expect reads(narrowed, version: 2) == "(refuses)"
}

test "a reader's booleans, constants and counts may be parts" {
  expect reads("v := r.U8(); f.On = v&0x80 == 0x80; f.Off = !(v&0x7f != 0)")
    == "On:1 big; !Off:7 big"
  expect reads(`if v := r.U8(); v&0x80 == 0 || v&0x70 != 0x50 { return ErrBad }`)
    == "= 1:1 big; = 5:3 big; (unused):4 big"
  expect reads(`if r.U8()&0xf0 != 5 { return ErrBad }`) == "(refuses)"
  expect reads(`v, _ := r.U16(); if int8(v) != -1 { return ErrBad }; f.A = uint8(v >> 8)`)
    == "A:8 big; = 255:8 big"
  expect reads("v, _ := r.U16(); f.N = uint8(v); f.Data = r.Raw(int(f.N)); f.A = uint8(v >> 8)")
    == "A:8 big; N, len(Data):8 big; Data:8 * N, len(Data)"
  expect reads("v := r.U8(); f.A = v >> 4; f.A = v & 7; _ = v&8 != 0")
    == "(overwritten):4 big; (unused):1 big; A:3 big"
}

test "words that a reader can't be followed into" {
  use = each(
    "f.B = v & 5",
    "f.B = v & 15; f.N = v >> global",
    "f.B = v & 15; f.N = global & v",
    "f.B = v&3 | v&12",
    "f.B = v&3 + v&12",
    `if v&15 > 3 { return ErrBad }`,
  )
  expect reads("v := r.U8(); f.A = v >> 4; {use}") == "?({not_kept}):8"
  expect reads("f.Wide = uint16(r.U8())<<8 | uint16(r.U8())") == "?({not_kept}):8; ?({not_kept}):8"
  expect reads("f.A = uint8(r.Varint() & 15)") == "?({not_kept}):varint"
  expect reads(`v := r.U8(); f.On = v&1 != 0; f.N = v & 7; if f.N > 5 { return ErrBad }`)
    == "?(N and On overlap):8"
}

test "a word that one side only converts, fixes or skips is divided if the other packs it" {
  expect verdict_on("w.U16(0x5000 | uint16(f.A))", "f.A = uint8(r.Bits(16))") == :agree
  expect verdict_on("w.U16(uint16(f.A))", "f.A = uint8(r.Bits(16) & 255)") == :agree
  expect verdict_on("w.U16(f.Wide & 0xfff)", "f.Wide = uint16(uint8(r.Bits(16)))") == :differ(1)
  expect verdict_on("w.U8(0x51)", `if r.U8()>>4 != 5 { panic(0) }`) == :agree
  expect verdict_on("w.U8(0x51)", "r.Bits(4); r.Bits(4)") == :differ(0)
  expect verdict_on("w.U8(5<<4 | 1)", "r.Bits(4); r.Bits(4)") == :agree
  expect verdict_on("w.U8(0); w.U8(f.A & 15)", "r.Bits(12); f.A = uint8(r.Bits(4))") == :agree
}

test "two fields that are cut from the same bits overlap, but a copy or a length doesn't" {
  expect reads("v := r.U8(); f.On = v&2 != 0; f.Off = v>>1&1 != 0") == "?(Off and On overlap):8"
  expect reads("v := r.U8(); f.A = v >> 1 & 127; f.Wide = uint16(f.A)")
    == "A, Wide:7 big; (unused):1 big"
  expect reads("v := r.U8(); f.N = v >> 1; f.Data = make([]byte, v>>1)")
    == "N, len(Data):7 big; (unused):1 big"
}
