test "each way to build a word" {
  body = each(
    "w.U8(f.A<<4 | f.B)",
    "w.U8(15&f.B | (f.A&15)<<4)",
    "w.U8(f.A<<4&0xf0 | f.B&^0xf0)",
    "v := f.A; v <<= 4; v |= f.B; w.U8(v)",
    "w.U8(uint8(int(f.A)*2<<4 | (int(f.B) + 1)))",
    "var v uint8; set(&v, f.B, 0, 4); set(&v, f.A, 4, 4); w.U8(v)",
    `var v uint8; for i, b := range []uint8{f.B, f.A} { v |= b << (4 * i) }; w.U8(v)`,
  )
  set =
    `func set(v *uint8, x uint8, at, n int) { m := uint8(1)<<n - 1; *v = *v&^(m<<at) | x&m<<at }`
  expect writes(body, set) == "A:4 big; B:4 big"
}

test "a part has the bits that its mask, its types and the word leave it" {
  expect writes("w.U16(uint16(f.A) << 4)") == "= 0:4 big; A:8 big; = 0:4 big"
  expect writes("w.U16(uint16(f.A << 4))") == "= 0:8 big; A:4 big; = 0:4 big"
  expect writes("w.U16(0x5000 | f.Wide)") == "= 5:4 big; Wide:12 big"
  expect writes("w.Bits(uint64(f.Wide)<<2 | 1, 7)") == "Wide:5 big; = 1:2 big"
  expect writes("w.Bits(1<<63 | uint64(f.A), 64)") == "= 0x80000000000000:56 big; A:8 big"
  expect writes("w.U16(uint16(f.Volts*10)&0xfff | uint16(version)<<12)")
    == "<version> = 1:4 big; Volts:12 big"
  expect writes("w.U8(f.A & 0xff); w.U16(uint16(f.A))") == "A:8; A:16 big"
}

test "a part that may be negative overlaps what's above it, unless it's masked or converted" {
  high = "uint16(f.A)<<8"
  expect writes("w.U16({high} | {each("uint16(f.Trim)", "uint16(f.Trim)*2")})")
    == "?(A and Trim overlap):16 big"
  expect writes("w.U16({high} | uint16(int(f.B)-1))") == "?(A and B overlap):16 big"
  expect writes("w.U16({high} | {each("uint16(uint8(f.Trim))", "uint16(f.Trim)&255")})")
    == "A:8 big; Trim:8 big"
}

test "overlapping parts are named alphabetically" {
  expect writes("w.U8(f.N<<3 | uint8(len(f.Data))&15)") == "?(len(Data) and N overlap):8"
  expect writes("w.U8(f.N | f.B)") == "?(B and N overlap):8"
  expect writes("w.U8(f.N&15 | 8)") == "?(a constant and N overlap):8"
}

test "words that a writer can't be followed into" {
  word = each(
    "f.A & 0x55",
    "f.A << f.N",
    "f.A & global",
    "f.A<<4 ^ f.B",
    "f.A<<4 + 1",
    "f.A >> 1",
    "global<<4 | f.A",
  )
  expect writes("w.U8({word})") == "?({not_a_field}):8"

  low = each("f.Wide", "f.Wide & 255")
  expect writes("w.U8(uint8({low})); w.U8(uint8(f.Wide >> 8)); w.U16(f.Wide)")
    == "?({not_a_field}):8; ?({not_a_field}):8; Wide:16 big"
}

test "the rules for fields hold for a writer's parts" {
  expect writes(`if f.A != 5 { return ErrBad }; w.U8(f.A<<4 | f.B)`) == "A = 5:4 big; B:4 big"
  expect writes("w.U8(f.A<<4 | f.B); takes(f.A)") == "<version> = 1:4 big; B:4 big"
  expect writes("w.U8(version<<6 | f.B)", version: 4) == "?(4 doesn't fit in 2 bits):2 big; B:6 big"
  expect writes("w.Bits(16 | uint64(f.A&3), 4)") == "?(16 doesn't fit in 4 bits):4 big"
  expect writes("w.U8(f.A<<4 | f.N&15); w.Raw(f.Data[:{each("f.N", "f.N&15")}])")
    == "A:4 big; N:4 big; Data:8 * N"
  expect writes("w.U8(f.A<<4 | f.N&15); w.Raw(f.Data[:f.N&7])").contains("?(")
}

test "a part without its field's low bits has to be the same on both sides" {
  expect verdict_on("w.U8(f.A & 0xf0)", "f.A = r.U8() & 0xf0") == :agree
  expect verdict_on("w.U8(f.A / 16 << 4)", "f.A = r.U8() & 0xf0") == :agree
  expect verdict_on("w.U8(f.A << 4)", "f.A = r.U8() & 0xf0") == :unclear(0)
  expect verdict_on("w.U8(f.A & 0xf0)", "f.A = r.U8() >> 4 << {each(0, 1)}") == :unclear(0)
}

test "a part may be rescaled by package math" {
  expect writes("v := uint16(math.Round(float64(f.Volts) * 10)); w.U16(v<<4 | f.Wide)")
    == "Volts:12 big; Wide:4 big"
  expect writes("w.Bits(uint64(math.Float32bits(f.Volts))<<8 | uint64(f.A), 48)")
    == "= 0:8 big; Volts:32 big; A:8 big"
}

test "a part that a shift has cut short only matches a reader that takes what's left" {
  writer = "w.U16(uint16({each("f.A<<4", "f.A<<4&0xf0", "f.A&31<<4", "f.A<<2<<2", "(f.A+1)<<4")}))"
  expect verdict_on(writer, "f.A = uint8(r.Bits(16) >> 4)") == :differ(1)
  expect verdict_on(writer, "f.A = uint8(r.Bits(16)) >> 4") == :agree
}

test "a part that's only masked, or that's known to fit, still has the zeros above it" {
  expect verdict_on("w.U16(uint16(f.A & 15 << 4))", "f.A = uint8(r.Bits(16) >> 4)") == :agree
  expect verdict_on("w.U16(uint16(f.Version << 4))", "f.Version = uint8(r.Bits(16) >> 4)") == :agree
}
