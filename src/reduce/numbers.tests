test "a field keeps its name in other units, but not when it's mixed" {
  expect writes("w.U16(uint16(f.Volts*100 + 0.5))") == "Volts:16 big"
  expect writes("w.Bits(uint64(math.Float32bits(f.Volts)), 32)") == "Volts:32 big"
  expect reads("f.Volts = float32(r.U8()) / {each("10", "(8 | 2)")}") == "Volts:8"
  expect reads("f.Volts = math.Float32frombits(uint32(r.Bits(32)))") == "Volts:32 big"

  mixed = each("f.A + f.B", "f.A<<4 + f.B", "uint8(f.Wide >> 8)", "^f.A")
  expect writes("w.U8({mixed})") == "?(can't tell which part of the record is written):8"
  expect reads("f.A = r.U8() % 16") == "?({not_kept}):8"
}

test "a version that always divides by zero is refused" {
  body = `var step uint8; if version == 1 { step = 5 }; w.U8(f.A / step)`
  expect writes(body, version: 1) == "A:8"
  expect writes(body, version: 2) == "(refuses)"
}

test "a zero that's converted to a float isn't taken for a scale" {
  expect writes("step := 0; w.U8(uint8(f.Volts * float32(step)))") == "?({not_a_field}):8"
}
