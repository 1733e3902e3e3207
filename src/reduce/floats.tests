fn marks_on(writer: Str, reader: Str) -> List<Text> {
  compared(writer, reader).rows.map(row => row.marks.map(mark => mark.label).join(", "))
}

test "a different encoding is a row's last mark, and only for a field that both its sides have" {
  writer = "w.Bits(uint64(math.Float32bits(f.Volts)), 32)"
  expect marks_on(writer, "f.Volts = float32(math.Float64frombits(r.Bits(64)))")
    == ["different size, different encoding"]
  expect marks_on(writer, "f.Wide = uint16(r.Bits(32))") == ["different field"]
  expect marks_on(writer, "r.Bits(32)") == ["missing in the reader"]
}

test "each place that a reader fills from one field has its own encoding" {
  reader = "v := uint32(r.Bits(32)); f.Wide = uint16(v); f.Volts = math.Float32frombits(v)"
  expect verdict_on("w.Bits(uint64({each("f.Wide", "math.Float32bits(f.Volts)")}), 32)", reader)
    == :agree
  expect marks_on("w.Bits(uint64(f.Volts), 32)", reader) == ["different encoding"]
}
