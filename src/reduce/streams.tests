test "a function may make its own stream" {
  start = each("var w W", `w := &W{buf: make([]byte, 0, 64)}`, "w := new(W)")
  expect marshals("{start}; w.U8(f.A); return w.buf") == "A:8"
  expect unmarshals(`if len(data) < 1 { panic(0) }; r := R{buf: data}; f.A = r.U8()`) == "A:8"
}

test "its own stream has to hold the whole record, and nothing else" {
  spoiled = each(
    `return []byte{f.A}`,
    `w := W{buf: []byte{1}}; w.U8(f.A); return w.buf`,
    "var w W; w.U8(f.A); return append(w.buf, 1)",
    "var w W; w.U8(f.A); early := w.buf; w.U8(f.B); return early",
    "var w, other W; w.U8(f.A); other.U8(f.B); return w.buf",
  )
  expect marshals(spoiled).contains("?(")
}

test "a reader's own stream has to start at the first byte" {
  spoiled = each(
    `r := R{buf: data[1:]}; f.A = r.U8()`,
    `r := R{buf: data, pos: 1}; f.A = r.U8()`,
    `r := R{}; f.A = r.U8()`,
    `r := R{buf: data}; f.A = r.U8(); f.B = data[1]`,
    `for i := range f.Table { r := R{buf: data}; f.Table[i] = r.U8() }`,
  )
  expect unmarshals(spoiled).contains("?(")
}
