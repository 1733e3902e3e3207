test "an ignored call that only some records make succeeds if it's tested" {
  call = each(`if f.On { err = logged() }`, `if f.On { err = logged(1) } else { err = logged(2) }`)
  expect writes("var err error; {call}; if err != nil \{ return err }; return err") == ""
  expect writes("var err error; {call}; return err") == "?({may_not_succeed})"
}

test "an imported call that's ignored may pass on a nil error" {
  expect reads("return errors.Join(r.err)") == ""
  expect reads("return errors.Join(ErrBad)") == "?({may_not_succeed})"
}

test "an ignored call may be given the record that a reader is about to return" {
  reader = `func F(r *R) (*Point, error) { p := Point{X: r.U8()}; return &p, logged(GIVEN) }`
  expect reduced(reader.replace("GIVEN", each("p", "&p")), :read) == "X:8"
  expect reduced(reader.replace("GIVEN", "p.X"), :read) == "X:8; ?({may_not_succeed})"
}
