test "a list that's made too short can't be filled in" {
  expect reads(
    `f.N = r.U8(); f.Data = make([]byte, 0, f.N); for i := range f.N { f.Data[i] = r.U8() }`
  ).contains("?(")
}

test "bytes that are read past a list's length aren't kept" {
  expect reads("f.N = r.U8(); f.Data = make([]byte, 0, f.N); copy(f.Data[:f.N], r.Raw(int(f.N)))")
    == "N:8; Data:8 * N; ?(can't tell that this list is long enough)"
}

test "a record may also hold a slice that stops short of a field" {
  expect reads(`t := make([]byte, 0, 4); f.Rows = [][]byte{t}; f.Data = t[:4]; r.Fill(f.Data)`)
    == "Data:32"
}

test "a writer's list is long enough, unless a check has fixed its length" {
  check = `if len(f.Data) != 6 { return ErrBad }`
  expect writes("w.Raw(f.Data[:8])") == "Data:64"
  expect writes("{check}; w.Raw(f.Data[:4])") == "Data:32"
  expect writes("{check}; w.Raw(f.Data[:8])") == "Data:64; ?({too_short})"
  expect writes("{check}; w.U8(f.Data[6])") == "Data[6]:8; ?({too_short})"
}
