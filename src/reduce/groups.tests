const points = "len(Points):8; repeat len(Points) \{; Points[i].X:8; Points[i].Y:8; }"

test "each way to write a group" {
  body = each(
    `for _, p := range f.Points { w.U8(p.X); w.U8(p.Y) }`,
    `for i := range f.Points { p := &f.Points[i]; w.U8(p.X); w.U8(p.Y) }`,
    `for i := 0; i < len(f.Points); i++ { w.U8(f.Points[i].X); w.U8(f.Points[i].Y) }`,
    `for i := range len(f.Points) { w.U8(f.Points[i].X); w.U8(f.Points[i].Y); continue }`,
  )
  expect writes("w.U8(uint8(len(f.Points))); {body}") == points
}

test "each way to read a group" {
  body = each(
    `f.Points = make([]Point, n); for i := range f.Points { f.Points[i] = Point{r.U8(), r.U8()} }`,
    `for i := 0; i < n; i++ { f.Points = append(f.Points, Point{r.U8(), r.U8()}) }`,
    `ps := make([]Point, 0, n); var p Point; for range n { p.X = r.U8(); p.Y = r.U8(); ps = append(ps, p) }; f.Points = ps`,
    `f.Points = make([]Point, n); var err error; for i := range n { if err = get(r, &f.Points[i]); err != nil { return err } }; return err`,
  )
  get = `func get(r *R, p *Point) error { p.X = r.U8(); if p.X > 9 { return ErrBad }; p.Y = r.U8(); return nil }`
  expect reads("n := int(r.U8()); {body}", get) == points
}

test "nested groups" {
  expect writes(`for i := range 10 { for j := range 10 { w.U8(f.Grid[j][i]) } }`)
    == `repeat 10 {; repeat 10 {; Grid[j][i]:8; }; }`
  expect reads(`
    f.Rows = make([][]uint8, r.U8())
    for i := range f.Rows { for range r.U8() { f.Rows[i] = append(f.Rows[i], r.U8()) } }
    `)
    == `len(Rows):8; repeat len(Rows) {; len(Rows[i]):8; repeat len(Rows[i]) {; Rows[i][j]:8; }; }`
}

test "a loop that leaves the stream alone leaves no group" {
  expect writes(`for _, p := range f.Points { if p.X > 9 { return ErrBad } }; w.U8(f.A)`) == "A:8"
  expect writes(`for range f.Points { sort.Sort(nil) }; w.U8(f.A)`)
    == "?(can't interpret a call of sort.Sort); A:8"
}

test "what's only so in the first round isn't taken for every round" {
  expect writes(`n := 3; for range 20 { w.Pad(n); n = 4 }`).contains("?(can't tell how many bits")
  expect writes(`v := f.A; for _, b := range f.Table { w.U8(v); v = b }`)
    .contains("?(can't tell which part")
  expect writes(`a, b, c := 1, 1, 1; for range 20 { w.Pad(a); a = b; b = c; c = 2 }`).contains("?(")
  expect writes(`n := 3; for range f.Points { n = 4 }; w.Pad(n)`).contains("?(")
  expect writes(`for i := range 20 { if i == 0 { w.U8(f.A) } }`).contains(on_data)
  expect reads(`for range 20 { f.A = r.U8() }`).contains(not_kept)
  expect reads(`var t [20]uint8; for i := range t { if t[0] == 0 { t[i] = r.U8() } }; f.Table = t`)
    .contains(on_data)
  expect reads(`f.Data = []byte{1}; for range 20 { f.Data = append(f.Data, r.U8()) }`)
    .contains(not_kept)
  expect reads(`p := &Point{}; for range 20 { f.Points = append(f.Points, *p); p.X = r.U8() }`)
    .contains(not_kept)
}

// The verdicts on a loop of 20 rounds with `extra` in it against one of 10, on each side in turn.
fn verdicts_with(extra: Str) -> List<compare.Verdict> {
  verdicts_on_round(each("{extra}; STEP", "STEP; {extra}"))
}

fn verdicts_on_round(odd: Str) -> List<compare.Verdict> {
  (put, get) = ("w.U8(f.Table[i])", "f.Table[i] = r.U8()")
  long = "n := 20; for i := 0; i < n; i++ \{ {odd} }; out:"
  short = `for i := range 10 { STEP }`
  [
    verdict_on(long.replace("STEP", put), short.replace("STEP", get), 1),
    verdict_on(short.replace("STEP", put), long.replace("STEP", get), 1),
  ]
}

// Places for a statement X that can't be interpreted, and whether a break there leaves the loop.
const surroundings: List<(Text, Bool)> = [
  (`if global > 0 { X }`, true),
  (`if global > 0 { STEP } else { X }`, true),
  (`if global > 0 { if global > 1 { STEP; X } }`, true),
  (`if global > 0 { STEP } else if global > 1 { X }`, true),
  (`if global > 0 { X }; switch { case true: }; for range 2 {}; for range 30 {}`, true),
  (`switch { case global > 0: STEP; X }`, false),
  (`for range 2 { if global > 0 { X } }`, false),
  (`for range 30 { if global > 0 { X } }`, false),
  (`for range 30 { sort.Sort(nil); X }`, false),
  (`for global > 0 { X }`, false),
  (`select { default: X }`, false),
]

test "two counts are known to differ unless a step that isn't interpreted may end a group early" {
  (around, can_break) = each(surroundings)
  (statement, may_end) = each(
    ("break", can_break),
    ("return", true),
    ("goto out", true),
    ("sort.Sort(nil)", false),
    (`func() { return }()`, false),
  )
  expected = if may_end { compare.Verdict.unclear(0) } else { :differ(0) }
  expect verdicts_with(around.replace("X", statement)) == [expected, expected]
}

test "a continue may skip a round if it's in that loop, and comes before its fields" {
  around = each(surroundings).0
  extra = around.replace("X", "continue")
  expect verdicts_on_round("STEP; {extra}") == [:differ(0), :differ(0)]

  may_skip = not around.starts_with("for") and not around.contains("STEP; X")
  expected = if may_skip { compare.Verdict.unclear(0) } else { :differ(0) }
  expect verdicts_on_round("{extra}; STEP") == [expected, expected]
}

test "a branch may skip a round if that leaves it no field" {
  skipping = each(
    `if i < 10 { STEP }`,
    `switch { case i < 10: STEP }`,
    `switch { default: if i >= 10 { break }; STEP }`,
    `if i >= 10 { continue }; for range 30 { STEP }`,
  )
  expect verdicts_on_round(skipping) == [:unclear(0), :unclear(0)]

  busy = each(
    `if i < 10 { STEP }; STEP`,
    `if i < 10 { STEP } else { STEP }`,
    `for range 30 { STEP }; if i < 10 { STEP }`,
  )
  expect verdicts_on_round(busy) == [:differ(0), :differ(0)]
}

test "a change to a loop's counter or limit may end it early, but a rejection doesn't" {
  expect verdicts_with(each("i++", "n--", `if global > 0 { i = 20 }`)) == [:unclear(0), :unclear(0)]
  expect verdicts_with(`if global > 0 { sort.Sort(nil); panic(0) }`) == [:differ(0), :differ(0)]
}
