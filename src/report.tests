import ./samples { named, repeat, step }

fn finding(comparisons: [Comparison]) -> Finding {
  Finding { writer: "Put", reader: "Get", comparisons }
}

test "the layouts are side by side, with the first difference marked" {
  old_layout = [named("N", 4), named("A", 16)]
  writer = [named("N", 4), named("A", 16), named("B", 16), named("C", 8)]
  reader = [named("N", 4), named("B", 16), named("A", 16)]
  expect of(finding([Comparison(1, old_layout, old_layout), Comparison(2, writer, reader)])) == `
    Put and Get: DIFFER

    Version 1: the layouts match, and are 20 bits long
       bit  writer  size    line    |  bit  reader  size    line
         0  N       4 big   a.go:1  |    0  N       4 big   a.go:1
         4  A       16 big  a.go:1  |    4  A       16 big  a.go:1

    Version 2: the first difference is at bit 4: swapped
       bit  writer  size    line    |  bit  reader  size    line
         0  N       4 big   a.go:1  |    0  N       4 big   a.go:1
    >    4  A       16 big  a.go:1  |    4  B [v2]  16 big  a.go:1  swapped
    !   20  B [v2]  16 big  a.go:1  |   20  A       16 big  a.go:1  swapped
    !   36  C [v2]  8 big   a.go:1  |                               missing in the reader

    `
}

test "a group is indented, and a step that isn't understood is explained" {
  group = [named("N", 8), repeat(:field(["N"])), named("S[i]", 8), step(:end(1))]
  writer = group[..] + [step(:unknown("a defer"))]
  expect of(finding([Comparison(1, writer, group)])) == `
    Put and Get: CAN'T TELL

    Version 1: can't tell what happens at the row marked >
       bit  writer      size   line    |  bit  reader      size   line
         0  N           8 big  a.go:1  |    0  N           8 big  a.go:1
         8  repeat N {         a.go:1  |    8  repeat N {         a.go:1
              S[i]      8 big  a.go:1  |         S[i]      8 big  a.go:1
            }                          |       }
    >       ?                  a.go:1  |                                  not interpreted
       a.go:1, in the writer: a defer

    `
}

test "one version that can't be told keeps a pair from agreeing" {
  same = Comparison(1, [named("A", 8)], [named("A", 8)])
  unclear = Comparison(1, same.writer, [step(:unknown("a defer"))])
  different = Comparison(1, same.writer, [])
  expect findings.exit_code([finding([same])]) == 0
  expect findings.exit_code([finding([same]), finding([same, unclear])]) == 3
  expect findings.exit_code([finding([unclear, different])]) == 1
}

test "the headline for a refused version, and for layouts whose length varies" {
  group = [named("N", 8), repeat(:field(["N"])), named("S[i]", 8), step(:end(1))]
  printed = of(finding([Comparison(1, group, group), Comparison(2, group, [step(:refusal)])]))
  expect printed.lines().filter(line => line.starts_with("Version")) == [
    "Version 1: the layouts match, and their length varies",
    "Version 2: the first difference is at bit 0: version refused",
  ]
  expect not printed.contains("[v1]")
}
