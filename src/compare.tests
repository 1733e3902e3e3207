import ./samples { holding, named, pad_to, repeat, step }

fn constant(text: Str) -> Step { holding(:value([], text), :bits(16)) }

fn data_of(take width: Width) -> Step { holding(:value(["Data"], none), width) }

test "the first difference is the one that's reported" {
  writer = [named("A", 8), named("B", 16), named("C", 16)]
  expect verdict(writer, writer) == :agree
  expect verdict([], []) == :agree
  expect verdict(writer, [named("A", 8), named("C", 16), named("B", 16)]) == :differ(1)
  expect verdict(writer, [named("A", 8), named("B", 32), named("C", 8)]) == :differ(1)
  expect verdict(writer, [named("A", 8), named("B", 16), named("C", 16, :little)]) == :differ(2)
  expect verdict(writer, writer[..2]) == :differ(2)
  expect verdict(writer[..1], writer) == :differ(1)
}

test "a step that isn't understood doesn't even match itself" {
  doubtful = each(step(:unknown("a goto")), holding(:unknown("a checksum"), :bits(8)))
  expect verdict([named("A", 8), doubtful], [named("A", 8), doubtful]) == :unclear(1)
  expect verdict([named("A", 8)], [named("A", 8), doubtful]) == :unclear(1)
  expect verdict([named("A", 8), doubtful], [named("B", 8), doubtful]) == :differ(0)
}

test "a reader may check or skip a constant, but not skip a field" {
  skip = holding(:filler, :bits(16), :unordered)
  expect steps_match(constant("7"), constant("7")) and steps_match(constant("7"), skip)
  expect not steps_match(constant("7"), constant("8"))
  expect not steps_match(constant("7"), named("A", 16))
  expect not steps_match(named("A", 16), skip)
  expect not steps_match(skip, constant("0"))
}

test "a single byte has no order, unless both helpers give one" {
  expect steps_match(named("A", 8, :unordered), named("A", 8, :big))
  expect not steps_match(named("A", 4, :little), named("A", 4, :big))
  expect not steps_match(named("A", 9, :unordered), named("A", 9, :big))
}

test "a group has to be counted by the same field" {
  expect steps_match(repeat(:field(["len(A)"])), repeat(:field(["N", "len(A)"])))
  expect not steps_match(repeat(:field(["len(A)"])), repeat(:field(["len(B)"])))
  expect not steps_match(repeat(:unwritten("len(A)")), repeat(:field(["len(A)"])))
  expect not steps_match(repeat(:fixed(10)), repeat(:fixed(11)))
}

test "a variable-length field has to get its length in the same way" {
  counted = data_of(:bytes(:field(["N"])))
  expect steps_match(counted, data_of(:bytes(:field(["len(Data)", "N"]))))
  expect steps_match(data_of(:delimited("varint")), data_of(:delimited("varint")))
  expect not steps_match(counted, data_of(:bytes(:field(["M"]))))
  expect not steps_match(counted, data_of(:delimited("varint")))
  expect not steps_match(data_of(:bytes(:unwritten("N"))), counted)
  expect not steps_match(data_of(:delimited("varint")), data_of(:delimited("zigzag")))
}

test "a version that both sides refuse isn't agreed on" {
  expect verdict([step(:refusal)], [step(:refusal)]) == :differ(0)
}

test "a part only matches a helper without an order if that skips or handles a whole byte" {
  bits: Size = each(1, 4, 8)
  part = step(:field(Field {
    width: :bits(bits),
    order: :big,
    meaning: Meaning { content: :value([], "1") },
    low_bit: 0,
  }))

  plain = holding(:value([], "1"), :bits(bits), :unordered)
  expect steps_match(part, plain) == (bits == 8) and steps_match(plain, part) == (bits == 8)
  expect steps_match(part, holding(:filler, :bits(bits), :unordered))
  expect steps_match(part, holding(:value([], "1"), :bits(bits), :big))
  expect not steps_match(part, holding(:value([], "1"), :bits(bits), :little))
}

test "padding to a boundary only matches the same boundary" {
  other = each(pad_to(16), holding(:filler, :bits(8)), holding(:filler, :delimited("to 8")))
  expect steps_match(pad_to(8), pad_to(8))
  expect not steps_match(pad_to(8), other) and not steps_match(other, pad_to(8))
}
