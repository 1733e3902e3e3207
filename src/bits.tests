type Count = Size where it <= 70
type Bytes = Size where 1 <= it <= 8

type Operation =
  | left(Count)
  | right(Count)
  | mask(low: Count, end: Count)
  | convert(Bytes, is_signed: Bool)

fn converted(number: i128, size: Size, is_signed: Bool) -> i128 {
  span = i128(1) << size
  low = number.floor_mod(span)
  if is_signed and 2 * low >= span { low - span } else { low }
}

fn value_with(bits: Bits, source: u64) -> u64 {
  var value = bits.ones
  for run in bits.runs {
    moved = source.rotate_left(run.shift.floor_mod(64)) & run.mask
    value |= moved
    if (moved >> (run.mask.bit_width() - 1)) == 1 { value |= run.signs }
  }

  value
}

test "the traced bits are those that arithmetic gives" (
  source: u64,
  first: (Bytes, Bool),
  operations: [Operation; 4],
) {
  var size = Size(8 * first.0), is_signed = first.1
  var number = converted(source, size, is_signed), bits = Bits(:input("A"), size, is_signed, false)
  for operation in operations {
    match operation {
      :left(count) => {
        for _ in 0..count { number = converted(2 * number, size, is_signed) }
        bits = bits.shifted_left(count)
      }
      :right(count) => {
        number = number.floor_div(i128(1) << count)
        bits = bits.shifted_right(count, is_signed)
      }
      :mask(low, end) => {
        mask = lowest(end) ^ lowest(low)
        number = u64.wrap(number) & mask
        bits = bits.masked(mask)
      }
      :convert(bytes, to_signed) => {
        size = 8 * bytes
        is_signed = to_signed
      }
    }

    number = converted(number, size, is_signed)
    bits = bits.fitted(size, is_signed)
    if not bits.is_traceable() { return }
    expect value_with(bits, source) == u64.wrap(number)
  }
}

fn byte(name: Str, is_loose: Bool = true) -> Bits { Bits(:input(name), 8, false, is_loose) }

fn masks(bits: Bits) -> List<u64> { bits.settled().runs.map(run => run.taken()) }

test "only a loose part is taken to fit below the next part or fixed 1" {
  high = byte("B").shifted_left(4)
  expect masks(byte("A").joined(high)) == [0xf, 0xff0]
  expect masks(byte("A").joined(Bits { ones: 0x20 })) == [0x1f]
  expect masks(byte("A", false).joined(high)) == [0xff, 0xff0]
  expect masks(byte("A").masked(0xff).joined(high)) == [0xff, 0xff0]

  // All eight bits may be needed, so the highest may be taken for a sign.
  expect masks(byte("A").fitted(8, true).fitted(16, false).joined(high.shifted_left(4)))
    == [0xffff, 0xff00]
}

test "a mask over several parts leaves the lower ones loose" {
  both = byte("A").joined(byte("B").shifted_left(4))
  expect masks(both.masked(0x3f).joined(Bits { ones: 8 })) == [7, 0x30]
  expect masks(both.masked(0xf0)) == [0xf0]
}
