import leb128
import varnav { Fault, Stream, Totals }
import ./plain
import ./samples { gaps_at_limit, six_gaps }

test "totals have a count, a base and a last total" {
  totals = Totals(Stream(six_gaps), base: 1000)
  expect totals.stream.count == 6 and totals.base == 1000 and totals.last == 17_690
  expect Totals(Stream(six_gaps)).last == 16_690

  empty = Totals(Stream([]), base: 9)
  expect empty.stream.count == 0 and empty.last == 9
}

fn expect_refusal(bytes: [u8], base: u64, position: Size, offset: Size) {
  _ = Totals(Stream(bytes), base) catch fault {
    expect fault == Fault { kind: :total_overflow, offset, position }
    expect Totals(Stream(bytes[..offset]), base).stream.count == position
    return
  }

  panic("it wasn't refused")
}

test "the first gap that takes the total past 64 bits is refused" {
  expect Stream(gaps_at_limit).values() == [u64.max_value() - 1, 1, 0, 1]
  expect_refusal(gaps_at_limit, base: 0, position: 3, offset: 12)
  expect_refusal(gaps_at_limit, base: 1, position: 1, offset: 10)
  expect_refusal(gaps_at_limit, base: 2, position: 0, offset: 0)
  expect Totals(Stream(gaps_at_limit[..12])).last == u64.max_value()
}

test "gaps are refused even if their sum wraps to nothing" {
  var bytes = List<u8>()
  for _ in 0..1000 { leb128.put(edit bytes, u64(1) << 63) }
  expect_refusal(bytes, base: 0, position: 1, offset: 10)
}

test "a total that's one too large is refused at every place in a batch" {
  (gap, length) = each((u64(1), 1), (u64(300), 2), (u64(1) << 50, 8))
  var bytes = List<u8>()
  for _ in 0..520 { leb128.put(edit bytes, gap) }
  for position in 0..520 {
    base = u64.max_value() - gap * u64(position + 1) + 1
    expect_refusal(bytes, base, position, offset: position * length)
  }
}

fn expect_plain_check(bytes: [u8], base: u64) {
  decoded = plain.decode(bytes)
  expected = plain.totals(decoded.values, base)
  if expected.size < decoded.values.size {
    expect_refusal(bytes, base, position: expected.size, offset: decoded.offsets[expected.size])
  } else {
    expect Totals(Stream(bytes), base).last == (expected.last() else base)
  }
}

test "checking gaps agrees with plain adding" (seed: u32, base: u64) {
  gaps = samples.gaps(seed)
  expect_plain_check(gaps.bytes, gaps.base)
  expect_plain_check(gaps.bytes, gaps.base +% 1)
  expect_plain_check(gaps.bytes, base)
  expect_plain_check(samples.good(seed), base)
}

fn expect_loops(totals: Totals, expected: [u64]) {
  expect totals.iter().list() == expected and totals.reversed().list() == expected.reversed()
}

test "a loop gives the totals, in either direction" {
  expect_loops(Totals(Stream(six_gaps), base: 1000), [1005, 1005, 1005, 1305, 1306, 17_690])
  expect_loops(Totals(Stream([]), base: 9), [])
  expect_loops(Totals(Stream([1, 0, 127]), base: 9), [10, 10, 137])

  largest = u64.max_value()
  expect_loops(Totals(Stream(gaps_at_limit[..12])), [largest - 1, largest, largest])
}

test "a loop agrees with plain adding, in either direction" (seed: u32) {
  gaps = samples.gaps(seed)
  expected = plain.totals(plain.decode(gaps.bytes).values, gaps.base)
  expect_loops(Totals(Stream(gaps.bytes), gaps.base), expected)
}
