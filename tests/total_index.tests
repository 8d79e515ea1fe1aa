import random
import sim
import varnav { Stream, TotalIndex, Totals }
import ./plain
import ./samples { budgets, six_gaps }

fn index_of(bytes: [u8], base: u64, budget: Int) -> TotalIndex {
  TotalIndex(Totals(Stream(bytes), base), budget)
}

fn expect_slice(slice: Totals?, base: u64, totals: [u64]) {
  expect slice is some(found)
    and found.base == base
    and found.last == (totals.last() else base)
    and found.iter().list() == totals
    and found.reversed().list() == totals.reversed()
}

test "each position has its total, and those outside the stream have none" {
  index = index_of(six_gaps, base: 1000, budget: each(budgets))
  for position, total in [u64(1005), 1005, 1005, 1305, 1306, 17_690] {
    expect index.get(position) == total
  }

  for position in [-1, 6, Int.min_value(), Int.max_value()] { expect index.get(position) is none }
}

fn expect_plain_totals(bytes: [u8], base: u64, budget: Int) {
  expected = plain.totals(plain.decode(bytes).values, base)
  index = index_of(bytes, base, budget)
  for position in -1..=expected.size { expect index.get(position) == expected.get(position) }
}

test "totals agree with plain adding, whatever the budget" (seed: u32, budget: u8) {
  gaps = samples.gaps(seed)
  expect_plain_totals(gaps.bytes, gaps.base, budget)
}

test "counts of gaps on either side of a stride, with the smallest and largest budgets" {
  budget = each(0, 15, 16, 32, Int.max_value())
  gap = each<List<u8>>([3], [0x81, 1])
  for count in [0, 1, 63, 64, 65, 127, 128, 129, 192, 193] {
    expect_plain_totals(gap.repeat(count), base: 9, budget)
  }
}

test "an index for totals uses its budget, until more marks wouldn't help" {
  bytes = List.filled(10_000, u8(1))
  (budget, stride, size) = each((15, 10_000, 0), (16, 5000, 16), (399, 400, 384), (9999, 64, 2496))
  index = index_of(bytes, base: 0, budget)
  expect index.stride == stride and index.memory_size() == size
}

fn expect_exact_memory(bytes: [u8], base: u64, budget: Int) {
  var reported = -1
  allocated = sim.bytes_allocated(() => { reported = index_of(bytes, base, budget).memory_size() })

  expect allocated == reported and allocated <= budget
}

test "an index for a million gaps asks for just what it reports, at every small budget" {
  set_time_limit(120s)
  bytes = samples.mostly_zeros()
  for budget in 0..=200 { expect_exact_memory(bytes, base: 0, budget) }
  expect_exact_memory(bytes, base: 0, budget: 65_536)
}

test "any index for totals asks the heap for just what it reports" (seed: u32, budget: u16) {
  gaps = samples.gaps(seed)
  expect_exact_memory(gaps.bytes, gaps.base, budget)
}

test "a slice by positions keeps its totals" {
  budget = each(budgets)
  index = index_of(six_gaps, base: 1000, budget)
  slice = try index.slice(3, 5)
  expect slice.stream.bytes == [0xac, 0x02, 0x01]
  expect_slice(slice, base: 1005, totals: [1305, 1306])
  expect_slice(TotalIndex(slice, budget).slice(1, 2), base: 1305, totals: [1306])
  expect_slice(index.slice(6, 6), base: 17_690, totals: [])
  for (start, end) in [(3, 7), (-1, 2), (3, 2), (Int.min_value(), Int.max_value())] {
    expect index.slice(start, end) is none
  }
}

test "a slice has just its own bytes and totals, and can be indexed" (seed: u32, budget: u8) {
  gaps = samples.gaps(seed)
  decoded = plain.decode(gaps.bytes)
  totals = plain.totals(decoded.values, gaps.base)
  index = index_of(gaps.bytes, gaps.base, budget)
  var rng = random.new(seed)
  for _ in 0..10 {
    end = rng.below(totals.size + 1)
    start = rng.below(end + 1)
    slice = try index.slice(start, end)
    expect slice.stream.bytes == gaps.bytes[decoded.offsets[start]..decoded.offsets[end]]
    expect_slice(slice, base: totals[..start].last() else gaps.base, totals: totals[start..end])
    position = rng.below(slice.stream.count + 1)
    expect TotalIndex(slice, budget).get(position) == totals[start..end].get(position)
  }
}
