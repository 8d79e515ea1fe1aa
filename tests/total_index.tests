import random
import sim
import varnav { Found, Stream, TotalIndex, Totals }
import ./plain
import ./samples { budgets, gaps_at_limit, six_gaps }

fn index_of(bytes: [u8], base: u64, budget: Int) -> TotalIndex {
  TotalIndex(Totals(Stream(bytes), base), budget)
}

fn expect_slice(slice: Totals?, base: u64, totals: [u64]) {
  expect slice is some(found)
    and found.base == base
    and found.last == (totals.last() else base)
    and found.iter().list() == totals
    and found.reversed().list() == totals.reversed()
}

test "each position has its total, and those outside the stream have none" {
  index = index_of(six_gaps, base: 1000, budget: each(budgets))
  for position, total in [u64(1005), 1005, 1005, 1305, 1306, 17_690] {
    expect index.get(position) == total
  }

  for position in [-1, 6, Int.min_value(), Int.max_value()] { expect index.get(position) is none }
}

fn expect_plain_totals(bytes: [u8], base: u64, budget: Int) {
  expected = plain.totals(plain.decode(bytes).values, base)
  index = index_of(bytes, base, budget)
  for position in -1..=expected.size { expect index.get(position) == expected.get(position) }
}

test "totals agree with plain adding, whatever the budget" (seed: u32, budget: u8) {
  gaps = samples.gaps(seed)
  expect_plain_totals(gaps.bytes, gaps.base, budget)
}

test "counts of gaps on either side of a stride, with the smallest and largest budgets" {
  budget = each(0, 15, 16, 32, Int.max_value())
  gap = each<List<u8>>([3], [0x81, 1])
  for count in [0, 1, 63, 64, 65, 127, 128, 129, 192, 193] {
    expect_plain_totals(gap.repeat(count), base: 9, budget)
  }
}

test "an index for totals uses its budget, until more marks wouldn't help" {
  bytes = List.filled(10_000, u8(1))
  (budget, stride, size) = each((15, 10_000, 0), (16, 5000, 16), (399, 400, 384), (9999, 64, 2496))
  index = index_of(bytes, base: 0, budget)
  expect index.stride == stride and index.memory_size() == size
}

fn expect_exact_memory(bytes: [u8], base: u64, budget: Int) {
  var reported = -1
  allocated = sim.bytes_allocated(() => { reported = index_of(bytes, base, budget).memory_size() })

  expect allocated == reported and allocated <= budget
}

test "an index for a million gaps asks for just what it reports, at every small budget" {
  set_time_limit(120s)
  bytes = samples.mostly_zeros()
  for budget in 0..=200 { expect_exact_memory(bytes, base: 0, budget) }
  expect_exact_memory(bytes, base: 0, budget: 65_536)
}

test "any index for totals asks the heap for just what it reports" (seed: u32, budget: u16) {
  gaps = samples.gaps(seed)
  expect_exact_memory(gaps.bytes, gaps.base, budget)
}

test "a slice by positions keeps its totals" {
  budget = each(budgets)
  index = index_of(six_gaps, base: 1000, budget)
  slice = try index.slice(3, 5)
  expect slice.stream.bytes == [0xac, 0x02, 0x01]
  expect_slice(slice, base: 1005, totals: [1305, 1306])
  expect_slice(TotalIndex(slice, budget).slice(1, 2), base: 1305, totals: [1306])
  expect_slice(index.slice(6, 6), base: 17_690, totals: [])
  for (start, end) in [(3, 7), (-1, 2), (3, 2), (Int.min_value(), Int.max_value())] {
    expect index.slice(start, end) is none
  }
}

test "a slice has just its own bytes and totals, and can be indexed" (seed: u32, budget: u8) {
  gaps = samples.gaps(seed)
  decoded = plain.decode(gaps.bytes)
  totals = plain.totals(decoded.values, gaps.base)
  index = index_of(gaps.bytes, gaps.base, budget)
  var rng = random.new(seed)
  for _ in 0..10 {
    end = rng.below(totals.size + 1)
    start = rng.below(end + 1)
    slice = try index.slice(start, end)
    expect slice.stream.bytes == gaps.bytes[decoded.offsets[start]..decoded.offsets[end]]
    expect_slice(slice, base: totals[..start].last() else gaps.base, totals: totals[start..end])
    position = rng.below(slice.stream.count + 1)
    expect TotalIndex(slice, budget).get(position) == totals[start..end].get(position)
  }
}

test "a search gives the first total that's at least the target" {
  budget = each(budgets)
  index = index_of(six_gaps, base: 1000, budget)
  expect index.search(0) == Found { position: 0, total: 1005 }
  expect index.search(1005) == Found { position: 0, total: 1005 }
  expect index.search(1006) == Found { position: 3, total: 1305 }
  expect index.search(1306) == Found { position: 4, total: 1306 }
  expect index.search(17_690) == Found { position: 5, total: 17_690 }
  expect index.search(17_691) is none
  expect index_of([], base: 9, budget).search(0) is none
  expect TotalIndex(try index.slice(3, 5), budget).search(1306)?.position == 1

  padded: [u8] = [0x85, 0, 0x80, 0, 3]
  expect index_of(padded, base: 0, budget).search(6) == Found { position: 2, total: 8 }
}

test "a slice by totals has those from its low bound up to its high one" {
  index = index_of(six_gaps, base: 1000, budget: each(budgets))
  expect_slice(index.slice_totals(1005, 1306), base: 1000, totals: [1005, 1005, 1005, 1305])
  expect_slice(index.slice_totals(1306), base: 1305, totals: [1306, 17_690])
  expect_slice(index.slice_totals(1006, 1305), base: 1005, totals: [])
  expect_slice(index.slice_totals(1305, 1305), base: 1005, totals: [])
  expect_slice(index.slice_totals(0, 1005), base: 1000, totals: [])
  expect_slice(index.slice_totals(17_691), base: 17_690, totals: [])
  expect index.slice_totals(1306, 1305) is none
}

test "the largest total can be searched for and sliced" {
  largest = u64.max_value()
  index = index_of(gaps_at_limit[..12], base: 0, budget: each(budgets))
  expect index.search(largest) == Found { position: 1, total: largest }
  expect_slice(index.slice_totals(largest), base: largest - 1, totals: [largest, largest])
  expect_slice(index.slice_totals(0, largest), base: 0, totals: [largest - 1])
}

test "a search finds the first of a long run of equal totals" {
  bytes = samples.mostly_zeros()
  index = index_of(bytes, base: 0, budget: each(budgets))
  expect index.search(7) == Found { position: 0, total: 7 }
  expect index.search(8) == Found { position: 600_000, total: 207 }
  expect index.search(207) == Found { position: 600_000, total: 207 }
  expect index.search(208) is none
  expect index.slice_totals(7, 207)?.stream.count == 600_000
}

test "a lone gap among zeros is found on either side of every mark" {
  budget = each(0, 16, 65_536)
  for position in 0..300 {
    bytes = List.filled_by(300, k => u8(Int(k == position)))
    index = index_of(bytes, base: 5, budget)
    expect index.search(5)?.position == 0 and index.search(6) == Found { position, total: 6 }
  }
}

test "searches and slices by totals agree with a plain list" (seed: u32, budget: u8) {
  gaps = samples.gaps(seed)
  decoded = plain.decode(gaps.bytes)
  totals = plain.totals(decoded.values, gaps.base)
  index = index_of(gaps.bytes, gaps.base, budget)
  var rng = random.new(seed)
  for _ in 0..10 {
    low = samples.target(totals, edit rng)
    start = totals.count(total => total < low)
    expect index.search(low) == totals.get(start).map(total => Found { position: start, total })

    base = totals[..start].last() else gaps.base
    expect_slice(index.slice_totals(low), base, totals: totals.filter(total => total >= low))

    high = samples.target(totals, edit rng)
    slice = index.slice_totals(low, high)
    if low > high {
      expect slice is none
      continue
    }

    inside = totals.filter(total => low <= total < high)
    expect_slice(slice, base, totals: inside)
    expect (try slice).stream.bytes
      == gaps.bytes[decoded.offsets[start]..decoded.offsets[start + inside.size]]
  }
}
