import random
import sim
import varnav { Index, Stream }
import ./plain
import ./samples { marked_in_some_way, uneven }

fn expect_plain_answers(bytes: [u8], budget: Int) {
  decoded = plain.decode(bytes)
  count = decoded.values.size
  index = Index(Stream(bytes), budget)
  expect index.memory_size() <= budget
  for position in -1..=count + 1 {
    expect index.get(position) == decoded.values.get(position)
    expect index.seek(position)?.offset == decoded.offsets.get(position)
    if index.seek(position) is some(cursor) { expect cursor.position == position }
  }
}

test "seeking agrees with plain decoding, whatever the budget" (seed: u32, budget: u8) {
  expect_plain_answers(samples.good(seed), budget)
}

test "seeking agrees with plain decoding in a long, steady stream" (seed: u32, budget: u16) {
  expect_plain_answers(samples.steady(seed, 2500), budget % 500)
}

test "counts on either side of a stride, with the smallest and largest budgets" {
  budget = each(0, 3, 4, 7, 8, Int.max_value())
  length = each(1, 2, 10)
  var rng = random.new(length), bytes = List<u8>()
  for _ in 0..70 {
    expect_plain_answers(bytes, budget)
    samples.add_number(edit bytes, length, edit rng)
  }
}

test "a skip from an index allocates nothing" {
  bytes = marked_in_some_way(u32(each(1, 2, 3)))
  index = Index(Stream(bytes), each(0, 64, 1 << 20))
  var cursor = try index.seek(0)
  allocated = sim.bytes_allocated(() => {
    for numbers in [3, 200, 3000, -2000, -20] { _ = cursor.skip(numbers) }
  })

  expect allocated == 0 and cursor.position == 1183
}

test "a copy of a cursor goes on by itself" {
  index = Index(Stream(samples.six_gaps), each(0, 64))
  var first = try index.seek(3)
  var second = copy first
  expect first.next() == 300 and first.next() == 1
  expect first.position == 5 and first.offset == 6
  expect second.position == 3 and second.offset == 3
  expect second.previous() == 0
  expect second.skip(3) and second.next() == 16_384
  expect first.position == 5
}

test "an index of no bytes takes no memory, and its cursor has nowhere to go" {
  index = Index(Stream([]), budget: 65_536)
  expect index.memory_size() == 0
  var cursor = try index.seek(0), out = [u64(7); 2]
  expect cursor.skip(0) and not cursor.skip(1) and not cursor.skip(-1)
  expect cursor.next() is none and cursor.previous() is none
  expect cursor.read_into(edit out) == 0 and out == [7, 7]
  expect cursor.position == 0 and cursor.offset == 0
}

test "an index of one-byte numbers takes no memory" {
  bytes = List.filled_by(1000, i => u8(i % 127))
  stream = Stream(bytes)
  budget = each(0, 100, 1 << 20)
  var reported = -1
  allocated = sim.bytes_allocated(() => { reported = Index(stream, budget).memory_size() })
  expect allocated == 0 and reported == 0
  expect_plain_answers(bytes, budget)
}

test "an index uses its budget, until more marks wouldn't help" {
  bytes = uneven(10_000)
  (budget, stride, size) = each((0, 10_000, 0), (4, 5000, 4), (399, 100, 396), (1 << 20, 16, 2496))
  index = Index(Stream(bytes), budget)
  expect index.stride == stride and index.memory_size() == size
}

fn expect_exact_memory(stream: Stream, budget: Int) {
  var reported = -1
  allocated = sim.bytes_allocated(() => { reported = Index(stream, budget).memory_size() })
  expect allocated == reported and allocated <= budget
}

test "an index asks the heap for just what it reports, and doesn't copy the stream" {
  bytes = if each(true, false) { uneven(100_000) } else { samples.steady(1, 20_000) }
  expect_exact_memory(Stream(bytes), each(0, 3, 4, 100, 4099, 20_000, 1 << 20))
}

test "an index with room for just 26 one-byte marks stays within its budget" {
  bytes = samples.steady(0, 2500)
  stream = Stream(bytes)
  expect sim.bytes_allocated(() => { _ = Index(stream, budget: 32) }) == 32
}

// A short List may be given more room than its items need.
test "an index of few marks asks for just what it reports, at every small budget" {
  two: [u8] = [0x81, 1]
  bytes = each(uneven(3000), samples.steady(1, 3000), two.repeat(40), two.repeat(1170))
  stream = Stream(bytes)
  for budget in 0..=200 { expect_exact_memory(stream, budget) }
}

test "any index asks the heap for just what it reports" (seed: u32, budget: u16, is_steady: Bool) {
  bytes = if is_steady { samples.steady(seed, 2500) } else { samples.good(seed) }
  expect_exact_memory(Stream(bytes), budget)
}

test "a position that's far outside the stream finds nothing" {
  bytes: [u8] = [1, 0xac, 0x02, 5]
  index = Index(Stream(bytes), 64)
  position = each(Int.min_value(), Int.max_value())
  expect index.get(position) is none and index.seek(position) is none
  expect index.slice(0, position) is none and index.slice(position, 3) is none
  expect index.slice(2, 1) is none and index.slice(0, 4) is none
}

test "a slice has just the bytes of its numbers, and can be indexed" (
  seed: u32,
  budget: u8,
  is_steady: Bool,
) {
  bytes = if is_steady { samples.steady(seed, 2000) } else { samples.good(seed) }
  decoded = plain.decode(bytes)
  index = Index(Stream(bytes), budget)
  var rng = random.new(seed)
  for _ in 0..20 {
    end = rng.below(decoded.values.size + 1)
    start = rng.below(end + 1)
    slice = try index.slice(start, end)
    expect slice.bytes == bytes[decoded.offsets[start]..decoded.offsets[end]]
    expect slice.count == end - start
    position = rng.below(slice.count + 1)
    expect Index(slice, budget).get(position) == decoded.values[start..end].get(position)
  }
}
