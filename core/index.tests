import random
import sim
import /tests/plain
import /tests/samples

// A stream that needs them is too large for a test.
test "wide marks give the same answers, and stay within the budget" (seed: u32, budget: u8) {
  bytes = samples.good(seed)
  index = build(Stream(bytes), budget, is_wide: true)
  expect index.marks is :wide(marks) and index.memory_size() == 8 * marks.size <= budget
  decoded = plain.decode(bytes)
  for position, value in decoded.values { expect index.get(position) == value }

  var rng = random.new(seed), cursor = try index.seek(0)
  for _ in 0..20 {
    position = rng.below(decoded.offsets.size)
    expect cursor.skip(position - cursor.position) and cursor.offset == decoded.offsets[position]
  }
}

test "wide marks ask the heap for just what they report" {
  bytes = samples.steady(1, 20_000)
  stream = Stream(bytes)
  (budget, size) = each((7, 0), (8, 8), (16, 16), (24, 24), (807, 800), (1 << 20, 9992))
  var reported = -1
  allocated = sim.bytes_allocated(() => {
    reported = build(stream, budget, is_wide: true).memory_size()
  })

  expect allocated == size and reported == size
}
