import /tests/plain
import /tests/samples

// A stream that needs them is too large for a test.
test "wide marks give the same answers, and stay within the budget" (seed: u32, budget: u8) {
  bytes = samples.good(seed)
  index = build(Stream(bytes), budget, is_wide: true)
  expect index.marks is :wide(marks) and index.memory_size() == 8 * marks.size <= budget
  for position, value in plain.decode(bytes).values { expect index.get(position) == value }
}
