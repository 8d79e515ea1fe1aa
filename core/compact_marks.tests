import /tests/plain
import /tests/samples

// Compares each search with plain decoding, and returns how many gave up.
fn misses(marks: CompactMarks, stream: Stream) -> Int {
  decoded = plain.decode(stream.bytes)
  var missed = 0
  for position in 0..decoded.values.size {
    found = marks.offset_of(stream, u32(position), 9)
    value = if marks.is_dense {
      marks.dense_value(stream, u32(position))
    } else {
      marks.sparse_value(stream, u32(position))
    }

    if found is none and value is none {
      missed += 1
    } else {
      expect found == decoded.offsets[position] and value == decoded.values[position]
    }
  }

  missed
}

test "compact marks find most numbers of a steady stream by themselves" {
  bytes = samples.steady(u32(each(0..6)), 10_000, bursts: 0)
  budget = each(32, 100, 1 << 20)
  stream = Stream(bytes)
  marks = try CompactMarks.of(stream, budget)
  expect marks.memory_size() <= budget and marks.is_dense == (budget > 100)
  expect misses(marks, stream) < 1000
}

test "a lost mark costs only the numbers that are near it" {
  longest = concat([List.filled(9, u8(0x80)), [1]])
  bytes = concat([List.filled(30_000, u8(1)), longest.repeat(30), List.filled(30_000, u8(2))])
  stream = Stream(bytes)
  marks = try CompactMarks.of(stream, each(700, 1 << 20))
  expect marks.spans[..marks.spans.size - 1].any(span => span.errors.has(lost))
  expect misses(marks, stream) < 3000
}

test "a stream that no straight line fits has no compact marks" {
  bytes = concat([List.filled(1000, u8(1)), [u8(0x80), 0x80, 0x80, 1].repeat(1000)]).repeat(5)
  expect CompactMarks.of(Stream(bytes), 100) is none
}

test "the longest scans, of the longest numbers at the longest stride" {
  bytes = concat([List.filled(9, u8(0x80)), [1]]).repeat(marks_in_span * max_stride)
  stream = Stream(bytes)
  marks = try CompactMarks.of(stream, span_size)
  expect marks.stride == max_stride
  for position in max_stride - 5..max_stride + 5 {
    expect marks.offset_of(stream, u32(position), 0) == 10 * position
  }

  expect CompactMarks.of(Stream(concat([bytes, [1]])), span_size) is none
}

test "a search that gives up leaves no longer a scan than a list of offsets would" {
  // Every error fits in a byte here, but a run is too many bytes long for most guesses to be near.
  longest = concat([List.filled(9, u8(0x80)), [1]])
  bytes = concat([List.filled(100, u8(1)), longest.repeat(100)]).repeat(130)
  stream = Stream(bytes)
  marks = try CompactMarks.of(stream, span_size)
  list_stride = stream.count.ceil_div(span_size / 4 + 1)
  given_up = List
    .filled_by(stream.count / 13, k => 13 * k)
    .filter(position => marks.offset_of(stream, u32(position), 0) is none)

  expect not given_up.is_empty()
  for position in given_up {
    (low, high) = marks.places_around(position, stream)
    expect min(position - low.position, high.position - position) <= list_stride / 2
  }
}
