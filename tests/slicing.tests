import random
import varnav { Fault, Stream }
import ./plain
import ./samples

const three: [u8] = [1, 0xac, 0x02, 5]

test "bad bytes don't make a stream, but those before the fault do" {
  bytes: [u8] = [1, 0xac, 0x02, 0x80, 0, 0x80]
  expect Stream(bytes) fails Fault { kind: :unfinished, offset: 5, position: 3 }
  expect Stream(bytes, :refuse) fails Fault { kind: :padded, offset: 3, position: 2 }
  expect Stream(bytes[..5]).count == 3
}

test "a range that's outside the stream has no slice" {
  stream = Stream(three)
  (start, end) = each((-1, 1), (2, 1), (0, 5), (5, 5), (Int.min_value(), Int.max_value()))
  expect stream.slice(start, end) is none and stream.slice_bytes(start, end) is none
  expect stream.slice(0, 4) is none
}

test "a number belongs to the range that has its first byte" {
  stream = Stream(three)
  expect stream.slice_bytes(0, 2)?.bytes == three[..3]
  expect stream.slice_bytes(2, 3)?.count == 0
  expect stream.slice_bytes(2, 4)?.bytes == three[3..]
}

test "a slice by offsets has an exact count, whether it keeps most bytes or few" {
  stream = Stream(samples.six_gaps)
  most = try stream.slice_bytes(1, 7)
  expect most.count == 5 and most.bytes.size == 8 and most.values() == [0, 0, 300, 1, 16_384]
  few = try stream.slice_bytes(4, 9)
  expect few.count == 2 and few.values() == [1, 16_384]
  all = try stream.slice_bytes(0, 7)
  expect all.count == 6 and all.bytes == stream.bytes
  for (start, end) in [(4, 5), (7, 9)] {
    empty = try stream.slice_bytes(start, end)
    expect empty.count == 0 and empty.bytes.is_empty()
  }

  expect stream.slice_bytes(0, 10) is none
}

test "a slice keeps its padding, at positions of its own" {
  stream = Stream([0x00, 0x80, 0x00, 0x05, 0x81, 0x80, 0x00])
  expect stream.values() == [0, 0, 5, 1] and stream.padded_positions() == [1, 3]
  for slice in [try stream.slice(2, 4), try stream.slice_bytes(2, 7)] {
    expect slice.values() == [5, 1] and slice.padded_positions() == [1]
    expect Stream(slice.bytes, :refuse) fails Fault { kind: :padded, offset: 1, position: 1 }
  }
}

test "a slice has just the bytes of its numbers" (seed: u32) {
  bytes = samples.good(seed)
  offsets = plain.decode(bytes).offsets
  stream = Stream(bytes)
  var rng = random.new(seed)
  for start in 0..=stream.count {
    end = start + rng.below(stream.count - start + 1)
    slice = try stream.slice(start, end)
    expect slice.bytes == bytes[offsets[start]..offsets[end]] and slice.count == end - start
  }
}

test "a slice by offsets counts the numbers that start in its range" (seed: u32) {
  bytes = samples.good(seed)
  offsets = plain.decode(bytes).offsets
  stream = Stream(bytes)
  var rng = random.new(seed)
  for _ in 0..50 {
    start = rng.below(bytes.size + 1)
    end = rng.between(start, bytes.size)
    for (from, to) in [(start, end), (0, end), (start, bytes.size)] {
      first = offsets.partition_point(offset => offset < from)
      past = offsets.partition_point(offset => offset < to)
      slice = try stream.slice_bytes(from, to)
      expect slice.count == past - first and slice.bytes == bytes[offsets[first]..offsets[past]]
    }
  }
}

test "slices that are cut at any bytes lose, repeat and split nothing" (seed: u32, step: u8) {
  bytes = samples.good(seed)
  stream = Stream(bytes)
  var values = List<u64>(), start = 0
  while start < bytes.size {
    end = min(start + 1 + step, bytes.size)
    slice = try stream.slice_bytes(start, end)
    decoded = plain.decode(slice.bytes)
    expect decoded.fault is none and decoded.values.size == slice.count
    values.extend(decoded.values)
    start = end
  }

  expect values == plain.decode(bytes).values
}
