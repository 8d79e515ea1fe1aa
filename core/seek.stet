// Moves through bytes that have already been checked, so it only has to look for numbers' ends.

import ./blocks { block_size }
import ./scan { Place }

// The offset of `position`, found from the nearer of two known places.
pub simd fn offset_between(bytes: [u8], low: Place, high: Place, position: Size) -> Size {
  require low.position <= position <= high.position

  ahead = position - low.position
  behind = high.position - position

  // If there are as many bytes as numbers, each number is one byte, and there's nothing to search.
  if high.offset - low.offset == high.position - low.position { return low.offset + ahead }
  if ahead <= behind {
    forward(bytes, low.offset, ahead)
  } else {
    backward(bytes, high.offset, behind)
  }
}

// The offset that's `numbers` numbers after `from`. The stream must have that many.
pub inline fn forward(bytes: [u8], from: Size, numbers: Size) -> Size {
  if numbers == 0 { return from }
  var at = from, left = numbers
  while at < bytes.size {
    ends = blocks.ends_at(bytes, at)
    found = ends.count_ones()
    if found >= left { return at + blocks.select(ends, left - 1) + 1 }
    left -= found
    at += block_size
  }

  panic("a checked stream has fewer numbers than its count")
}

// The same, for part of a pass over the whole stream.
pub inline fn far_forward(bytes: [u8], from: Size, numbers: Size) -> Size {
  require numbers > 0

  var at: Size = from - from % block_size, ends = blocks.ends_at(bytes, at)
  var rank = numbers - 1 + (ends & blocks.low_bits(from - at)).count_ones()
  while rank >= ends.count_ones() {
    rank -= ends.count_ones()
    at += block_size
    bytes.prefetch(at + blocks.prefetch_distance)
    ends = blocks.ends_at(bytes[at..], 0)
  }

  at + blocks.select(ends, rank) + 1
}

// The offset that's `numbers` numbers before `from`. The stream must have that many.
inline fn backward(bytes: [u8], from: Size, numbers: Size) -> Size {
  // A number starts just after the end of the one before it, so that's one more end to find.
  var at = from, left = numbers + 1
  while at > 0 {
    size = min(at, block_size)
    at -= size
    ends = blocks.ends_at(bytes, at) & (u64.max_value() >> (block_size - size))
    found = ends.count_ones()
    if found >= left { return at + blocks.select(ends, found - left) + 1 }
    left -= found
  }

  if left > 1 { panic("a checked stream has fewer numbers than its count") }
  0
}

// How many numbers end in these bytes.
pub simd fn count_ends(bytes: [u8]) -> Size {
  var found: Size = 0
  for at in 0..bytes.size by block_size { found += blocks.ends_at(bytes, at).count_ones() }
  found
}

// Fills `marks` with the offsets of positions `stride`, `2 * stride` and so on. The stream must
// have that many numbers.
pub simd fn mark_every<Mark: Plain>(
  bytes: [u8],
  stride: Int,
  edit marks: [Mark],
  to_mark: fn(Size) -> Mark,
) {
  require stride >= 1

  var at: Size = 0, ends = blocks.ends_at(bytes, 0), rank = -1
  for edit mark in marks {
    // This is the rank of the end before the mark, counted from the start of the block.
    rank += stride
    while rank >= ends.count_ones() {
      rank -= ends.count_ones()
      at += block_size
      ends = blocks.ends_at(bytes, at)
    }

    mark = to_mark(at + blocks.select(ends, rank) + 1)
  }
}
