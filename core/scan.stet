// A scan passes numbers without decoding them. Their bytes have already been checked, so it only
// has to look for their ends.

import ./blocks { block_size, is_block }
import ./format { count_of, ends_before, is_place }
import ./place { Place }

// The offset of `position`, found from the nearer of two known places.
pub simd fn offset_between(bytes: [u8], low: Place, high: Place, position: Size) -> Size {
  require low.position <= position <= high.position

  proved require is_place(bytes, low.position, low.offset)
  proved require is_place(bytes, high.position, high.offset)

  claim is_place(bytes, position, result)

  ahead = position - low.position
  behind = high.position - position

  // If there are as many bytes as numbers, each number is one byte, and there's nothing to search.
  if high.offset - low.offset == high.position - low.position { return low.offset + ahead }
  if ahead <= behind {
    forward(bytes, low.offset, ahead)
  } else {
    backward(bytes, high.offset, behind)
  }
}

// The offset that's `numbers` numbers after `from`.
pub inline fn forward(bytes: [u8], from: Size, numbers: Size) -> Size {
  proved require ends_before(bytes, from) + numbers <= count_of(bytes)

  claim if numbers == 0 {
    result == from
  } else {
    is_place(bytes, ends_before(bytes, from) + numbers, result)
  }

  if numbers == 0 { return from }
  var at = from, left = numbers
  while at < bytes.size {
    invariant left >= 1 and ends_before(bytes, at) + left == ends_before(bytes, from) + numbers

    ends = blocks.ends_at(bytes, at)
    found = ends.count_ones()
    if found >= left {
      proof blocks.selected_end(ends, bytes, at, left - 1)
      return at + blocks.select(ends, left - 1) + 1
    }

    left -= found
    at += block_size
  }

  never
}

// The same, for part of a pass over the whole stream.
pub inline fn far_forward(bytes: [u8], from: Size, numbers: Size) -> Size {
  require numbers > 0
  proved require from <= bytes.size, ends_before(bytes, from) + numbers <= count_of(bytes)

  claim is_place(bytes, ends_before(bytes, from) + numbers, result)

  var at: Size = from - from % block_size, ends = blocks.ends_at(bytes, at)
  var rank = numbers - 1 + (ends & blocks.low_bits(from - at)).count_ones()
  proof blocks.low_ends(ends, bytes, at, from - at)
  while rank >= ends.count_ones() {
    invariant is_block(ends, bytes, at)
    invariant rank >= 0 and ends_before(bytes, at) + rank + 1 == ends_before(bytes, from) + numbers

    rank -= ends.count_ones()
    at += block_size
    bytes.prefetch(at + blocks.prefetch_distance)
    ends = blocks.ends_at(bytes[at..], 0)
    proof blocks.block_of_part(bytes, at, bytes.size, 0, ends)
  }

  proof blocks.selected_end(ends, bytes, at, rank)
  at + blocks.select(ends, rank) + 1
}

// The offset that's `numbers` numbers before `from`.
pub inline fn backward(bytes: [u8], from: Size, numbers: Size) -> Size {
  proved require from <= bytes.size, numbers <= ends_before(bytes, from)

  claim is_place(bytes, ends_before(bytes, from) - numbers, result)

  // A number starts just after the end of the one before it, so that's one more end to find.
  var at = from, left = numbers + 1
  while at > 0 {
    invariant left >= 1 and ends_before(bytes, at) - left + 1 == ends_before(bytes, from) - numbers

    size = min(at, block_size)
    at -= size
    ends = blocks.ends_at(bytes, at) & (u64.max_value() >> (block_size - size))
    found = ends.count_ones()
    proof blocks.first_ends(ends, bytes, at, size)
    if found >= left { return at + blocks.select(ends, found - left) + 1 }
    left -= found
  }

  0
}

// How many numbers end in these bytes.
pub simd fn count_ends(bytes: [u8]) -> Size {
  claim result == count_of(bytes)

  var found: Size = 0
  for at in 0..bytes.size by block_size {
    found += blocks.ends_at(bytes, at).count_ones()
    proof format.ends_stop(bytes, at + block_size)
  }

  found
}

// Fills `marks` with the offsets of positions `stride`, `2 * stride` and so on.
pub simd fn mark_every<Mark: Plain>(
  bytes: [u8],
  stride: Int,
  edit marks: [Mark],
  to_mark: fn(Size) -> Mark,
) {
  require stride >= 1
  proved require marks.size * stride <= count_of(bytes)

  claim every k in 0..marks.size {
    identical(marks[k], to_mark(format.offset_of(bytes, (k + 1) * stride)))
  }

  var at: Size = 0, ends = blocks.ends_at(bytes, 0), rank = -1
  for done, edit mark in marks {
    invariant rank >= -1 and ends_before(bytes, at) + rank + 1 == done * stride

    // This is the rank of the end before the mark, counted from the start of the block.
    rank += stride
    while rank >= ends.count_ones() {
      invariant is_block(ends, bytes, at)
      invariant rank >= 0 and ends_before(bytes, at) + rank + 1 == (done + 1) * stride
      decreases bytes.size - at

      rank -= ends.count_ones()
      at += block_size
      if at > bytes.size { never }  // So a caller's build sees that it ends, without the claims.
      ends = blocks.ends_at(bytes, at)
    }

    proof blocks.selected_end(ends, bytes, at, rank)
    mark = to_mark(at + blocks.select(ends, rank) + 1)
  }
}
