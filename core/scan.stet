// A scan passes numbers without decoding them. Their bytes have already been checked, so it only
// has to look for their ends.

import ./blocks { block_size }
import ./format { count_of, ends_before, is_place }
import ./place { Place }
import ./walk { Walk }

// The offset of `position`, found from the nearer of two known places.
pub simd fn offset_between(bytes: [u8], low: Place, high: Place, position: Size) -> Size {
  require low.position <= position <= high.position

  proved require is_place(bytes, low.position, low.offset)
  proved require is_place(bytes, high.position, high.offset)

  claim is_place(bytes, position, result)

  ahead = position - low.position
  behind = high.position - position

  // If there are as many bytes as numbers, each number is one byte, and there's nothing to search.
  if high.offset - low.offset == high.position - low.position { return low.offset + ahead }
  if ahead <= behind {
    forward(bytes, low.offset, ahead)
  } else {
    backward(bytes, high.offset, behind)
  }
}

// The offset that's `numbers` numbers after `from`. It's kept apart from Walk for speed, since a
// seek's scan is often one block. That block starts at `from` here, while a Walk's starts at the
// multiple of 64 before it, and so more often needs a second.
pub inline fn forward(bytes: [u8], from: Size, numbers: Size) -> Size {
  proved require ends_before(bytes, from) + numbers <= count_of(bytes)

  claim if numbers == 0 {
    result == from
  } else {
    is_place(bytes, ends_before(bytes, from) + numbers, result)
  }

  if numbers == 0 { return from }
  var at = from, left = numbers
  while at < bytes.size {
    invariant left >= 1 and ends_before(bytes, at) + left == ends_before(bytes, from) + numbers

    ends = blocks.ends_at(bytes, at)
    found = ends.count_ones()
    if found >= left {
      proof blocks.selected_end(ends, bytes, at, left - 1)
      return at + blocks.select(ends, left - 1) + 1
    }

    left -= found
    at += block_size
  }

  never
}

// The offset that's `numbers` numbers before `from`.
pub inline fn backward(bytes: [u8], from: Size, numbers: Size) -> Size {
  proved require from <= bytes.size, numbers <= ends_before(bytes, from)

  claim is_place(bytes, ends_before(bytes, from) - numbers, result)

  // A number starts just after the end of the one before it, so that's one more end to find.
  var at = from, left = numbers + 1
  while at > 0 {
    invariant left >= 1 and ends_before(bytes, at) - left + 1 == ends_before(bytes, from) - numbers

    size = min(at, block_size)
    at -= size
    ends = blocks.ends_at(bytes, at) & (u64.max_value() >> (block_size - size))
    found = ends.count_ones()
    proof blocks.first_ends(ends, bytes, at, size)
    if found >= left { return at + blocks.select(ends, found - left) + 1 }
    left -= found
  }

  0
}

// How many numbers end in these bytes.
pub simd fn count_ends(bytes: [u8]) -> Size {
  claim result == count_of(bytes)

  var found: Size = 0
  for at in 0..bytes.size by block_size {
    found += blocks.ends_at(bytes, at).count_ones()
    proof format.ends_stop(bytes, at + block_size)
  }

  found
}

// Fills `marks` with the offsets of positions `stride`, `2 * stride` and so on.
pub simd fn mark_every<Mark: Plain>(
  bytes: [u8],
  stride: Int,
  edit marks: [Mark],
  to_mark: fn(Size) -> Mark,
) {
  require stride >= 1
  proved require marks.size * stride <= count_of(bytes)

  claim every k in 0..marks.size {
    identical(marks[k], to_mark(format.offset_of(bytes, (k + 1) * stride)))
  }

  var walk = Walk(bytes, start: 0, numbers: 0)
  for done, edit mark in marks {
    invariant walk.is_toward(bytes, done * stride) and walk.left >= 0
    invariant every k in 0..done {
      identical(marks[k], to_mark(format.offset_of(bytes, (k + 1) * stride)))
    }

    walk.move_goal(stride)
    mark = to_mark(walk.reach_goal(bytes))
  }
}
