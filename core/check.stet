// Checks bytes that may hold anything. It counts their numbers, and finds the bad and padded ones.

part proofs/check

import masks
import ./blocks { block_size, is_overflow }
import ./fault { Fault, FaultKind, Padding }
import ./format { ends_before, fault_of, is_boundary, is_good_before, is_padding, padded_before }
import ./place { Place }

// Passes `limit` numbers, or all of them if there are fewer, and returns where it stopped. It fails
// if one of those is bad, and it doesn't matter what follows them.
pub simd fn pass(bytes: [u8], limit: Int, padding: Padding) -> Place fails Fault {
  require limit >= 1

  claim if succeeds {
    is_good_before(bytes, result.offset, padding)
      and format.is_place(bytes, result.position, result.offset)
  }

  claim if succeeds {
    result.position == limit or (result.position < limit and result.offset == bytes.size)
  }

  claim if fails fault {
    format.is_first_fault(bytes, fault, padding) and fault.position < limit
  }

  var position: Size = 0, previous_ends = blocks.ends_before_stream
  for at in 0..bytes.size by block_size {
    invariant position == ends_before(bytes, at) and position < limit

    // No earlier byte is bad, and `previous_ends` says how long the number at `at` already is.
    invariant is_clean_before(bytes, at, padding)
      and blocks.marks_last_ends(previous_ends, bytes, at)

    bytes.prefetch(at + blocks.prefetch_distance)
    ends = blocks.ends_at(bytes, at)
    overflows = blocks.overflows_at(bytes, at, previous_ends, ends)
    bad = match padding {
      :accept => overflows
      :refuse => overflows | blocks.padding_at(bytes, at, previous_ends, ends)
    }

    found = blocks.before_first(ends, bad).count_ones()
    proof block_is_checked(bytes, at, ends, bad, padding)
    if found >= limit - position {
      spec last = blocks.select(ends, limit - position - 1)
      proof blocks.ones_are_ends(ends, bytes, at, last)
      proof blocks.ones_grow(ends, bad.trailing_zeros(), last)
      proof clean_bytes_are_good(bytes, at + last + 1, padding)
      return Place { position: limit, offset: at + blocks.select(ends, limit - position - 1) + 1 }
    }

    position += found
    if bad != 0 {
      first_bad = bad.trailing_zeros()
      kind: FaultKind = if first_bad == overflows.trailing_zeros() { :overflow } else { :padded }
      offset = blocks.start_of_number(bytes, at + first_bad)
      prove (kind is :overflow) == is_overflow(bytes, at + first_bad) by {
        prove (first_bad == overflows.trailing_zeros()) == has_bit(overflows, first_bad)
      }

      proof first_bad_byte(bytes, offset, at + first_bad, padding)
      fail Fault { kind, offset, position }
    }

    previous_ends = ends
  }

  last_start = blocks.start_of_number(bytes, bytes.size)
  proof last_number(bytes, last_start, padding)
  if last_start < bytes.size {
    fail Fault { kind: :unfinished, offset: last_start, position }
  }

  Place { position, offset: bytes.size }
}

// The positions of the padded numbers, in bytes that `pass` has accepted.
pub simd fn padded_positions(bytes: [u8]) -> List<Size> {
  claim result == padded_before(bytes, bytes.size)

  var positions = List<Size>(), passed: Size = 0, previous_ends = blocks.ends_before_stream
  for at in 0..bytes.size by block_size {
    invariant passed == ends_before(bytes, at) and positions == padded_before(bytes, at)
    invariant blocks.marks_last_ends(previous_ends, bytes, at)

    ends = blocks.ends_at(bytes, at)
    var padded = blocks.padding_at(bytes, at, previous_ends, ends)
    spec var from = 0
    while padded != 0 {
      invariant 0 <= from <= 64 and at + from <= bytes.size
      invariant positions == padded_before(bytes, at + from)
      invariant every k in 0..64 {
        has_bit(padded, k) == (k >= from and is_padding(bytes, at + k))
      }

      spec next = masks.first_set_bit(padded)
      proof no_padding_between(bytes, at, padded, from, next)
      proof blocks.ones_are_ends(ends, bytes, at, next)
      spec from = next + 1
      positions.push(passed + blocks.before_first(ends, padded).count_ones())
      padded = masks.clear_first_set_bit(padded)
    }

    proof no_padding_between(bytes, at, 0, from, min(64, bytes.size - at))
    passed += ends.count_ones()
    previous_ends = ends
  }

  positions
}
