// Counts numbers, and finds the bad and the padded ones.

part proofs/scan

import masks
import ./blocks { block_size, is_overflow }
import ./format { ends_before, fault_of, is_boundary, is_good_before, is_padding, padded_before }

// Whether a number may take more bytes than it needs, as when 0 is written 0x80 0x00.
pub type Padding = accept | refuse

// - `overflow`: the number needs more than 64 bits, or takes more than ten bytes.
// - `unfinished`: the stream ends inside the number.
// - `padded`: the number has a shorter form, and the caller asked to refuse those.
// - `total_overflow`: the number is good, but as a gap it takes the total past 64 bits.
// - `page_overflow`: the number is good, but has more bytes than the caller allows a page.
pub type FaultKind = overflow | unfinished | padded | total_overflow | page_overflow

// The first bad number of a stream. `offset` is that of its first byte, and `position` is how many
// good numbers come before it.
pub data Fault { kind: FaultKind, offset: Size, position: Size }

Fault is Shown {
  fn text(self) -> LogLine {
    match @kind {
      :overflow => "number {@position}, at byte {@offset}, is too long for 64 bits"
      :unfinished => "number {@position}, at byte {@offset}, is unfinished"
      :padded => "number {@position}, at byte {@offset}, is padded"
      :total_overflow => "gap {@position}, at byte {@offset}, takes the total past 64 bits"
      :page_overflow => "number {@position}, at byte {@offset}, is too long for a page"
    }
  }
}

// A place between two numbers, with `position` numbers and `offset` bytes before it.
pub data Place { position: Size, offset: Size }

// Passes `limit` numbers, or all of them if there are fewer, and returns where it stopped. It fails
// if one of those is bad, and it doesn't matter what follows them.
pub simd fn pass(bytes: [u8], limit: Int, padding: Padding) -> Place fails Fault {
  require limit >= 1

  claim if succeeds {
    is_good_before(bytes, result.offset, padding)
      and format.is_place(bytes, result.position, result.offset)
  }

  claim if succeeds {
    result.position == limit or (result.position < limit and result.offset == bytes.size)
  }

  claim if fails fault {
    format.is_first_fault(bytes, fault, padding) and fault.position < limit
  }

  var position: Size = 0, previous_ends = blocks.ends_before_stream
  for at in 0..bytes.size by block_size {
    invariant position == ends_before(bytes, at) and position < limit

    // No earlier byte is bad, and `previous_ends` says how long the number at `at` already is.
    invariant is_clean_before(bytes, at, padding)
      and blocks.marks_last_ends(previous_ends, bytes, at)

    bytes.prefetch(at + blocks.prefetch_distance)
    ends = blocks.ends_at(bytes, at)
    overflows = blocks.overflows_at(bytes, at, previous_ends, ends)
    bad = match padding {
      :accept => overflows
      :refuse => overflows | blocks.padding_at(bytes, at, previous_ends, ends)
    }

    found = blocks.before_first(ends, bad).count_ones()
    proof block_is_checked(bytes, at, ends, bad, padding)
    if found >= limit - position {
      spec last = blocks.select(ends, limit - position - 1)
      proof blocks.ones_are_ends(ends, bytes, at, last)
      proof blocks.ones_grow(ends, bad.trailing_zeros(), last)
      proof clean_bytes_are_good(bytes, at + last + 1, padding)
      return Place { position: limit, offset: at + blocks.select(ends, limit - position - 1) + 1 }
    }

    position += found
    if bad != 0 {
      first_bad = bad.trailing_zeros()
      kind: FaultKind = if first_bad == overflows.trailing_zeros() { :overflow } else { :padded }
      offset = blocks.start_of_number(bytes, at + first_bad)
      prove (kind is :overflow) == is_overflow(bytes, at + first_bad) by {
        prove (first_bad == overflows.trailing_zeros()) == has_bit(overflows, first_bad)
      }

      proof first_bad_byte(bytes, offset, at + first_bad, padding)
      fail Fault { kind, offset, position }
    }

    previous_ends = ends
  }

  last_start = blocks.start_of_number(bytes, bytes.size)
  proof last_number(bytes, last_start, padding)
  if last_start < bytes.size {
    fail Fault { kind: :unfinished, offset: last_start, position }
  }

  Place { position, offset: bytes.size }
}

// The positions of the padded numbers, in bytes that `pass` has accepted.
pub simd fn padded_positions(bytes: [u8]) -> List<Size> {
  claim result == padded_before(bytes, bytes.size)

  var positions = List<Size>(), passed: Size = 0, previous_ends = blocks.ends_before_stream
  for at in 0..bytes.size by block_size {
    invariant passed == ends_before(bytes, at) and positions == padded_before(bytes, at)
    invariant blocks.marks_last_ends(previous_ends, bytes, at)

    ends = blocks.ends_at(bytes, at)
    var padded = blocks.padding_at(bytes, at, previous_ends, ends)
    spec var from = 0
    while padded != 0 {
      invariant 0 <= from <= 64 and at + from <= bytes.size
      invariant positions == padded_before(bytes, at + from)
      invariant every k in 0..64 {
        has_bit(padded, k) == (k >= from and is_padding(bytes, at + k))
      }

      spec next = masks.first_set_bit(padded)
      proof no_padding_between(bytes, at, padded, from, next)
      proof blocks.ones_are_ends(ends, bytes, at, next)
      spec from = next + 1
      positions.push(passed + blocks.before_first(ends, padded).count_ones())
      padded = masks.clear_first_set_bit(padded)
    }

    proof no_padding_between(bytes, at, 0, from, min(64, bytes.size - at))
    passed += ends.count_ones()
    previous_ends = ends
  }

  positions
}
