// Plain decoding, a byte at a time from the start. Every claim says what's right in these words, so
// they must use none of the package's code. Nothing here is built.

part proofs/format

import leb128
import ./fault { Fault, FaultKind, Padding }

// Whether there's a byte at `at`, and it's the last of a number.
pub spec fn is_end(bytes: [u8], at: Int) -> Bool { 0 <= at < bytes.size and bytes[at] < 128 }

// Whether a cut at this offset splits no number.
pub spec fn is_boundary(bytes: [u8], offset: Int) -> Bool {
  offset == 0 or is_end(bytes, offset - 1)
}

// How many numbers end before this offset.
pub spec fn ends_before(bytes: [u8], offset: Int) -> Int {
  claim 0 <= result <= max(offset, 0)

  if offset <= 0 {
    0
  } else {
    ends_before(bytes, offset - 1) + Int(is_end(bytes, offset - 1))
  }
}

pub spec fn count_of(bytes: [u8]) -> Int { ends_before(bytes, bytes.size) }

// The position of the first number that starts at this offset or later.
pub spec fn starts_before(bytes: [u8], offset: Int) -> Int {
  if offset <= 0 { 0 } else { ends_before(bytes, offset - 1) + 1 }
}

// Whether `offset` is just past the first `position` numbers.
pub spec fn is_place(bytes: [u8], position: Int, offset: Int) -> Bool {
  is_boundary(bytes, offset) and ends_before(bytes, offset) == position
}

// The offset just past the number that starts at `at`, or past all the bytes if it's unfinished.
pub spec fn end_of(bytes: [u8], at: Int) -> Int {
  decreases bytes.size - at

  claim if 0 <= at < bytes.size { at < result <= bytes.size } else { result == at }

  if not 0 <= at < bytes.size { return at }
  if bytes[at] < 128 { at + 1 } else { end_of(bytes, at + 1) }
}

// The offset just past the first `position` numbers, found by stepping over each of them.
pub spec fn offset_of(bytes: [u8], position: Int) -> Int {
  claim 0 <= result <= bytes.size

  if position <= 0 { 0 } else { end_of(bytes, offset_of(bytes, position - 1)) }
}

// Whether none of the first `count` numbers takes more than `size` bytes.
pub spec fn are_short(bytes: [u8], count: Int, size: Int) -> Bool {
  every position in 0..count { length_of(bytes, position) <= size }
}

// How many bytes the number at this position takes, with any padding.
pub spec fn length_of(bytes: [u8], position: Int) -> Int {
  offset_of(bytes, position + 1) - offset_of(bytes, position)
}

// The exact value of the number that starts at `at`, however large it is.
pub spec fn value_of(bytes: [u8], at: Int) -> Int {
  decreases bytes.size - at

  claim result >= 0

  if not 0 <= at < bytes.size { return 0 }
  if bytes[at] < 128 { bytes[at] } else { bytes[at] - 128 + 128 * value_of(bytes, at + 1) }
}

// The values of all the numbers.
pub spec fn numbers_of(bytes: [u8]) -> [Int] {
  opaque

  numbers_from(bytes, 0)
}

spec fn numbers_from(bytes: [u8], at: Int) -> [Int] {
  decreases bytes.size - at

  if not 0 <= at < bytes.size { return [] }
  [value_of(bytes, at)] + numbers_from(bytes, end_of(bytes, at))
}

// The exact sum of the first `position` numbers, however large it is.
pub spec fn sum_before(bytes: [u8], position: Int) -> Int {
  claim result >= 0

  if position <= 0 { return 0 }
  sum_before(bytes, position - 1) + value_of(bytes, offset_of(bytes, position - 1))
}

// What's wrong with the number that starts at `at`, if anything is. Nine bytes hold 63 bits, so a
// tenth may only be 0 or 1.
pub spec fn fault_of(bytes: [u8], at: Int, padding: Padding) -> FaultKind? {
  if not 0 <= at < bytes.size { return none }
  end = end_of(bytes, at)
  if end - at >= 10 and bytes[at + 9] > 1 { return :overflow }
  if bytes[end - 1] >= 128 { return :unfinished }
  if padding is :refuse and end - at > 1 and bytes[end - 1] == 0 { :padded } else { none }
}

// Whether a number that can be read starts at `at`.
pub spec fn is_number(bytes: [u8], at: Int) -> Bool {
  0 <= at < bytes.size and fault_of(bytes, at, :accept) is none
}

// Whether the bytes before `end` are whole numbers, with nothing wrong with any of them.
pub spec fn is_good_before(bytes: [u8], end: Int, padding: Padding) -> Bool {
  opaque

  claim if result { is_boundary(bytes, end) }

  is_boundary(bytes, end) and every at in 0..end {
    if is_boundary(bytes, at) { fault_of(bytes, at, padding) is none }
  }
}

pub spec fn is_good(bytes: [u8]) -> Bool { is_good_before(bytes, bytes.size, :accept) }

// Whether a fault gives the first bad number's first byte, its position, and what's wrong with it.
pub spec fn is_first_fault(bytes: [u8], fault: Fault, padding: Padding) -> Bool {
  is_good_before(bytes, fault.offset, padding)
    and ends_before(bytes, fault.offset) == fault.position
    and fault_of(bytes, fault.offset, padding) == fault.kind
}

// Whether a byte is a zero that ends a number of several bytes.
pub spec fn is_padding(bytes: [u8], at: Int) -> Bool {
  0 <= at < bytes.size and bytes[at] == 0 and not is_boundary(bytes, at)
}

// The positions of the padded numbers that end before this offset.
pub spec fn padded_before(bytes: [u8], offset: Int) -> [Int] {
  if offset <= 0 { return [] }
  earlier = padded_before(bytes, offset - 1)
  if is_padding(bytes, offset - 1) { earlier + [ends_before(bytes, offset - 1)] } else { earlier }
}

// A slip in the words above would be in every claim, so these three check them in other terms.

// A finished number of up to ten bytes is refused just when its value doesn't fit a u64.
pub proof fn overflow_means_too_large(bytes: [u8], at: Int) {
  require 0 <= at < bytes.size, is_boundary(bytes, end_of(bytes, at))

  claim (fault_of(bytes, at, :accept) is none)
    == (end_of(bytes, at) - at <= 10 and value_of(bytes, at) < 1 << 64)
}

// std's `leb128.read` accepts the same numbers, and gives them the same sizes and values.
pub proof fn agrees_with_std(bytes: [u8]) {
  require bytes.size > 0

  claim leb128.end(bytes, 0)
      == if fault_of(bytes, 0, :accept) is none { end_of(bytes, 0) } else { 0 } by {
    unfold leb128.end(bytes, 0) 11
  }

  claim if fault_of(bytes, 0, :accept) is none { leb128.first(bytes) == value_of(bytes, 0) } by {
    std_adds_digits(bytes, end_of(bytes, 0))
  }
}

// `sum_before` adds up just the numbers that plain decoding gives.
pub proof fn sum_is_of_numbers(bytes: [u8], position: Int) {
  require is_good(bytes), 0 <= position <= count_of(bytes)
  decreases position

  claim sum_before(bytes, position) == numbers_of(bytes)[..position].sum()

  if position > 0 {
    sum_is_of_numbers(bytes, position - 1)
    next_sum(bytes, position - 1)
  }
}
