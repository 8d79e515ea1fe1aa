// The masks find bad bytes, and plain decoding finds bad numbers. These show that they agree.

part of check

spec fn is_bad_byte(bytes: [u8], at: Int, padding: Padding) -> Bool {
  is_overflow(bytes, at) or (padding is :refuse and is_padding(bytes, at))
}

spec fn is_clean_before(bytes: [u8], end: Int, padding: Padding) -> Bool {
  every at in 0..end { not is_bad_byte(bytes, at, padding) }
}

proof fn block_is_checked(bytes: [u8], at: Size, ends: u64, bad: u64, padding: Padding) {
  require blocks.marks_ends(ends, bytes, at), is_clean_before(bytes, at, padding)
  require every k in 0..64 { has_bit(bad, k) == is_bad_byte(bytes, at + k, padding) }

  stop = bad.trailing_zeros()
  claim is_clean_before(bytes, at + stop, padding)
  claim if bad == 0 { stop == 64 } else { is_bad_byte(bytes, at + stop, padding) }
  claim blocks.ones_below(ends, stop) == ends_before(bytes, at + stop) - ends_before(bytes, at)
  claim blocks.ones_below(ends, stop) <= ends.count_ones()

  blocks.ones_are_ends(ends, bytes, at, stop)
  blocks.ones_grow(ends, stop, 64)
  blocks.all_ones(ends)
}

proof fn clean_bytes_are_good(bytes: [u8], end: Int, padding: Padding) {
  require is_clean_before(bytes, end, padding), is_boundary(bytes, end)

  claim is_good_before(bytes, end, padding)
}

proof fn first_bad_byte(bytes: [u8], start: Int, at: Int, padding: Padding) {
  require is_clean_before(bytes, at, padding), is_bad_byte(bytes, at, padding)
  require start <= at, is_boundary(bytes, start), every inner in start..at { bytes[inner] >= 128 }

  claim is_good_before(bytes, start, padding)
  claim fault_of(bytes, start, padding)
    == if is_overflow(bytes, at) { FaultKind.overflow } else { :padded }
}

proof fn last_number(bytes: [u8], start: Int, padding: Padding) {
  require is_clean_before(bytes, bytes.size, padding), is_boundary(bytes, start)
  require every inner in start..bytes.size { bytes[inner] >= 128 }

  claim is_good_before(bytes, start, padding)
  claim if start < bytes.size { fault_of(bytes, start, padding) == FaultKind.unfinished }
}

proof fn no_padding_between(bytes: [u8], at: Int, padded: u64, from: Int, to: Int) {
  require 0 <= at, 0 <= from <= to <= 64
  require every k in from..to { has_bit(padded, k) == is_padding(bytes, at + k) }
  require every k in from..to { not has_bit(padded, k) }

  claim padded_before(bytes, at + to) == padded_before(bytes, at + from)

  if from < to { no_padding_between(bytes, at, padded, from, to - 1) }
}
