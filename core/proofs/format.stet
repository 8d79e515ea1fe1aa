part of format

// Each byte ends one number at most.
pub proof fn ends_grow(bytes: [u8], low: Int, high: Int) {
  decreases high - low

  claim if low <= high {
    0 <= ends_before(bytes, high) - ends_before(bytes, low) <= high - low
  }

  claim if 0 <= low < high and is_boundary(bytes, high) {
    ends_before(bytes, low) < ends_before(bytes, high)
  }

  if low < high { ends_grow(bytes, low, high - 1) }
}

pub proof fn ends_stop(bytes: [u8], offset: Int) {
  decreases offset

  claim ends_before(bytes, offset) <= count_of(bytes)
  claim if offset >= bytes.size { ends_before(bytes, offset) == count_of(bytes) }

  if offset > bytes.size { ends_stop(bytes, offset - 1) }
}

// Boundaries are in the same order as their positions, so a position has only one.
pub proof fn places_are_ordered(bytes: [u8], one: Int, other: Int) {
  require is_boundary(bytes, one), is_boundary(bytes, other)

  claim (one < other) == (ends_before(bytes, one) < ends_before(bytes, other))
  claim (one == other) == (ends_before(bytes, one) == ends_before(bytes, other))
}

pub proof fn number_has_one_end(bytes: [u8], at: Int) {
  require 0 <= at < bytes.size
  decreases bytes.size - at

  end = end_of(bytes, at)
  claim every inner in at..end - 1 { bytes[inner] >= 128 }
  claim end == bytes.size or is_end(bytes, end - 1)
  claim ends_before(bytes, end - 1) == ends_before(bytes, at)

  if bytes[at] >= 128 and at + 1 < bytes.size { number_has_one_end(bytes, at + 1) }
}

// A number that starts before a boundary is finished by then.
pub proof fn next_place(bytes: [u8], at: Int, boundary: Int) {
  require 0 <= at < boundary, is_boundary(bytes, boundary)

  claim end_of(bytes, at) <= boundary
  claim is_place(bytes, ends_before(bytes, at) + 1, end_of(bytes, at))
}

proof fn numbers_from_size(bytes: [u8], from: Int) {
  require 0 <= from <= bytes.size, is_boundary(bytes, bytes.size)
  decreases bytes.size - from

  claim numbers_from(bytes, from).size == count_of(bytes) - ends_before(bytes, from)

  if from < bytes.size {
    next_place(bytes, from, bytes.size)
    numbers_from_size(bytes, end_of(bytes, from))
  }
}

pub proof fn count_is_exact(bytes: [u8]) {
  about numbers_of(bytes)

  claim if is_boundary(bytes, bytes.size) { numbers_of(bytes).size == count_of(bytes) }

  if is_boundary(bytes, bytes.size) { numbers_from_size(bytes, 0) }
}

proof fn numbers_from_item(bytes: [u8], from: Int, at: Int) {
  require 0 <= from <= at < bytes.size, is_boundary(bytes, at)
  decreases at - from

  claim numbers_from(bytes, from).get(ends_before(bytes, at) - ends_before(bytes, from))
    == value_of(bytes, at)

  if from < at {
    next_place(bytes, from, at)
    numbers_from_item(bytes, end_of(bytes, from), at)
  }
}

// Counting ends finds the same number as decoding all those before it. Every seek rests on this.
pub proof fn number_at_place(bytes: [u8], at: Int) {
  require at < bytes.size, is_boundary(bytes, at)

  claim ends_before(bytes, at) < numbers_of(bytes).size
  claim numbers_of(bytes)[ends_before(bytes, at)] == value_of(bytes, at)

  numbers_from_item(bytes, 0, at)
}

proof fn std_adds_digits(bytes: [u8], size: Int) {
  require 0 <= size <= min(bytes.size, 10), size < 10 or bytes[9] <= 1
  require every at in 0..size - 1 { bytes[at] >= 128 }

  rest = if is_end(bytes, size - 1) { 0 } else { value_of(bytes, size) }
  claim leb128.value(bytes, size) < 1 << (7 * size)
      and value_of(bytes, 0) == Int(leb128.value(bytes, size)) + (rest << (7 * size)) by {
    cases size
  }

  if size > 0 { std_adds_digits(bytes, size - 1) }
}

// Every byte of a number leads to the same end.
pub proof fn same_end(bytes: [u8], start: Int, at: Int) {
  require 0 <= start <= at <= bytes.size, every inner in start..at { bytes[inner] >= 128 }
  decreases at - start

  claim end_of(bytes, start) == end_of(bytes, at)

  if start < at { same_end(bytes, start + 1, at) }
}

pub proof fn offset_is_place(bytes: [u8], position: Int) {
  require 0 <= position <= count_of(bytes)

  claim is_place(bytes, position, offset_of(bytes, position))

  if position > 0 {
    offset_is_place(bytes, position - 1)
    number_has_one_end(bytes, offset_of(bytes, position - 1))
  }
}

pub proof fn place_is_offset(bytes: [u8], offset: Int) {
  require is_boundary(bytes, offset)

  claim offset_of(bytes, ends_before(bytes, offset)) == offset
  claim ends_before(bytes, offset) <= count_of(bytes)

  offset_is_place(bytes, ends_before(bytes, offset))
}

// Where there are as many ends as bytes, every offset is a boundary.
pub proof fn all_are_ends(bytes: [u8], low: Int, high: Int, offset: Int) {
  require low <= offset <= high, is_boundary(bytes, low)
  require ends_before(bytes, high) - ends_before(bytes, low) == high - low

  claim is_place(bytes, ends_before(bytes, low) + offset - low, offset)
}

// A number's own bytes are those that have as many ends before them as its position says.
pub proof fn bytes_of_number(bytes: [u8], position: Int, at: Int) {
  require 0 <= position < count_of(bytes), 0 <= at

  start = offset_of(bytes, position)
  claim (at < start) == (ends_before(bytes, at) < position)
  claim (at < end_of(bytes, start)) == (ends_before(bytes, at) <= position)
}

pub proof fn ends_of_part(bytes: [u8], from: Int, to: Int, offset: Int) {
  require 0 <= from <= to <= bytes.size, 0 <= offset <= to - from

  claim ends_before(bytes[from..to], offset)
    == ends_before(bytes, from + offset) - ends_before(bytes, from)

  if offset > 0 { ends_of_part(bytes, from, to, offset - 1) }
}

// All that a reader needs to know about one position of good bytes.
pub proof fn number_at_position(bytes: [u8], position: Int) {
  require is_good(bytes), 0 <= position < count_of(bytes)

  start = offset_of(bytes, position)
  claim is_place(bytes, position, start) and is_number(bytes, start)
  claim position < numbers_of(bytes).size and numbers_of(bytes)[position] == value_of(bytes, start)

  offset_is_place(bytes, position)
  number_at_place(bytes, start)
}

// What lets `get`, a cursor and a loop hand out raw bytes.
pub proof fn single_bytes(bytes: [u8], position: Int) {
  require count_of(bytes) == bytes.size, 0 <= position <= bytes.size

  claim is_place(bytes, position, position)
  claim offset_of(bytes, position) == position
  claim if position < bytes.size { numbers_of(bytes).get(position) == Int(bytes[position]) }

  if position < bytes.size { number_at_place(bytes, position) }
}

// A number means the same wherever its bytes are copied to.
pub proof fn same_number(bytes: [u8], at: Int, other: [u8], other_at: Int) {
  require 0 <= at < bytes.size, is_boundary(bytes, end_of(bytes, at))
  require 0 <= other_at, other_at + end_of(bytes, at) - at <= other.size
  require every k in at..end_of(bytes, at) { other[other_at + k - at] == bytes[k] }
  decreases bytes.size - at

  claim end_of(other, other_at) - other_at == end_of(bytes, at) - at
  claim value_of(other, other_at) == value_of(bytes, at)

  if bytes[at] >= 128 { same_number(bytes, at + 1, other, other_at + 1) }
}

proof fn number_of_part(bytes: [u8], from: Int, to: Int, at: Int) {
  require is_good(bytes), is_boundary(bytes, from), is_boundary(bytes, to), 0 <= at < to - from
  require is_boundary(bytes[from..to], at)

  claim is_number(bytes[from..to], at)
  claim value_of(bytes[from..to], at) == value_of(bytes, from + at)

  same_number(bytes, from + at, bytes[from..to], at)
}

// Good bytes that are cut at two boundaries are still good, and have the numbers between those.
pub proof fn part_is_good(bytes: [u8], from: Int, to: Int) {
  require is_good(bytes), is_boundary(bytes, from), is_boundary(bytes, to), from <= to

  (first, last) = (ends_before(bytes, from), ends_before(bytes, to))
  piece = bytes[from..to]
  claim is_good(piece) and count_of(piece) == last - first
  claim last <= numbers_of(bytes).size and numbers_of(piece) == numbers_of(bytes)[first..last]

  claim offset_of(bytes, first) == from and offset_of(bytes, last) == to by {
    place_is_offset(bytes, from)
    place_is_offset(bytes, to)
  }

  ends_of_part(bytes, from, to, to - from)
  prove every at in 0..piece.size {
    if is_boundary(piece, at) { fault_of(piece, at, :accept) is none }
  } by {
    number_of_part(bytes, from, to, at)
  }

  prove every k in 0..last - first { numbers_of(piece)[k] == numbers_of(bytes)[first + k] } by {
    at = offset_of(piece, k)
    number_at_position(piece, k)
    number_of_part(bytes, from, to, at)
    ends_of_part(bytes, from, to, at)
    number_at_place(bytes, from + at)
  }
}

// Each good number takes one to ten bytes.
pub proof fn offsets_grow(bytes: [u8], low: Int, high: Int) {
  require is_good(bytes), 0 <= low <= high <= count_of(bytes)

  claim high - low <= offset_of(bytes, high) - offset_of(bytes, low) <= 10 * (high - low)

  if low < high {
    offsets_grow(bytes, low, high - 1)
    number_at_position(bytes, high - 1)
    number_has_one_end(bytes, offset_of(bytes, high - 1))
  }
}

pub proof fn next_start(bytes: [u8], offset: Int) {
  require is_good(bytes), 0 <= offset <= bytes.size

  position = starts_before(bytes, offset)
  start = offset_of(bytes, position)
  claim position <= count_of(bytes) and is_place(bytes, position, start)
  claim offset <= start < offset + 10
  claim offset == 0 or start == end_of(bytes, offset - 1)

  if offset > 0 {
    next_place(bytes, offset - 1, bytes.size)
    place_is_offset(bytes, end_of(bytes, offset - 1))
    offsets_grow(bytes, position - 1, position)
    bytes_of_number(bytes, position - 1, offset - 1)
  }
}

pub proof fn ends_of_stream(bytes: [u8], position: Int) {
  require is_good(bytes), 0 <= position <= count_of(bytes)

  claim (offset_of(bytes, position) == 0) == (position == 0)
  claim (offset_of(bytes, position) == bytes.size) == (position == count_of(bytes))

  offset_is_place(bytes, position)
}

pub proof fn prefix_is_good(bytes: [u8], end: Int) {
  require is_good(bytes), is_boundary(bytes, end)

  claim is_good_before(bytes, end, :accept)
}

// No number is negative, so a longer run of them never has a smaller sum.
pub proof fn sums_grow(bytes: [u8], low: Int, high: Int) {
  decreases high - low

  claim if low <= high { sum_before(bytes, low) <= sum_before(bytes, high) }

  if low < high { sums_grow(bytes, low, high - 1) }
}

pub proof fn next_sum(bytes: [u8], position: Int) {
  require is_good(bytes), 0 <= position < count_of(bytes)

  claim position < numbers_of(bytes).size
  claim sum_before(bytes, position + 1) == sum_before(bytes, position) + numbers_of(bytes)[position]

  number_at_position(bytes, position)
}

// A piece that has the numbers from `first` on has their sums too.
pub proof fn sum_of_part(bytes: [u8], first: Int, piece: [u8], count: Int) {
  require is_good(bytes), is_good(piece), 0 <= first, 0 <= count <= count_of(piece)
  require first + count_of(piece) <= count_of(bytes)
  require numbers_of(piece) == numbers_of(bytes)[first..first + count_of(piece)]
  decreases count

  claim sum_before(piece, count) == sum_before(bytes, first + count) - sum_before(bytes, first)

  if count > 0 {
    sum_of_part(bytes, first, piece, count - 1)
    next_sum(piece, count - 1)
    next_sum(bytes, first + count - 1)
  }
}
