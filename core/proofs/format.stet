part of format

// Each byte ends one number at most.
pub proof fn ends_grow(bytes: [u8], low: Int, high: Int) {
  decreases high - low

  claim if low <= high {
    0 <= ends_before(bytes, high) - ends_before(bytes, low) <= high - low
  }

  claim if 0 <= low < high and is_boundary(bytes, high) {
    ends_before(bytes, low) < ends_before(bytes, high)
  }

  if low < high { ends_grow(bytes, low, high - 1) }
}

pub proof fn ends_stop(bytes: [u8], offset: Int) {
  decreases offset

  claim ends_before(bytes, offset) <= count_of(bytes)
  claim if offset >= bytes.size { ends_before(bytes, offset) == count_of(bytes) }

  if offset > bytes.size {
    ends_stop(bytes, offset - 1)
  } else {
    ends_grow(bytes, offset, bytes.size)
  }
}

// Boundaries are in the same order as their positions, so a position has only one.
pub proof fn places_are_ordered(bytes: [u8], one: Int, other: Int) {
  require is_boundary(bytes, one), is_boundary(bytes, other)

  claim (one < other) == (ends_before(bytes, one) < ends_before(bytes, other))
  claim (one == other) == (ends_before(bytes, one) == ends_before(bytes, other))

  ends_grow(bytes, one, other)
  ends_grow(bytes, other, one)
}

pub proof fn number_has_one_end(bytes: [u8], at: Int) {
  require 0 <= at < bytes.size
  decreases bytes.size - at

  end = end_of(bytes, at)
  claim every inner in at..end - 1 { bytes[inner] >= 128 }
  claim end == bytes.size or is_end(bytes, end - 1)
  claim ends_before(bytes, end - 1) == ends_before(bytes, at)

  if bytes[at] >= 128 and at + 1 < bytes.size { number_has_one_end(bytes, at + 1) }
}

// A number that starts before a boundary is finished by then.
pub proof fn next_place(bytes: [u8], at: Int, boundary: Int) {
  require 0 <= at < boundary, is_boundary(bytes, boundary)

  claim end_of(bytes, at) <= boundary
  claim is_place(bytes, ends_before(bytes, at) + 1, end_of(bytes, at))

  number_has_one_end(bytes, at)
}

proof fn numbers_from_size(bytes: [u8], from: Int) {
  require 0 <= from <= bytes.size, is_boundary(bytes, bytes.size)
  decreases bytes.size - from

  claim numbers_from(bytes, from).size == count_of(bytes) - ends_before(bytes, from)

  if from < bytes.size {
    next_place(bytes, from, bytes.size)
    numbers_from_size(bytes, end_of(bytes, from))
  }
}

pub proof fn count_is_exact(bytes: [u8]) {
  about numbers_of(bytes)

  claim if is_boundary(bytes, bytes.size) { numbers_of(bytes).size == count_of(bytes) }

  unfold numbers_of(bytes)
  if is_boundary(bytes, bytes.size) { numbers_from_size(bytes, 0) }
}

proof fn numbers_from_item(bytes: [u8], from: Int, at: Int) {
  require 0 <= from <= at < bytes.size, is_boundary(bytes, at)
  decreases at - from

  claim numbers_from(bytes, from).get(ends_before(bytes, at) - ends_before(bytes, from))
    == value_of(bytes, at)

  if from < at {
    next_place(bytes, from, at)
    numbers_from_item(bytes, end_of(bytes, from), at)
  }
}

// Counting ends finds the same number as decoding all those before it. Every seek rests on this.
pub proof fn number_at_place(bytes: [u8], at: Int) {
  require at < bytes.size, is_boundary(bytes, at)

  claim ends_before(bytes, at) < numbers_of(bytes).size
  claim numbers_of(bytes)[ends_before(bytes, at)] == value_of(bytes, at)

  unfold numbers_of(bytes)
  numbers_from_item(bytes, 0, at)
}

proof fn std_adds_digits(bytes: [u8], size: Int) {
  require 0 <= size <= min(bytes.size, 10), size < 10 or bytes[9] <= 1
  require every at in 0..size - 1 { bytes[at] >= 128 }

  rest = if is_end(bytes, size - 1) { 0 } else { value_of(bytes, size) }
  claim leb128.value(bytes, size) < 1 << (7 * size)
      and value_of(bytes, 0) == Int(leb128.value(bytes, size)) + (rest << (7 * size)) by {
    cases size
  }

  if size > 0 { std_adds_digits(bytes, size - 1) }
}

// Every byte of a number leads to the same end.
pub proof fn same_end(bytes: [u8], start: Int, at: Int) {
  require 0 <= start <= at <= bytes.size, every inner in start..at { bytes[inner] >= 128 }
  decreases at - start

  claim end_of(bytes, start) == end_of(bytes, at)

  if start < at { same_end(bytes, start + 1, at) }
}

pub proof fn offset_is_place(bytes: [u8], position: Int) {
  require 0 <= position <= count_of(bytes)

  claim is_place(bytes, position, offset_of(bytes, position))

  if position > 0 {
    offset_is_place(bytes, position - 1)
    number_has_one_end(bytes, offset_of(bytes, position - 1))
  }
}

pub proof fn place_is_offset(bytes: [u8], offset: Int) {
  require is_boundary(bytes, offset)

  claim offset_of(bytes, ends_before(bytes, offset)) == offset

  ends_stop(bytes, offset)
  offset_is_place(bytes, ends_before(bytes, offset))
  places_are_ordered(bytes, offset, offset_of(bytes, ends_before(bytes, offset)))
}

// Where there are as many ends as bytes, every offset is a boundary.
pub proof fn all_are_ends(bytes: [u8], low: Int, high: Int, offset: Int) {
  require low <= offset <= high, is_boundary(bytes, low)
  require ends_before(bytes, high) - ends_before(bytes, low) == high - low

  claim is_place(bytes, ends_before(bytes, low) + offset - low, offset)

  ends_grow(bytes, low, offset - 1)
  ends_grow(bytes, offset, high)
}

// A number's own bytes are those that have as many ends before them as its position says.
pub proof fn bytes_of_number(bytes: [u8], position: Int, at: Int) {
  require 0 <= position < count_of(bytes), 0 <= at

  start = offset_of(bytes, position)
  claim (at < start) == (ends_before(bytes, at) < position)
  claim (at < end_of(bytes, start)) == (ends_before(bytes, at) <= position)

  offset_is_place(bytes, position)
  offset_is_place(bytes, position + 1)
  ends_grow(bytes, at, start)
  ends_grow(bytes, start, at)
  ends_grow(bytes, at, end_of(bytes, start))
  ends_grow(bytes, end_of(bytes, start), at)
}

pub proof fn ends_of_part(bytes: [u8], from: Int, to: Int, offset: Int) {
  require 0 <= from <= to <= bytes.size, 0 <= offset <= to - from

  claim ends_before(bytes[from..to], offset)
    == ends_before(bytes, from + offset) - ends_before(bytes, from)

  if offset > 0 { ends_of_part(bytes, from, to, offset - 1) }
}
