part of compact_marks

proof fn line_rises(fewer: Int, more: Int, slope: Int) {
  require 0 <= fewer <= more, slope >= 0

  claim 0 <= line_at(fewer, slope) <= line_at(more, slope)
}

proof fn sample_is_inside(size: Int, span_count: Int, samples: Int, k: Int) {
  require 0 <= k < samples <= span_count, 10 * span_count <= size

  claim 10 <= size / span_count and 0 <= size * k / samples <= size - size / span_count
}

// A span's slope fits, and its line stays inside it.
proof fn span_is_measured(bytes: [u8], start: Int, end: Int, count: Int) {
  require format.is_good(bytes), is_boundary(bytes, start), count > 0
  require is_place(bytes, ends_before(bytes, start) + count, end)

  slope = ((end - start) << slope_bits) / count
  claim start < end <= start + 10 * count
  claim 0 <= slope <= 10 << slope_bits and line_at(count, slope) <= end - start

  format.place_is_offset(bytes, start)
  format.place_is_offset(bytes, end)
  format.offsets_grow(bytes, ends_before(bytes, start), ends_before(bytes, end))
}

proof fn nearest_mark_is_true(marks: CompactMarks, bytes: [u8], position: u32) {
  require marks.describes(bytes), position < count_of(bytes)

  length = marks_in_span * marks.stride
  span = marks.spans[position / length]
  within = position % length
  ahead = within % marks.stride - marks.stride / 2
  claim position / length < marks.spans.size
  claim span.slope <= 10 << slope_bits
  claim within / marks.stride < marks_in_span and within - ahead >= 0
  claim is_true_mark(
    bytes,
    position - ahead,
    span.offset + line_at(within - ahead, span.slope),
    span.errors[within / marks.stride],
    marks.is_dense,
  )
}

// If `bytes_past` is given the right count, it marks the bytes of the number at `position`.
proof fn own_bytes(bytes: [u8], position: Int, at: Int, ends: u64, way: Int, count: Int, own: u64) {
  require 0 <= position < count_of(bytes), is_block(ends, bytes, at)
  require every k in 0..64 {
    has_bit(own, k) == (blocks.ones_behind(ends, way, k) == count)
  }

  require position
    == if way == 0 { ends_before(bytes, at) + count } else { ends_before(bytes, at + 64) - count }

  start = format.offset_of(bytes, position)
  end = end_of(bytes, start)
  claim if ends_before(bytes, at) < position <= ends_before(bytes, at + 64) {
    at + own.trailing_zeros() == start
  }

  claim if own != 0
      and if way == 0 {
        count >= 0 and is_boundary(bytes, at) and not has_bit(own, 63)
      } else {
        count > 0 and not has_bit(own, 0)
      } {
    at + own.trailing_zeros() == start and start + own.count_ones() == end
  }

  prove every k in 0..64 { has_bit(own, k) == (start <= at + k < end) } by {
    blocks.ones_are_ends(ends, bytes, at, 64)
    format.bytes_of_number(bytes, position, at + k)
  }

  format.offset_is_place(bytes, position)
  format.ends_grow(bytes, start, at)
  format.bytes_of_number(bytes, position, at + 64)
  if at <= start <= at + 64 { blocks.run_of_bits(own, start - at, min(end - at, 64)) }
}
