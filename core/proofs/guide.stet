part of guide

proof fn line_rises(fewer: Int, more: Int, slope: Int) {
  require 0 <= fewer <= more, slope >= 0

  claim 0 <= line_at(fewer, slope) <= line_at(more, slope)
}

proof fn nearest_mark_is_true(guide: Guide, bytes: [u8], position: u32) {
  require guide.describes(bytes), position / (marks_in_span * guide.stride) < guide.spans.size

  length = marks_in_span * guide.stride
  span = guide.spans[position / length]
  within = position % length
  ahead = within % guide.stride - guide.stride / 2
  claim within / guide.stride < marks_in_span and within - ahead >= 0
  claim is_true_mark(
    bytes,
    position - ahead,
    span.offset + line_at(within - ahead, span.slope),
    span.errors[within / guide.stride],
    guide.is_dense,
  )

  prove span.describes(bytes, position - within, guide.stride, guide.is_dense)
  prove middle_of(within / guide.stride, guide.stride) == within - ahead
}

// If `bytes_past` is given the right count, it marks the bytes of the number at `position`.
proof fn own_bytes(bytes: [u8], position: Int, at: Int, ends: u64, way: Int, count: Int, own: u64) {
  require 0 <= position < count_of(bytes), is_block(ends, bytes, at)
  require every k in 0..64 {
    has_bit(own, k) == (blocks.ones_behind(ends, way, k) == count)
  }

  require position
    == if way == 0 { ends_before(bytes, at) + count } else { ends_before(bytes, at + 64) - count }

  start = format.offset_of(bytes, position)
  end = end_of(bytes, start)
  claim if ends_before(bytes, at) < position <= ends_before(bytes, at + 64) {
    at + own.trailing_zeros() == start
  }

  claim if own != 0
      and if way == 0 {
        count >= 0 and is_boundary(bytes, at) and not has_bit(own, 63)
      } else {
        count > 0 and not has_bit(own, 0)
      } {
    at + own.trailing_zeros() == start and start + own.count_ones() == end
  }

  prove every k in 0..64 { has_bit(own, k) == (start <= at + k < end) } by {
    blocks.ones_are_ends(ends, bytes, at, k)
    blocks.ones_are_ends(ends, bytes, at, 64)
    format.bytes_of_number(bytes, position, at + k)
  }

  prove own == 0 or has_bit(own, own.trailing_zeros())
  format.offset_is_place(bytes, position)
  format.ends_grow(bytes, start, at)
  format.bytes_of_number(bytes, position, at)
  format.bytes_of_number(bytes, position, start)
  format.bytes_of_number(bytes, position, at + 64)
  if at <= start <= at + 64 { blocks.run_of_bits(own, start - at, min(end - at, 64)) }
}

proof fn other_block(at: Int) {
  require at == block_size or at == 2 * block_size

  claim at ^ block_size == if at == block_size { 0 } else { 3 * block_size }
}
