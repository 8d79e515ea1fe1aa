// Decodes checked numbers a block at a time. A number belongs to the block that has its first byte.

import masks
import ./blocks { block_size, part_size }
import ./decode { lanes, top_bits, words_of }
import ./seek

// A block's decoders may load two words from just past it.
const window_size = block_size + part_size

// Room for any block's numbers, and the junk that may be written after them.
pub const least_room = block_size + lanes

// Fills `out` with the numbers that start at `from`, and returns the offset just past them. The
// stream must have that many.
pub fn fill(bytes: [u8], from: Size, edit out: [u64]) -> Size {
  var at = from, done: Size = 0
  if out.size >= least_room { (done, at) = decode_range(bytes, from, bytes.size, edit out) }

  // No junk may be written past `out`, so its last few numbers are decoded elsewhere.
  while out.size - done >= 2 * lanes {
    var spare = [u64(0); least_room]
    wanted = min(out.size - done, block_size)
    end = seek.forward(bytes, at, wanted)
    _ = decode_range(bytes, at, end, edit spare)
    out[done..done + wanted].copy_from(spare[..wanted])
    (done, at) = (done + wanted, end)
  }

  for edit value in out[done..] { (value, at) = decode.number_at(bytes, at) }
  at
}

// Decodes the numbers that start at offsets `from..to`, until a block's might not fit in `out`, and
// may write junk after them. It returns how many there are, and where the next one starts. `from`
// may be inside a number, but `to` may not.
pub simd fn decode_range(bytes: [u8], from: Size, to: Size, edit out: [u64]) -> (Size, Size) {
  require from <= to <= bytes.size

  var no_bounds = [u16(0); 0]
  if bytes.size < part_size {
    row = blocks.short_block(bytes)
    return decode_blocks(row[..part_size], from, to, edit out, edit no_bounds)
  }

  decode_blocks(bytes, from, to, edit out, edit no_bounds)
}

// The same, but it also sets `bounds[k]` to how far past `from` number k starts, up to and
// including the next one after those that it decodes.
pub simd fn decode_with_bounds(
  bytes: [u8],
  from: Size,
  to: Size,
  edit out: [u64],
  edit bounds: [u16],
) -> Size {
  require from <= to <= bytes.size, bytes.size >= part_size
  require bounds.size == out.size <= 4096  // So each bound fits, at ten bytes a number.

  (count, end) = decode_blocks(bytes, from, to, edit out, edit bounds)
  bounds[count] = u16(end - from)
  count
}

// An offset from which `decode_range` will reach `to`, and nearly fill an `out` of that size.
pub simd fn reach_back(bytes: [u8], to: Size, out_size: Size) -> Size {
  require to <= bytes.size, out_size >= least_room

  // No more numbers start in these blocks than end in them, or than they have bytes.
  var from = to, room = out_size - lanes
  while from > room and from >= block_size {
    bytes.prefetch(max(from - blocks.prefetch_distance, 0))
    found = blocks.ends_at(bytes, from - block_size).count_ones()
    if found > room { break }
    room -= found
    from -= block_size
  }

  if from <= room { 0 } else { from }
}

// Decodes about as many of the last numbers as fit in `out`, in order, and may write junk after
// them. It returns how many there are, and where the first one starts.
pub simd fn decode_last(bytes: [u8], edit out: [u64]) -> (Size, Size) {
  from = reach_back(bytes, bytes.size, out.size)
  start = if from == 0 { 0 } else { from + blocks.ends_at(bytes, from - 1).trailing_zeros() }
  (decode_range(bytes, from, bytes.size, edit out).0, start)
}

// Unless `bounds` is empty, it gets how far past `from` each number starts, modulo 65,536.
inline fn decode_blocks(
  bytes: [u8],
  from: Size,
  to: Size,
  edit out: [u64],
  edit bounds: [u16],
) -> (Size, Size) {
  require from <= to <= bytes.size, bytes.size >= part_size

  // `carry` is 1 if a number starts at `at`.
  var at = from, done: Size = 0, carry = u64(Int(from == 0 or blocks.is_final(bytes[from - 1])))
  while at < to and at + window_size <= bytes.size {
    // Asking for bytes outside a slice would hold up the next read at random.
    bytes.prefetch(min(at + blocks.prefetch_distance, bytes.size))
    window = bytes[at..at + window_size]
    ends = blocks.ends_at(window, 0)
    starts = ((ends <<% 1) | carry) & (u64.max_value() >> max(at + block_size - to, 0))
    count = starts.count_ones()
    if done + count + lanes > out.size { return (done, at + starts.trailing_zeros()) }
    if starts & ends == u64.max_value() {
      edit room = out[done..done + block_size]
      for k in 0..block_size { room[k] = window[k] }
      if not bounds.is_empty() {
        for k in 0..block_size { bounds[done + k] = u16.wrap(at - from) +% u16(k) }
      }
    } else if count <= 2 * lanes or has_long_number(~ends, window.load_le64(ends.bit_width())) {
      gather(bytes, from, at, starts, edit out, edit bounds, done, is_near_end: false)
    } else {
      shuffle(bytes, from, at, starts, edit out, edit bounds, done, is_near_end: false)
    }

    carry = ends >> 63
    done += count
    at += block_size
  }

  // The last one or two blocks are too near the end for a whole window.
  while at < to {
    ends = blocks.ends_at(bytes, at)
    wanted = u64.max_value() >> max(at + block_size - to, 0)
    starts = ((ends <<% 1) | carry) & wanted
    count = starts.count_ones()
    if done + count + lanes > out.size { return (done, at + starts.trailing_zeros()) }
    last_word = bytes.load_le64(min(at + ends.bit_width(), bytes.size - 8))

    // The whole range's mean length is easier to predict than that of its last few numbers.
    if 4 * (done + count) <= to - from or has_long_number(~ends & wanted, last_word) {
      gather(bytes, from, at, starts, edit out, edit bounds, done, is_near_end: true)
    } else {
      shuffle(bytes, from, at, starts, edit out, edit bounds, done, is_near_end: true)
    }

    carry = ends >> 63
    done += count
    at += block_size
  }

  (done, to)
}

// Whether a block may have a number that's longer than a word. `inner` marks its bytes that end no
// number, and `last_word` starts just after its last end.
inline fn has_long_number(inner: u64, last_word: u64) -> Bool {
  twos = inner & (inner >> 1)
  fours = twos & (twos >> 2)
  fours & (fours >> 4) != 0 or ~last_word & top_bits == 0
}

// Each of the next two decoders reads the numbers that `starts` marks in the block at `at`, and
// writes them to `out[first..]`. Their `bounds` are counted from `base`. With
// `is_near_end`, which is a literal, a part that would run past the end of the bytes is loaded from
// their end instead, and shuffled into place.

// For many numbers, none longer than a word. One shuffle picks out those of each eight bytes.
inline fn shuffle(
  bytes: [u8],
  base: Size,
  at: Size,
  starts: u64,
  edit out: [u64],
  edit bounds: [u16],
  first: Size,
  is_near_end: Bool,
) {
  require bytes.size >= part_size

  var done = first
  for part in 0..block_size by 8 {
    // A stream that has only one part needn't pay for the rest of a block.
    if bytes.size == part_size and part == part_size { break }
    group = u8.wrap(starts >> part)
    from = if is_near_end { min(at + part, bytes.size - part_size) } else { at + part }
    var near = [u8(0); 64], picks = [u8(0); 64]
    for k in 0..64 { near[k] = bytes[from + k % part_size] }
    for k in 0..64 {
      picks[k] = word_picks[64 * Int(group) + k] +% u8.wrap(at + part - from)
    }

    values = decode.word_values(words_of(pick(near, picks)))
    edit room = out[done..done + lanes]
    for k in 0..lanes { room[k] = values[k] }
    if not bounds.is_empty() {
      for k in 0..lanes {
        bounds[done + k] = u16.wrap(at - base) +% (u16(part) + blocks.set_bits[8 * Int(group) + k])
      }
    }

    done += group.count_ones()
  }
}

// Shuffles each part of a row by itself.
inline fn pick(row: [u8; 64], picks: [u8; 64]) -> [u8; 64] {
  var picked = [u8(0); 64]
  for k in 0..64 { picked[k] = row[(k & 48) + Int(picks[k] & 15)] }
  picked
}

// For each mask of eight bytes, the places of the word of each number that starts there.
const word_picks: List<u8> = blocks.set_bits.flat_map(at => List.filled_by(8, k => u8(at + k)))

// For few numbers, or long ones. It loads two words from where each starts.
inline fn gather(
  bytes: [u8],
  base: Size,
  at: Size,
  starts: u64,
  edit out: [u64],
  edit bounds: [u16],
  first: Size,
  is_near_end: Bool,
) {
  require bytes.size >= part_size

  var left = starts, done = first
  while left != 0 {
    edit room = out[done..done + lanes]
    low = load_four(bytes, base, at, edit left, edit bounds, done, is_near_end)
    high = load_four(bytes, base, at, edit left, edit bounds, done + 4, is_near_end)
    var words = [u64(0); lanes], next_words = [u64(0); lanes]
    for k in 0..lanes {
      words[k] = if k < 4 { low[2 * k] } else { high[2 * k - 8] }
    }

    for k in 0..lanes {
      next_words[k] = if k < 4 { low[2 * k + 1] } else { high[2 * k - 7] }
    }

    values = decode.word_values(words)
    for k in 0..lanes {
      room[k] = values[k] | decode.high_bits(words[k], next_words[k])
    }

    done += lanes
  }
}

// From item n on, these are the picks that move a part's bytes down by n.
const counting: List<u8> = List.filled_by(window_size + part_size, k => u8(k))

// Two words from each of the first four starts, which it removes.
inline fn load_four(
  bytes: [u8],
  base: Size,
  at: Size,
  edit starts: u64,
  edit bounds: [u16],
  first: Size,
  is_near_end: Bool,
) -> decode.Words {
  require bytes.size >= part_size, at < bytes.size

  var loaded = [u8(0); 64], picks = [u8(0); 64]
  for part in 0..block_size by part_size {
    start = at + masks.first_set_bit(starts)
    if not bounds.is_empty() { bounds[first + part / part_size] = u16.wrap(start - base) }
    starts = masks.clear_first_set_bit(starts)
    from = if is_near_end { min(start, bytes.size - part_size) } else { start }
    for k in 0..part_size { loaded[part + k] = bytes[from + k] }
    for k in 0..part_size { picks[part + k] = counting[start - from + k] }
  }

  if is_near_end { words_of(pick(loaded, picks)) } else { words_of(loaded) }
}
