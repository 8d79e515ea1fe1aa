// Decodes checked numbers a block at a time. A number belongs to the block that has its first byte.

import masks
import ./blocks { block_size }
import ./decode { lanes, top_bits }
import ./seek

// A block's decoders may load two words from just past it.
const window_size = block_size + 16

// Room for any block's numbers, and the junk that may be written after them.
pub const least_room = block_size + lanes

// Fills `out` with the numbers that start at `from`, and returns the offset just past them. The
// stream must have that many.
pub fn fill(bytes: [u8], from: Size, edit out: [u64]) -> Size {
  var at = from, done: Size = 0
  if out.size >= least_room { (done, at) = decode_range(bytes, from, bytes.size, edit out) }

  // No junk may be written past `out`, so its last few numbers are decoded elsewhere.
  while out.size - done >= lanes {
    var spare = [u64(0); least_room]
    wanted = min(out.size - done, block_size)
    end = seek.forward(bytes, at, wanted)
    _ = decode_range(bytes, at, end, edit spare)
    out[done..done + wanted].copy_from(spare[..wanted])
    (done, at) = (done + wanted, end)
  }

  for edit value in out[done..] { (value, at) = decode.number_at(bytes, at) }
  at
}

// Decodes the numbers that start at offsets `from..to`, until a block's might not fit in `out`, and
// may write junk after them. It returns how many there are, and where the next one starts. `from`
// may be inside a number, but `to` may not.
pub simd fn decode_range(bytes: [u8], from: Size, to: Size, edit out: [u64]) -> (Size, Size) {
  require from <= to <= bytes.size

  var at = from, done: Size = 0, last_window = [u8(0); 16 + window_size]
  var carry = u64(Int(from == 0 or blocks.is_final(bytes[from - 1])))
  while at < to {
    bytes.prefetch(at + blocks.prefetch_distance)
    window = if at + window_size <= bytes.size {
      bytes[at..at + window_size]
    } else {
      copy_rest(bytes, at, edit last_window)
      last_window[16..]
    }

    ends = blocks.ends_at(window, 0)
    starts = ((ends <<% 1) | carry) & (u64.max_value() >> max(at + block_size - to, 0))
    count = starts.count_ones()
    if done + count + lanes > out.size { return (done, at + starts.trailing_zeros()) }
    edit room = out[done..]
    are_single_bytes = (starts & ~ends) | (carry ^ 1) == 0
    if are_single_bytes and room.size >= block_size {
      for k in 0..block_size { room[k] = window[k] }
    } else if count <= 2 * lanes or has_long_number(window, ends) {
      gather(window, starts, edit room)
    } else {
      shuffle(window, starts, edit room)
    }

    carry = ends >> 63
    done += count
    at += block_size
  }

  (done, to)
}

// Copies the bytes from `at` on to `out[16..]`. Overlapping copies of a fixed size need no branch.
inline fn copy_rest(bytes: [u8], at: Size, edit out: [u8; 16 + window_size]) {
  require at < bytes.size

  if bytes.size >= 16 {
    for part in 0..window_size / 16 {
      offset = min(16 * part, bytes.size - at - 16)
      out[16 + offset..32 + offset].copy_from(bytes[at + offset..at + offset + 16])
    }
  } else if bytes.size - at >= 8 {
    out.store_le64(16, bytes.load_le64(at))
    out.store_le64(8 + bytes.size - at, bytes.load_le64(bytes.size - 8))
  } else {
    out.store_le64(16, bytes[at..].load_le64_padded())
  }
}

// Whether a number of this block may take more than a word.
inline fn has_long_number(window: [u8], ends: u64) -> Bool {
  require window.size == window_size

  twos = ~ends & (~ends >> 1)
  fours = twos & (twos >> 2)
  fours & (fours >> 4) != 0 or ~window.load_le64(ends.bit_width()) & top_bits == 0
}

// For many numbers, none longer than a word. One shuffle picks out those of each eight bytes.
inline fn shuffle(window: [u8], starts: u64, edit out: [u64]) {
  require window.size == window_size

  var done = 0
  for part in 0..block_size / 8 {
    group = u8.wrap(starts >> (8 * part))
    var near = [u8(0); 64], picks = [u8(0); 64], picked = [u8(0); 64], words = [u64(0); lanes]
    for k in 0..64 { near[k] = window[8 * part + k % 16] }
    for k in 0..64 { picks[k] = word_picks[64 * Int(group) + k] }
    for k in 0..64 { picked[k] = near[(k & 48) + Int(picks[k] & 15)] }
    for k in 0..lanes { words[k] = picked.load_le64(8 * k) }
    values = decode.word_values(words)
    edit room = out[done..done + lanes]
    for k in 0..lanes { room[k] = values[k] }
    done += group.count_ones()
  }
}

// For each mask of eight bytes, the places of the word of each number that starts there.
const word_picks: List<u8> = blocks.set_bits.flat_map(at => List.filled_by(8, k => u8(at + k)))

// For few numbers, or long ones. It loads two words from where each starts.
inline fn gather(window: [u8], starts: u64, edit out: [u64]) {
  require window.size == window_size

  var left = starts, done = 0
  while left != 0 {
    (first, second) = (load_four(window, edit left), load_four(window, edit left))
    var words = [u64(0); lanes], next_words = [u64(0); lanes]
    for k in 0..lanes {
      words[k] = if k < 4 { first[2 * k] } else { second[2 * k - 8] }
    }

    for k in 0..lanes {
      next_words[k] = if k < 4 { first[2 * k + 1] } else { second[2 * k - 7] }
    }

    values = decode.word_values(words)
    edit room = out[done..done + lanes]
    for k in 0..lanes {
      room[k] = values[k] | decode.high_bits(words[k], next_words[k])
    }

    done += lanes
  }
}

// Two words from each of the first four starts, which it removes.
inline fn load_four(window: [u8], edit starts: u64) -> decode.Words {
  require window.size == window_size

  var loaded = [u8(0); 64], words = [u64(0); lanes]
  for part in 0..4 {
    start = masks.first_set_bit(starts)
    starts = masks.clear_first_set_bit(starts)
    for k in 0..16 { loaded[16 * part + k] = window[start + k] }
  }

  for k in 0..lanes { words[k] = loaded.load_le64(8 * k) }
  words
}
