// Decodes checked numbers a block at a time. A number belongs to the block that has its first byte.

part proofs/batches

import masks
import ./blocks { block_size, is_block, ones_below, part_size, top_bits }
import ./decode { lanes, words_of }
import ./format {
  count_of, end_of, ends_before, is_boundary, is_good, is_good_before, is_number, offset_of,
  starts_before, value_of,
}
import ./scan

// A block's decoders may load two words from just past it.
const window_size = block_size + part_size

// Room for any block's numbers, and the junk that may be written after them.
pub const least_room = block_size + lanes

pub spec fn number_of(bytes: [u8], position: Int) -> Int {
  value_of(bytes, offset_of(bytes, position))
}

// Whether `out` starts with `count` numbers, from the one at `position` on.
pub spec fn has_values(out: [u64], count: Int, bytes: [u8], position: Int) -> Bool {
  count <= out.size and every k in 0..count { out[k] == number_of(bytes, position + k) }
}

// The same for the offsets of the numbers that start from `base` on, unless no bounds are wanted.
spec fn has_bounds(bounds: [u16], count: Int, bytes: [u8], base: Int) -> Bool {
  every k in 0..min(count, bounds.size) { bounds[k] == bound_of(bytes, base, k) }
}

spec fn bound_of(bytes: [u8], base: Int, k: Int) -> Int {
  (offset_of(bytes, starts_before(bytes, base) + k) - base) % 65_536
}

// Whether a decoder that read `count` numbers and stopped at `end` did all that it had room for.
pub spec fn is_batch(count: Int, end: Int, bytes: [u8], from: Int, to: Int, room: Int) -> Bool {
  position = starts_before(bytes, from)
  wanted = ends_before(bytes, to) - position
  end == offset_of(bytes, position + count)
    and count <= wanted
    and count + lanes <= room
    and (count == wanted or (wanted + lanes > room and count + least_room > room))
}

// Fills `out` with the numbers that start at `from`, and returns the offset just past them.
pub fn fill(bytes: [u8], from: Size, edit out: [u64]) -> Size {
  spec position = ends_before(bytes, from)

  proved require is_good(bytes), is_boundary(bytes, from), position + out.size <= count_of(bytes)

  claim result == offset_of(bytes, position + out.size)
  claim every k in 0..out.size { out[k] == format.numbers_of(bytes)[position + k] } by {
    format.number_at_position(bytes, position + k)
  }

  proof format.place_is_offset(bytes, from)
  var at = from, done: Size = 0
  if out.size >= least_room { (done, at) = decode_range(bytes, from, bytes.size, edit out) }

  // No junk may be written past `out`, so its last few numbers are decoded elsewhere.
  while out.size - done >= 2 * lanes {
    invariant has_values(out, done, bytes, position) and at == offset_of(bytes, position + done)

    proof format.offset_is_place(bytes, position + done)
    var spare = [u64(0); least_room]
    wanted = min(out.size - done, block_size)
    end = scan.forward(bytes, at, wanted)
    _ = decode_range(bytes, at, end, edit spare)
    out[done..done + wanted].copy_from(spare[..wanted])
    (done, at) = (done + wanted, end)
  }

  for k in done..out.size {
    invariant has_values(out, k, bytes, position) and at == offset_of(bytes, position + k)

    proof format.number_at_position(bytes, position + k)
    (out[k], at) = decode.number_at(bytes, at)
  }

  at
}

// Decodes the numbers that start at offsets `from..to`, until a block's might not fit in `out`, and
// may write junk after them. It returns how many there are, and where the next one starts. `from`
// may be inside a number, but `to` may not.
pub simd fn decode_range(bytes: [u8], from: Size, to: Size, edit out: [u64]) -> (Size, Size) {
  require from <= to <= bytes.size
  proved require is_good(bytes), is_boundary(bytes, to), out.size >= least_room

  claim is_batch(result.0, result.1, bytes, from, to, out.size)
  claim has_values(out, result.0, bytes, starts_before(bytes, from))

  var no_bounds = [u16(0); 0]
  if bytes.size < part_size {
    row = blocks.short_block(bytes)
    proof junk_changes_nothing(bytes, row[..part_size])
    proof format.ends_stop(bytes, to)
    return decode_blocks(row[..part_size], from, to, edit out, edit no_bounds)
  }

  decode_blocks(bytes, from, to, edit out, edit no_bounds)
}

// The same, but it also sets `bounds[k]` to how far past `from` number k starts, up to and
// including the next one after those that it decodes.
pub simd fn decode_with_bounds(
  bytes: [u8],
  from: Size,
  to: Size,
  edit out: [u64],
  edit bounds: [u16],
) -> Size {
  spec position = starts_before(bytes, from)

  require from <= to <= bytes.size, bytes.size >= part_size
  require bounds.size == out.size <= 4096  // So each bound fits, at ten bytes a number.

  proved require is_good(bytes), is_boundary(bytes, to), out.size >= least_room

  claim is_batch(result, offset_of(bytes, position + result), bytes, from, to, out.size)
  claim has_values(out, result, bytes, position)
  claim every k in 0..result + 1 { from + bounds[k] == offset_of(bytes, position + k) } by {
    format.offsets_grow(bytes, position, position + k)
  }

  proof format.prefix_is_good(bytes, to)
  proof format.next_start(bytes, from)
  proof format.ends_stop(bytes, to)
  (count, end) = decode_blocks(bytes, from, to, edit out, edit bounds)
  proof format.offsets_grow(bytes, position, position + count)
  bounds[count] = u16(end - from)
  count
}

// An offset from which `decode_range` will reach `to`, and nearly fill an `out` of that size.
pub simd fn reach_back(bytes: [u8], to: Size, out_size: Size) -> Size {
  require to <= bytes.size, out_size >= least_room
  proved require is_good(bytes), is_boundary(bytes, to), to > 0

  claim result <= to
  claim 0 < ends_before(bytes, to) - starts_before(bytes, result) <= out_size - lanes

  // No more numbers start in these blocks than end in them, or than they have bytes.
  var from = to, room = out_size - lanes
  while from > room and from >= block_size {
    invariant room >= 0
      and room == out_size - lanes - ends_before(bytes, to) + ends_before(bytes, from)

    bytes.prefetch(max(from - blocks.prefetch_distance, 0))
    found = blocks.ends_at(bytes, from - block_size).count_ones()
    if found > room { break }
    room -= found
    from -= block_size
  }

  if from <= room { 0 } else { from }
}

// Decodes about as many of the last numbers as fit in `out`, in order, and may write junk after
// them. It returns how many there are, and where the first one starts.
pub simd fn decode_last(bytes: [u8], edit out: [u64]) -> (Size, Size) {
  proved require is_good(bytes), bytes.size > 0, out.size >= least_room

  claim 0 < result.0 <= min(count_of(bytes), out.size - lanes)
  claim result.1 == offset_of(bytes, count_of(bytes) - result.0)
  claim has_values(out, result.0, bytes, count_of(bytes) - result.0)

  from = reach_back(bytes, bytes.size, out.size)
  proof format.next_start(bytes, from)
  proof if from > 0 {
    first_end_in_block(bytes, from - 1, blocks.ends_at(bytes, from - 1))
  }

  start = if from == 0 { 0 } else { from + blocks.ends_at(bytes, from - 1).trailing_zeros() }
  (decode_range(bytes, from, bytes.size, edit out).0, start)
}

// Decodes as `decode_range` says. Unless `bounds` is empty, it gets how far past `from` each number
// starts, modulo 65,536.
//
// Its two loops are alike, and stay apart for speed. The first has a whole window at each block, so
// it loads without regard to where the bytes end. The second moves back any load that would pass
// their end. Doing that for every block made a loop over mixed lengths take up to half as long
// again.
inline fn decode_blocks(
  bytes: [u8],
  from: Size,
  to: Size,
  edit out: [u64],
  edit bounds: [u16],
) -> (Size, Size) {
  spec position = starts_before(bytes, from)

  require from <= to <= bytes.size, bytes.size >= part_size
  proved require is_good_before(bytes, to, :accept)
  proved require out.size >= least_room, bounds.is_empty() or bounds.size == out.size

  claim is_batch(result.0, result.1, bytes, from, to, out.size)
  claim has_values(out, result.0, bytes, position) and has_bounds(bounds, result.0, bytes, from)

  // `carry` is 1 if a number starts at `at`.
  var at = from, done: Size = 0, carry = u64(Int(from == 0 or blocks.is_final(bytes[from - 1])))
  while at < to and at + window_size <= bytes.size {
    invariant position + done == starts_before(bytes, min(at, to)) and done + lanes <= out.size

    // Each decoder writes over the junk that the last one left, and over nothing before that.
    invariant has_values(out, done, bytes, position) and has_bounds(bounds, done, bytes, from)

    // Asking for bytes outside a slice would hold up the next read at random.
    bytes.prefetch(min(at + blocks.prefetch_distance, bytes.size))
    window = bytes[at..at + window_size]
    ends = blocks.ends_at(window, 0)
    starts = ((ends <<% 1) | carry) & (u64.max_value() >> max(at + block_size - to, 0))
    proof blocks.block_of_part(bytes, at, at + window_size, 0, ends)
    proof starts_follow_ends(bytes, at, to, ends, carry, starts)
    proof lowest_bit_starts_number(starts, bytes, at, position + done)
    count = starts.count_ones()
    if done + count + lanes > out.size { return (done, at + starts.trailing_zeros()) }
    if starts & ends == u64.max_value() {
      proof block_of_single_bytes(bytes, at, position + done, ends, starts)
      widen(bytes, from, at, edit out, edit bounds, done)
    } else if count <= 2 * lanes or has_long_number(~ends, bytes.load_le64(at + ends.bit_width())) {
      gather(bytes, from, at, starts, edit out, edit bounds, done, is_near_end: false)
    } else {
      proof numbers_are_short(
        bytes,
        at,
        to,
        ends,
        starts,
        ~ends,
        bytes.load_le64(at + ends.bit_width()),
      )
      shuffle(bytes, from, at, starts, edit out, edit bounds, done, is_near_end: false)
    }

    carry = ends >> 63
    done += count
    at += block_size
  }

  // The last one or two blocks are too near the end for a whole window.
  while at < to {
    invariant position + done == starts_before(bytes, min(at, to)) and done + lanes <= out.size

    ends = blocks.ends_at(bytes, at)
    wanted = u64.max_value() >> max(at + block_size - to, 0)
    starts = ((ends <<% 1) | carry) & wanted
    proof starts_follow_ends(bytes, at, to, ends, carry, starts)
    proof lowest_bit_starts_number(starts, bytes, at, position + done)
    count = starts.count_ones()
    if done + count + lanes > out.size { return (done, at + starts.trailing_zeros()) }
    last_word = bytes.load_le64(min(at + ends.bit_width(), bytes.size - 8))

    // The whole range's mean length is easier to predict than that of its last few numbers.
    if 4 * (done + count) <= to - from or has_long_number(~ends & wanted, last_word) {
      gather(bytes, from, at, starts, edit out, edit bounds, done, is_near_end: true)
    } else {
      proof numbers_are_short(bytes, at, to, ends, starts, ~ends & wanted, last_word)
      shuffle(bytes, from, at, starts, edit out, edit bounds, done, is_near_end: true)
    }

    carry = ends >> 63
    done += count
    at += block_size
  }

  (done, to)
}

// Whether a block may have a number that's longer than a word. `inner` marks its bytes that end no
// number, and `last_word` starts just after its last end.
inline fn has_long_number(inner: u64, last_word: u64) -> Bool {
  twos = inner & (inner >> 1)
  fours = twos & (twos >> 2)
  fours & (fours >> 4) != 0 or ~last_word & top_bits == 0
}

// Decodes a whole block of one-byte numbers to `out[first..]`.
inline fn widen(
  bytes: [u8],
  base: Size,
  at: Size,
  edit out: [u64],
  edit bounds: [u16],
  first: Size,
) {
  spec position = starts_before(bytes, base)

  proved require base <= at <= bytes.size - block_size
  proved require every k in 0..block_size {
    offset_of(bytes, position + first + k) == at + k and value_of(bytes, at + k) == bytes[at + k]
  }

  proved require first + block_size <= out.size, bounds.is_empty() or bounds.size == out.size
  proved require has_values(out, first, bytes, position), has_bounds(bounds, first, bytes, base)

  claim has_values(out, first + block_size, bytes, position)
  claim has_bounds(bounds, first + block_size, bytes, base)

  edit room = out[first..first + block_size]
  for k in 0..block_size { room[k] = bytes[at + k] }
  if not bounds.is_empty() {
    for k in 0..block_size { bounds[first + k] = u16.wrap(at - base) +% u16(k) }
  }
}

// Each of the next two decoders reads the numbers that `starts` marks in the block at `at`, and
// writes them to `out[first..]`. Their `bounds` are counted from `base`. With
// `is_near_end`, which is a literal, a part that would run past the end of the bytes is loaded from
// their end instead, and shuffled into place.

// For many numbers, none longer than a word. One shuffle picks out those of each eight bytes.
inline fn shuffle(
  bytes: [u8],
  base: Size,
  at: Size,
  starts: u64,
  edit out: [u64],
  edit bounds: [u16],
  first: Size,
  is_near_end: Bool,
) {
  spec position = starts_before(bytes, base)
  spec last = first + starts.count_ones()

  require bytes.size >= part_size
  proved require base <= at < bytes.size, is_near_end or at + window_size <= bytes.size
  proved require marks_starts(starts, bytes, at, position + first), fit_in_words(starts, bytes, at)
  proved require last + lanes <= out.size, bounds.is_empty() or bounds.size == out.size
  proved require has_values(out, first, bytes, position), has_bounds(bounds, first, bytes, base)

  claim has_values(out, last, bytes, position) and has_bounds(bounds, last, bytes, base)

  proof no_starts_past_end(starts, bytes, at, position + first, part_size)
  proof blocks.all_ones(starts)
  var done = first
  for part in 0..block_size by 8 {
    invariant done == first + ones_below(starts, part)
    invariant has_values(out, done, bytes, position) and has_bounds(bounds, done, bytes, base)

    // A stream that has only one part needn't pay for the rest of a block.
    if bytes.size == part_size and part == part_size { break }
    group = u8.wrap(starts >> part)
    proof ones_in_group(starts, part / 8)
    prove every lane in 0..group.count_ones() {
      start = at + part + blocks.set_bits[8 * Int(group) + lane]
      offset_of(bytes, position + done + lane) == start
        and is_short_number(bytes, start)
        and start < at + part + 8
    } by {
      start_in_group(starts, bytes, at, position + first, part / 8, lane)
    }

    values = group_values(bytes, at + part, group, is_near_end)
    edit room = out[done..done + lanes]
    for k in 0..lanes { room[k] = values[k] }
    if not bounds.is_empty() {
      for k in 0..lanes {
        bounds[done + k] = u16.wrap(at - base) +% (u16(part) + blocks.set_bits[8 * Int(group) + k])
      }
    }

    done += group.count_ones()
  }
}

// The values of the numbers that `group` marks in the eight bytes at `at`, and then junk.
inline fn group_values(bytes: [u8], at: Size, group: u8, is_near_end: Bool) -> decode.Words {
  require bytes.size >= part_size
  proved require is_near_end or at + part_size <= bytes.size

  claim every lane in 0..lanes {
    start = at + blocks.set_bits[8 * Int(group) + lane]
    if is_short_number(bytes, start) and start < at + 8 { result[lane] == value_of(bytes, start) }
  }

  from = if is_near_end { min(at, bytes.size - part_size) } else { at }
  var near = [u8(0); 64], picks = [u8(0); 64]
  for k in 0..64 { near[k] = bytes[from + k % part_size] }
  for k in 0..64 {
    picks[k] = word_picks[64 * Int(group) + k] +% u8.wrap(at - from)
  }

  picked = pick(near, picks)
  prove every k in 0..64 {
    start = at + blocks.set_bits[8 * Int(group) + k / 8]
    if start < at + 8 and start + k % 8 < bytes.size { picked[k] == bytes[start + k % 8] }
  }

  prove every lane in 0..lanes {
    start = at + blocks.set_bits[8 * Int(group) + lane]
    if is_short_number(bytes, start) and start < at + 8 {
      decode.low_value(picked.load_le64(8 * lane)) == value_of(bytes, start)
    }
  } by {
    short_number_in_row(bytes, at + blocks.set_bits[8 * Int(group) + lane], picked, 8 * lane)
  }

  decode.word_values(words_of(picked))
}

// Shuffles each part of a row by itself.
inline fn pick(row: [u8; 64], picks: [u8; 64]) -> [u8; 64] {
  claim every k in 0..64 { result[k] == row[k - k % part_size + picks[k] % part_size] }

  var picked = [u8(0); 64]
  for k in 0..64 { picked[k] = row[(k & 48) + Int(picks[k] & 15)] }
  picked
}

// For each mask of eight bytes, the places of the word of each number that starts there.
const word_picks: WordPicks = blocks.set_bits.flat_map(at => List.filled_by(8, k => u8(at + k)))

// The table is too long for the prover to read, so the build checks this of it.
type WordPicks = List<u8>
  where it.size == 64 * 256 and every k in 0..it.size { it[k] == blocks.set_bits[k / 8] + k % 8 }

// For few numbers, or long ones. It loads two words from where each starts.
inline fn gather(
  bytes: [u8],
  base: Size,
  at: Size,
  starts: u64,
  edit out: [u64],
  edit bounds: [u16],
  first: Size,
  is_near_end: Bool,
) {
  spec position = starts_before(bytes, base)
  spec last = first + starts.count_ones()

  require bytes.size >= part_size
  proved require base <= at < bytes.size, is_near_end or at + window_size <= bytes.size
  proved require marks_starts(starts, bytes, at, position + first)
  proved require last + lanes <= out.size, bounds.is_empty() or bounds.size == out.size
  proved require has_values(out, first, bytes, position), has_bounds(bounds, first, bytes, base)

  claim has_values(out, last, bytes, position) and has_bounds(bounds, last, bytes, base)

  var left = starts, done = first
  while left != 0 {
    invariant left.count_ones() == max(last - done, 0)
    invariant has_values(out, min(done, last), bytes, position)
    invariant has_bounds(bounds, min(done, last), bytes, base)

    edit room = out[done..done + lanes]
    low = load_four(bytes, base, at, edit left, edit bounds, done, is_near_end)
    high = load_four(bytes, base, at, edit left, edit bounds, done + 4, is_near_end)
    var words = [u64(0); lanes], next_words = [u64(0); lanes]
    for k in 0..lanes {
      words[k] = if k < 4 { low[2 * k] } else { high[2 * k - 8] }
    }

    for k in 0..lanes {
      next_words[k] = if k < 4 { low[2 * k + 1] } else { high[2 * k - 7] }
    }

    values = decode.word_values(words)

    for k in 0..lanes {
      room[k] = values[k] | decode.high_bits(words[k], next_words[k])
    }

    done += lanes
  }
}

// From item n on, these are the picks that move a part's bytes down by n.
const counting: List<u8> = List.filled_by(window_size + part_size, k => u8(k))

// Two words from each of the first four starts, which it removes.
inline fn load_four(
  bytes: [u8],
  base: Size,
  at: Size,
  edit starts: u64,
  edit bounds: [u16],
  first: Size,
  is_near_end: Bool,
) -> decode.Words {
  spec position = starts_before(bytes, base) + first
  spec count = (old starts).count_ones()

  require bytes.size >= part_size, at < bytes.size
  proved require base <= at, is_near_end or at + window_size <= bytes.size
  proved require marks_starts(starts, bytes, at, position),
    bounds.is_empty() or first + 4 <= bounds.size

  claim marks_starts(starts, bytes, at, position + 4) and starts.count_ones() == max(count - 4, 0)
  claim every k in 0..min(count, 4) {
    decode.pair_value(result[2 * k], result[2 * k + 1]) == number_of(bytes, position + k)
  }

  claim every k in 0..min(first + min(count, 4), bounds.size) {
    bounds[k] == if k < first { Int((old bounds)[k]) } else { bound_of(bytes, base, k) }
  }

  var loaded = [u8(0); 64], picks = [u8(0); 64]
  for part in 0..block_size by part_size {
    spec done = part / part_size

    invariant marks_starts(starts, bytes, at, position + done)
      and starts.count_ones() == max(count - done, 0)
    invariant every k in 0..part_size * min(count, done) {
      is_loaded(
        loaded[k],
        picks[k],
        bytes,
        offset_of(bytes, position + k / part_size),
        k % part_size,
        is_near_end,
      )
    }

    proof lowest_bit_starts_number(starts, bytes, at, position + done)
    start = at + masks.first_set_bit(starts)
    if not bounds.is_empty() { bounds[first + part / part_size] = u16.wrap(start - base) }
    starts = masks.clear_first_set_bit(starts)
    from = if is_near_end { min(start, bytes.size - part_size) } else { start }
    proof counting_counts()
    for k in 0..part_size { loaded[part + k] = bytes[from + k] }
    for k in 0..part_size { picks[part + k] = counting[start - from + k] }
  }

  row = if is_near_end { pick(loaded, picks) } else { loaded }
  prove every k in 0..min(count, 4) {
    decode.pair_value(row.load_le64(part_size * k), row.load_le64(part_size * k + 8))
      == number_of(bytes, position + k)
  } by {
    number_in_row(bytes, offset_of(bytes, position + k), loaded, picks, row, k, is_near_end)
  }

  words_of(row)
}
