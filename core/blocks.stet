// A block is up to 64 bytes of a stream, and a mask has a bit for each of them, lowest bit first.

part proofs/blocks

import masks
import ./format { ends_before, is_boundary, is_end, is_padding, is_place }

pub const block_size = 64

// The bytes that every processor can load and shuffle at once.
pub const part_size = 16

// The top bit of each byte of a word.
pub const top_bits: u64 = 0x8080_8080_8080_8080

// How far ahead a pass over a whole stream asks for its bytes.
pub const prefetch_distance = 4096

// How many of a mask's lowest `count` bits are set.
pub spec fn ones_below(mask: u64, count: Int) -> Int {
  claim 0 <= result <= max(count, 0)

  if count <= 0 { 0 } else { ones_below(mask, count - 1) + Int(has_bit(mask, count - 1)) }
}

// Whether a mask marks just the ends of numbers in the block at `at`.
pub spec fn marks_ends(mask: u64, bytes: [u8], at: Int) -> Bool {
  every k in 0..64 { has_bit(mask, k) == is_end(bytes, at + k) }
}

// The same, with the count of its ends that follows from that.
pub spec fn is_block(ends: u64, bytes: [u8], at: Int) -> Bool {
  at >= 0
    and marks_ends(ends, bytes, at)
    and ends.count_ones() == ends_before(bytes, at + block_size) - ends_before(bytes, at)
}

// Whether a mask's top nine bits mark the ends just before `at`, which is all that a check needs.
pub spec fn marks_last_ends(mask: u64, bytes: [u8], at: Int) -> Bool {
  every k in 55..64 { has_bit(mask, k) == is_boundary(bytes, at + k - 63) }
}

// Whether a byte is the tenth of its number or a later one, and is too large for a tenth.
pub spec fn is_overflow(bytes: [u8], at: Int) -> Bool {
  0 <= at < bytes.size and bytes[at] > 1 and is_after_nine(bytes, at)
}

spec fn is_after_nine(bytes: [u8], at: Int) -> Bool {
  every offset in at - 8..at + 1 { not is_boundary(bytes, offset) }
}

// Asks for `size` bytes from `at` on, which needn't all be in the stream.
pub inline fn prefetch(bytes: [u8], at: Size, size: Size) {
  for block in (at & -block_size)..at + size by block_size { bytes.prefetch(block) }
}

// The mask of the bytes that pass a test, in the block that starts at `at`. Where the stream ends
// inside the block, the remaining bits are clear.
pub inline fn mask_at(bytes: [u8], at: Size, passes: fn(u8) -> Bool) -> u64 {
  claim every k in 0..64 {
    has_bit(result, k) == (at + k < bytes.size and passes(bytes[at + k]))
  }

  if at + block_size <= bytes.size { return masks.bitmask_x64(k => passes(bytes[at + k])) }
  left = bytes.size - at
  if left <= 0 { return 0 }
  if bytes.size < part_size {
    row = short_block(bytes[at..])
    return masks.bitmask_x64(k => passes(row[k])) & low_bits(left)
  }

  // Each part that would run past the end is loaded from the end instead, which needs no branch.
  var row = [u8(0); block_size]
  for part in 0..block_size by part_size {
    invariant every k in 0..part {
      row[k] == bytes[min(at + k - k % part_size, bytes.size - part_size) + k % part_size]
    }

    from = min(at + part, bytes.size - part_size)
    for k in 0..part_size { row[part + k] = bytes[from + k] }
  }

  mask = masks.bitmask_x64(k => passes(row[k]))
  last_part = mask & ~low_bits(block_size - part_size)
  (mask & low_bits(left & -part_size)) | (last_part >> (block_size - left))
}

pub inline fn low_bits(count: Int) -> u64 {
  require 0 <= count < 64

  (u64(1) << count) - 1
}

// A block that starts with these few bytes, and has junk after them.
pub inline fn short_block(bytes: [u8]) -> [u8; block_size] {
  require bytes.size < part_size

  claim every k in 0..bytes.size { result[k] == bytes[k] }

  first = bytes.load_le64_padded()
  second = if bytes.size >= 8 {
    (bytes.load_le64(bytes.size - 8) >> 8) >> (8 * (part_size - 1 - bytes.size))
  } else {
    0
  }

  var words = [u64(0); 8], row = [u8(0); block_size]
  for k in 0..8 {
    words[k] = if k == 0 { first } else { second }
  }

  for k in 0..8 { row.store_le64(8 * k, words[k]) }
  row
}

// AVX2 tests a sign in fewer instructions than `byte < 0x80`.
pub inline fn is_final(byte: u8) -> Bool { i8.wrap(byte) >= 0 }

// Marks the last byte of each number.
pub inline fn ends_at(bytes: [u8], at: Size) -> u64 {
  claim is_block(result, bytes, at) by {
    ones_are_ends(result, bytes, at, block_size)
    all_ones(result)
  }

  mask_at(bytes, at, is_final)
}

// Marks each byte that comes straight after nine bytes that don't end a number.
pub inline fn after_nine(previous_ends: u64, ends: u64) -> u64 {
  claim every k in 0..64 {
    has_bit(result, k) == every back in 1..10 {
      not has_bit(ends, k - back) and not has_bit(previous_ends, 64 + k - back)
    }
  } by bits

  within_two = ends | (ends <<% 1)
  within_four = within_two | (within_two <<% 2)
  within_eight = within_four | (within_four <<% 4)
  near_an_end = (within_eight | (ends <<% 8)) <<% 1

  // Only the previous block's last end matters, and it reaches at most nine bytes into this one.
  near_previous_end = u64(0x1ff) >> min(previous_ends.leading_zeros(), 9)
  ~(near_an_end | near_previous_end)
}

// Marks each byte that shows its number to be too large. Nine bytes hold 63 bits, so a tenth may
// only be 0 or 1.
pub inline fn overflows_at(bytes: [u8], at: Size, previous_ends: u64, ends: u64) -> u64 {
  proved require marks_ends(ends, bytes, at), marks_last_ends(previous_ends, bytes, at)

  claim every k in 0..64 { has_bit(result, k) == is_overflow(bytes, at + k) } by {
    after_nine_is_exact(bytes, at, previous_ends, ends, k)
  }

  after_nine(previous_ends, ends) & mask_at(bytes, at, byte => byte > 1)
}

// Marks each zero that ends a number of several bytes, and which a shorter form would leave out.
pub inline fn padding_at(bytes: [u8], at: Size, previous_ends: u64, ends: u64) -> u64 {
  proved require marks_ends(ends, bytes, at), marks_last_ends(previous_ends, bytes, at)

  claim every k in 0..64 { has_bit(result, k) == is_padding(bytes, at + k) }

  first_bytes = (ends <<% 1) | (previous_ends >> 63)
  ~first_bytes & mask_at(bytes, at, byte => byte == 0)
}

// A stream starts as if a number had just ended.
pub const ends_before_stream: u64 = 1 << 63

// Keeps the bits of `mask` that are below every bit of `stops`.
pub inline fn before_first(mask: u64, stops: u64) -> u64 {
  claim result.count_ones() == ones_below(mask, stops.trailing_zeros()) by {
    kept_ones(result, mask, 0, stops.trailing_zeros(), 0)
  }

  mask & ~stops & (stops -% 1)
}

// For each byte, eight items: the places of its set bits in order, and then 8s.
pub const set_bits: List<u8> = List.filled_by(256, byte => set_bits_of(u8(byte))).flatten()

fn set_bits_of(byte: u8) -> List<u8> {
  var places = List<u8>()
  for place in 0..8 {
    if (byte >> place) & 1 == 1 { places.push(u8(place)) }
  }

  places.grow_to(8, 8)
  places
}

// The place of the set bit that has `rank` set bits below it. It has no branches, since a seek's
// rank can't be predicted.
pub inline fn select(mask: u64, rank: Int) -> Int {
  require 0 <= rank < mask.count_ones()

  claim 0 <= result < 64
  claim has_bit(mask, result) and ones_below(mask, result) == rank

  totals = running_totals(mask)
  bytes_passed = totals_within(totals, rank)
  shift = 8 * bytes_passed
  rank_in_byte = rank - Int(((totals <<% 8) >> shift) & 0xff)
  prove rank_in_byte == rank - ones_below(mask, shift)
  proof ones_in_byte(mask, bytes_passed, 8)
  proof set_bits_are_in_order(byte_of(mask, bytes_passed), rank_in_byte)
  place = set_bits[8 * Int((mask >> shift) & 0xff) + rank_in_byte]
  proof ones_in_byte(mask, bytes_passed, place)
  shift + place
}

const each_byte: u64 = 0x0101_0101_0101_0101

// Byte k of the result counts the set bits in the mask's bytes 0 to k.
inline fn running_totals(mask: u64) -> u64 {
  claim every k in 0..8 { byte_of(result, k) == ones_below(mask, 8 * k + 8) }

  claim byte_of(result, 7) == mask.count_ones()
  claim every k in 0..7 { byte_of(result, k) <= byte_of(result, k + 1) }

  pairs = mask -% ((mask >> 1) & 0x5555_5555_5555_5555)
  nibbles = (pairs & 0x3333_3333_3333_3333) +% ((pairs >> 2) & 0x3333_3333_3333_3333)
  ((nibbles +% (nibbles >> 4)) & 0x0f0f_0f0f_0f0f_0f0f) *% each_byte
}

// How many of those totals are at most `rank`.
inline fn totals_within(totals: u64, rank: Int) -> Int {
  proved require 0 <= rank < byte_of(totals, 7) <= 64
  proved require every k in 0..7 { byte_of(totals, k) <= byte_of(totals, k + 1) }

  claim 0 <= result < 8 and rank < byte_of(totals, result)
  claim result == 0 or byte_of(totals, result - 1) <= rank

  within = (((u64(rank) *% each_byte) | top_bits) -% totals) & top_bits
  prove every k in 0..8 { has_bit(within, 8 * k + 7) == (byte_of(totals, k) <= rank) } by {
    subtraction_compares_bytes(totals, u8(rank))
  }

  proof flags_in_a_row(within)
  within.count_ones()
}

// 0 for forward, and -1 for backward, so that it can mask or flip bits.
pub type Way = Int where -1 <= it <= 0

pub inline fn way_of(step: Int) -> Way {
  claim result == if step < 0 { -1 } else { 0 }

  step >> 63
}

// How many set bits are before bit k or, going backward, at or after it.
pub spec fn ones_behind(mask: u64, way: Int, k: Int) -> Int {
  if way == 0 { ones_below(mask, k) } else { ones_below(mask, 64) - ones_below(mask, k) }
}

// Marks the bytes of a block that have exactly `count` of its ends before them or, going backward,
// at or after them. They're one number's bytes, or those of them that are in the block.
pub inline fn bytes_past(ends: u64, way: Way, count: u8) -> u64 {
  claim every k in 0..64 { has_bit(result, k) == (ones_behind(ends, way, k) == count) }

  // Each byte adds the ends in other groups of eight to those in its own.
  var group_counts = [u64(0); 8], counts = [u8(0); 64], copies = [u8(0); 64], own = [u8(0); 64]
  for k in 0..8 {
    group_counts[k] = u64((ends & other_groups[(way & 8) + k]).count_ones())
  }

  for k in 0..8 { counts.store_le64(8 * k, group_counts[k]) }
  for k in 0..8 { copies.store_le64(8 * k, ends) }
  for k in 0..8 { own.store_le64(8 * k, 0x7f3f_1f0f_0703_0100 ^ u64.wrap(way)) }

  var totals = [u8(0); 64]
  for k in 0..64 {
    prove counts[k & 56] == (ends & other_groups[(way & 8) + k / 8]).count_ones()
    prove copies[(k & 56) + (k >> 3)] == byte_of(ends, k / 8)
    proof groups_add_up(ends, way, k / 8, k % 8)
    totals[k] = counts[k & 56] +% u8((copies[(k & 56) + (k >> 3)] & own[k]).count_ones())
  }

  masks.bitmask_x64(k => totals[k] == count)
}

// For each group of eight bits, the bits before it, and then for each, the bits after it.
const other_groups: List<u64> =
  List.filled_by(8, k => low_bits(8 * k)) + List.filled_by(8, k => ~low_bits(8 * k) <<% 8)

// The offset of the first byte of the number that covers `offset`.
pub fn start_of_number(bytes: [u8], offset: Size) -> Size {
  require offset <= bytes.size

  claim result <= offset and is_place(bytes, ends_before(bytes, offset), result)
  claim every inner in result..offset { bytes[inner] >= 128 }

  var start = offset
  while start > 0 and not is_final(bytes[start - 1]) { start -= 1 }
  start
}
