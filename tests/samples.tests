// Streams for the tests. Random bytes would seldom have a long number or a long run of short ones.

import leb128
import random
import ./helpers { runs }

// Appends a number of exactly `length` bytes, which is sometimes padded.
pub fn add_number(edit bytes: List<u8>, length: Int, edit rng: random.Rng) {
  for _ in 1..length { bytes.push(u8(128 + payload(edit rng))) }
  bytes.push(u8(if length == 10 { rng.below(2) } else { payload(edit rng) }))
}

fn payload(edit rng: random.Rng) -> Int {
  match rng.below(16) {
    0 => 0
    1 => 127
    else => rng.below(128)
  }
}

// Up to some 600 good numbers, in runs that each have their own range of lengths.
pub fn good(seed: u32) -> List<u8> {
  var rng = random.new(seed), bytes = List<u8>()
  for _ in 0..rng.below(5) {
    longest = [1, 1, 2, 3, 8, 9, 10, 10][rng.below(8)]
    shortest = if rng.chance(0.25) { longest } else { 1 }
    for _ in 0..rng.below(if longest == 1 { 250 } else { 100 }) {
      add_number(edit bytes, shortest + rng.below(longest - shortest + 1), edit rng)
    }
  }

  bytes
}

// Numbers that all have one mix of lengths, apart from about `bursts` runs of long or short ones.
pub fn steady(seed: u32, count: Size, bursts: Size = 2) -> List<u8> {
  var rng = random.new(seed), bytes = List<u8>(), burst = 0, burst_length = 1
  (shortest, longest) = [(1, 2), (1, 5), (1, 10), (2, 2), (10, 10), (1, 10)][seed % 6]
  for _ in 0..count {
    if rng.below(count) < bursts {
      (burst, burst_length) = (rng.below(40), [1, 10][rng.below(2)])
    }

    length = if seed % 6 == 5 and rng.chance(0.95) { 1 } else { rng.between(shortest, longest) }
    add_number(edit bytes, if burst > 0 { burst_length } else { length }, edit rng)
    burst -= 1
  }

  bytes
}

pub fn uneven(count: Size) -> List<u8> { runs(short: 500, long: 500, count) }

// Streams that get each kind of mark. In the last, a run of long numbers loses some compact marks.
pub fn marked_in_some_way(seed: u32) -> List<u8> {
  match seed % 4 {
    0 => good(seed)
    1 => uneven(4000)
    2 => steady(seed / 4, 4000)
    else => runs(short: 12_000, long: 70, count: 12_070) + List.filled(12_000, u8(2))
  }
}

// A good stream with some runs of bytes overwritten, which may also be cut short.
pub fn damaged(seed: u32) -> List<u8> {
  var rng = random.stream(seed, 1), bytes = good(seed)
  for _ in 0..rng.below(3) {
    at = rng.below(bytes.size + 1)
    bytes[at..].first_items(rng.below(13)).fill([u8(0), 1, 2, 0x80, 0x81, 0xff][rng.below(6)])
  }

  if rng.chance(0.5) { bytes.truncate(rng.below(bytes.size + 1)) }
  bytes
}

// The gaps 5, 0, 0, 300, 1 and 16384.
pub const six_gaps: List<u8> = [0x05, 0, 0, 0xac, 0x02, 0x01, 0x80, 0x80, 0x01]

// The gaps 2^64 - 2, 1, 0 and 1.
pub const gaps_at_limit: List<u8> = [u8(0xfe)] + List.filled(8, u8(0xff)) + [u8(1), 1, 0, 1]

pub data Gaps { bytes: List<u8>, base: u64 }

// Up to some 1,500 gaps whose totals fit, in runs of zeros and of each size. A few are padded, and
// the last total is often the largest that there can be.
pub fn gaps(seed: u32) -> Gaps {
  var rng = random.new(seed), bytes = List<u8>(), room = u64.max_value()
  for _ in 0..rng.below(6) {
    widest = [0, 0, 1, 7, 7, 14, 33, 50, 64][rng.below(9)]
    for _ in 0..rng.below(300) {
      wanted = if widest == 0 { 0 } else { rng.next() >> (63 - rng.below(widest)) }
      gap = if wanted <= room { wanted } else { room / 2 }
      room -= gap
      leb128.put(edit bytes, gap)
      if widest > 7 and gap < 1 << 56 and rng.chance(0.05) {
        bytes[bytes.size - 1] += 128
        bytes.push(0)
      }
    }
  }

  Gaps { bytes, base: [0, min(1000, room), room][rng.below(3)] }
}

// A million gaps, all 0 but for 7 at position 0 and 200 at position 600,000.
pub fn mostly_zeros() -> List<u8> {
  concat([[u8(7)], List.filled(599_999, u8(0)), [u8(0xc8), 1], List.filled(399_999, u8(0))])
}

// An index for totals has to give the same answers within each of these.
pub const budgets: List<Int> = [0, 7, 64, 65_536]

// A target that's on one of these totals, or just beside one, or at either end of the range.
pub fn target(totals: [u64], edit rng: random.Rng) -> u64 {
  if totals.is_empty() or rng.chance(0.1) { return [0, u64.max_value()][rng.below(2)] }
  totals[rng.below(totals.size)] +% u64(rng.below(3)) -% 1
}
