// Streams for the tests. Random bytes would seldom have a long number or a long run of short ones.

import random

// Appends a number of exactly `length` bytes, which is sometimes padded.
pub fn add_number(edit bytes: List<u8>, length: Int, edit rng: random.Rng) {
  for _ in 1..length { bytes.push(u8(128 + payload(edit rng))) }
  bytes.push(u8(if length == 10 { rng.below(2) } else { payload(edit rng) }))
}

fn payload(edit rng: random.Rng) -> Int {
  match rng.below(16) {
    0 => 0
    1 => 127
    else => rng.below(128)
  }
}

// Up to some 600 good numbers, in runs that each have their own range of lengths.
pub fn good(seed: u32) -> List<u8> {
  var rng = random.new(seed), bytes = List<u8>()
  for _ in 0..rng.below(5) {
    longest = [1, 1, 2, 3, 8, 9, 10, 10][rng.below(8)]
    shortest = if rng.chance(0.25) { longest } else { 1 }
    for _ in 0..rng.below(if longest == 1 { 250 } else { 100 }) {
      add_number(edit bytes, shortest + rng.below(longest - shortest + 1), edit rng)
    }
  }

  bytes
}

// Numbers that all have one mix of lengths, apart from about `bursts` runs of long or short ones.
pub fn steady(seed: u32, count: Size, bursts: Size = 2) -> List<u8> {
  var rng = random.new(seed), bytes = List<u8>(), burst = 0, burst_length = 1
  (shortest, longest) = [(1, 2), (1, 5), (1, 10), (2, 2), (10, 10), (1, 10)][seed % 6]
  for _ in 0..count {
    if rng.below(count) < bursts {
      (burst, burst_length) = (rng.below(40), [1, 10][rng.below(2)])
    }

    length = if seed % 6 == 5 and rng.chance(0.95) { 1 } else { rng.between(shortest, longest) }
    add_number(edit bytes, if burst > 0 { burst_length } else { length }, edit rng)
    burst -= 1
  }

  bytes
}

// A good stream with some runs of bytes overwritten, which may also be cut short.
pub fn damaged(seed: u32) -> List<u8> {
  var rng = random.stream(seed, 1), bytes = good(seed)
  for _ in 0..rng.below(3) {
    at = rng.below(bytes.size + 1)
    bytes[at..].first_items(rng.below(13)).fill([u8(0), 1, 2, 0x80, 0x81, 0xff][rng.below(6)])
  }

  if rng.chance(0.5) { bytes.truncate(rng.below(bytes.size + 1)) }
  bytes
}
