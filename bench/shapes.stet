// The benchmarks' inputs. Changing how one is drawn would make its old times useless.

import leb128
import random

// Those in bytes draw a length, and then a number of just that length. Those in bits draw a width,
// and then any number that fits it. Gaps are never 0 except in the last shape, and are small enough
// that their totals fit.
pub table Shape     | title: Str {
  one_byte          | "1 byte"
  rare_2_or_3_bytes | "rare 2-3 bytes"
  up_to_5_bytes     | "1-5 bytes"
  up_to_10_bytes    | "1-10 bytes"
  rare_14_bits      | "rare 14 bits"
  up_to_32_bits     | "1-32 bits"
  up_to_64_bits     | "1-64 bits"
  small_gaps        | "small gaps"
  rare_large_gaps   | "rare large gaps"
  varied_gaps       | "varied gaps"
  zero_gaps         | "zero gaps"
}

fn Shape.draw(self, edit rng: random.Rng) -> u64 {
  match self {
    :one_byte => of_length(1, edit rng)
    :rare_2_or_3_bytes => of_length(if rng.below(20) == 0 { 2 + rng.below(2) } else { 1 }, edit rng)
    :up_to_5_bytes => of_length(1 + rng.below(5), edit rng)
    :up_to_10_bytes => of_length(1 + rng.below(10), edit rng)
    :rare_14_bits => of_width(if rng.below(20) == 0 { 14 } else { 7 }, edit rng)
    :up_to_32_bits => of_width(1 + rng.below(32), edit rng)
    :up_to_64_bits => of_width(min(1 + rng.below(70), 64), edit rng)
    :small_gaps => 1 + u64(rng.below(127))
    :rare_large_gaps => 1 + u64(rng.below(if rng.below(20) == 0 { 30_000 } else { 127 }))
    :varied_gaps => 1 + (rng.next() >> (57 - 7 * rng.below(5)))
    :zero_gaps => if rng.below(100_000) == 0 { 200 } else { 0 }
  }
}

// Appends that many numbers.
pub fn Shape.put(self, edit bytes: List<u8>, count: Size, edit rng: random.Rng) {
  for _ in 0..count { leb128.put(edit bytes, @draw(edit rng)) }
}

// That many numbers, which are the same in every run.
pub fn Shape.bytes(self, count: Size) -> List<u8> {
  var rng = random.new(1), bytes = List<u8>()
  @put(edit bytes, count, edit rng)
  bytes
}

fn of_length(length: Int, edit rng: random.Rng) -> u64 {
  least = if length == 1 { 0 } else { u64(1) << (7 * (length - 1)) }
  max(of_width(min(7 * length, 64), edit rng), least)
}

fn of_width(bits: Int, edit rng: random.Rng) -> u64 { rng.next() >> (64 - bits) }
