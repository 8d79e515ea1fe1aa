// Adds up checked numbers a batch at a time.

part proofs/summing

import ./batches
import ./format { sum_before }
import ./place { Place }
import ./scan
import ./stream { Stream }

// A search decodes up to a batch more than it needs, and each call clears one.
const batch_size = 256

// Passes the numbers from `from` to `to`, but stops before one that would take their sum past
// `limit`. It returns where it stopped, and the sum of those that it passed.
pub simd fn sum_within(stream: Stream, from: Place, to: Place, limit: u64) -> (Place, u64) {
  spec before = sum_before(stream.bytes, from.position)

  proved require stream.has_place(from), stream.has_place(to), from.position <= to.position

  claim stream.has_place(result.0) and from.position <= result.0.position <= to.position
  claim result.1 == sum_before(stream.bytes, result.0.position) - before and result.1 <= limit
  claim result.0.position == to.position
    or sum_before(stream.bytes, result.0.position + 1) - before > limit

  var batch = [u64(0); batch_size], place = from, room = limit
  while place.position < to.position {
    invariant stream.has_place(place) and from.position <= place.position <= to.position
    invariant limit - room == sum_before(stream.bytes, place.position) - before and room <= limit
    decreases to.position - place.position

    (count, end) = batches.decode_range(stream.bytes, place.offset, to.offset, edit batch)
    if count == 0 { never }  // So a caller's build sees that it ends, without the claims.
    sum = sum_of(batch[..count])
    proof sum_of_batch(stream.bytes, place.position, batch, count)
    if sum > room {
      var passed: Size = 0
      while batch[passed] <= room {
        invariant passed < count and room <= limit
        invariant limit - room == sum_before(stream.bytes, place.position + passed) - before
        decreases count - passed

        room -= batch[passed]
        passed += 1
      }

      offset = scan.forward(stream.bytes, place.offset, passed)
      return (Place { position: place.position + passed, offset }, limit - room)
    }

    proof format.offset_is_place(stream.bytes, place.position + count)
    room -= u64(sum)
    place = Place { position: place.position + count, offset: end }
  }

  (place, limit - room)
}

// Low and high bits are added up apart, so that neither sum overflows and the loop can use vectors.
// If they're split at a whole byte, the compiler picks them out with slower shuffles.
inline fn sum_of(values: [u64]) -> i128 {
  require values.size <= batch_size

  claim result == values.sum()

  var low: u64 = 0, high: u64 = 0
  for done, value in values {
    // The two sums hold the exact one between them, and a whole batch fits in each.
    invariant 1024 * high + low == values[..done].sum() and low <= done << 10 and high <= done << 54

    low += value & 0x3ff
    high += value >> 10
  }

  (i128(high) << 10) + low
}
