part proofs/number_loop

import ./batches
import ./format { count_of, is_good, numbers_of, offset_of }
import ./stream { Stream }

// Large enough that a loop seldom stops to decode, and small enough to clear for each short stream.
const batch_size = 256

// A batch is never full, since junk may follow its numbers.
type Slot = Int where 0 <= it < batch_size

internal type Direction = forward | backward

// A stream's numbers in one direction, for a `for` to loop over. It decodes a batch at a time.
pub type Numbers {
  rest: [u8],  // The numbers that it hasn't decoded.
  direction: Direction,
  has_single_bytes: Bool,
  at: Slot = 0,
  filled: Slot = 0,
  batch: [u64; batch_size] = [0; batch_size],
}
  claim is_good(@rest)
  claim if @has_single_bytes { count_of(@rest) == @rest.size and @at == 0 and @filled == 0 }
  claim @direction is :backward or @at <= @filled

// The numbers that it has yet to give, in the order that it will give them.
pub spec fn Numbers.remaining(self) -> [Int] {
  match @direction {
    :forward => exact(@batch[@at..@filled]) + numbers_of(@rest)
    :backward => (numbers_of(@rest) + exact(@batch[..@at])).reversed()
  }
}

spec fn exact(values: [u64]) -> [Int] { values.map(value => Int(value)) }

// Whether a call gave the first of the numbers that remained, or none if there weren't any.
internal spec fn is_step(before: [Int], given: u64?, after: [Int]) -> Bool {
  if given is some(value) {
    before == [Int(value)] + after
  } else {
    before.is_empty() and after.is_empty()
  }
}

internal inline fn Numbers.of(stream: Stream, direction: Direction) -> Numbers {
  Numbers { rest: stream.bytes, direction, has_single_bytes: stream.has_single_bytes() }
}

pub Numbers is Iterator {
  inline fn next(edit self) -> u64? {
    claim is_step((old self).remaining(), result, @remaining())
    claim never allocates

    // This follows from the first, but it's the form that proves that a caller's `for` ends.
    claim result is none or @remaining().size < (old self).remaining().size

    match @direction {
      :forward => @take_first()
      :backward => @take_last()
    }
  }
}

inline fn Numbers.take_first(edit self) -> u64? {
  proved require @direction is :forward

  claim is_step((old self).remaining(), result, @remaining())

  // With this test first, the compiler can give the caller a plain loop over the bytes.
  if @has_single_bytes {
    byte = try @rest.first()
    proof first_byte(@rest)
    @rest = @rest[1..]
    return byte
  }

  if @at >= @filled {
    if @rest.is_empty() { return none }
    (count, end) = batches.decode_range(@rest, 0, @rest.size, edit @batch)
    proof first_batch(@rest, @batch, count)
    (@rest, @at, @filled) = (@rest[end..], 0, count)
  }

  value = @batch[@at]
  @at += 1
  value
}

inline fn Numbers.take_last(edit self) -> u64? {
  proved require @direction is :backward

  claim is_step((old self).remaining(), result, @remaining())

  if @has_single_bytes {
    byte = try @rest.last()
    proof last_byte(@rest)
    @rest = @rest[..@rest.size - 1]
    return byte
  }

  if @at == 0 {
    if @rest.is_empty() { return none }
    (count, start) = batches.decode_last(@rest, edit @batch)
    proof last_batch(@rest, @batch, count)
    (@rest, @at) = (@rest[..start], count)
  }

  @at -= 1
  @batch[@at]
}
