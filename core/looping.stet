import ./batches
import ./stream { Stream }

// Large enough that a loop seldom stops to decode, and small enough to clear for each short stream.
const batch_size = 256

// A batch is never full, since junk may follow its numbers.
type Slot = Int where 0 <= it < batch_size

internal type Direction = forward | backward

// A stream's numbers in one direction, for a `for` to loop over. It decodes a batch at a time.
pub type Numbers {
  rest: [u8],  // The numbers that it hasn't decoded.
  direction: Direction,
  has_single_bytes: Bool,
  at: Slot = 0,
  filled: Slot = 0,
  batch: [u64; batch_size] = [0; batch_size],
}

internal inline fn Numbers.of(stream: Stream, direction: Direction) -> Numbers {
  Numbers { rest: stream.bytes, direction, has_single_bytes: stream.has_single_bytes() }
}

pub Numbers is Iterator {
  inline fn next(edit self) -> u64? {
    match @direction {
      :forward => @take_first()
      :backward => @take_last()
    }
  }
}

inline fn Numbers.take_first(edit self) -> u64? {
  // With this test first, the compiler can give the caller a plain loop over the bytes.
  if @has_single_bytes {
    byte = try @rest.first()
    @rest = @rest[1..]
    return byte
  }

  if @at >= @filled {
    if @rest.is_empty() { return none }
    (count, end) = batches.decode_range(@rest, 0, @rest.size, edit @batch)
    (@rest, @at, @filled) = (@rest[end..], 0, count)
  }

  value = @batch[@at]
  @at += 1
  value
}

inline fn Numbers.take_last(edit self) -> u64? {
  if @has_single_bytes {
    byte = try @rest.last()
    @rest = @rest[..@rest.size - 1]
    return byte
  }

  if @at == 0 {
    if @rest.is_empty() { return none }
    (count, start) = batches.decode_last(@rest, edit @batch)
    (@rest, @at) = (@rest[..start], count)
  }

  @at -= 1
  @batch[@at]
}
