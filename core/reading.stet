import ./batches
import ./decode
import ./scan { Place }
import ./stream { Stream }

// A place between two numbers of a stream, from which you can read either way. `position` numbers
// and `offset` bytes come before it.
pub type Cursor { stream: Stream, pub readonly position: Size, pub readonly offset: Size }

internal fn Cursor.at(stream: Stream, place: Place) -> Cursor {
  Cursor { stream, position: place.position, offset: place.offset }
}

// Reads the number after the cursor and moves past it, or returns none at the stream's end.
pub inline fn Cursor.next(edit self) -> u64? {
  if @offset >= @stream.bytes.size { return none }
  (value, end) = decode.number_at(@stream.bytes, @offset)
  @position += 1
  @offset = end
  value
}

// Reads the number before the cursor and moves back past it, or returns none at the stream's start.
pub inline fn Cursor.previous(edit self) -> u64? {
  if @offset == 0 { return none }
  @position -= 1
  @offset = decode.start_before(@stream.bytes, @offset)
  decode.number_at(@stream.bytes, @offset).0
}

// Reads the next numbers into the start of `out`, and returns how many. That's `out.size` unless
// the stream ends first. Given room for a few hundred, it's much faster than `next`.
pub fn Cursor.read_into(edit self, edit out: [u64]) -> Size {
  count = min(out.size, @stream.count - @position)
  @offset = batches.fill(@stream.bytes, @offset, edit out[..count])
  @position += count
  count
}

// Moves past that many numbers without decoding them, backward if `numbers` is negative. If there
// aren't that many, it returns false and stays where it is.
pub fn Cursor.skip(edit self, numbers: Int) -> Bool {
  if not -@position <= numbers <= @stream.count - @position { return false }
  @move_to(@position + numbers)
  true
}

fn Cursor.move_to(edit self, position: Size) {
  here = Place { position: @position, offset: @offset }
  (low, high) = if position < @position { (@stream.start(), here) } else { (here, @stream.end()) }
  @offset = @stream.place_between(low, high, position).offset
  @position = position
}

// Large enough that a loop seldom stops to decode, and small enough to clear for each short stream.
const batch_size = 256

// A batch is never full, since junk may follow its numbers.
type Slot = Int where 0 <= it < batch_size

internal type Direction = forward | backward

// A stream's numbers in one direction, for a `for` to loop over. It decodes a batch at a time.
pub type Numbers {
  rest: [u8],  // The numbers that it hasn't decoded.
  direction: Direction,
  has_single_bytes: Bool,
  at: Slot = 0,
  filled: Slot = 0,
  batch: [u64; batch_size] = [0; batch_size],
}

internal inline fn Numbers.of(stream: Stream, direction: Direction) -> Numbers {
  Numbers { rest: stream.bytes, direction, has_single_bytes: stream.has_single_bytes() }
}

pub Numbers is Iterator {
  inline fn next(edit self) -> u64? {
    match @direction {
      :forward => @take_first()
      :backward => @take_last()
    }
  }
}

inline fn Numbers.take_first(edit self) -> u64? {
  // With this test first, the compiler can give the caller a plain loop over the bytes.
  if @has_single_bytes {
    byte = try @rest.first()
    @rest = @rest[1..]
    return byte
  }

  if @at >= @filled {
    if @rest.is_empty() { return none }
    (count, end) = batches.decode_range(@rest, 0, @rest.size, edit @batch)
    (@rest, @at, @filled) = (@rest[end..], 0, count)
  }

  value = @batch[@at]
  @at += 1
  value
}

inline fn Numbers.take_last(edit self) -> u64? {
  if @has_single_bytes {
    byte = try @rest.last()
    @rest = @rest[..@rest.size - 1]
    return byte
  }

  if @at == 0 {
    if @rest.is_empty() { return none }
    (count, start) = batches.decode_before(@rest, @rest.size, edit @batch)
    (@rest, @at) = (@rest[..start], count)
  }

  @at -= 1
  @batch[@at]
}
