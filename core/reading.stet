import ./batches
import ./decode
import ./scan { Place }
import ./stream { Stream }

// A place between two numbers of a stream, from which you can read either way. `position` numbers
// and `offset` bytes come before it.
pub type Cursor { stream: Stream, pub readonly position: Size, pub readonly offset: Size }

internal fn Cursor.at(stream: Stream, place: Place) -> Cursor {
  Cursor { stream, position: place.position, offset: place.offset }
}

// Reads the number after the cursor and moves past it, or returns none at the stream's end.
pub inline fn Cursor.next(edit self) -> u64? {
  if @offset >= @stream.bytes.size { return none }
  (value, end) = decode.number_at(@stream.bytes, @offset)
  @position += 1
  @offset = end
  value
}

// Reads the number before the cursor and moves back past it, or returns none at the stream's start.
pub inline fn Cursor.previous(edit self) -> u64? {
  if @offset == 0 { return none }
  @position -= 1
  @offset = decode.start_before(@stream.bytes, @offset)
  decode.number_at(@stream.bytes, @offset).0
}

// Reads the next numbers into the start of `out`, and returns how many. That's `out.size` unless
// the stream ends first. Given room for a few hundred, it's much faster than `next`.
pub fn Cursor.read_into(edit self, edit out: [u64]) -> Size {
  count = min(out.size, @stream.count - @position)
  @offset = batches.fill(@stream.bytes, @offset, edit out[..count])
  @position += count
  count
}

// Moves past that many numbers without decoding them, backward if `numbers` is negative. If there
// aren't that many, it returns false and stays where it is.
pub fn Cursor.skip(edit self, numbers: Int) -> Bool {
  if not -@position <= numbers <= @stream.count - @position { return false }
  @move_to(@position + numbers)
  true
}

fn Cursor.move_to(edit self, position: Size) {
  here = Place { position: @position, offset: @offset }
  (low, high) = if position < @position { (@stream.start(), here) } else { (here, @stream.end()) }
  @offset = @stream.place_between(low, high, position).offset
  @position = position
}

// Large enough that few numbers miss the vector decoders, and small enough to stay in the cache.
const batch_size = 512

type Direction = forward | backward

// A stream's numbers in one direction, for a `for` to loop over. It decodes a batch at a time.
pub type Numbers {
  cursor: Cursor,
  direction: Direction,
  batch: [u64; batch_size] = [0; batch_size],
  filled: Size = 0,
  taken: Size = 0,
}

internal fn Numbers.forward(stream: Stream) -> Numbers {
  Numbers { cursor: Cursor.at(stream, stream.start()), direction: :forward }
}

internal fn Numbers.backward(stream: Stream) -> Numbers {
  Numbers { cursor: Cursor.at(stream, stream.end()), direction: :backward }
}

pub Numbers is Iterator {
  inline fn next(edit self) -> u64? {
    if @taken >= @filled {
      @filled = read_batch(edit @cursor, @direction, edit @batch)
      @taken = 0
      if @filled == 0 { return none }
    }

    @taken += 1
    @batch[@taken - 1]
  }
}

// `simd` also keeps this out of the caller's loop, since such a function is never inlined there.
simd fn read_batch(edit cursor: Cursor, direction: Direction, edit batch: [u64]) -> Size {
  match direction {
    :forward => cursor.read_into(edit batch)
    :backward => {
      count = min(batch.size, cursor.position)
      cursor.move_to(cursor.position - count)
      _ = batches.fill(cursor.stream.bytes, cursor.offset, edit batch[..count])
      batch[..count].reverse()
      count
    }
  }
}
