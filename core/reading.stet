import ./decode
import ./scan { Place }
import ./stream { Stream }

// A place between two numbers of a stream, from which you can read either way. `position` numbers
// and `offset` bytes come before it.
pub type Cursor { stream: Stream, pub readonly position: Size, pub readonly offset: Size }

internal fn Cursor.at(stream: Stream, place: Place) -> Cursor {
  Cursor { stream, position: place.position, offset: place.offset }
}

pub Cursor is Iterator {
  // Reads the number after the cursor and moves past it, or returns none at the stream's end.
  inline fn next(edit self) -> u64? {
    if @offset >= @stream.bytes.size { return none }
    (value, end) = decode.number_at(@stream.bytes, @offset)
    @position += 1
    @offset = end
    value
  }
}

// Reads the number before the cursor and moves back past it, or returns none at the stream's start.
pub inline fn Cursor.previous(edit self) -> u64? {
  if @offset == 0 { return none }
  @position -= 1
  @offset = decode.start_before(@stream.bytes, @offset)
  decode.number_at(@stream.bytes, @offset).0
}

// Reads the next numbers into the start of `out`, and returns how many. That's `out.size` unless
// the stream ends first. Given room for a few hundred, it's much faster than `next`.
pub fn Cursor.read_into(edit self, edit out: [u64]) -> Size {
  count = min(out.size, @stream.count - @position)
  @offset = decode.fill(@stream.bytes, @offset, edit out[..count])
  @position += count
  count
}

// Moves past that many numbers without decoding them, backward if `numbers` is negative. If there
// aren't that many, it returns false and stays where it is.
pub fn Cursor.skip(edit self, numbers: Int) -> Bool {
  if not -@position <= numbers <= @stream.count - @position { return false }
  here = Place { position: @position, offset: @offset }
  (low, high) = if numbers < 0 { (@stream.start(), here) } else { (here, @stream.end()) }
  place = @stream.place_between(low, high, @position + numbers)
  @position = place.position
  @offset = place.offset
  true
}

// A stream's numbers, from the last to the first.
pub type Reversed { cursor: Cursor }

internal fn Reversed.of(stream: Stream) -> Reversed {
  Reversed { cursor: Cursor.at(stream, stream.end()) }
}

pub Reversed is Iterator {
  inline fn next(edit self) -> u64? { @cursor.previous() }
}
