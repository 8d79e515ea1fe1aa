import ./blocks
import ./format { end_of, ends_before, is_boundary, offset_of }
import ./scan { Fault, Place }
import ./seek
import ./stream { Stream }

// No number of a Stream is longer than this.
const max_number_size = 10

// A slice, and where it starts in the stream that was cut.
pub data Page { position: Size, offset: Size, stream: Stream }

// A stream's pages from the first to the last, for a `for` to loop over.
pub type Pages { stream: Stream, size: Int, internal readonly place: Place }

internal fn Pages.of(stream: Stream, size: Int) -> Pages? fails Fault {
  if size < 1 { return none }
  if first_longer(stream, size) is some(offset) {
    fail Fault { kind: :page_overflow, offset, position: seek.count_ends(stream.bytes[..offset]) }
  }

  Pages { stream, size, place: stream.start() }
}

// The offset of the first number that takes more than `size` bytes.
fn first_longer(stream: Stream, size: Int) -> Size? {
  if size >= max_number_size or stream.has_single_bytes() { return none }
  var start: Size = 0
  for at, byte in stream.bytes {
    if at - start >= size { return start }
    if blocks.is_final(byte) { start = at + 1 }
  }

  none
}

pub Pages is Iterator {
  fn next(edit self) -> Page? {
    start = @place
    rest = @stream.bytes[start.offset..]
    if rest.is_empty() { return none }

    // The page stops before the first number that runs past its size.
    length = blocks.start_of_number(rest, min(@size, rest.size))
    count = seek.count_ends(rest[..length])
    @place = Place { position: start.position + count, offset: start.offset + length }
    Page { position: start.position, offset: start.offset, stream: @stream.between(start, @place) }
  }
}
