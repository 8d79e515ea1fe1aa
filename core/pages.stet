import ./blocks
import ./fault { Fault }
import ./format { are_short, ends_before, is_boundary, length_of, offset_of }
import ./place { Place }
import ./scan
import ./stream { Stream }

// No number of a Stream is longer than this.
const max_number_size = 10

// A slice, and where it starts in the stream that was cut.
pub data Page { position: Size, offset: Size, stream: Stream }

// A stream's pages from the first to the last, for a `for` to loop over.
pub type Pages {
  pub readonly stream: Stream,
  pub readonly size: Int,
  internal readonly place: Place,  // Where the next page starts.
}
  claim @stream.has_place(@place)
  // Every number fits a page, so the loop can't get stuck.
  claim @size >= 1 and are_short(@stream.bytes, @stream.count, @size)

pub spec fn Pages.is_of(self, stream: Stream, size: Int) -> Bool {
  @stream == stream and @size == size
}

// The bytes that it has yet to give.
pub spec fn Pages.rest(self) -> [u8] { @stream.bytes[@place.offset..] }

internal fn Pages.of(stream: Stream, size: Int) -> Pages? fails Fault {
  if size < 1 { return none }
  if first_longer(stream, size) is some(offset) {
    position = scan.count_ends(stream.bytes[..offset])
    proof format.place_is_offset(stream.bytes, offset)
    fail Fault { kind: :page_overflow, offset, position }
  }

  Pages { stream, size, place: stream.start() }
}

// The offset of the first number that takes more than `size` bytes.
fn first_longer(stream: Stream, size: Int) -> Size? {
  require size >= 1

  claim if result is some(offset) {
    position = ends_before(stream.bytes, offset)
    is_boundary(stream.bytes, offset)
      and position < stream.count
      and are_short(stream.bytes, position, size)
      and length_of(stream.bytes, position) > size
  } else {
    are_short(stream.bytes, stream.count, size)
  }

  claim if size >= 10 { result is none }

  if size >= max_number_size or stream.has_single_bytes() {
    prove every position in 0..stream.count { length_of(stream.bytes, position) <= size } by {
      if stream.count == stream.bytes.size { format.single_bytes(stream.bytes, position) }
    }

    return none
  }

  var start: Size = 0
  for at, byte in stream.bytes {
    // The number that has this byte begins at `start`.
    invariant format.is_place(stream.bytes, ends_before(stream.bytes, at), start)

    proof format.place_is_offset(stream.bytes, start)
    proof format.next_place(stream.bytes, at, stream.bytes.size)
    proof format.place_is_offset(stream.bytes, format.end_of(stream.bytes, at))
    if at - start >= size { return start }
    if blocks.is_final(byte) { start = at + 1 }
  }

  none
}

pub Pages is Iterator {
  fn next(edit self) -> Page? {
    claim @is_of(old @stream, old @size)
    claim if result is some(page) {
      @stream.has_page(@size, page.position, page.offset, page.stream)
        and page.offset == @stream.bytes.size - (old self).rest().size
    }

    // No byte is lost or repeated.
    claim if result is some(page) {
      (old self).rest() == page.stream.bytes + @rest()
    } else {
      (old self).rest().is_empty() and @rest().is_empty()
    }

    claim never allocates

    // This follows from those, but it's the form that proves that a caller's `for` ends.
    claim result is none or @rest().size < (old self).rest().size

    start = @place
    bytes = @stream.bytes
    if start.offset == bytes.size { return none }

    // The page stops before the first number that runs past its size.
    limit = start.offset + min(@size, bytes.size - start.offset)
    end = blocks.start_of_number(bytes, limit)
    proof format.place_is_offset(bytes, start.offset)
    count = scan.count_ends(bytes[start.offset..end])
    proof format.ends_of_part(bytes, start.offset, end, end - start.offset)
    @place = Place { position: start.position + count, offset: end }
    Page { position: start.position, offset: start.offset, stream: @stream.between(start, @place) }
  }
}
