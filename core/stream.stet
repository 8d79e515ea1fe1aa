import ./batches
import ./blocks
import ./check
import ./cursor { Cursor }
import ./fault { Fault, Padding }
import ./format { count_of, is_good, is_place, numbers_of, offset_of }
import ./number_loop { Numbers }
import ./pages { Pages }
import ./place { Place }
import ./scan

// Borrowed bytes that hold `count` whole, good numbers and nothing else. They were checked once, so
// reading them can't fail.
pub type Stream { pub readonly bytes: [u8], pub readonly count: Size }
  // No stream, and so no slice, ends inside a number.
  claim @bytes.is_empty() or @bytes[@bytes.size - 1] < 128
  // None of its numbers overflows, and its count is exact.
  claim is_good(@bytes)
  claim @count == count_of(@bytes) and @count == numbers_of(@bytes).size

// What plain decoding from the start gives.
pub spec fn Stream.numbers(self) -> [Int] { numbers_of(@bytes) }

// Whether a stream has just the numbers at positions `start..end` of this one, and their bytes.
pub spec fn Stream.has_slice(self, start: Int, end: Int, slice: Stream) -> Bool {
  (from, to) = (offset_of(@bytes, start), offset_of(@bytes, end))
  0 <= start <= end <= @numbers().size
    and slice.numbers() == @numbers()[start..end]
    and from <= to
    and slice.bytes == @bytes[from..to]
}

// Whether a slice is the page of at most `size` bytes that starts at this position and offset. It
// isn't empty, and it has no room for the next number.
pub spec fn Stream.has_page(self, size: Int, position: Int, offset: Int, page: Stream) -> Bool {
  end = position + page.count
  @has_slice(position, end, page)
    and offset == offset_of(@bytes, position)
    and page.count >= 1
    and 1 <= page.bytes.size <= size
    and (end == @count or page.bytes.size + format.length_of(@bytes, end) > size)
}

// Whether a fault gives the position and first byte of the first number that's over `size` bytes.
pub spec fn Stream.is_first_too_long(self, size: Int, fault: Fault) -> Bool {
  fault.kind is :page_overflow
    and fault.position < @count
    and fault.offset == offset_of(@bytes, fault.position)
    and format.are_short(@bytes, fault.position, size)
    and format.length_of(@bytes, fault.position) > size
}

internal spec fn Stream.has_place(self, place: Place) -> Bool {
  is_place(@bytes, place.position, place.offset)
}

// Checks every number, and fails at the first bad one. To read the numbers that come before a
// fault, make a Stream of `bytes[..fault.offset]`.
pub fn Stream.new(bytes: [u8], padding: Padding = :accept) -> Stream fails Fault {
  claim succeeds == format.is_good_before(bytes, bytes.size, padding)
  claim if succeeds { result.bytes == bytes }
  claim if fails fault { format.is_first_fault(bytes, fault, padding) }

  Stream { bytes, count: check.pass(bytes, Int.max_value(), padding).position }
}

// All the numbers.
pub fn Stream.values(self) -> List<u64> {
  claim result == @numbers()

  var values = List<u64>.filled(@count, 0)
  _ = batches.fill(@bytes, 0, edit values)
  values
}

// A cursor before the first number.
pub inline fn Stream.cursor(self) -> Cursor {
  claim result.is_in(self) and result.position == 0
  claim never allocates

  Cursor.at(self, @start())
}

// The numbers from the first to the last, for a `for` to loop over.
pub inline fn Stream.iter(self) -> Numbers {
  claim result.remaining() == @numbers()
  claim never allocates

  Numbers.of(self, :forward)
}

// The numbers from the last to the first, for a `for` to loop over.
pub inline fn Stream.reversed(self) -> Numbers {
  claim result.remaining() == @numbers().reversed()
  claim never allocates

  Numbers.of(self, :backward)
}

// The positions of the numbers that take more bytes than they need, in order.
pub fn Stream.padded_positions(self) -> List<Size> {
  claim result == format.padded_before(@bytes, @bytes.size)

  check.padded_positions(@bytes)
}

// The numbers at positions `start..end`, or none if that range isn't inside the stream. It scans to
// find them, so use an Index to take many slices of a long stream.
pub fn Stream.slice(self, start: Int, end: Int) -> Stream? {
  claim (result is not none) == (0 <= start <= end <= @count)
  claim if result is some(slice) { @has_slice(start, end, slice) }

  if not 0 <= start <= end <= @count { return none }
  low = @place_between(@start(), @end(), start)
  @between(low, @place_between(low, @end(), end))
}

// The numbers whose first bytes are at offsets `start..end`, or none if that range isn't inside the
// stream. The last one may run past `end`. So ranges that adjoin share out the numbers between
// them, wherever they're cut. It counts the bytes that it keeps or those that it drops, whichever
// are fewer.
pub fn Stream.slice_bytes(self, start: Int, end: Int) -> Stream? {
  claim (result is not none) == (0 <= start <= end <= @bytes.size)
  claim if result is some(slice) {
    slice.bytes == @bytes[first_start(@bytes, start)..first_start(@bytes, end)]
  }

  claim if result is some(slice) {
    @has_slice(
      format.ends_before(@bytes, first_start(@bytes, start)),
      format.ends_before(@bytes, first_start(@bytes, end)),
      slice,
    )
  }

  claim if result is some(slice) {
    every scan.count_ends(counted) returned _ {
      counted.size <= min(slice.bytes.size, @bytes.size - slice.bytes.size)
    }
  }

  claim scan.count_ends.calls.size <= 2

  if not 0 <= start <= end <= @bytes.size { return none }
  (from, to) = (next_boundary(@bytes, start), next_boundary(@bytes, end))
  bytes = @bytes[from..to]
  proof format.part_is_good(@bytes, from, to)
  count = if bytes.size <= @bytes.size - bytes.size {
    scan.count_ends(bytes)
  } else {
    proof format.part_is_good(@bytes, 0, from)
    proof format.part_is_good(@bytes, to, @bytes.size)
    @count - scan.count_ends(@bytes[..from]) - scan.count_ends(@bytes[to..])
  }

  Stream { bytes, count }
}

// Cuts the stream into pages of at most `size` bytes, or gives none if `size` is below 1. A number
// is never split, so it fails at the first that's longer than `size`, before it gives any page.
// That can't happen if `size` is 10 or more.
pub fn Stream.pages(self, size: Int) -> Pages? fails Fault {
  claim succeeds == (size < 1 or format.are_short(@bytes, @count, size))
  claim if size >= 10 { succeeds }
  claim if succeeds { (result is none) == (size < 1) }
  claim if succeeds and result is some(cut) { cut.is_of(self, size) and cut.rest() == @bytes }
  claim if fails fault { @is_first_too_long(size, fault) }
  claim never allocates

  Pages.of(self, size)
}

// Whether every number is one byte, so that positions are offsets and bytes are values. Claims and
// `proved require`s spell this out, since a caller's `must not panic` can't use one that calls it.
internal inline fn Stream.has_single_bytes(self) -> Bool { @count == @bytes.size }

internal fn Stream.start(self) -> Place { Place { position: 0, offset: 0 } }

internal fn Stream.end(self) -> Place { Place { position: @count, offset: @bytes.size } }

internal fn Stream.place_between(self, low: Place, high: Place, position: Size) -> Place {
  proved require @has_place(low), @has_place(high), low.position <= position <= high.position

  claim result.position == position and @has_place(result)
  claim result.offset == offset_of(@bytes, position) by {
    format.place_is_offset(@bytes, result.offset)
  }

  Place { position, offset: scan.offset_between(@bytes, low, high, position) }
}

internal fn Stream.between(self, low: Place, high: Place) -> Stream {
  proved require @has_place(low), @has_place(high), low.position <= high.position

  claim @has_slice(low.position, high.position, result)

  // Places whose positions are in order have their offsets in order too.
  proof format.places_are_ordered(@bytes, low.offset, high.offset)
  proof format.part_is_good(@bytes, low.offset, high.offset)

  Stream { bytes: @bytes[low.offset..high.offset], count: high.position - low.position }
}

fn is_boundary(bytes: [u8], offset: Size) -> Bool {
  require offset <= bytes.size

  offset == 0 or blocks.is_final(bytes[offset - 1])
}

fn next_boundary(bytes: [u8], offset: Size) -> Size {
  require offset <= bytes.size, is_boundary(bytes, bytes.size)

  claim result == first_start(bytes, offset)

  var boundary = offset
  while not is_boundary(bytes, boundary) { boundary += 1 }

  boundary
}

// The first offset from `offset` on at which a number starts, or the end of the bytes.
spec fn first_start(bytes: [u8], offset: Int) -> Int {
  claim result >= offset
  claim result <= 0 or result >= bytes.size or bytes[result - 1] < 128

  if offset <= 0 or offset >= bytes.size or bytes[offset - 1] < 128 {
    offset
  } else {
    first_start(bytes, offset + 1)
  }
}
