import ./blocks
import ./compact_marks { CompactMarks }
import ./cursor { Cursor }
import ./decode
import ./format { offset_of }
import ./place { Place }
import ./scan
import ./stream { Stream }

// A seek masks 64 bytes at a time from the nearer mark in a list, so closer marks wouldn't make it
// faster.
const min_list_stride = 16

// A slice of up to this many numbers is likely to be read at once. So its bytes are asked for
// early, and its end is found by scanning them.
const short_slice = 255

// Up to this many numbers are about as quick to scan as a mark is to find and read from.
const short_skip = 512

// A stream, with a mark for every `stride` numbers. The stream's two ends need no mark, so even an
// index without any finds every number. Nor does a stream of one-byte numbers.
pub type Index { pub readonly stream: Stream, pub readonly stride: Stride, marks: Marks }
  // Only compact marks may be under 16 numbers apart.
  claim if @marks is :compact(marks) { @stride == marks.stride } else { @stride >= 16 }
  // Every mark is true of the stream, and none is missing.
  claim match @marks {
    :compact(marks) => marks.describes(@stream.bytes)
    :narrow(marks) => are_enough(marks.size, @stream, @stride)
      and every k in 0..marks.size { marks[k] == offset_of(@stream.bytes, (k + 1) * @stride) }
    :wide(marks) => are_enough(marks.size, @stream, @stride)
      and every k in 0..marks.size { marks[k] == offset_of(@stream.bytes, (k + 1) * @stride) }
  }

type Stride = Int where it >= compact_marks.min_stride

spec fn are_enough(marks: Int, stream: Stream, stride: Stride) -> Bool {
  stream.count == stream.bytes.size or marks == max(stream.count - 1, 0) / stride
}

// Whether its marks are compact ones. A caller's claims may use this name.
pub spec fn Index.is_guided(self) -> Bool { @marks is :compact(_) }

// A budget holds over three times as many compact marks, but they only suit some streams. In a
// list, item k is the offset of position `(k + 1) * stride`. Only a stream of 4 GiB needs wide
// marks.
type Marks = compact(CompactMarks) | narrow(List<u32>) | wide(List<Size>)

// Builds the densest useful index that allocates at most `budget` bytes. It borrows the stream's
// bytes, and doesn't copy them.
pub fn Index.new(stream: Stream, budget: Int) -> Index {
  require budget >= 0

  claim result.stream == stream
  claim result.memory_size() <= budget

  // It doesn't get there by leaving the budget unused: unless the marks are as close as is useful,
  // a shorter stride wouldn't cover the stream at four bytes a mark, or eight from 4 GiB on.
  claim result.stride == 16
    or (result.is_guided() and result.stride * stream.bytes.size <= 90 * stream.count)
    or (result.stride - 1) * (budget / (if stream.bytes.size < 1 << 32 { 4 } else { 8 }) + 1)
      < stream.count

  if stream.has_single_bytes() {
    return Index { stream, stride: min_list_stride, marks: :narrow([]) }
  }

  if CompactMarks.of(stream, budget) is some(made) {
    return Index { stream, stride: made.stride, marks: :compact(made) }
  }

  build(stream, budget, is_wide: stream.bytes.size > u32.max_value())
}

fn build(stream: Stream, budget: Int, is_wide: Bool) -> Index {
  require budget >= 0
  proved require is_wide or stream.bytes.size < 1 << 32

  affordable = budget / if is_wide { 8 } else { 4 }
  stride = max(stream.count.ceil_div(affordable + 1), min_list_stride)
  mark_count = max(stream.count - 1, 0) / stride

  // `List.filled` allocates no spare room for zeros, though it may for other values.
  if is_wide {
    var marks = List<Size>.filled(mark_count, 0)
    scan.mark_every(stream.bytes, stride, edit marks, offset => offset)
    Index { stream, stride, marks: :wide(marks) }
  } else {
    var marks = List<u32>.filled(mark_count, 0)

    // Index's claim on its marks shows that no offset wraps.
    scan.mark_every(stream.bytes, stride, edit marks, offset => u32.wrap(offset))
    Index { stream, stride, marks: :narrow(marks) }
  }
}

// How many bytes the index has allocated.
pub fn Index.memory_size(self) -> Int {
  match @marks {
    :compact(marks) => marks.memory_size()
    :narrow(marks) => 4 * marks.size
    :wide(marks) => 8 * marks.size
  }
}

// The number at `position`, or none if there isn't one.
pub inline fn Index.get(self, position: Int) -> u64? {
  claim result == @stream.numbers().get(position)
  claim before scan.forward(_, _, numbers) { numbers <= @longest_scan(position) }
  claim before scan.backward(_, _, numbers) { numbers <= @longest_scan(position) }
  claim never allocates

  if not 0 <= position < @stream.count { return none }
  if @stream.has_single_bytes() {
    proof format.single_bytes(@stream.bytes, position)
    return @stream.bytes[position]
  }

  match @marks {
    :compact(marks) if marks.is_dense => @dense_value(marks, position)
    :compact(marks) => @sparse_value(marks, position)
    :narrow(_) | :wide(_) => @scan_for_value(position)
  }
}

// Each kind of search has its own function, so that it saves only the registers that it needs.

simd fn Index.dense_value(self, marks: CompactMarks, position: Size) -> u64 {
  proved require marks.is_dense, marks.describes(@stream.bytes)
  proved require position < @stream.count < @stream.bytes.size

  claim result == @stream.numbers()[position]

  proof format.number_at_position(@stream.bytes, position)
  marks.dense_value(@stream, u32(position)) else @scan_for_value(position)
}

simd fn Index.sparse_value(self, marks: CompactMarks, position: Size) -> u64 {
  proved require not marks.is_dense, marks.describes(@stream.bytes)
  proved require position < @stream.count < @stream.bytes.size

  claim result == @stream.numbers()[position]

  proof format.number_at_position(@stream.bytes, position)
  marks.sparse_value(@stream, u32(position)) else @scan_for_value(position)
}

simd fn Index.scan_for_value(self, position: Size) -> u64 {
  proved require position < @stream.count < @stream.bytes.size

  claim result == @stream.numbers()[position]

  offset = @scan_to(position).offset
  proof format.number_at_position(@stream.bytes, position)
  decode.number_at(@stream.bytes, offset).0
}

// A cursor with `position` numbers before it, or none if the stream doesn't have that many.
pub inline fn Index.seek(self, position: Int) -> Cursor? {
  claim (result is not none) == (0 <= position <= @stream.count)
  claim if result is some(cursor) { cursor.is_in(@stream) and cursor.position == position }
  claim if result is some(cursor) { cursor.is_from(self) }
  claim before scan.forward(_, _, numbers) { numbers <= @longest_scan(position) }
  claim before scan.backward(_, _, numbers) { numbers <= @longest_scan(position) }
  claim never allocates

  if not 0 <= position <= @stream.count { return none }
  Cursor.at(@stream, @place_of(position, wanted: 0), index: self)
}

// The numbers at positions `start..end`, or none if that range isn't inside the stream.
pub simd fn Index.slice(self, start: Int, end: Int) -> Stream? {
  claim (result is not none) == (0 <= start <= end <= @stream.count)
  claim if result is some(slice) { @stream.has_slice(start, end, slice) }
  claim never allocates

  if not 0 <= start <= end <= @stream.count { return none }
  low = @place_of(start, wanted: u8(min(end - start, short_slice)))
  if end - start > short_slice or @stream.has_single_bytes() {
    return @stream.between(low, @place_of(end, wanted: 0))
  }

  offset = scan.forward(@stream.bytes, low.offset, end - start)
  @stream.between(low, Place { position: end, offset })
}

// Finds the place at `position`, for a seek or a slice. Where it can tell which they'll be, it
// prefetches the bytes of the `wanted` numbers that the caller will read from there.
simd fn Index.place_of(self, position: Size, wanted: u8) -> Place {
  proved require position <= @stream.count

  claim result.position == position and @stream.has_place(result)

  if @stream.has_single_bytes() {
    blocks.prefetch(@stream.bytes, position, wanted)
    return Place { position, offset: position }
  }

  if position == @stream.count { return @stream.end() }
  @guess(position, wanted) else @scan_to(position)
}

// Finds the place at `position`, for a cursor that skips there from `start`. It does what a seek
// does, but scans from `start` if that's nearer than the marks. So it scans no more than a seek
// may, and no more than is skipped.
internal simd fn Index.place_from(self, start: Place, position: Size) -> Place {
  proved require position <= @stream.count < @stream.bytes.size, @stream.has_place(start)

  claim result.position == position and @stream.has_place(result)

  if position == @stream.count { return @stream.end() }
  if @guess(position, wanted: 0) is some(place) { return place }
  var (low, high) = @places_around(position)
  if low.position < start.position <= position { low = start }
  if position <= start.position < high.position { high = start }
  @stream.place_between(low, high, position)
}

// Whether a cursor should scan from one position to the other without looking at the marks. That's
// never more than a seek may scan.
internal inline fn Index.is_short_skip(self, from: Size, to: Size) -> Bool {
  allowed = if @marks is :compact(marks) { marks.allowed_scan() } else { @stride / 2 }
  (to - from).abs() <= min(allowed, short_skip)
}

// How many numbers a scan for `position` may have to pass.
internal spec fn Index.longest_scan(self, position: Int) -> Int {
  if @marks is :compact(marks) { marks.longest_scan(position) } else { @stride / 2 }
}

// The place at `position` by compact marks' quick guess, or none if it misses or there are none.
inline fn Index.guess(self, position: Size, wanted: u8) -> Place? {
  proved require position < @stream.count

  claim if result is some(place) { place.position == position and @stream.has_place(place) }

  :compact(marks) = @marks else return none
  proof format.number_at_position(@stream.bytes, position)
  Place { position, offset: try marks.offset_of(@stream, u32(position), wanted) }
}

// Finds any number, by scanning from the nearer of the two places around it.
inline fn Index.scan_to(self, position: Size) -> Place {
  proved require position < @stream.count < @stream.bytes.size

  claim result.position == position and @stream.has_place(result)

  (low, high) = @places_around(position)
  @stream.place_between(low, high, position)
}

// A known place on each side of `position`. The nearer is at most `longest_scan` numbers away.
inline fn Index.places_around(self, position: Size) -> (Place, Place) {
  proved require position < @stream.count < @stream.bytes.size

  match @marks {
    :compact(marks) => marks.places_around(position, @stream)
    :narrow(marks) => @stride_around(position, k => marks[k])
    :wide(marks) => @stride_around(position, k => marks[k])
  }
}

// The two ends of the stride that has `position`, by a list of marks.
inline fn Index.stride_around(self, position: Size, mark: fn(Size) -> Size) -> (Place, Place) {
  strides = position / @stride
  (@place_after(strides, mark), @place_after(strides + 1, mark))
}

// The place that's that many strides into the stream, or its end if that comes first.
inline fn Index.place_after(self, strides: Size, mark: fn(Size) -> Size) -> Place {
  position = strides * @stride
  if position == 0 { return @stream.start() }
  if position >= @stream.count { return @stream.end() }
  proof format.offset_is_place(@stream.bytes, position)
  Place { position, offset: mark(strides - 1) }
}
