import ./blocks
import ./decode
import ./reading { Cursor }
import ./scan { Place }
import ./seek
import ./stream { Stream }

// A seek masks 64 bytes at a time from the nearer mark, so closer marks wouldn't make it faster.
const min_stride = 16

// A slice of up to this many numbers is likely to be read at once. So its bytes are asked for
// early, and its end is found by scanning them.
const short_slice = 255

// A stream, with marks that give the offset of every `stride`th number. The stream's two ends need
// no mark, so even an index without any finds every number. Nor does a stream of one-byte numbers.
pub type Index { pub readonly stream: Stream, pub readonly stride: Stride, marks: Marks }

type Stride = Int where it >= min_stride

// Item k is the offset of position `(k + 1) * stride`. Only a stream of 4 GiB needs wide marks.
type Marks = narrow(List<u32>) | wide(List<Size>)

// Builds the densest useful index that allocates at most `budget` bytes. It borrows the stream's
// bytes, and doesn't copy them.
pub fn Index.new(stream: Stream, budget: Int) -> Index {
  require budget >= 0

  claim result.memory_size() <= budget

  // It doesn't get there by leaving the budget unused: unless the marks are as close as is useful,
  // a shorter stride wouldn't cover the stream at eight bytes a mark.
  claim result.stride == min_stride or (result.stride - 1) * (budget / 8 + 1) < stream.count

  if stream.has_single_bytes() {
    return Index { stream, stride: min_stride, marks: :narrow([]) }
  }

  build(stream, budget, is_wide: stream.bytes.size > u32.max_value())
}

fn build(stream: Stream, budget: Int, is_wide: Bool) -> Index {
  require budget >= 0

  affordable = budget / if is_wide { 8 } else { 4 }
  stride = max(stream.count.ceil_div(affordable + 1), min_stride)
  mark_count = max(stream.count - 1, 0) / stride
  if is_wide {
    var marks = List<Size>.filled(mark_count, 0)
    seek.mark_every(stream.bytes, stride, edit marks, offset => offset)
    Index { stream, stride, marks: :wide(marks) }
  } else {
    var marks = List<u32>.filled(mark_count, 0)
    seek.mark_every(stream.bytes, stride, edit marks, offset => u32(offset))
    Index { stream, stride, marks: :narrow(marks) }
  }
}

// How many bytes the index has allocated.
pub fn Index.memory_size(self) -> Int {
  match @marks {
    :narrow(marks) => 4 * marks.size
    :wide(marks) => 8 * marks.size
  }
}

// The number at `position`, or none if there isn't one.
pub inline fn Index.get(self, position: Int) -> u64? {
  if not 0 <= position < @stream.count { return none }
  if @stream.has_single_bytes() { @stream.bytes[position] } else { @scan_for_value(position) }
}

simd fn Index.scan_for_value(self, position: Size) -> u64 {
  decode.number_at(@stream.bytes, @place_of(position).offset).0
}

// A cursor with `position` numbers before it, or none if the stream doesn't have that many.
pub inline fn Index.seek(self, position: Int) -> Cursor? {
  if not 0 <= position <= @stream.count { return none }
  Cursor.at(@stream, @place_of(position))
}

// The numbers at positions `start..end`, or none if that range isn't inside the stream.
pub simd fn Index.slice(self, start: Int, end: Int) -> Stream? {
  if not 0 <= start <= end <= @stream.count { return none }
  low = @place_of(start)
  if @stream.has_single_bytes() {
    blocks.prefetch(@stream.bytes, start, min(end - start, short_slice))
  } else if end - start <= short_slice {
    offset = seek.forward(@stream.bytes, low.offset, end - start)
    return @stream.between(low, Place { position: end, offset })
  }

  @stream.between(low, @place_of(end))
}

inline fn Index.place_of(self, position: Size) -> Place {
  if @stream.has_single_bytes() { return Place { position, offset: position } }
  strides = position / @stride
  @stream.place_between(@place_after(strides), @place_after(strides + 1), position)
}

// The place that's that many strides into the stream, or its end if that comes first.
inline fn Index.place_after(self, strides: Size) -> Place {
  position = strides * @stride
  if position == 0 { return @stream.start() }
  if position >= @stream.count { return @stream.end() }
  offset: Size = match @marks {
    :narrow(marks) => marks[strides - 1]
    :wide(marks) => marks[strides - 1]
  }

  Place { position, offset }
}
