import ./batches
import ./blocks { block_size }
import ./decode
import ./format { offset_of }
import ./index { Index }
import ./place { Place }
import ./scan
import ./stream { Stream }

// A cursor clears its batch when it's made, so a larger one would slow every seek.
const batch_size = 200

// A batch is never full, since junk may follow its numbers.
type Slot = Int where 0 <= it < batch_size

// A Size with room for a u16 more, so that adding one needs no guard.
type Base = Int where 0 <= it <= (1 << 56) - (1 << 16)

// A cursor decodes a batch only once it has read this many numbers in a row in one direction, so
// that a caller who jumps about doesn't pay for numbers that it never reads. It also keeps
// streams of under 16 bytes, which `decode_with_bounds` doesn't take, from getting that far.
const warm_up = 24

// A skip by marks prefetches for later ones only if it passes at most this many bytes.
const max_prefetch_size = 2048

// A place between two numbers of a stream, from which you can read either way. `position` numbers
// and `offset` bytes come before it. One from an index borrows it, and uses its marks to skip far.
pub type Cursor {
  stream: Stream,
  index: read Index?,  // The index that it came from, if any.
  pub readonly position: Size,
  pub readonly offset: Size,

  // How many numbers it has read singly in a row. It's negative if they went backward.
  run: Int = 0,

  // The batch has `filled` numbers, of which `slot` are before the cursor.
  slot: Slot = 0,
  filled: Slot = 0,
  first: Base = 0,
  base: Base = 0,
  bounds: [u16; batch_size] = [0; batch_size],
  values: [u64; batch_size] = [0; batch_size],
}
  // Its offset is where plain decoding is after that many numbers.
  claim @position <= @stream.count and @offset == offset_of(@stream.bytes, @position)
  // Number k of a batch has position `first + k`, and starts at offset `base + bounds[k]`.
  claim @slot <= @filled
  claim if @filled > 0 {
    @position == @first + @slot
      and @first + @filled <= @stream.count
      and batches.has_values(@values, @filled, @stream.bytes, @first)
      and every k in 0..@filled + 1 { @base + @bounds[k] == offset_of(@stream.bytes, @first + k) }
  }
  // A run is of numbers that are really there, and only a full one leads to a batch.
  claim if @filled > 0 {
    warm_up <= min(@run.abs(), @stream.count)
  } else {
    @position - @stream.count <= @run <= @position
  }
  claim if @stream.count == @stream.bytes.size { @run == 0 }
  claim if @index is some(index) { identical(index.stream, @stream) }
  claim every method {
    identical(@stream, old @stream) and identical(@index, old @index)
  }

// Whether this is a cursor of that stream.
pub spec fn Cursor.is_in(self, stream: Stream) -> Bool { identical(@stream, stream) }

// Whether this cursor came from that index.
pub spec fn Cursor.is_from(self, index: Index) -> Bool {
  @index is some(own) and identical(own, index)
}

// How many numbers a skip may scan: no more than it skips, nor than a seek to that position may.
spec fn Cursor.longest_scan(self, numbers: Int) -> Int {
  if @index is some(index) {
    min(numbers.abs(), index.longest_scan(@position + numbers))
  } else {
    numbers.abs()
  }
}

// All the numbers of its stream, on both sides of it.
pub spec fn Cursor.numbers(self) -> [Int] { @stream.numbers() }

internal inline fn Cursor.at(stream: Stream, place: Place, index: read Index? = none) -> Cursor {
  proved require stream.has_place(place)
  proved require if index is some(own) { identical(own.stream, stream) }

  proof format.place_is_offset(stream.bytes, place.offset)
  Cursor { stream, index, position: place.position, offset: place.offset }
}

// Reads the number after the cursor and moves past it, or returns none at the stream's end.
pub inline fn Cursor.next(edit self) -> u64? {
  claim result == @numbers().get(old @position)
  claim @position == old @position + Int(result is not none)
  claim never allocates

  if @stream.has_single_bytes() { return @next_byte() }
  if @slot < @filled { return @next_in_batch() }
  proof format.ends_of_stream(@stream.bytes, @position)
  if @offset == @stream.bytes.size { none } else { @next_past_batch() }
}

// Reads the number before the cursor and moves back past it, or returns none at the stream's start.
pub inline fn Cursor.previous(edit self) -> u64? {
  claim result == @numbers().get(old @position - 1)
  claim @position == old @position - Int(result is not none)
  claim never allocates

  if @stream.has_single_bytes() { return @previous_byte() }
  if @slot > 0 { return @previous_in_batch() }
  if @offset == 0 { none } else { @previous_past_batch() }
}

// The number after the cursor. Reading it and stepping back would end the cursor's run.
internal inline fn Cursor.peek(self) -> u64 {
  proved require @position < @stream.count

  claim result == @numbers()[@position]

  proof format.number_at_position(@stream.bytes, @position)
  if @stream.has_single_bytes() {
    proof format.single_bytes(@stream.bytes, @position)
    return @stream.bytes[@offset]
  }

  if @slot < @filled { return @values[@slot] }
  decode.number_at(@stream.bytes, @offset).0
}

// These small steps aren't marked `inline`, so that their guards are proved here and not in each
// caller. The compiler inlines them anyway.

fn Cursor.next_byte(edit self) -> u64? {
  proved require @stream.count == @stream.bytes.size

  claim result == @numbers().get(old @position)
  claim @position == old @position + Int(result is not none)

  proof format.single_bytes(@stream.bytes, @position)
  byte = try @stream.bytes.get(@offset)
  @offset += 1
  @position = @offset
  byte
}

fn Cursor.previous_byte(edit self) -> u64? {
  proved require @stream.count == @stream.bytes.size

  claim result == @numbers().get(old @position - 1)
  claim @position == old @position - Int(result is not none)

  proof format.single_bytes(@stream.bytes, @position)
  byte = try @stream.bytes.get(@offset - 1)
  proof format.single_bytes(@stream.bytes, @position - 1)
  @offset -= 1
  @position = @offset
  byte
}

fn Cursor.next_in_batch(edit self) -> u64 {
  require @slot < @filled

  claim result == @numbers().get(old @position) and @position == old @position + 1

  proof format.number_at_position(@stream.bytes, @position)
  value = @values[@slot]
  @move_in_batch(@slot + 1)
  value
}

fn Cursor.previous_in_batch(edit self) -> u64 {
  require @slot > 0

  claim result == @numbers().get(@position) and @position == old @position - 1

  proof format.number_at_position(@stream.bytes, @position - 1)
  @move_in_batch(@slot - 1)
  @values[@slot]
}

inline fn Cursor.move_in_batch(edit self, slot: Slot) {
  proved require slot <= @filled, @filled > 0

  (@slot, @position, @offset) = (slot, @first + slot, @base + @bounds[slot])
}

// `simd` keeps this and the next out of the caller's loop, since such a function isn't inlined.
simd fn Cursor.next_past_batch(edit self) -> u64 {
  proved require @position < @stream.count < @stream.bytes.size

  claim result == @numbers().get(old @position) and @position == old @position + 1

  bytes = @stream.bytes
  proof format.number_at_position(bytes, @position)
  if @run < warm_up {
    (value, end) = decode.number_at(bytes, @offset)
    @leave_batch(@position + 1, end, run: max(@run, 0) + 1)
    return value
  }

  @decode_batch(@offset, bytes.size, @next_batch_size(), is_backward: false)
  @next_in_batch()
}

simd fn Cursor.previous_past_batch(edit self) -> u64 {
  proved require @position > 0, @stream.count < @stream.bytes.size

  claim result == @numbers().get(@position) and @position == old @position - 1

  bytes = @stream.bytes
  proof format.offset_is_place(bytes, @position)
  if @run > -warm_up {
    start = decode.start_before(bytes, @offset)
    proof format.place_is_offset(bytes, start)
    proof format.number_at_position(bytes, @position - 1)
    @leave_batch(@position - 1, start, run: min(@run, 0) - 1)
    return decode.number_at(bytes, start).0
  }

  size = @next_batch_size()
  @decode_batch(batches.reach_back(bytes, @offset, size), @offset, size, is_backward: true)
  @previous_in_batch()
}

// A run's first batch is small, in case the run soon ends.
inline fn Cursor.next_batch_size(self) -> Size {
  if @filled == 0 { batches.least_room } else { batch_size }
}

// The new batch starts at the cursor or, going backward, ends there.
inline fn Cursor.decode_batch(edit self, from: Size, to: Size, size: Size, is_backward: Bool) {
  spec first = format.starts_before((old @stream).bytes, from)

  proved require warm_up <= min(@run.abs(), @stream.count), @stream.count < @stream.bytes.size
  proved require from <= to,
    format.is_boundary(@stream.bytes, to),
    batches.least_room <= size <= batch_size
  proved require if is_backward {
    format.ends_before(@stream.bytes, to) == @position
      and 0 < @position - first <= size - decode.lanes
  } else {
    first == @position < format.ends_before(@stream.bytes, to)
  }

  claim @position == old @position
    and @filled > 0
    and @slot == if is_backward { @filled } else { 0 }

  bytes = @stream.bytes
  @filled = batches.decode_with_bounds(bytes, from, to, edit @values[..size], edit @bounds[..size])
  @slot = if is_backward { @filled } else { 0 }
  (@first, @base) = (@position - @slot, from)
}

inline fn Cursor.leave_batch(edit self, position: Size, offset: Size, run: Int = 0) {
  proved require position <= @stream.count, offset == offset_of(@stream.bytes, position)
  proved require position - @stream.count <= run <= position,
    run == 0 or @stream.count < @stream.bytes.size

  (@position, @offset, @run, @slot, @filled) = (position, offset, run, 0, 0)
}

// Reads the next numbers into the start of `out`, and returns how many. That's `out.size` unless
// the stream ends first. Given room for a few hundred, it's much faster than `next`.
pub fn Cursor.read_into(edit self, edit out: [u64]) -> Size {
  claim never allocates
  claim result == min(out.size, @numbers().size - old @position)
  claim @position == old @position + result
  claim every k in 0..out.size {
    out[k] == if k < result { @numbers()[old @position + k] } else { Int((old out)[k]) }
  }

  proof format.offset_is_place(@stream.bytes, @position)
  count = min(out.size, @stream.count - @position)
  @leave_batch(@position + count, batches.fill(@stream.bytes, @offset, edit out[..count]))
  count
}

// Moves past that many numbers without decoding them, backward if `numbers` is negative. If there
// aren't that many, it returns false and stays where it is. On a cursor from an index, it costs no
// more than about what a seek does. Any other cursor has to scan.
pub fn Cursor.skip(edit self, numbers: Int) -> Bool {
  claim result == (0 <= old @position + numbers <= @numbers().size)
  claim @position == old @position + if result { numbers } else { 0 }
  claim before scan.forward(_, _, scanned) { scanned <= (old self).longest_scan(numbers) }
  claim before scan.backward(_, _, scanned) { scanned <= (old self).longest_scan(numbers) }
  claim scan.forward.calls.size + scan.backward.calls.size <= 1
  claim never allocates

  if not -@position <= numbers <= @stream.count - @position { return false }
  @move_to(@position + numbers)
  true
}

internal fn Cursor.jump_to(edit self, place: Place) {
  proved require @stream.has_place(place)

  claim @position == place.position

  proof format.place_is_offset(@stream.bytes, place.offset)
  @leave_batch(place.position, place.offset)
}

// Takes the first of four ways that applies. Two need no scan, so they come first. The marks come
// before a plain scan, which always works but may pass more numbers than `longest_scan` allows.
inline fn Cursor.move_to(edit self, position: Size) {
  proved require position <= @stream.count

  claim @position == position

  // The batch has the offset already, and this is the only way that keeps its numbers.
  if @filled > 0 and @first <= position <= @first + @filled {
    @move_in_batch(position - @first)
    return
  }

  // Positions are offsets. Such a stream has no marks, so it mustn't reach the next way.
  if @stream.has_single_bytes() {
    proof format.single_bytes(@stream.bytes, position)
    @leave_batch(position, position)
    return
  }

  if @index is some(index) and not index.is_short_skip(@position, position) {
    @skip_far(index, position)
    return
  }

  // There's no index, or the skip is within what a seek may scan. It scans the numbers that it
  // skips, or those from the stream's end on that side if they're fewer.
  here = @place()
  (low, high) = if position < @position { (@stream.start(), here) } else { (here, @stream.end()) }
  @leave_batch(position, @stream.place_between(low, high, position).offset)
}

// `Index.place_from` says why this keeps within `longest_scan`. `simd` keeps it out of line, so
// that a short skip doesn't pay for it.
simd fn Cursor.skip_far(edit self, index: Index, position: Size) {
  proved require identical(index.stream, @stream), position <= @stream.count < @stream.bytes.size

  claim @position == position

  place = index.place_from(@place(), position)
  prefetch_for_later_skips(@stream.bytes, from: @offset, to: place.offset)
  @jump_to(place)
}

// The processor fetches ahead of a scan, but not of reads that leave out bytes between them. So
// each of a run of fairly short skips by marks would wait for memory, and take longer than a scan.
// This asks for as many bytes as a skip passed, further on in the same direction.
inline fn prefetch_for_later_skips(bytes: [u8], from: Size, to: Size) {
  distance = to - from
  if distance.abs() > max_prefetch_size { return }
  ahead = min(from, to) + distance.sign() * blocks.prefetch_distance
  for at in ahead..ahead + distance.abs() by block_size { bytes.prefetch(at) }
}

inline fn Cursor.place(self) -> Place {
  claim @stream.has_place(result) and result.position == @position

  proof format.offset_is_place(@stream.bytes, @position)
  Place { position: @position, offset: @offset }
}
