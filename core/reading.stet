import ./batches
import ./decode
import ./scan { Place }
import ./stream { Stream }

// A cursor clears its batch when it's made, so a larger one would slow every seek.
const batch_size = 200

// A batch is never full, since junk may follow its numbers.
type Slot = Int where 0 <= it < batch_size

// A Size with room for a u16 more, so that adding one needs no guard.
type Base = Int where 0 <= it <= (1 << 56) - (1 << 16)

// A cursor decodes a batch only once it has read this many numbers in a row in one direction, so
// that a caller who jumps about doesn't pay for numbers that it never reads. It also keeps
// streams of under 16 bytes, which `decode_with_bounds` doesn't take, from getting that far.
const warm_up = 24

// A place between two numbers of a stream, from which you can read either way. `position` numbers
// and `offset` bytes come before it.
pub type Cursor {
  stream: Stream,
  pub readonly position: Size,
  pub readonly offset: Size,

  // How many numbers it has read singly in a row. It's negative if they went backward.
  run: Int = 0,

  // The batch has `filled` numbers, of which `slot` are before the cursor. Number k has position
  // `first + k`, and lies between offsets `base + bounds[k]` and `base + bounds[k + 1]`.
  slot: Slot = 0,
  filled: Slot = 0,
  first: Base = 0,
  base: Base = 0,
  bounds: [u16; batch_size] = [0; batch_size],
  values: [u64; batch_size] = [0; batch_size],
}

internal inline fn Cursor.at(stream: Stream, place: Place) -> Cursor {
  Cursor { stream, position: place.position, offset: place.offset }
}

// Reads the number after the cursor and moves past it, or returns none at the stream's end.
pub inline fn Cursor.next(edit self) -> u64? {
  if @stream.has_single_bytes() { return @next_byte() }
  if @slot < @filled { return @next_in_batch() }
  if @offset == @stream.bytes.size { none } else { @next_past_batch() }
}

// Reads the number before the cursor and moves back past it, or returns none at the stream's start.
pub inline fn Cursor.previous(edit self) -> u64? {
  if @stream.has_single_bytes() { return @previous_byte() }
  if @slot > 0 { return @previous_in_batch() }
  if @offset == 0 { none } else { @previous_past_batch() }
}

// These small steps aren't marked `inline`, so that their guards are proved here and not in each
// caller. The compiler inlines them anyway.

fn Cursor.next_byte(edit self) -> u64? {
  byte = try @stream.bytes.get(@offset)
  @offset += 1
  @position = @offset
  byte
}

fn Cursor.previous_byte(edit self) -> u64? {
  byte = try @stream.bytes.get(@offset - 1)
  @offset -= 1
  @position = @offset
  byte
}

fn Cursor.next_in_batch(edit self) -> u64 {
  require @slot < @filled

  value = @values[@slot]
  @move_in_batch(@slot + 1)
  value
}

fn Cursor.previous_in_batch(edit self) -> u64 {
  require @slot > 0

  @move_in_batch(@slot - 1)
  @values[@slot]
}

inline fn Cursor.move_in_batch(edit self, slot: Slot) {
  (@slot, @position, @offset) = (slot, @first + slot, @base + @bounds[slot])
}

// `simd` keeps this and the next out of the caller's loop, since such a function isn't inlined.
simd fn Cursor.next_past_batch(edit self) -> u64 {
  bytes = @stream.bytes
  if @run < warm_up {
    (value, end) = decode.number_at(bytes, @offset)
    @leave_batch(@position + 1, end, run: max(@run, 0) + 1)
    return value
  }

  @decode_batch(@offset, bytes.size, @next_batch_size())
  (@slot, @first) = (0, @position)
  @next_in_batch()
}

simd fn Cursor.previous_past_batch(edit self) -> u64 {
  bytes = @stream.bytes
  if @run > -warm_up {
    start = decode.start_before(bytes, @offset)
    @leave_batch(@position - 1, start, run: min(@run, 0) - 1)
    return decode.number_at(bytes, start).0
  }

  size = @next_batch_size()
  @decode_batch(batches.reach_back(bytes, @offset, size), @offset, size)
  (@slot, @first) = (@filled, @position - @filled)
  @previous_in_batch()
}

// A run's first batch is small, in case the run soon ends.
inline fn Cursor.next_batch_size(self) -> Size {
  if @filled == 0 { batches.least_room } else { batch_size }
}

inline fn Cursor.decode_batch(edit self, from: Size, to: Size, size: Size) {
  bytes = @stream.bytes
  @filled = batches.decode_with_bounds(bytes, from, to, edit @values[..size], edit @bounds[..size])
  @base = from
}

inline fn Cursor.leave_batch(edit self, position: Size, offset: Size, run: Int = 0) {
  (@position, @offset, @run, @slot, @filled) = (position, offset, run, 0, 0)
}

// Reads the next numbers into the start of `out`, and returns how many. That's `out.size` unless
// the stream ends first. Given room for a few hundred, it's much faster than `next`.
pub fn Cursor.read_into(edit self, edit out: [u64]) -> Size {
  count = min(out.size, @stream.count - @position)
  @leave_batch(@position + count, batches.fill(@stream.bytes, @offset, edit out[..count]))
  count
}

// Moves past that many numbers without decoding them, backward if `numbers` is negative. If there
// aren't that many, it returns false and stays where it is.
pub fn Cursor.skip(edit self, numbers: Int) -> Bool {
  if not -@position <= numbers <= @stream.count - @position { return false }
  @move_to(@position + numbers)
  true
}

fn Cursor.move_to(edit self, position: Size) {
  if @filled > 0 and @first <= position <= @first + @filled {
    @move_in_batch(position - @first)
    return
  }

  here = Place { position: @position, offset: @offset }
  (low, high) = if position < @position { (@stream.start(), here) } else { (here, @stream.end()) }
  @leave_batch(position, @stream.place_between(low, high, position).offset)
}
