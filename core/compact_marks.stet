// Compact marks take one byte each, and suit a stream whose mix of lengths changes slowly. A
// straight line then predicts its offsets well, so a mark only has to store the line's error.
//
// A read at random waits for memory. The processor overlaps one read's wait with the next one's if
// few instructions depend on the stream's bytes, and it can predict every branch that does. So the
// searches here choose a direction by arithmetic on a `Way`, and not with an `if`.

part proofs/compact_marks

import ./blocks { block_size, is_block, part_size }
import ./decode
import ./format { count_of, end_of, ends_before, is_boundary, is_number, is_place, value_of }
import ./place { Place }
import ./stream { Stream }
import ./walk { Walk }

// A span has `marks_in_span` strides of numbers, with a mark in the middle of each. It starts at
// `offset`, and `slope` is the mean length of its numbers, with `slope_bits` binary places.
type Span { offset: u32, slope: u16, errors: [i8; marks_in_span] = [lost; marks_in_span] }

const span_size = 32
const marks_in_span = 26
const slope_bits = 12

// Stands for an error that doesn't fit in a byte, or a mark that's past the stream's end.
const lost: i8 = -128

// Where the line puts the number that has that many of the span's before it.
inline fn Span.predict(self, numbers: Int) -> Int { @offset + @size_of(numbers) }

inline fn Span.size_of(self, numbers: Int) -> Int { (numbers * @slope) >> slope_bits }

// Marks this many bytes apart leave nearly every number within a block of one.
pub const closest_spacing = 90

// Errors seldom fit in a byte at a longer stride. This also keeps a scan from a mark to under 256
// blocks, as `count_by_lanes` needs.
const max_stride = 3000

// `closest_spacing` holds this many of the longest numbers.
pub const min_stride = 9

type Stride = Int where min_stride <= it <= max_stride

// If the marks are as close as is useful, they're *dense*. Then a mark's error is how many
// bytes its number is past where the line says. Otherwise they're *sparse*, and that would
// seldom fit. So a mark is at the start of the block that the line points into, and its error is
// how many extra numbers end before it.
pub type CompactMarks {
  pub readonly stride: Stride,
  pub readonly is_dense: Bool,
  spans: List<Span>,
}
  claim not @is_dense or @stride <= closest_spacing

// Whether the spans cover just these bytes, and every span and mark says something true of them.
pub spec fn CompactMarks.describes(self, bytes: [u8]) -> Bool {
  length = marks_in_span * @stride
  if bytes.size >= 1 << 32 or not 0 <= @spans.size * length - count_of(bytes) < length {
    return false
  }

  every k in 0..@spans.size {
    @spans[k].describes(bytes, k * marks_in_span * @stride, @stride, @is_dense)
  }
}

// The span's first number has position `first`.
spec fn Span.describes(self, bytes: [u8], first: Int, stride: Int, is_dense: Bool) -> Bool {
  is_place(bytes, first, @offset)
    and @slope <= 10 << slope_bits
    and every mark in 0..marks_in_span {
      middle = middle_of(mark, stride)
      is_true_mark(
        bytes,
        first + middle,
        @offset + line_at(middle, @slope),
        @errors[mark],
        is_dense,
      )
    }
}

spec fn middle_of(mark: Int, stride: Int) -> Int { mark * stride + stride / 2 }

spec fn line_at(numbers: Int, slope: Int) -> Int { (numbers * slope) >> slope_bits }

spec fn is_true_mark(
  bytes: [u8],
  position: Int,
  predicted: Int,
  error: Int,
  is_dense: Bool,
) -> Bool {
  if error == lost { return true }
  if is_dense { return is_place(bytes, position, predicted + error) }
  predicted <= bytes.size
    and ends_before(bytes, predicted - predicted % block_size) == position + error
}

// The densest useful marks within the budget, or none if the stream doesn't suit compact ones.
pub fn CompactMarks.of(stream: Stream, budget: Int) -> CompactMarks? {
  claim if result is some(marks) { marks.describes(stream.bytes) }

  affordable = budget / span_size
  if affordable <= 0 or stream.bytes.size > u32.max_value() { return none }

  // A search gives up near the stream's ends, so a short stream would gain nothing.
  if stream.bytes.size < marks_in_span * closest_spacing { return none }
  closest = closest_spacing * stream.count / stream.bytes.size
  stride = try Stride.of(max(stream.count.ceil_div(marks_in_span * affordable), closest))
  span_count = stream.count.ceil_div(marks_in_span * stride)
  var marks = CompactMarks { stride, is_dense: stride == closest, spans: [] }
  if not marks.suit(stream, span_count) { return none }

  // `List.filled` would give a single span room for two, which may be over the budget.
  marks.spans = List.filled_by(span_count, _ => Span { offset: 0, slope: 0 })
  var start: Size = 0
  for k in 0..span_count {
    invariant k == span_count or ends_before(stream.bytes, start) == k * marks_in_span * stride

    survey = marks.survey(stream.bytes, start, stream.count - k * marks_in_span * stride)
    (marks.spans[k], start) = (survey.span, survey.end)
  }

  marks
}

// Whether a sample of spans from all over the stream loses at most a mark each. The index has to
// know before it allocates, and a wrong answer only makes it slower.
fn CompactMarks.suit(self, stream: Stream, span_count: Size) -> Bool {
  proved require 0 < 10 * span_count <= stream.bytes.size < 1 << 32

  samples = min(span_count, 32)
  var losses = 0
  for k in 0..samples {
    start = stream.bytes.size * k / samples
    end = start + stream.bytes.size / span_count
    proof sample_is_inside(stream.bytes.size, span_count, samples, k)
    proof format.next_start(stream.bytes, start)
    sample = stream.slice_bytes(start, end) else never
    prove sample.bytes.size > 0
    losses += @survey(sample.bytes, 0, sample.count).losses
  }

  losses <= samples
}

// A span that has been measured, with the offset at which it ends and how many of its marks are
// lost because their errors didn't fit.
type Survey { span: Span, end: Size, losses: Int }

// Measures the span that begins at `start`, from where there are `left` numbers. One walk finds its
// end, which gives the line, and a second finds each mark's error.
simd fn CompactMarks.survey(self, bytes: [u8], start: Size, left: Size) -> Survey {
  spec first = ends_before(bytes, start)

  proved require format.is_good(bytes), bytes.size < 1 << 32, is_boundary(bytes, start)
  proved require 0 < left <= count_of(bytes) - first

  claim result.span.describes(bytes, first, @stride, @is_dense)
  claim is_place(bytes, first + min(left, marks_in_span * @stride), result.end)
  claim 0 <= result.losses <= marks_in_span

  count = min(left, marks_in_span * @stride)
  var walk = Walk(bytes, start, count, lead: blocks.prefetch_distance)
  end = walk.reach_goal(bytes)
  proof span_is_measured(bytes, start, end, count)
  slope = u16(((end - start) << slope_bits) / count)
  var span = Span { offset: u32(start), slope }, losses = 0

  // This span is cached by now, so the second walk asks for the next.
  walk = Walk(bytes, start, @stride / 2, lead: end - start)
  for mark in 0..marks_in_span {
    invariant span.offset == start and span.slope == slope and 0 <= losses <= mark
    invariant span.describes(bytes, first, @stride, @is_dense)
    invariant walk.is_toward(bytes, first + middle_of(mark, @stride))
    invariant walk.left <= (mark + 1) * max_stride + block_size
    invariant @is_before_mark(walk, start + line_at(middle_of(mark, @stride), slope))

    middle = mark * @stride + @stride / 2
    if middle >= count { break }
    proof line_rises(middle, middle_of(mark + 1, @stride), slope)
    proof line_rises(middle, count, slope)
    span.errors[mark] = i8.of(@error_of_mark(bytes, edit walk, span.predict(middle))) else lost
    losses += Int(span.errors[mark] == lost)
    walk.move_goal(@stride)
  }

  Survey { span, end, losses }
}

// Walks on to the mark whose position is the walk's goal, and returns how far off the line is if it
// puts that position at `predicted`.
inline fn CompactMarks.error_of_mark(self, bytes: [u8], edit walk: Walk, predicted: Int) -> Int {
  if @is_dense { return walk.reach_goal(bytes) - predicted }
  walk.reach_block(bytes, predicted)
  -walk.left
}

// Whether the walk hasn't passed that mark yet.
spec fn CompactMarks.is_before_mark(self, walk: Walk, predicted: Int) -> Bool {
  if @is_dense { walk.left > 0 } else { walk.at <= predicted }
}

pub fn CompactMarks.memory_size(self) -> Int { span_size * @spans.size }

// How many numbers a scan for `position` may have to pass: half a stride and the most that a mark
// can be off by, or half a span if the nearest mark is lost.
pub spec fn CompactMarks.longest_scan(self, position: Int) -> Int {
  if @is_lost_near(position) { 13 * @stride } else { @stride / 2 + 127 }
}

// How many numbers a scan may pass wherever it is, whether or not the mark there is lost.
pub inline fn CompactMarks.allowed_scan(self) -> Int {
  min(@stride / 2 + i8.max_value(), marks_in_span / 2 * @stride)
}

spec fn CompactMarks.is_lost_near(self, position: Int) -> Bool {
  length = marks_in_span * @stride
  @spans.get(position / length)?.errors.get(position % length / @stride) == lost
}

// Places on each side of `position`, for when a search gives up. One is at the nearest mark, unless
// that's lost.
pub fn CompactMarks.places_around(self, position: Size, stream: Stream) -> (Place, Place) {
  proved require @describes(stream.bytes), position < stream.count

  claim stream.has_place(result.0) and stream.has_place(result.1)
  claim result.0.position <= position <= result.1.position
  claim min(position - result.0.position, result.1.position - position) <= @longest_scan(position)

  (start, end) = @span_around(position, stream)
  marked = @marked_place(stream.bytes, u32(position)) else return (start, end)
  if marked.position <= position { (marked, end) } else { (start, marked) }
}

// The two ends of the span that has `position`.
inline fn CompactMarks.span_around(self, position: Size, stream: Stream) -> (Place, Place) {
  proved require @describes(stream.bytes), position < stream.count

  claim stream.has_place(result.0) and stream.has_place(result.1)
  claim result.0.position <= position <= result.1.position
  claim result.1.position - result.0.position <= marks_in_span * @stride

  length = marks_in_span * @stride
  number = position / length
  low = Place { position: number * length, offset: @spans[number].offset }
  next = @spans.get(number + 1) else return (low, stream.end())
  (low, Place { position: low.position + length, offset: next.offset })
}

// The place that the mark nearest `position` stands for, or none if it's lost.
inline fn CompactMarks.marked_place(self, bytes: [u8], position: u32) -> Place? {
  proved require @describes(bytes), position < count_of(bytes)

  claim (result is none) == @is_lost_near(position)
  claim if result is some(place) {
    is_place(bytes, place.position, place.offset)
      and (place.position - position).abs() <= @stride / 2 + 127
  }

  // `is_true_mark` says what each kind of error means.
  proof nearest_mark_is_true(self, bytes, position)
  mark = @mark_near(position)
  if mark.error == lost { return none }
  (middle, predicted) = (position - mark.ahead, mark.span.predict(mark.middle))
  if @is_dense {
    return Place { position: middle, offset: predicted + mark.error }
  }

  offset = blocks.start_of_number(bytes, predicted & -block_size)
  Place { position: middle + mark.error, offset }
}

// The mark that's nearest a position. `middle` numbers of its span come before it, and the position
// is `ahead` more, or fewer if that's negative.
type Mark { span: read Span, error: i8, middle: Int, ahead: Int }

inline fn CompactMarks.mark_near(self, position: u32) -> Mark {
  stride = u32(@stride)
  span = @spans[position / (marks_in_span * stride)]
  within = position % (marks_in_span * stride)
  ahead = Int(within % stride) - stride / 2
  Mark { span, error: span.errors[within / stride], middle: within - ahead, ahead }
}

pub spec fn CompactMarks.can_find(self, bytes: [u8], position: Int) -> Bool {
  @describes(bytes)
    and position < count_of(bytes)
    and is_number(bytes, format.offset_of(bytes, position))
}

// The offset of a number of the stream, or none if it isn't about where the line says. It also asks
// for the bytes of `wanted` numbers from there.
pub inline fn CompactMarks.offset_of(self, stream: Stream, position: u32, wanted: u8) -> Size? {
  proved require @can_find(stream.bytes, position)

  claim if result is some(offset) { offset == format.offset_of(stream.bytes, position) }

  if not @is_dense { return @search_sparse(stream.bytes, position, wanted) }
  (at, own) = try @search_dense(stream.bytes, position, wanted)
  at + own.trailing_zeros()
}

// A number of the stream by dense marks, or none if it isn't within a block of its mark.
pub inline fn CompactMarks.dense_value(self, stream: Stream, position: u32) -> u64? {
  proved require @is_dense, @can_find(stream.bytes, position)

  claim if result is some(value) {
    value == value_of(stream.bytes, format.offset_of(stream.bytes, position))
  }

  (at, own) = try @search_dense(stream.bytes, position, 0)
  decode.value_of_size(stream.bytes, at + own.trailing_zeros(), own.count_ones())
}

// A number of the stream by sparse marks, or none if it isn't about where the line says.
pub inline fn CompactMarks.sparse_value(self, stream: Stream, position: u32) -> u64? {
  proved require not @is_dense, @can_find(stream.bytes, position)

  claim if result is some(value) {
    value == value_of(stream.bytes, format.offset_of(stream.bytes, position))
  }

  decode.value_at(stream.bytes, try @search_sparse(stream.bytes, position, 0))
}

// The offset of the block just before or after the nearest mark, and the number's bytes in it.
inline fn CompactMarks.search_dense(self, bytes: [u8], position: u32, wanted: u8) -> (Size, u64)? {
  spec offset = format.offset_of(bytes, position)

  proved require @is_dense, @can_find(bytes, position)

  claim if result is some((at, own)) {
    at + own.trailing_zeros() == offset and offset + own.count_ones() == end_of(bytes, offset)
  }

  proof nearest_mark_is_true(self, bytes, position)
  mark = @mark_near(position)
  way = blocks.way_of(mark.ahead)
  at = mark.span.predict(mark.middle) + mark.error + way * block_size
  if mark.error == lost or not 0 <= at <= bytes.size - block_size - part_size { return none }
  bytes.prefetch(at)
  bytes.prefetch(at + block_size)
  if wanted > 0 {
    blocks.prefetch(bytes, at + block_size, mark.span.size_of(wanted) + 2 * block_size)
  }

  ends = blocks.ends_at(bytes, at)
  own = blocks.bytes_past(ends, way, u8(mark.ahead.abs()))
  proof own_bytes(bytes, position, at, ends, way, mark.ahead.abs(), own)

  prove (Int.wrap(own.rotate_right(way & 1)) > 0) == (own != 0 and not has_bit(own, 63 + 63 * way))

  // A number that reaches the block's far edge may go on past it.
  if Int.wrap(own.rotate_right(way & 1)) <= 0 { return none }
  (at, own)
}

inline fn CompactMarks.search_sparse(self, bytes: [u8], position: u32, wanted: u8) -> Size? {
  proved require not @is_dense, @can_find(bytes, position)

  claim if result is some(offset) { offset == format.offset_of(bytes, position) }
  claim if result is some(offset) { offset + part_size <= bytes.size }

  proof nearest_mark_is_true(self, bytes, position)
  mark = @mark_near(position)
  if mark.error == lost { return none }

  // Count the ends from the mark to the edge of a block, as near to the number as can be guessed.
  from = mark.span.predict(mark.middle) & -block_size
  ahead = mark.ahead - mark.error
  prove ends_before(bytes, from) == position - ahead and 0 <= from <= bytes.size
  distance = (mark.span.size_of(ahead) + block_size / 2) & -block_size
  guess = from + distance
  near = try bytes.slice(guess - 2 * block_size, guess + 2 * block_size + part_size)
  for at in 0..4 * block_size by block_size { near.prefetch(at) }
  passed = count_by_lanes(bytes[min(from, guess)..max(from, guess)])
  proof format.ends_of_part(bytes, min(from, guess), max(from, guess), distance.abs())
  if wanted > 0 {
    blocks.prefetch(bytes, guess + block_size, mark.span.size_of(wanted) + 2 * block_size)
  }

  // The end just before the number has `skipped` other ends between it and the guess.
  scanned = blocks.way_of(distance)
  rank = ahead - 1 - ((passed ^ scanned) - scanned)
  prove ends_before(bytes, guess) + rank + 1 == position
  way = blocks.way_of(rank)
  var skipped = rank ^ way, at = (2 + way) * block_size, ends = blocks.ends_at(near, at)
  spec near_start = guess - 2 * block_size
  proof blocks.block_of_part(bytes, near_start, near_start + near.size, at, ends)
  proof blocks.way_flips(rank, way)
  if skipped >= ends.count_ones() {
    skipped -= ends.count_ones()
    prove at ^ block_size == if rank < 0 { 0 } else { 3 * block_size }
    at ^= block_size
    ends = blocks.ends_at(near, at)
    proof blocks.block_of_part(bytes, near_start, near_start + near.size, at, ends)
    if skipped >= ends.count_ones() { return none }
  }

  // If that end is the block's last byte, no byte is marked, and the number starts just after it.
  own = blocks.bytes_past(ends, way, u8(skipped + 1 + way))
  proof own_bytes(bytes, position, near_start + at, ends, way, skipped + 1 + way, own)

  guess - 2 * block_size + at + own.trailing_zeros()
}

// How many numbers end in these whole blocks. Unlike `scan.count_ends` it makes no masks, and keeps
// a count for each lane. Those are bytes, so it takes under 256 blocks.
inline fn count_by_lanes(bytes: [u8]) -> Int {
  require bytes.size < 256 * block_size
  proved require bytes.size % block_size == 0

  claim result == count_of(bytes)

  var sums = [u8(0); block_size], at = 0, others = 0
  while at + block_size <= bytes.size {
    invariant at % block_size == 0 and 0 <= at <= bytes.size
    invariant sums.sum() == at - ends_before(bytes, at)
    invariant every lane in 0..block_size { sums[lane] <= at / block_size }

    for k in 0..block_size {
      invariant sums.sum() == at + k - ends_before(bytes, at + k)

      sums[k] +%= bytes[at + k] >> 7
    }

    at += block_size
  }

  for k in 0..block_size { others += sums[k] }

  bytes.size - others
}
