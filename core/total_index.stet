import ./decode
import ./format { is_place }
import ./place { Place }
import ./summing
import ./total_cursor { TotalCursor }
import ./totals { Point, Totals, are_ordered, place_of_bound, step_over }

// A scan decodes 64 bytes at a time, so closer marks wouldn't make it faster.
const min_stride = 64

const mark_size = 16

// Totals, with a mark for every `stride` gaps. The stream's two ends need no mark, so even an index
// without any finds every total.
pub type TotalIndex { pub readonly totals: Totals, pub readonly stride: Stride, marks: List<Mark> }
  // Every mark is true of the stream, and none is missing.
  claim @marks.size == max(@totals.stream.count - 1, 0) / @stride
  claim every k in 0..@marks.size { @marks[k].describes(@totals, (k + 1) * @stride) }

type Stride = Int where it >= min_stride

// Mark k is the point at position `(k + 1) * stride`.
type Mark { offset: Size, total: u64 }

spec fn Mark.describes(self, totals: Totals, position: Int) -> Bool {
  is_place(totals.stream.bytes, position, @offset) and @total == totals.before(position)
}

// A total that a search found, and its position.
pub data Found { position: Size, total: u64 }

// Builds the densest useful index that allocates at most `budget` bytes. It borrows the stream's
// bytes, and doesn't copy them.
pub fn TotalIndex.new(totals: Totals, budget: Int) -> TotalIndex {
  require budget >= 0

  claim result.totals == totals
  claim result.memory_size() <= budget

  // It doesn't get there by leaving the budget unused: unless the marks are as close as is useful,
  // a shorter stride wouldn't cover the stream at 16 bytes a mark.
  claim result.stride == 64 or (result.stride - 1) * (budget / 16 + 1) < totals.stream.count

  count = totals.stream.count
  stride = max(count.ceil_div(budget / mark_size + 1), min_stride)

  // `List.filled` may allocate spare room, which could be over the budget.
  var marks = List.filled_by(max(count - 1, 0) / stride, _ => Mark { offset: 0, total: 0 })
  var point = totals.start()
  for k in 0..marks.size {
    point = totals.point_between(point, totals.end(), (k + 1) * stride)
    marks[k] = Mark { offset: point.place.offset, total: point.total }
  }

  TotalIndex { totals, stride, marks }
}

// How many bytes the index has allocated.
pub fn TotalIndex.memory_size(self) -> Int { mark_size * @marks.size }

// The total at `position`, or none if there isn't one.
pub fn TotalIndex.get(self, position: Int) -> u64? {
  claim result == @totals.all().get(position)
  claim before summing.sum_within(_, from, to, _) { to.position - from.position <= @stride / 2 }
  claim never allocates

  if not 0 <= position < @totals.stream.count { return none }
  @point_at(position + 1, known: @totals.start()).total
}

// The first total that's at least `target`, or none if every total is smaller.
pub fn TotalIndex.search(self, target: u64) -> Found? {
  claim (result is none) == every total in @totals.all() { total < target }
  claim if result is some(found) {
    @totals.is_first_reaching(0, target, found.position)
      and @totals.all().get(found.position) == Int(found.total)
  }

  claim before summing.sum_within(_, from, to, _) { to.position - from.position <= @stride }
  claim never allocates

  Point { place, total } = @point_reaching(target, from: @totals.start())
  if place.position == @totals.stream.count { return none }
  proof format.place_is_offset(@totals.stream.bytes, place.offset)
  gap = decode.number_at(@totals.stream.bytes, place.offset).0
  Found { position: place.position, total: total + gap }
}

// A cursor with `position` gaps before it, or none if the stream doesn't have that many.
pub inline fn TotalIndex.seek(self, position: Int) -> TotalCursor? {
  claim (result is not none) == (0 <= position <= @totals.stream.count)
  claim if result is some(cursor) { cursor.totals() == @totals and cursor.position == position }
  claim before summing.sum_within(_, from, to, _) { to.position - from.position <= @stride / 2 }
  claim never allocates

  if not 0 <= position <= @totals.stream.count { return none }
  TotalCursor.at(self, @point_at(position, known: @totals.start()))
}

// A cursor before the first total.
pub inline fn TotalIndex.cursor(self) -> TotalCursor {
  claim result.totals() == @totals and result.position == 0
  claim never allocates

  TotalCursor.at(self, @totals.start())
}

// The totals at positions `start..end`, or none if that range isn't inside the stream. They stay
// what they were, since the slice's base is the total just before it.
pub fn TotalIndex.slice(self, start: Int, end: Int) -> Totals? {
  claim (result is not none) == (0 <= start <= end <= @totals.stream.count)
  claim if result is some(slice) { @totals.has_slice(start, end, slice) }
  claim before summing.sum_within(_, from, to, _) { to.position - from.position <= @stride / 2 }
  claim never allocates

  if not 0 <= start <= end <= @totals.stream.count { return none }
  low = @point_at(start, known: @totals.start())
  @totals.between(low, @point_at(end, known: low))
}

// The totals that are at least `low`, and below `high` if it's given, or none if `low` is above
// `high`. If there are no such totals, it's an empty slice at the place where `low` would go.
pub fn TotalIndex.slice_totals(self, low: u64, high: u64? = none) -> Totals? {
  spec start = @totals.count_below(low)
  spec end = if high is some(bound) { @totals.count_below(bound) } else { @totals.stream.count }

  claim (result is none) == (high is some(bound) and low > bound)
  claim if result is some(slice) { @totals.has_slice(start, end, slice) }

  // Those positions leave out no total that's in the range, and take in no other.
  claim if result is not none {
    every position, total in @totals.all() {
      (start <= position < end) == (low <= total and not (high is some(bound) and total >= bound))
    }
  }

  claim before summing.sum_within(_, from, to, _) { to.position - from.position <= @stride }
  claim never allocates

  if high is some(bound) and low > bound { return none }
  first = @point_reaching(low, from: @totals.start())
  past = if high is some(bound) { @point_reaching(bound, from: first) } else { @totals.end() }
  proof place_of_bound(@totals, low, first.place.position)
  proof if high is some(bound) { place_of_bound(@totals, bound, past.place.position) }
  @totals.between(first, past)
}

// The point just before the first total after `from` that's at least `target`, or else the end.
internal fn TotalIndex.point_reaching(self, target: u64, from: Point) -> Point {
  proved require @totals.has_point(from)

  claim @totals.has_point(result)
  claim @totals.is_first_reaching(from.place.position, target, result.place.position)

  if target <= from.total { return from }
  if target > @totals.last { return @totals.end() }

  // The totals reach the target in the stride after the last mark that's below it, however many
  // marks have equal totals.
  strides = @marks.partition_point(mark => mark.total < target)
  var low = @point_after(strides)
  if low.place.position < from.place.position { low = from }
  high = @point_after(strides + 1)
  (place, sum) = summing.sum_within(@totals.stream, low.place, high.place, target - 1 - low.total)
  proof are_ordered(@totals, place.position)
  Point { place, total: low.total + sum }
}

// Whether the first mark after `position` is below `target`, which is then further on still.
internal fn TotalIndex.is_marked_below(self, position: Int, target: u64) -> Bool {
  @marks.get(position / @stride) is some(mark) and mark.total < target
}

// Adds up from the nearest of the two marks around `position` and a point that the caller has.
internal fn TotalIndex.point_at(self, position: Size, known: Point) -> Point {
  proved require position <= @totals.stream.count, @totals.has_point(known)

  claim result.place.position == position and @totals.has_point(result)

  strides = position / @stride
  var low = @point_after(strides), high = @point_after(strides + 1)
  if low.place.position < known.place.position <= position { low = known }
  if position <= known.place.position < high.place.position { high = known }
  @totals.point_between(low, high, position)
}

// The point that's that many strides into the stream, or its end if that comes first.
fn TotalIndex.point_after(self, strides: Size) -> Point {
  claim @totals.has_point(result)
  claim result.place.position == min(strides * @stride, @totals.stream.count)

  if strides == 0 { return @totals.start() }
  mark = @marks.get(strides - 1) else return @totals.end()
  Point { place: Place { position: strides * @stride, offset: mark.offset }, total: mark.total }
}
