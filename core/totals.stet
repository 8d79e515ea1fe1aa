part proofs/totals

import ./fault { Fault }
import ./format { offset_of, sum_before }
import ./place { Place }
import ./stream { Stream }
import ./summing
import ./total_loop { TotalLoop }
import ./total_pages { TotalPages }

// A stream that's read as gaps. The total at a position is `base` plus every number up to and
// including that one, and `last` is the last total, or `base` if there are no gaps.
pub type Totals { pub readonly stream: Stream, pub readonly base: u64, pub readonly last: u64 }
  // The exact sum fits a u64, so no total wraps.
  claim @last == @base + sum_before(@stream.bytes, @stream.count)

// A place, and the total of the base and the gaps before it.
internal data Point { place: Place, total: u64 }

// The exact total of the base and the first `position` gaps.
pub spec fn Totals.before(self, position: Int) -> Int {
  @base + sum_before(@stream.bytes, position)
}

// The exact total at each position.
pub spec fn Totals.all(self) -> [Int] {
  claim result.size == @stream.count
  claim every position in 0..@stream.count { result[position] == @before(position + 1) }

  range_list(0, @stream.count).map(position => @before(position + 1))
}

// Whether `position` is the first from `from` on whose total is at least `target`, or is the count
// if there's no such total.
pub spec fn Totals.is_first_reaching(self, from: Int, target: Int, position: Int) -> Bool {
  0 <= from <= position <= @stream.count
    and (position == @stream.count or @all()[position] >= target)
    and every passed in from..position { @all()[passed] < target }
}

// How many totals are below a bound, which is the position where that bound would go.
pub spec fn Totals.count_below(self, bound: Int) -> Int { @all().count(total => total < bound) }

// Whether a slice has just the gaps at positions `start..end`, and the same totals for them.
pub spec fn Totals.has_slice(self, start: Int, end: Int, slice: Totals) -> Bool {
  @stream.has_slice(start, end, slice.stream)
    and slice.base == @before(start)
    and end <= @all().size
    and slice.all() == @all()[start..end]
}

internal spec fn Totals.has_point(self, point: Point) -> Bool {
  @stream.has_place(point.place) and point.total == @before(point.place.position)
}

// Adds up every gap, and fails at the first that takes the total past 64 bits. To read the gaps
// that come before it, start again from a Stream of `bytes[..fault.offset]`.
pub fn Totals.new(stream: Stream, base: u64 = 0) -> Totals fails Fault {
  claim succeeds == (base + sum_before(stream.bytes, stream.count) < 1 << 64)
  claim if succeeds { result.stream == stream and result.base == base }
  claim if fails fault {
    fault.kind is :total_overflow
      and fault.position < stream.count
      and fault.offset == offset_of(stream.bytes, fault.position)
      and base + sum_before(stream.bytes, fault.position) < 1 << 64
      and base + sum_before(stream.bytes, fault.position + 1) >= 1 << 64
  }

  claim never allocates

  (reached, sum) = summing.sum_within(stream, stream.start(), stream.end(), u64.max_value() - base)
  if reached.position < stream.count {
    proof format.place_is_offset(stream.bytes, reached.offset)
    fail Fault { kind: :total_overflow, offset: reached.offset, position: reached.position }
  }

  Totals { stream, base, last: base + sum }
}

// The totals from the first to the last, for a `for` to loop over.
pub inline fn Totals.iter(self) -> TotalLoop {
  claim result.remaining() == @all()
  claim never allocates

  TotalLoop.of(self, :forward)
}

// The totals from the last to the first, for a `for` to loop over.
pub inline fn Totals.reversed(self) -> TotalLoop {
  claim result.remaining() == @all().reversed()
  claim never allocates

  TotalLoop.of(self, :backward)
}

// Cuts the gaps just as `Stream.pages` does. Each page keeps its totals, since its base is the
// total just before it.
pub fn Totals.pages(self, size: Int) -> TotalPages? fails Fault {
  claim succeeds == (size < 1 or format.are_short(@stream.bytes, @stream.count, size))
  claim if size >= 10 { succeeds }
  claim if succeeds { (result is none) == (size < 1) }
  claim if succeeds and result is some(cut) {
    cut.is_of(self, size) and cut.rest() == @stream.bytes
  }

  claim if fails fault { @stream.is_first_too_long(size, fault) }
  claim never allocates

  TotalPages.of(self, try @stream.pages(size))
}

internal fn Totals.start(self) -> Point { Point { place: @stream.start(), total: @base } }

internal fn Totals.end(self) -> Point { Point { place: @stream.end(), total: @last } }

// The point at `position`, found from the nearer of two known points.
internal fn Totals.point_between(self, low: Point, high: Point, position: Size) -> Point {
  proved require @has_point(low), @has_point(high)
  proved require low.place.position <= position <= high.place.position

  claim result.place.position == position and @has_point(result)

  place = @stream.place_between(low.place, high.place, position)
  total = if position - low.place.position <= high.place.position - position {
    low.total + @sum_between(low.place, place)
  } else {
    high.total - @sum_between(place, high.place)
  }

  Point { place, total }
}

internal fn Totals.sum_between(self, from: Place, to: Place) -> u64 {
  proved require @stream.has_place(from), @stream.has_place(to), from.position <= to.position

  claim result == @before(to.position) - @before(from.position)

  (_reached, sum) = summing.sum_within(@stream, from, to, u64.max_value())
  proof step_over(self, _reached.position)
  sum
}

internal fn Totals.between(self, low: Point, high: Point) -> Totals {
  proved require @has_point(low), @has_point(high), low.place.position <= high.place.position

  claim @has_slice(low.place.position, high.place.position, result)

  stream = @stream.between(low.place, high.place)
  prove every count in 0..stream.count + 1 {
    low.total + sum_before(stream.bytes, count) == @before(low.place.position + count)
  } by {
    format.sum_of_part(@stream.bytes, low.place.position, stream.bytes, count)
  }

  Totals { stream, base: low.total, last: high.total }
}
