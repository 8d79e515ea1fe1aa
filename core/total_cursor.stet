import ./cursor { Cursor }
import ./format { offset_of }
import ./place { Place }
import ./summing
import ./total_index { TotalIndex }
import ./totals { Point, Totals, step_over }

// Up to this many gaps are quicker to read one by one than to add up in a batch.
const short_skip = 16

// Unless a mark shows that its target is far, an advance reads up to this many gaps one by one
// before it searches. A search decodes about as many, and drops the cursor's batch.
const short_advance = 256

// A place between two gaps, from which you can read totals either way. `position` gaps and `offset`
// bytes come before it. It borrows its index, whose marks it uses to move far.
pub type TotalCursor {
  index: read TotalIndex,
  gaps: Cursor,
  total: u64,
  pub readonly position: Size,
  pub readonly offset: Size,
}
  claim @gaps.is_in(@index.totals.stream) and @position == @gaps.position
  // Its offset and its total are those that plain decoding has after that many gaps.
  claim @offset == offset_of(@index.totals.stream.bytes, @position)
  claim @total == @index.totals.before(@position)
  claim every method { identical(@index, old @index) }

// The totals that it moves through, on both sides of it.
pub spec fn TotalCursor.totals(self) -> Totals { @index.totals }

internal inline fn TotalCursor.at(index: TotalIndex, point: Point) -> TotalCursor {
  proved require index.totals.has_point(point)

  TotalCursor {
    index,
    gaps: Cursor.at(index.totals.stream, point.place),
    total: point.total,
    position: point.place.position,
    offset: point.place.offset,
  }
}

// Reads the total after the cursor and moves past it, or returns none at the stream's end.
pub inline fn TotalCursor.next(edit self) -> u64? {
  claim result == @totals().all().get(old @position)
  claim @position == old @position + Int(result is not none)
  claim never allocates

  // This follows from the first, but it's the form that proves that a caller's `while` ends.
  claim result is none or old @position < @position <= @index.totals.stream.count

  proof step_over(@index.totals, @position)
  gap = try @gaps.next()
  (@total, @position, @offset) = (@total + gap, @gaps.position, @gaps.offset)
  @total
}

// Reads the total before the cursor and moves back past it, or returns none at the stream's start.
pub inline fn TotalCursor.previous(edit self) -> u64? {
  claim result == @totals().all().get(old @position - 1)
  claim @position == old @position - Int(result is not none)
  claim never allocates

  proof step_over(@index.totals, @position - 1)
  total = @total
  gap = try @gaps.previous()
  (@total, @position, @offset) = (total - gap, @gaps.position, @gaps.offset)
  total
}

// Reads the next totals into the start of `out`, and returns how many. That's `out.size` unless the
// stream ends first.
pub fn TotalCursor.read_into(edit self, edit out: [u64]) -> Size {
  claim never allocates
  claim result == min(out.size, @totals().stream.count - old @position)
  claim @position == old @position + result
  claim every k in 0..out.size {
    out[k] == if k < result { @totals().all()[old @position + k] } else { Int((old out)[k]) }
  }

  count = @gaps.read_into(edit out)
  var total = @total
  spec gaps = out
  for k in 0..count {
    invariant total == @index.totals.before(@position + k)
    invariant every at in 0..out.size {
      out[at] == if at < k { @index.totals.before(@position + at + 1) } else { Int(gaps[at]) }
    }

    proof step_over(@index.totals, @position + k)
    total += out[k]
    out[k] = total
  }

  (@total, @position, @offset) = (total, @gaps.position, @gaps.offset)
  count
}

// Moves past that many totals, backward if `numbers` is negative. If there aren't that many, it
// returns false and stays where it is.
pub fn TotalCursor.skip(edit self, numbers: Int) -> Bool {
  claim result == (0 <= old @position + numbers <= @totals().stream.count)
  claim @position == old @position + if result { numbers } else { 0 }
  claim before summing.sum_within(_, from, to, _) {
    to.position - from.position <= old @index.stride / 2
  }

  claim never allocates

  if not -@position <= numbers <= @index.totals.stream.count - @position { return false }
  if numbers.abs() > short_skip {
    @jump_to(@index.point_at(@position + numbers, known: @point()))
  } else if numbers >= 0 {
    for _ in 0..numbers { _ = @next() }
  } else {
    for _ in numbers..0 { _ = @previous() }
  }

  true
}

// Moves to just before the first total ahead that's at least `target`, and returns that total. If
// there isn't one, it moves to the stream's end and returns none. It never moves backward.
pub fn TotalCursor.advance(edit self, target: u64) -> u64? {
  claim @totals().is_first_reaching(old @position, target, @position)
  claim result == @totals().all().get(@position)
  claim before summing.sum_within(_, from, to, _) {
    to.position - from.position <= old @index.stride
  }

  claim never allocates

  if not @index.is_marked_below(@position + short_advance, target) {
    for _ in 0..short_advance {
      total = try @peek()
      if total >= target { return total }
      _ = @next()
    }
  }

  @jump_to(@index.point_reaching(target, from: @point()))
  @peek()
}

inline fn TotalCursor.peek(self) -> u64? {
  claim result == @totals().all().get(@position)

  proof step_over(@index.totals, @position)
  if @position == @index.totals.stream.count { none } else { @total + @gaps.peek() }
}

fn TotalCursor.point(self) -> Point {
  claim @index.totals.has_point(result) and result.place.position == @position

  proof format.offset_is_place(@index.totals.stream.bytes, @position)
  Point { place: Place { position: @position, offset: @offset }, total: @total }
}

fn TotalCursor.jump_to(edit self, point: Point) {
  proved require @index.totals.has_point(point)

  claim @position == point.place.position

  @gaps.jump_to(point.place)
  (@total, @position, @offset) = (point.total, @gaps.position, @gaps.offset)
}
