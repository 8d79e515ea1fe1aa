// Reads streams of just under, exactly and over 4 GiB, where an index changes its kind of mark, at
// positions on both sides of 2^31 and 2^32. It needs some 5 GB of memory.

import leb128
import random
import varnav { Fault, Found, Index, Stream, TotalIndex, Totals }
import ./helpers { fault_in, insist }

const four_gib = 1 << 32

// 4 GiB is one more than a multiple of this. So an offset that lost its high bits lands on another
// byte of the pattern, and each size that's tried ends within a pattern's first two bytes.
const pattern_size = 65_537

// The numbers that a stream repeats, so that the right answers take no memory.
type Pattern { bytes: List<u8> = [], values: List<u64> = [], offsets: List<Size> = [] }

// Its first two numbers take one byte, and so do all the others but a share that take two.
fn Pattern.new(longer_share: F64) -> Pattern {
  var rng = random.new(1), pattern = Pattern {}
  while pattern.bytes.size < pattern_size {
    is_longer = 2 <= pattern.bytes.size <= pattern_size - 2 and rng.chance(longer_share)
    value = u64(if is_longer { rng.between(128, 16_383) } else { rng.below(128) })
    pattern.values.push(value)
    pattern.offsets.push(pattern.bytes.size)
    leb128.put(edit pattern.bytes, value)
  }

  pattern
}

fn Pattern.value(self, position: Int) -> u64 { @values[position % @values.size] }

fn Pattern.offset(self, position: Int) -> Int {
  position / @values.size * pattern_size + @offsets[position % @values.size]
}

fn Pattern.count(self, size: Size) -> Int {
  size / pattern_size * @values.size + @offsets.count(offset => offset < size % pattern_size)
}

// The sum of the first `position` numbers.
fn Pattern.sum(self, position: Int) -> u64 {
  u64(position / @values.size) * @values.sum() + @values[..position % @values.size].sum()
}

// Reads far enough on each side of a position that a cursor has a batch as it goes past.
fn read_around(index: Index, pattern: Pattern, middle: Int) {
  (start, end) = (max(middle - 300, 0), min(middle + 300, index.stream.count))
  values = List.filled_by(end - start, k => pattern.value(start + k))
  var cursor = index.seek(start) else panic("wrong: seek")
  for k, value in values {
    insist(index.get(start + k) == value, "get")
    insist(cursor.position == start + k and cursor.offset == pattern.offset(start + k), "a place")
    insist(cursor.next() == value, "next")
  }

  for value in reverse values { insist(cursor.previous() == value, "previous") }
  var out = List.filled(values.size, u64(0))
  insist(cursor.read_into(edit out) == values.size and out == values, "read_into")
  insist(cursor.skip(-values.size) and cursor.offset == pattern.offset(start), "a cursor's skip")
  for from in [start, end - 100] {
    slice = index.slice(from, end) else panic("wrong: slice")
    insist(slice.values() == values[from - start..], "a slice's values")
  }
}

fn read_by_index(stream: Stream, pattern: Pattern, budget: Int) {
  index = Index(stream, budget)
  insist(index.memory_size() <= budget, "memory_size")

  // A small budget's stride is too long for compact marks.
  marks = (stream.count - 1) / index.stride
  expected_size = if stream.count == stream.bytes.size {
    0
  } else if stream.bytes.size >= four_gib {
    8 * marks
  } else if budget <= 1 << 20 {
    4 * marks
  } else {
    32 * stream.count.ceil_div(26 * index.stride)
  }

  insist(index.memory_size() == expected_size, "the kind of mark")
  insist(index.get(stream.count) is none, "get past the end")
  for position in 0..stream.count by 100_003 {
    insist(index.get(position) == pattern.value(position), "get")
  }

  edges = [0, pattern.count(1 << 31), 1 << 31, pattern.count(four_gib), four_gib, stream.count]
  for middle in edges {
    if middle <= stream.count { read_around(index, pattern, middle) }
  }

  var cursor = index.seek(0) else panic("wrong: seek")
  for position in edges[..] + edges.reversed() {
    if position > stream.count { continue }
    insist(cursor.skip(position - cursor.position), "a far skip")
    insist(cursor.offset == pattern.offset(position), "a far skip's offset")
  }
}

fn read_totals(stream: Stream, pattern: Pattern) {
  index = TotalIndex(Totals(stream), budget: 65_536)
  insist(index.totals.last == pattern.sum(stream.count), "the last total")
  var cursor = index.cursor()
  for edge in [1 << 31, four_gib, stream.count - 100] {
    // After a gap of 0, a search would find an earlier position.
    var position = edge
    while pattern.value(position) == 0 { position += 1 }
    total = pattern.sum(position + 1)
    insist(index.get(position) == total, "a total")
    insist(index.search(total) == Found { position, total }, "search")
    insist(cursor.advance(total) == total and cursor.offset == pattern.offset(position), "advance")
  }
}

fn cut(stream: Stream, pattern: Pattern, size: Int) {
  var position = 0
  for page in Totals(stream).pages(size) else panic("wrong: pages") {
    insist(page.position == position and page.offset == pattern.offset(position), "a page's place")
    insist(page.totals.base == pattern.sum(position), "a page's base")
    position += page.totals.stream.count
    insist(page.totals.stream.bytes.size <= size, "a page's size")
    is_full = position == stream.count or pattern.offset(position + 1) - page.offset > size
    insist(is_full, "a full page")
  }

  insist(position == stream.count, "the last page")
}

fn read_streams_of(pattern: Pattern) {
  var bytes = pattern.bytes.repeat(68_000)
  for size in [four_gib - 1, four_gib, four_gib + 1, bytes.size] {
    stream = Stream(bytes[..size])
    insist(stream.count == pattern.count(size) and stream.count > 1 << 31, "count")
    insist(stream.reversed().first() == pattern.value(stream.count - 1), "reversed")
    for (start, end) in [(1000, size - 1000), (size / 2 - 1000, size), (size / 2 + 1000, size)] {
      slice = stream.slice_bytes(start, end) else panic("wrong: slice_bytes")
      insist(slice.count == pattern.count(end) - pattern.count(start), "a slice's count")
    }

    // Under 4 GiB these get a list of offsets, sparse compact marks and dense ones.
    for budget in [1 << 20, 8 << 20, 64 << 20] { read_by_index(stream, pattern, budget) }
  }

  read_totals(Stream(bytes), pattern)
  for size in [1 << 20, four_gib + 1] { cut(Stream(bytes), pattern, size) }

  position = four_gib + 5
  offset = pattern.offset(position)
  insist(varnav.skip(bytes, position) == offset, "skip")
  bytes[offset..offset + 10].fill(0xff)
  insist(
    fault_in(() => varnav.count(bytes)) == Fault { kind: :overflow, offset, position },
    "fault",
  )
}

fn main() {
  read_streams_of(Pattern(longer_share: 0.02))
  read_streams_of(Pattern(longer_share: 0.0))
}
