// Skips and slices in long streams, and compares the time with that of another way to the answer.

import leb128
import random
import varnav { Cursor, Index, Stream }
import ./helpers { insist, runs }

const clock_tick = 1us

// The two take turns until a round is within the limit, so a busy machine doesn't fail the test.
// Both have to give the same answer, which also keeps the compiler from dropping the work.
fn insist_as_quick(what: Str, factor: Int, work: fn() -> u64, reference: fn() -> u64) {
  var allowed = 1h
  for _ in 0..10 {
    start = Clock.monotonic()
    expected = reference()
    middle = Clock.monotonic()
    insist(work() == expected, what)
    time = Clock.monotonic() - middle
    allowed = min(allowed, (middle - start + clock_tick) * factor)
    if time <= allowed { return }
    Console.print("{what}: {time}, where {allowed} is allowed")
  }

  panic("too slow: {what}")
}

fn cursor_at(index: Index, position: Int) -> Cursor {
  index.seek(position) else panic("wrong: seek")
}

fn sum_by_seeks(index: Index, positions: [Int]) -> u64 {
  var sum: u64 = 0
  for position in positions {
    var cursor = cursor_at(index, position)
    sum +%= cursor.next() else panic("wrong: next")
  }

  sum
}

fn sum_by_skips(edit cursor: Cursor, positions: [Int]) -> u64 {
  var sum: u64 = 0
  for position in positions {
    insist(cursor.skip(position - cursor.position), "skip")
    sum +%= cursor.next() else panic("wrong: next")
  }

  sum
}

fn visit_far_apart(counting: Stream) {
  index = Index(counting, budget: 65_536)
  positions = List.filled_by(10_000, q => q * 7_234_577 % 20_000_000)
  var cursor = cursor_at(index, 0)
  insist(sum_by_skips(edit cursor, positions) == 99_957_115_000, "the visits' sum")
  insist(cursor.position == 18_535_424 and cursor.offset == 72_028_032, "the last visit")
  insist_as_quick(
    "far skips",
    factor: 4,
    () => sum_by_skips(edit cursor, positions),
    () => sum_by_seeks(index, positions),
  )
}

// Positions that are each up to `distance` from the last, either way.
fn walk(stream: Stream, distance: Int, visits: Size) -> List<Int> {
  var rng = random.new(distance), position = stream.count / 2
  List.filled_by(visits, _ => {
    position = (position + rng.between(-distance, distance)).floor_mod(stream.count)
    position
  })
}

// A skip is as quick as a seek, and a short one is also as quick as it is without an index.
fn skip_with_every_budget(stream: Stream) {
  for budget in [0, 4, 400, 8192, 65_536, 1 << 24] {
    index = Index(stream, budget)
    var cursor = cursor_at(index, 0), plain = stream.cursor()
    for distance in [10, 1000, 100_000, stream.count] {
      positions = walk(stream, distance, visits: if budget <= 400 { 100 } else { 10_000 })
      insist_as_quick(
        "skips of up to {distance} within {budget} bytes",
        factor: 4,
        () => sum_by_skips(edit cursor, positions),
        () => sum_by_seeks(index, positions),
      )
    }

    positions = walk(stream, distance: 100, visits: 100_000)
    insist_as_quick(
      "short skips within {budget} bytes",
      factor: 4,
      () => sum_by_skips(edit cursor, positions),
      () => sum_by_skips(edit plain, positions),
    )
  }
}

fn skip_to_both_ends(take cursor: Cursor) {
  insist(cursor.skip(9_999_995) and cursor.position == 10_000_000, "a skip to the middle")
  insist(cursor.offset == 37_886_336 and cursor.previous() == 9_999_999, "the middle")
  insist(not cursor.skip(10_000_002), "a skip past the end")
  insist(cursor.position == 9_999_999 and cursor.offset == 37_886_332, "a refused skip's place")
  insist(cursor.skip(10_000_001) and cursor.offset == 77_886_336, "a skip to the end")
  insist(cursor.next() is none, "the end")
  insist(cursor.skip(-20_000_000) and cursor.offset == 0, "a skip to the start")
  insist(cursor.next() == 0, "the start")
}

fn skip_in_slice(counting: Stream) {
  slice = counting.slice(3_000_000, 20_000_000) else panic("wrong: slice")
  index = Index(slice, budget: 4096)
  var cursor = cursor_at(index, 0)
  insist(cursor.skip(7_000_000) and cursor.offset == 28_000_000, "a skip in a slice")
  insist(cursor.next() == 10_000_000, "a number in a slice")
}

const step = 4096

fn part_of(stream: Stream, start: Int, end: Int) -> Stream {
  stream.slice_bytes(start, end) else panic("wrong: slice_bytes")
}

fn count_by_adjoining_ranges(stream: Stream) -> u64 {
  var count = 0
  for at in 0..stream.bytes.size by step {
    count += part_of(stream, at, min(at + step, stream.bytes.size)).count
  }

  u64(count)
}

fn use_up_from_start(counting: Stream) -> u64 {
  var rest = counting, steps = 0, count = 0, taken = 0
  while rest.count > 0 {
    cut = min(step, rest.bytes.size)
    taken = part_of(rest, 0, cut).count
    rest = part_of(rest, cut, rest.bytes.size)
    (steps, count) = (steps + 1, count + taken)
    if steps == 1 {
      insist(rest.count == 19_997_888 and rest.bytes.size == 77_882_240, "the first rest")
      insist(rest.iter().first() == 2112, "its first number")
    }
  }

  insist(rest.bytes.is_empty() and steps == 19_015 and taken == 486, "the last step")
  u64(count)
}

fn use_up_from_end(counting: Stream) -> u64 {
  var rest = counting, steps = 0
  while rest.count > 0 {
    rest = part_of(rest, 0, max(rest.bytes.size - step, 0))
    steps += 1
    if steps == 1 { insist(rest.count == 19_998_976, "the first rest") }
  }

  insist(rest.bytes.is_empty() and steps == 19_016, "the last step")
  u64(counting.count - rest.count)
}

fn use_up_from_both_ends(counting: Stream) -> u64 {
  var rest = counting
  while rest.bytes.size > step { rest = part_of(rest, step / 2, rest.bytes.size - step / 2) }
  u64(counting.count - rest.count + rest.bytes.count(byte => byte < 128))
}

fn use_up(counting: Stream) {
  insist_as_quick(
    "using up a stream from its start",
    factor: 6,
    () => use_up_from_start(counting),
    () => count_by_adjoining_ranges(counting),
  )

  insist_as_quick(
    "using up a stream from its end",
    factor: 6,
    () => use_up_from_end(counting),
    () => count_by_adjoining_ranges(counting),
  )

  insist_as_quick(
    "using up a stream from both ends",
    factor: 6,
    () => use_up_from_both_ends(counting),
    () => count_by_adjoining_ranges(counting),
  )
}

fn main() {
  var bytes = List<u8>()
  for n in 0..20_000_000 { leb128.put(edit bytes, u64(n)) }
  counting = Stream(bytes)

  for budget in [0, 65_536, 4_194_304] { skip_to_both_ends(cursor_at(Index(counting, budget), 5)) }
  var cursor = counting.cursor()
  insist(cursor.skip(5), "a skip without an index")
  skip_to_both_ends(cursor)
  skip_in_slice(counting)
  visit_far_apart(counting)
  use_up(counting)

  // These get no marks, compact ones, a list, and a list with only one-byte numbers between most.
  for (short, long) in [(1, 0), (3, 2), (500, 500), (999_999, 1)] {
    skip_with_every_budget(Stream(runs(short, long, count: 4_000_000)))
  }
}
