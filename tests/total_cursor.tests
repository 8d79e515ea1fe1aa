import random
import sim
import varnav { Stream, TotalIndex, Totals }
import ./plain
import ./samples { budgets, six_gaps }

test "a cursor can start at any position up to the count" (seed: u32, budget: u8) {
  gaps = samples.gaps(seed)
  decoded = plain.decode(gaps.bytes)
  totals = plain.totals(decoded.values, gaps.base)
  index = TotalIndex(Totals(Stream(gaps.bytes), gaps.base), budget)
  for position, offset in decoded.offsets {
    var cursor = try index.seek(position)
    expect cursor.position == position and cursor.offset == offset
    expect cursor.next() == totals.get(position)
  }

  expect index.seek(-1) is none and index.seek(totals.size + 1) is none
}

test "a cursor's offset counts padding" {
  padded: [u8] = [0x85, 0, 0x80, 0, 3]
  index = TotalIndex(Totals(Stream(padded)), each(budgets))
  expect index.seek(2)?.offset == 4
}

test "a skip that's too long leaves a cursor over totals where it was" {
  index = TotalIndex(Totals(Stream(six_gaps), base: 1000), each(budgets))
  var cursor = try index.seek(3)
  expect not cursor.skip(each(4, -4, Int.max_value(), Int.min_value()))
  expect cursor.next() == 1305
}

test "a cursor advances to a target, and reads and skips from there" {
  index = TotalIndex(Totals(Stream(six_gaps), base: 1000), each(budgets))
  var cursor = index.cursor(), out = [u64(7); 5]
  expect cursor.advance(1300) == 1305 and cursor.position == 3 and cursor.offset == 3
  expect cursor.advance(0) == 1305 and cursor.position == 3 and cursor.offset == 3
  expect cursor.next() == 1305
  expect cursor.advance(1005) == 1306 and cursor.position == 4 and cursor.offset == 5
  expect cursor.advance(20_000) is none and cursor.position == 6 and cursor.offset == 9
  expect cursor.previous() == 17_690
  expect not cursor.skip(-6) and cursor.position == 5
  expect cursor.skip(-3) and cursor.position == 2
  expect cursor.read_into(edit out) == 4 and out == [1005, 1305, 1306, 17_690, 7]
}

test "an advance doesn't go back to the first of a run of equal totals" {
  bytes = samples.mostly_zeros()
  index = TotalIndex(Totals(Stream(bytes)), each(budgets))
  var cursor = try index.seek(700_000)
  expect cursor.advance(207) == 207 and cursor.position == 700_000
  expect cursor.advance(208) is none and cursor.position == 1_000_000
  expect cursor.advance(0) is none and cursor.position == 1_000_000
}

test "an advance of every length stops at its target" {
  (gap, bytes) = each<(u64, List<u8>)>((3, [3]), (129, [0x81, 1]))
  many = bytes.repeat(400)
  index = TotalIndex(Totals(Stream(many)), each(budgets))
  for position in 10..400 {
    var cursor = try index.seek(10)
    total = gap * u64(position + 1)
    expect cursor.advance(total) == total and cursor.position == position
    expect cursor.offset == position * bytes.size and cursor.previous() == total - gap
  }
}

type Step =
  | forward(u8)
  | backward(u8)
  | skip(i8)
  | go_anywhere
  | read_into(u8)
  | advance_by(u8)
  | advance

test "a cursor over totals agrees with a position in a plain list" (
  seed: u32,
  budget: u8,
  steps: List<Step>,
) {
  gaps = samples.gaps(seed)
  decoded = plain.decode(gaps.bytes)
  totals = plain.totals(decoded.values, gaps.base)
  index = TotalIndex(Totals(Stream(gaps.bytes), gaps.base), budget)
  var rng = random.new(seed), cursor = index.cursor(), position = 0
  for step in steps {
    match step {
      :forward(reads) => {
        for _ in 0..=reads {
          expect cursor.next() == totals.get(position)
          position = min(position + 1, totals.size)
        }
      }
      :backward(reads) => {
        for _ in 0..=reads {
          expect cursor.previous() == totals.get(position - 1)
          position = max(position - 1, 0)
        }
      }
      :skip(numbers) => {
        is_inside = 0 <= position + numbers <= totals.size
        expect cursor.skip(numbers) == is_inside
        if is_inside { position += numbers }
      }
      :go_anywhere => {
        goal = rng.below(totals.size + 1)
        expect cursor.skip(goal - position)
        position = goal
      }
      :read_into(room) => {
        var out = List.filled(room, u64(777))
        expected = totals[position..].first_items(room)
        expect cursor.read_into(edit out) == expected.size
        expect out.starts_with(expected) and out[expected.size..].all(total => total == 777)
        position += expected.size
      }
      :advance_by(_) | :advance => {
        near = if step is :advance_by(most) { totals[position..].first_items(most) } else { totals }
        target = samples.target(near, edit rng)
        while position < totals.size and totals[position] < target { position += 1 }
        expect cursor.advance(target) == totals.get(position)
      }
    }

    expect cursor.position == position and cursor.offset == decoded.offsets[position]
  }

  expect cursor.next() == totals.get(position)
}

test "no query of totals allocates" {
  bytes = samples.steady(0, 5000, bursts: 0)
  index = TotalIndex(Totals(Stream(bytes)), each(budgets))
  last = index.totals.last
  var are_right = false, seen = 0

  // An `expect` allocates, so there's none in here.
  allocated = sim.bytes_allocated(() => {
    var cursor = index.seek(100) else panic("it's in the stream"), out = [u64(0); 300]
    are_right = index.get(4999) == last
      and index.search(last)?.total == last
      and cursor.advance(last / 2) == cursor.next()
      and cursor.skip(-1000)
      and cursor.read_into(edit out) == 300
      and cursor.previous() == out[299]

    for _ in (index.slice(10, 4010) else panic("it's in the stream")).iter() { seen += 1 }
    for _ in (index.slice_totals(0) else panic("it has no high bound")).reversed() { seen += 1 }
  })

  expect allocated == 0 and are_right and seen == 9000
}
