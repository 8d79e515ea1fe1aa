import random
import varnav { Stream, TotalIndex, Totals }
import ./plain
import ./samples { budgets, six_gaps }

test "a cursor can start at any position up to the count" (seed: u32, budget: u8) {
  gaps = samples.gaps(seed)
  decoded = plain.decode(gaps.bytes)
  totals = plain.totals(decoded.values, gaps.base)
  index = TotalIndex(Totals(Stream(gaps.bytes), gaps.base), budget)
  for position, offset in decoded.offsets {
    var cursor = try index.seek(position)
    expect cursor.position == position and cursor.offset == offset
    expect cursor.next() == totals.get(position)
  }

  expect index.seek(-1) is none and index.seek(totals.size + 1) is none
}

test "a cursor's offset counts padding" {
  padded: [u8] = [0x85, 0, 0x80, 0, 3]
  index = TotalIndex(Totals(Stream(padded)), each(budgets))
  expect index.seek(2)?.offset == 4
}

test "a skip that's too long leaves a cursor over totals where it was" {
  index = TotalIndex(Totals(Stream(six_gaps), base: 1000), each(budgets))
  var cursor = try index.seek(3)
  expect not cursor.skip(each(4, -4, Int.max_value(), Int.min_value()))
  expect cursor.next() == 1305
}

type Step = forward(u8) | backward(u8) | skip(i8) | go_anywhere | read_into(u8)

test "a cursor over totals agrees with a position in a plain list" (
  seed: u32,
  budget: u8,
  steps: List<Step>,
) {
  gaps = samples.gaps(seed)
  decoded = plain.decode(gaps.bytes)
  totals = plain.totals(decoded.values, gaps.base)
  index = TotalIndex(Totals(Stream(gaps.bytes), gaps.base), budget)
  var rng = random.new(seed), cursor = index.cursor(), position = 0
  for step in steps {
    match step {
      :forward(reads) => {
        for _ in 0..=reads {
          expect cursor.next() == totals.get(position)
          position = min(position + 1, totals.size)
        }
      }
      :backward(reads) => {
        for _ in 0..=reads {
          expect cursor.previous() == totals.get(position - 1)
          position = max(position - 1, 0)
        }
      }
      :skip(numbers) => {
        is_inside = 0 <= position + numbers <= totals.size
        expect cursor.skip(numbers) == is_inside
        if is_inside { position += numbers }
      }
      :go_anywhere => {
        goal = rng.below(totals.size + 1)
        expect cursor.skip(goal - position)
        position = goal
      }
      :read_into(room) => {
        var out = List.filled(room, u64(777))
        expected = totals[position..].first_items(room)
        expect cursor.read_into(edit out) == expected.size
        expect out.starts_with(expected) and out[expected.size..].all(total => total == 777)
        position += expected.size
      }
    }

    expect cursor.position == position and cursor.offset == decoded.offsets[position]
  }

  expect cursor.next() == totals.get(position)
}
