// Drives a Cursor beside a position in a plain list, with and without an index.

import random
import varnav { Cursor, Index, Stream }
import ./plain
import ./samples

type Move =
  | next
  | previous
  | read_on
  | read_back
  | read_into(u8)
  | skip(i8)
  | skip_near
  | skip_far
  | skip_to_start
  | skip_to_end
  | skip_outside
  | seek

// What a cursor should be.
type Model { decoded: plain.Decoded, position: Int = 0 }

fn Model.expect_next(edit self, edit cursor: Cursor) {
  expect cursor.next() == @decoded.values.get(@position)
  @position = min(@position + 1, @decoded.values.size)
}

fn Model.expect_previous(edit self, edit cursor: Cursor) {
  expect cursor.previous() == @decoded.values.get(@position - 1)
  @position = max(@position - 1, 0)
}

fn Model.expect_read_into(edit self, edit cursor: Cursor, room: Size) {
  var out = List.filled(room, u64(777))
  expected = @decoded.values[@position..].first_items(room)
  expect cursor.read_into(edit out) == expected.size
  expect out.starts_with(expected) and out[expected.size..].all(value => value == 777)
  @position += expected.size
}

fn Model.expect_skip_to(edit self, edit cursor: Cursor, goal: Int) {
  is_inside = 0 <= goal <= @decoded.values.size
  expect cursor.skip(goal - @position) == is_inside
  if is_inside { @position = goal }
}

fn cursor_at(stream: Stream, index: read Index?, position: Int) -> Cursor {
  if index is some(own) { return own.seek(position) else panic("it's in the stream") }
  var cursor = stream.cursor()
  expect cursor.skip(position)
  cursor
}

fn expect_plain_moves(stream: Stream, index: read Index?, moves: [Move], edit rng: random.Rng) {
  var model = Model { decoded: plain.decode(stream.bytes) }, cursor = cursor_at(stream, index, 0)
  count = model.decoded.values.size
  for move in moves {
    match move {
      :next => model.expect_next(edit cursor)
      :previous => model.expect_previous(edit cursor)
      :read_on => for _ in 0..rng.below(60) { model.expect_next(edit cursor) }
      :read_back => for _ in 0..rng.below(60) { model.expect_previous(edit cursor) }
      :read_into(room) => model.expect_read_into(edit cursor, room)
      :skip(numbers) => model.expect_skip_to(edit cursor, model.position + numbers)
      :skip_near => {
        goal = (model.position + rng.between(-300, 300)).clamp(0, count)
        model.expect_skip_to(edit cursor, goal)
      }
      :skip_far => model.expect_skip_to(edit cursor, rng.below(count + 1))
      :skip_to_start => model.expect_skip_to(edit cursor, 0)
      :skip_to_end => model.expect_skip_to(edit cursor, count)
      :skip_outside => for goal in [-1, count + 1] { model.expect_skip_to(edit cursor, goal) }
      :seek => {
        model.position = rng.below(count + 1)
        cursor = cursor_at(stream, index, model.position)
      }
    }

    expect cursor.position == model.position
    expect cursor.offset == model.decoded.offsets[model.position]
  }
}

test "a cursor agrees with a position in a plain list" (seed: u32, moves: List<Move>) {
  bytes = samples.good(seed)
  var rng = random.new(seed)
  expect_plain_moves(Stream(bytes), none, moves, edit rng)
}

test "a cursor from an index agrees with a position in a plain list" (
  seed: u32,
  moves: List<Move>,
) {
  bytes = samples.marked_in_some_way(seed)
  var rng = random.new(seed)
  index = Index(Stream(bytes), budget: [0, 4, 32, 64, 700, 1 << 20][rng.below(6)])
  expect_plain_moves(index.stream, index, moves, edit rng)
}
