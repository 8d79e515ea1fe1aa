// A long scan forward through checked bytes, as an index makes while it's built.

import ./blocks { block_size, is_block }
import ./format { count_of, ends_before, is_place }

// A walk goes a block at a time toward a position, its *goal*, which can then be moved further on.
// It keeps its block from one goal to the next, so it masks each once however close the goals are.
pub type Walk {
  pub readonly at: Size,  // Where its block starts.
  ends: u64,
  pub readonly left: Int,  // The goal, less the numbers that end before `at`.
  lead: Size?,             // How many bytes ahead it prefetches, if it does.
} where left >= -at

// Whether it's at a block of these bytes, and has that goal.
pub spec fn Walk.is_toward(self, bytes: [u8], goal: Int) -> Bool {
  is_block(@ends, bytes, @at)
    and @at % block_size == 0
    and @at <= bytes.size
    and @goal(bytes) == goal
}

pub spec fn Walk.goal(self, bytes: [u8]) -> Int { ends_before(bytes, @at) + @left }

// A walk whose goal is `numbers` numbers after `start`.
pub inline fn Walk.new(bytes: [u8], start: Size, numbers: Size, lead: Size? = none) -> Walk {
  proved require start <= bytes.size

  claim result.is_toward(bytes, ends_before(bytes, start) + numbers)
  claim result.at <= start and result.left >= numbers

  at = start - start % block_size
  ends = blocks.ends_at(bytes, at)
  proof blocks.low_ends(ends, bytes, at, start - at)
  Walk { at, ends, left: numbers + (ends & blocks.low_bits(start - at)).count_ones(), lead }
}

pub inline fn Walk.move_goal(edit self, numbers: Int) {
  require numbers >= 0, @left <= Int.max_value() - numbers

  @left += numbers
}

// Walks on to its goal, and returns that position's offset.
pub inline fn Walk.reach_goal(edit self, bytes: [u8]) -> Size {
  spec goal = (old self).goal(bytes)

  require @left > 0, @at <= bytes.size
  proved require @is_toward(bytes, goal), goal <= count_of(bytes)

  claim is_place(bytes, goal, result)
  claim @is_toward(bytes, goal) and @left > 0

  while @left > @ends.count_ones() {
    invariant @is_toward(bytes, goal) and @left > 0
    decreases bytes.size - @at

    @step(bytes)
  }

  proof blocks.selected_end(@ends, bytes, @at, @left - 1)
  @at + blocks.select(@ends, @left - 1) + 1
}

// Walks on to the block that has `offset`, which may be short of its goal or past it.
pub inline fn Walk.reach_block(edit self, bytes: [u8], offset: Int) {
  spec goal = (old self).goal(bytes)

  proved require @is_toward(bytes, goal), @at <= offset <= bytes.size, 0 <= goal <= count_of(bytes)

  claim @is_toward(bytes, goal) and @at == offset - offset % block_size

  while @at + block_size <= offset {
    decreases offset - @at

    @step(bytes)
  }
}

inline fn Walk.step(edit self, bytes: [u8]) {
  at = @at + block_size
  if at > bytes.size { never }  // So a caller's build sees that a walk ends, without the claims.
  (@at, @left) = (at, @left - @ends.count_ones())
  if @lead is some(lead) { bytes.prefetch(at + lead) }
  @ends = blocks.ends_at(bytes, at)
}
