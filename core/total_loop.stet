import ./number_loop { Direction, Numbers }
import ./totals { Totals, step_over }

// A stream's totals in one direction, for a `for` to loop over.
pub type TotalLoop {
  gaps: Numbers,
  direction: Direction,
  total: u64,  // The base plus the first `position` gaps.
  totals: ProofOnly<Totals>,
  position: ProofOnly<Int>,
}
  claim 0 <= @position <= @totals.stream.count and @total == @totals.before(@position)
  claim match @direction {
    :forward => @gaps.remaining() == @totals.stream.numbers()[@position..]
    :backward => @gaps.remaining() == @totals.stream.numbers()[..@position].reversed()
  }

// The totals that it has yet to give, in the order that it will give them.
pub spec fn TotalLoop.remaining(self) -> [Int] {
  match @direction {
    :forward => @totals.all()[@position..]
    :backward => @totals.all()[..@position].reversed()
  }
}

internal inline fn TotalLoop.of(totals: Totals, direction: Direction) -> TotalLoop {
  TotalLoop {
    gaps: Numbers.of(totals.stream, direction),
    direction,
    total: if direction is :forward { totals.base } else { totals.last },
    totals: proof_only(totals),
    position: proof_only(if direction is :forward { 0 } else { totals.stream.count }),
  }
}

pub TotalLoop is Iterator {
  inline fn next(edit self) -> u64? {
    claim number_loop.is_step((old self).remaining(), result, @remaining())
    claim never allocates

    // This follows from the first, but it's the form that proves that a caller's `for` ends.
    claim result is none or @remaining().size < (old self).remaining().size

    proof step_over(@totals, if @direction is :forward { @position } else { @position - 1 })
    gap = try @gaps.next()
    match @direction {
      :forward => {
        @total += gap
        @position = proof_only(@position + 1)
        @total
      }
      :backward => {
        total = @total
        @total -= gap
        @position = proof_only(@position - 1)
        total
      }
    }
  }
}
