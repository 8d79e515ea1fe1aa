part of totals

// All that a reader needs to know to step over one gap, either way.
internal proof fn step_over(totals: Totals, position: Int) {
  is_inside = 0 <= position < totals.stream.count
  claim if is_inside {
    totals.before(position + 1) == totals.before(position) + totals.stream.numbers()[position]
      and totals.before(position + 1) <= totals.last
  }

  if is_inside { format.next_sum(totals.stream.bytes, position) }
}

// Totals never fall, so one point says something about every total. Every search rests on this.
internal proof fn are_ordered(totals: Totals, position: Int) {
  claim every k in 0..totals.stream.count {
    if k < position {
      totals.all()[k] <= totals.before(position)
    } else {
      totals.all()[k] >= totals.before(position + 1) >= totals.before(position)
    }
  }
}

// The first total that reaches a bound has just the smaller ones before it.
internal proof fn place_of_bound(totals: Totals, bound: Int, position: Int) {
  require totals.is_first_reaching(0, bound, position)

  claim every k in 0..totals.stream.count { (totals.all()[k] < bound) == (k < position) }
  claim totals.count_below(bound) == position

  prove totals.all()[..position].count(total => total < bound) == position
}
