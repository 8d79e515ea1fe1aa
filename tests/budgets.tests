import runtime
import sim
import tasks
import varnav { Index, Stream, TotalIndex, Totals }
import ./samples { six_gaps }

fn memory_size(is_for_totals: Bool, budget: Int) -> Int {
  stream = Stream(six_gaps)
  if is_for_totals {
    TotalIndex(Totals(stream), budget).memory_size()
  } else {
    Index(stream, budget).memory_size()
  }
}

test "a negative budget panics, for either kind of index" {
  sim.allow_panics(1)
  is_for_totals = each(false, true)
  expect tasks.isolated(() => memory_size(is_for_totals, budget: 0)) == 0
  expect tasks.isolated(() => memory_size(is_for_totals, budget: -1)) fails tasks.StopReport {
    reason: :panic,
    ..,
  }

  expect runtime.last_stop()?.kind == "Requires"
}
