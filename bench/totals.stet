// Times each call on totals, in 20 million gaps of four shapes. The sums of what it read go to
// standard output, and the nanoseconds for each gap or call go to stderr.

import random
import varnav { Stream, TotalIndex, Totals }
import ./results { Results, print_table }
import ./shapes { Shape }

const count = 20_000_000
const queries = 100_000
const timed_shapes: List<Shape> = [:small_gaps, :rare_large_gaps, :varied_gaps, :zero_gaps]

fn sum_at_random(query: fn(u64) -> u64) -> u64 {
  var sum: u64 = 0, rng = random.new(2)
  for _ in 0..queries { sum +%= query(rng.next()) }
  sum
}

fn sum_forward(totals: Totals) -> u64 {
  var sum: u64 = 0
  for total in totals.iter() { sum +%= total }
  sum
}

fn sum_backward(totals: Totals) -> u64 {
  var sum: u64 = 0
  for total in totals.reversed() { sum +%= total }
  sum
}

fn sum_by_next(index: TotalIndex) -> u64 {
  var sum: u64 = 0, cursor = index.cursor()
  while cursor.next() is some(total) { sum +%= total }
  sum
}

fn sum_in_batches(index: TotalIndex) -> u64 {
  var sum: u64 = 0, cursor = index.cursor(), batch = [u64(0); 1024]
  for _ in 0..count by batch.size {
    filled = cursor.read_into(edit batch)
    for total in batch[..filled] { sum +%= total }
  }

  sum
}

fn sum_of_pages(totals: Totals) -> u64 {
  var sum: u64 = 0
  for page in totals.pages(4096) else panic("its size is at least 1") { sum +%= page.totals.last }
  sum
}

// The totals at steps of about `distance` positions, which vary so that they can't be predicted.
// Among zeros most are equal, so most advances to them stay put.
fn targets_of(index: TotalIndex, distance: Int) -> List<u64> {
  var rng = random.new(3), cursor = index.cursor(), targets = List<u64>()
  while targets.size < queries and cursor.skip(rng.between(distance / 2, distance * 3 / 2) - 1) {
    targets.push(cursor.next() else break)
  }

  targets
}

fn sum_by_advance(index: TotalIndex, targets: [u64]) -> u64 {
  var sum: u64 = 0, cursor = index.cursor()
  for target in targets {
    sum +%= cursor.advance(target) else panic("it's in the stream")
  }

  sum
}

// What an advance is compared with: reading each total until one reaches the target.
fn sum_by_reading(index: TotalIndex, targets: [u64]) -> u64 {
  var sum: u64 = 0, cursor = index.cursor(), total: u64 = 0
  for target in targets {
    while total < target { total = cursor.next() else panic("it's in the stream") }
    sum +%= total
  }

  sum
}

fn run(stream: Stream, edit results: Results) {
  results.time_each("Totals", count, () => Totals(stream).last)
  totals = Totals(stream)
  results.time_each("pages", count, () => sum_of_pages(totals))
  plain = TotalIndex(totals, 0)
  results.time_each("iter", count, () => sum_forward(totals))
  results.time_each("reversed", count, () => sum_backward(totals))
  results.time_each("next", count, () => sum_by_next(plain))
  results.time_each("read_into", count, () => sum_in_batches(plain))
  for distance in [4, 30, 100] {
    targets = targets_of(plain, distance)
    results.time_each("read {distance}", targets.size, () => sum_by_reading(plain, targets))
  }

  for (name, budget) in [("64 KiB", 64 << 10), ("4 MiB", 4 << 20)] {
    results.time_each("TotalIndex, {name}", count, () => u64(TotalIndex(totals, budget).stride))
    index = TotalIndex(totals, budget)
    results.time_each("get, {name}", queries, () => sum_at_random(draw => {
      index.get(Int(draw % count)) else panic("it's in the stream")
    }))

    results.time_each("search, {name}", queries, () => sum_at_random(draw => {
      index.search(draw % totals.last)?.total else panic("it's in the stream")
    }))

    results.time_each("slice_totals, {name}", queries, () => sum_at_random(draw => {
      low = draw % totals.last
      index.slice_totals(low / 2, low)?.last else panic("its bounds are in order")
    }))

    for distance in [4, 30, 100, 300, 1000, 100_000] {
      targets = targets_of(index, distance)
      results.time_each(
        "advance {distance}, {name}",
        targets.size,
        () => sum_by_advance(index, targets),
      )
    }
  }
}

fn main() {
  columns = timed_shapes.map(shape => {
    bytes = shape.bytes(count)
    var best = Results(shape)
    for _ in 0..3 { run(Stream(bytes), edit best) }
    best
  })

  print_table(columns, :ns)
}
