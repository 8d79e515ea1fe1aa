// Compares every way of reaching a total with the totals that were written, on millions of them.

import leb128
import random
import varnav { Fault, Found, Stream, TotalIndex, Totals }
import ./helpers { fault_in, insist }

// Runs of gaps, each of zeros or with its own largest size. The last total is the largest u64.
type Written { bytes: List<u8>, base: u64, totals: List<u64>, offsets: List<Size> }

fn Written.new(count: Size) -> Written {
  var rng = random.new(1), widest = 7, bytes = List<u8>(), offsets: List<Size> = [0], sum: u64 = 0
  sums = List.filled_by(count, _ => {
    if rng.below(2000) == 0 { widest = [0, 0, 7, 14, 32, 44][rng.below(6)] }
    gap = if widest == 0 { 0 } else { rng.next() >> (63 - rng.below(widest)) }
    leb128.put(edit bytes, gap)
    offsets.push(bytes.size)
    sum += gap
    sum
  })

  base = u64.max_value() - sum
  Written { bytes, base, totals: sums.map(one => base + one), offsets }
}

fn Written.count_below(self, bound: u64) -> Int { @totals.partition_point(total => total < bound) }

fn Written.before(self, position: Int) -> u64 { @totals[..position].last() else @base }

fn query(written: Written, index: TotalIndex, rounds: Int) {
  count = written.totals.size
  var rng = random.new(rounds), cursor = index.cursor(), out = [u64(0); 300]
  for _ in 0..rounds {
    position = rng.below(count)
    insist(index.get(position) == written.totals[position], "get")

    low = written.totals[position] - u64(rng.below(2))
    start = written.count_below(low)
    insist(index.search(low) == Found { position: start, total: written.totals[start] }, "search")

    high = written.totals[min(position + rng.below(1 << rng.below(20)), count - 1)]
    end = written.count_below(high)
    slice = index.slice_totals(low, high) else panic("wrong: slice_totals")
    insist(slice.base == written.before(start) and slice.last == written.before(end), "its totals")
    insist(slice.stream.bytes.size == written.offsets[end] - written.offsets[start], "its bytes")

    insist(cursor.skip(position - cursor.position), "skip")
    reached = max(position, end)
    insist(cursor.advance(high) == written.totals[reached], "advance")
    insist(cursor.position == reached and cursor.offset == written.offsets[reached], "a place")
    filled = cursor.read_into(edit out)
    insist(out[..filled] == written.totals[reached..].first_items(out.size), "read_into")
    insist(cursor.previous() == written.totals[reached + filled - 1], "previous")
  }
}

fn cut(written: Written, totals: Totals, size: Int) {
  count = written.totals.size
  var start = 0
  for page in totals.pages(size) else panic("wrong: pages") {
    offset = written.offsets[start]
    end = written.offsets.partition_point(later => later - offset <= size) - 1
    insist(page.position == start and page.offset == offset, "a page's place")
    insist(page.totals.stream.bytes == written.bytes[offset..written.offsets[end]], "its bytes")
    insist(page.totals.stream.count == end - start, "its count")
    insist(page.totals.base == written.before(start), "its base")
    insist(page.totals.last == written.before(end), "its last total")
    start = end
  }

  insist(start == count, "the last page")
}

// The size is odd and every gap is two bytes, so no page can be full.
fn cut_even_gaps() {
  bytes = [u8(0xac), 0x02].repeat(20_000_000)
  pages = (Totals(Stream(bytes)).pages(4095) else panic("wrong: pages")).list()
  insist(pages.size == 9771, "the number of pages")
  insist(pages[..9770].all(page => page.totals.stream.bytes.size == 4094), "their sizes")

  last = pages[9770]
  insist(last.position == 19_999_190 and last.offset == 39_998_380, "the last page's place")
  insist(last.totals.stream.count == 810, "its count")
  insist(last.totals.base == 5_999_757_000 and last.totals.last == 6_000_000_000, "its totals")
}

// The README's example of two posting lists, at full size.
fn intersect() {
  (long, short) = (List.filled(20_000_000, u8(3)), [u8(0xa0), 0x8d, 0x06].repeat(600))
  for budget in [0, 7, 64, 65_536] {
    index = TotalIndex(Totals(Stream(long)), budget)
    var cursor = index.cursor(), common = List<Found>()
    for total in Totals(Stream(short)).iter() {
      if cursor.advance(total) == total { common.push(Found { position: cursor.position, total }) }
    }

    insist(common.size == 200, "the totals in common")
    insist(common.first() == Found { position: 99_999, total: 300_000 }, "the first in common")
    insist(common.last() == Found { position: 19_999_999, total: 60_000_000 }, "the last in common")
  }
}

fn main() {
  written = Written(count: 3_000_000)
  stream = Stream(written.bytes)
  totals = Totals(stream, written.base)
  insist(totals.last == u64.max_value(), "last")
  insist(totals.iter().list() == written.totals, "iter")
  insist(totals.reversed().list() == written.totals.reversed(), "reversed")
  for (budget, rounds) in [(0, 50), (64, 200), (65_536, 100_000), (1 << 30, 100_000)] {
    index = TotalIndex(totals, budget)
    insist(index.memory_size() <= budget, "memory_size")
    query(written, index, rounds)
  }

  for at in 0..written.totals.size by 100_003 {
    excess = u64.max_value() - written.totals[at] + 1
    position = written.count_below(written.totals[at])
    fault = Fault { kind: :total_overflow, offset: written.offsets[position], position }
    insist(fault_in(() => Totals(stream, written.base + excess)) == fault, "fault")
  }

  for size in [7, 64, 4096, 1_000_000, Int.max_value()] { cut(written, totals, size) }

  intersect()
  cut_even_gaps()
}
