import sim
import varnav { Fault, Found, Stream, TotalIndex, TotalPage, Totals }
import ./plain
import ./samples { gaps_at_limit, six_gaps }

fn pages_of(totals: Totals, size: Int) -> List<TotalPage> {
  (totals.pages(size) else panic("its size is at least 1")).list()
}

// Each page is written as its position, offset, bytes and base.
fn expect_pages(totals: Totals, size: Int, expected: List<(Size, Size, List<u8>, u64)>) {
  found = pages_of(totals, size).map(page => {
    (page.position, page.offset, copy page.totals.stream.bytes, page.totals.base)
  })

  expect found == expected
}

test "a page of gaps keeps its totals" {
  totals = Totals(Stream(six_gaps), base: 1000)
  expect_pages(totals, 4, [
    (0, 0, [5, 0, 0], 1000),
    (3, 3, [0xac, 2, 1], 1005),
    (5, 6, [0x80, 0x80, 1], 1306),
  ])

  expected: List<List<u64>> = [[1005, 1005, 1005], [1305, 1306], [17_690]]
  expect pages_of(totals, 4).map(page => page.totals.iter().list()) == expected
  expect_pages(totals, each(9, Int.max_value()), [(0, 0, six_gaps, 1000)])
}

test "a slice or a page of gaps can be cut in turn" {
  totals = Totals(Stream(six_gaps), base: 1000)
  slice = try TotalIndex(totals, budget: 0).slice(3, 6)
  expect_pages(slice, 3, [(0, 0, [0xac, 2, 1], 1005), (2, 3, [0x80, 0x80, 1], 1306)])
  expect_pages(pages_of(totals, 4)[1].totals, 2, [(0, 0, [0xac, 2], 1005), (1, 2, [1], 1305)])
}

test "a page of gaps can be indexed and searched" {
  page = pages_of(Totals(Stream(six_gaps), base: 1000), 4)[1]
  index = TotalIndex(page.totals, budget: 0)
  expect index.search(0) == Found { position: 0, total: 1305 }
  expect index.search(1305) == Found { position: 0, total: 1305 }
  expect index.search(1306) == Found { position: 1, total: 1306 }
  expect index.search(1307) is none

  var cursor = index.cursor()
  expect cursor.advance(1306) == 1306 and cursor.position == 1 and cursor.offset == 2
  expect cursor.previous() == 1305 and cursor.previous() is none
}

test "gaps have no pages if there are no bytes, and give none for a size below 1" {
  expect_pages(Totals(Stream([]), base: 9), 4, [])
  expect Totals(Stream(six_gaps), base: 1000).pages(each(0, -1, Int.min_value())) is none
}

test "a gap that's longer than a page is refused" {
  totals = Totals(Stream(six_gaps), base: 1000)
  expect totals.pages(1) fails Fault { kind: :page_overflow, offset: 3, position: 3 }
  expect totals.pages(2) fails Fault { kind: :page_overflow, offset: 6, position: 5 }
}

test "a page's base may be the largest total" {
  expect_pages(Totals(Stream(gaps_at_limit[..12])), 11, [
    (0, 0, copy gaps_at_limit[..11], 0),
    (2, 11, [0], u64.max_value()),
  ])
}

test "pages of gaps agree with plain cutting and adding" (seed: u32, extra: u16) {
  gaps = samples.gaps(seed)
  decoded = plain.decode(gaps.bytes)
  running = [gaps.base] + plain.totals(decoded.values, gaps.base)
  for size in [10 + Int(extra % 20), 10 + Int(extra % 1000)] {
    cuts = plain.cuts(decoded.offsets, size)
    pages = pages_of(Totals(Stream(gaps.bytes), gaps.base), size)
    expect pages.size == cuts.size - 1
    for k, page in pages {
      (start, end) = (cuts[k], cuts[k + 1])
      expect page.position == start and page.offset == decoded.offsets[start]
      expect page.totals.stream.bytes == gaps.bytes[page.offset..decoded.offsets[end]]
      expect page.totals.base == running[start] and page.totals.last == running[end]
      expect page.totals.iter().list() == running[start + 1..end + 1]
    }
  }
}

test "cutting gaps allocates nothing" {
  bytes = [u8(0xac), 2].repeat(3000)
  totals = Totals(Stream(bytes))
  size = each(5, 4096)
  var last: u64 = 0
  allocated = sim.bytes_allocated(() => {
    for page in totals.pages(size) else panic("its size is at least 1") { last = page.totals.last }
  })

  expect allocated == 0 and last == 900_000
}
