import sim
import varnav { Fault, Page, Stream }
import ./plain
import ./samples { six_gaps }

fn pages_of(stream: Stream, size: Int) -> List<Page> {
  (stream.pages(size) else panic("its size is at least 1")).list()
}

fn expect_pages(stream: Stream, size: Int, expected: List<(Size, Size, List<u8>)>) {
  pages = pages_of(stream, size)
  expect pages.map(page => (page.position, page.offset, copy page.stream.bytes)) == expected
}

test "a page is a slice, and says where it starts" {
  stream = Stream(six_gaps)
  expect_pages(stream, 4, [(0, 0, [5, 0, 0]), (3, 3, [0xac, 2, 1]), (5, 6, [0x80, 0x80, 1])])

  pages = pages_of(stream, 4)
  expect pages.map(page => page.stream.count) == [3, 2, 1]
  expect pages[1].stream.values() == [300, 1]
}

test "a page takes as many numbers as fit" {
  stream = Stream(six_gaps)
  expect_pages(stream, 5, [(0, 0, [5, 0, 0, 0xac, 2]), (4, 5, [1, 0x80, 0x80, 1])])
  expect_pages(stream, 8, [(0, 0, [5, 0, 0, 0xac, 2, 1]), (5, 6, [0x80, 0x80, 1])])
  expect_pages(stream, each(9, Int.max_value()), [(0, 0, six_gaps)])
}

test "a page may be one byte, and keeps its padding" {
  expect_pages(Stream([1, 2, 3]), 1, [(0, 0, [1]), (1, 1, [2]), (2, 2, [3])])
  expect_pages(Stream([0x85, 0, 0x80, 0, 3]), 3, [(0, 0, [0x85, 0]), (1, 2, [0x80, 0, 3])])
}

test "a stream with no bytes has no pages" {
  expect_pages(Stream([]), each(1, 4, Int.max_value()), [])
}

test "a size below 1 gives none" {
  size = each(0, -1, Int.min_value())
  expect Stream(six_gaps).pages(size) is none and Stream([]).pages(size) is none
}

test "the first number that's longer than a page is refused, before any page is given" {
  stream = Stream(six_gaps)
  expect stream.pages(1) fails Fault { kind: :page_overflow, offset: 3, position: 3 }
  expect stream.pages(2) fails Fault { kind: :page_overflow, offset: 6, position: 5 }
  expect pages_of(stream, 3).size == 3
  expect pages_of(Stream(six_gaps[..6]), 2).size == 4

  expect Stream([0x80, 0]).pages(1) fails Fault { kind: :page_overflow, offset: 0, position: 0 }

  longest = Stream(samples.gaps_at_limit)
  expect longest.pages(9) fails Fault { kind: :page_overflow, offset: 0, position: 0 }
  expect pages_of(longest, 10).map(page => page.stream.count) == [1, 3]
}

test "a padded number that's too long refuses the whole cut, though a page could come before it" {
  stream = Stream([0x01, 0x85, 0x80, 0x80, 0x80, 0x00])
  expect stream.pages(4) fails Fault { kind: :page_overflow, offset: 1, position: 1 }
  expect_pages(stream, 5, [(0, 0, [0x01]), (1, 1, [0x85, 0x80, 0x80, 0x80, 0x00])])
}

test "a slice or a page can be cut in turn" {
  stream = Stream(six_gaps)
  expect_pages(try stream.slice(3, 6), 3, [(0, 0, [0xac, 2, 1]), (2, 3, [0x80, 0x80, 1])])
  expect_pages(pages_of(stream, 4)[1].stream, 2, [(0, 0, [0xac, 2]), (1, 2, [1])])
}

test "a number that's too long for a page is reported at its place in the slice that's cut" {
  slice = try Stream(six_gaps).slice(4, 6)
  expect slice.pages(2) fails Fault { kind: :page_overflow, offset: 1, position: 1 }
  expect_pages(slice, 3, [(0, 0, [0x01]), (1, 1, [0x80, 0x80, 0x01])])
}

fn expect_plain_pages(bytes: [u8], size: Int) {
  offsets = plain.decode(bytes).offsets
  lengths = List.filled_by(offsets.size - 1, k => offsets[k + 1] - offsets[k])
  too_long = lengths.find_where(length => length > size)
  pages = pages_of(Stream(bytes), size) catch fault {
    position = too_long else panic("every number fits a page")
    expect fault == Fault { kind: :page_overflow, offset: offsets[position], position }
    return
  }

  cuts = plain.cuts(offsets, size)
  expect too_long is none and pages.size == cuts.size - 1
  expect pages.flat_map(page => copy page.stream.bytes) == bytes
  for k, page in pages {
    expect page.position == cuts[k] and page.offset == offsets[cuts[k]]
    expect page.stream.bytes == bytes[page.offset..offsets[cuts[k + 1]]]
    expect page.stream.count == cuts[k + 1] - cuts[k] and 1 <= page.stream.bytes.size <= size
  }
}

test "cutting agrees with filling pages a number at a time" (seed: u32, extra: u8) {
  bytes = samples.good(seed)
  for size in 1..=11 { expect_plain_pages(bytes, size) }
  expect_plain_pages(bytes, 12 + Int(extra))
}

test "cutting allocates nothing" {
  bytes = samples.steady(1, 2000, bursts: 0)
  stream = Stream(bytes)
  size = each(5, 4096)
  var seen = 0
  allocated = sim.bytes_allocated(() => {
    for page in stream.pages(size) else panic("its size is at least 1") {
      seen += page.stream.count
    }
  })

  expect allocated == 0 and seen == 2000
}
