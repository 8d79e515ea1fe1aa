# varnav
A Stet package that counts, checks and skips through streams of variable-length integers, so that you decode only the ones that you need. It finds where numbers end with SIMD masks, 64 bytes at a time, and builds a sparse index that fits the memory you allow it. It can also read a stream as gaps and search their running totals, and cut a stream into pages of a given size.

The format is unsigned LEB128, as in protobuf, WebAssembly and DWARF, with values of up to 64 bits. Write it with std's `leb128.put`. If you wrote with `leb128.put_zigzag`, pass each value that you read to `leb128.from_zigzag`.

Add the package with `stet add PATH local/varnav`, where PATH is this folder. Then:

```stet
import leb128
import local/varnav { Index, Stream }

fn main() {
  var bytes = List<u8>()
  for n in 0..2_000_000 { leb128.put(edit bytes, u64(3 * n)) }

  stream = Stream(bytes)  // This checks every number, and fails at a bad one.
  index = Index(stream, budget: 4096)
  if index.get(1_000_000) is some(value) { Console.print("{value}") }  // 3000000
  if index.slice(10, 13) is some(slice) {
    for value in slice.reversed() { Console.print("{value}") }  // 36, 33, 30
  }
}
```

demo/main.stet goes further, and rescues a log that a crash cut short. Build it with `stet build demo/main.stet -o tmp/demo`, and run `tmp/demo`.

## Calls
A *position* counts numbers and an *offset* counts bytes, both from 0. A range leaves out its end. A position or a range that's outside the stream gives none. Streams, indexes and cursors borrow your bytes, and never copy them.

| Call | What it does |
|-|-|
| `varnav.count(bytes)` | Checks every number, and returns how many there are. |
| `varnav.skip(bytes, n)` | Returns the offset just past the first n numbers. It checks only those, so anything may follow them. |
| `Stream(bytes)` | Checks every number once, so that no later read can fail. It has `count` and `bytes`. |
| `stream.iter()`, `stream.reversed()` | The numbers, for a `for` loop. They're decoded up to 248 at a time. |
| `stream.values()` | All the numbers, as a List. |
| `stream.slice(start, end)` | A Stream of the numbers at those positions, found by scanning. |
| `stream.slice_bytes(start, end)` | A Stream of the numbers that *start* at those offsets. Adjoining ranges share out the numbers wherever you cut, which suits splitting up work. It takes time in proportion to the bytes that it keeps or the bytes that it drops, whichever are fewer, at the start, the end or both. |
| `stream.padded_positions()` | The positions of numbers that take more bytes than they need. |
| `stream.cursor()` | A Cursor before the first number. It needs no index, and skips by scanning. |
| `Index(stream, budget)` | Keeps a mark for every `stride` numbers, in at most `budget` bytes of heap. `memory_size()` says how many it took. A negative budget is your mistake, and panics, here and for a TotalIndex. |
| `index.get(position)` | One number. |
| `index.seek(position)` | A Cursor before that number, or at the stream's end if position is its count. It borrows the index, and uses it to skip. |
| `index.slice(start, end)` | Like `stream.slice`, without the long scan. |
| `cursor.next()`, `cursor.previous()` | Read one number and move past it. A Cursor has `position` and `offset`. |
| `cursor.skip(n)` | Moves n numbers either way. If there aren't that many, it stays put and returns false. |
| `cursor.read_into(edit buffer)` | Decodes the next numbers into your buffer, and returns how many. It's the fastest way to read. |

**What a skip costs** depends on where the cursor came from:
- From `index.seek`, it costs no more than about what a seek to that position does, in either direction and with any budget. A short skip scans from where the cursor is, so it's quick even where the marks are far apart or there are none. The cursor borrows the index, so the index has to outlive it.
- From `stream.cursor()`, it scans the numbers that it skips, or those between its new position and an end of the stream if they're fewer. So a far skip in a long stream is slow, unless every number is one byte.

An index chooses its marks to suit the stream:
- If every number is one byte, it needs none.
- If the mix of lengths is much the same from one stretch to the next, it uses *compact marks*. Each holds only how far off a straight-line guess is, and 26 of them take 32 bytes. They're no closer than about 90 bytes, and a seek scans about half a stride at most. A mark that's too far off the line is *lost*, and a seek near it scans up to 13 strides. These marks need a stream of 2,340 bytes or more and under 4 GiB, and a budget that allows a stride of 3,000 or less.
- Otherwise a mark takes 4 bytes, or 8 in a stream of 4 GiB or more. They're at least 16 numbers apart, and a seek scans at most half a stride. A budget of 0 works too, by scanning from the nearer end.

A Cursor or a loop holds a batch of about 2 KB inline, and allocates nothing. To remember many places, keep their positions and not their Cursors.

## Totals
A posting list stores the steps between document numbers, and a log the steps between times. `Totals` reads any Stream as such *gaps*. The *total* at a position is a base plus every number up to and including that one. It's a u64, and a gap of 0 repeats it.

This intersects two posting lists, by looping over the short one and advancing through the long one:

```stet
import leb128
import local/varnav { Stream, TotalIndex, Totals }

fn main() {
  var long = List<u8>(), short = List<u8>()
  for _ in 0..20_000_000 { leb128.put(edit long, 3) }
  for _ in 0..600 { leb128.put(edit short, 100_000) }

  index = TotalIndex(Totals(Stream(long)), budget: 65_536)
  var cursor = index.cursor()
  for document in Totals(Stream(short)).iter() {
    if cursor.advance(document) == document {
      Console.print("{document}")  // 300000, 600000 and so on, up to 60000000
    }
  }
}
```

| Call | What it does |
|-|-|
| `Totals(stream, base)` | Adds up every gap once, so that no later total can pass 64 bits. The base is 0 if you leave it out. It has `base`, `last` (the last total, or the base if there are no gaps), `stream.count` and `stream.bytes`. |
| `totals.iter()`, `totals.reversed()` | The totals, for a `for` loop. |
| `TotalIndex(totals, budget)` | Keeps a mark for every `stride` gaps, in at most `budget` bytes of heap. `memory_size()` says how many it took. It finds both positions and totals, so you don't need an Index too. |
| `index.get(position)` | One total. |
| `index.search(target)` | The `position` and `total` of the first total that's at least the target, or none if every total is smaller. |
| `index.slice(start, end)` | A Totals of those positions. |
| `index.slice_totals(low, high)` | A Totals of those that are at least `low` and below `high`, which you may leave out. If there are none, it's empty, at the place where `low` would go. A `low` above `high` gives none. |
| `index.cursor()`, `index.seek(position)` | A TotalCursor at the start, or at any position up to the count. It borrows the index. |
| `cursor.next()`, `previous()`, `skip(n)`, `read_into(edit buffer)` | The same as a Cursor's, with totals in place of numbers. It has `position` and `offset` too. A skip costs no more than about what a TotalIndex's `seek` does. |
| `cursor.advance(target)` | Stops just before the first total ahead that's at least the target, and returns it. If there's none, it goes to the end and returns none. It never moves backward. |

A slice's positions and offsets start from 0, but its totals stay what they were, since its base is the total just before it. To search or slice it in turn, give it a TotalIndex with a budget of its own.

A mark takes 16 bytes, and marks are at least 64 gaps apart. A search finds the last mark that's below its target by binary search, and adds up at most one stride from there. Finding a position adds up at most half a stride. Every budget gives the same answers, but under 16 bytes there are no marks, and the stride is the whole stream.

## Pages
To store a stream in disk pages or send it in packets, cut it into *pages* of at most a given number of bytes. Each takes as many of the next numbers as fit, and is never empty. Cutting needs no index, and allocates nothing.

```stet
import local/varnav { Stream, Totals }

fn main() {
  bytes: [u8] = [0x05, 0, 0, 0xac, 0x02, 0x01, 0x80, 0x80, 0x01]
  stream = Stream(bytes)
  for page in stream.pages(4) else panic("the size is at least 1") {
    Console.print("{page.offset}: {page.stream.values()}")  // 0: [5, 0, 0], 3: [300, 1], 6: [16384]
  }

  for page in Totals(stream, base: 1000).pages(4) else panic("the size is at least 1") {
    Console.print("{page.position}: {page.totals.base}")  // 0: 1000, 3: 1005, 5: 1306
  }
}
```

| Call | What it does |
|-|-|
| `stream.pages(size)` | The pages, for a `for` loop, or none if the size is below 1. Each Page has a `stream`, and the `position` and `offset` at which it starts in the stream that you cut. |
| `totals.pages(size)` | The same, cut at the same places. Each TotalPage has `totals` in place of `stream`, whose base is the total just before the page. |

A page is a slice like any other. It borrows your bytes with any padding, its own positions and offsets start from 0, and you can cut it in turn.

**A number that's longer than the size fits no page,** since numbers are never split. `pages` then fails with a `:page_overflow` fault, before it gives any page. No number is over ten bytes, so a size of 10 or more never fails. A smaller one may cost a pass over the bytes first, to look for such a number.

## Bad numbers
`count`, `skip` and `Stream` fail with a `Fault` for the first bad number, `Totals` for the first gap that's too large, and `pages` for the first number that's too long for a page. Its `offset` is that number's first byte, and its `position` is how many good numbers come before it. To read those, make a Stream of `bytes[..fault.offset]`.

| `kind` | Meaning |
|-|-|
| `:overflow` | It needs more than 64 bits, or takes more than ten bytes. |
| `:unfinished` | The bytes end inside it. |
| `:padded` | It has a shorter form, as `80 00` does. This is a fault only if you pass `padding: :refuse`. |
| `:total_overflow` | As a gap, it takes the total past 64 bits. Only `Totals` gives this, and the whole stream still reads as plain numbers. |
| `:page_overflow` | It has more bytes, with any padding, than the size of a page. Only `pages` gives this, and only for a size under 10. |

## Speed
Nanoseconds for each number or call, in streams of 50 million numbers, on one core of a shared Xeon with AVX-512. Runs differ by a third or more, and reads at random mostly wait for memory. Without AVX-512 the whole load takes about a fifth longer, and `get` up to twice as long.

| Bytes in a number | 1 | 1, and 2 or 3 in one of twenty | 1 to 5 | 1 to 10 |
|-|-:|-:|-:|-:|
| `count` or `Stream` | 0.06 | 0.06 | 0.16 | 0.3 |
| `Index`, within 64 KiB | 0 | 0.08 | 0.24 | 0.44 |
| `Index`, within 4 MiB | 0 | 0.12 | 0.38 | 0.76 |
| `read_into` | 0.12 | 0.34 | 0.84 | 1.1 |
| `iter` | 0.44 | 0.58 | 1.1 | 1.3 |
| `reversed` | 0.3 | 0.8 | 1.3 | 1.6 |
| `cursor.next` or `previous` | 0.5 | 1.0 | 1.6 | 1.8 |
| One `get` at random, within 64 KiB | 14 | 93 | 180 | 290 |
| The same, within 4 MiB | 13 | 74 | 85 | 86 |
| Reading a slice of 1 to 200 at random, within 64 KiB | 140 | 320 | 500 | 630 |
| The same, within 4 MiB | 140 | 330 | 480 | 550 |
| Checking and reading a stream of 1 to 60 | 37 | 54 | 80 | 97 |

To measure your own machine, build with `stet build bench/load.stet -o tmp/load`, and run `tmp/load 50000000 3`. bench/main.stet times the package beside a loop of std's `leb128.read`, which takes about 0.3, 1, 7 and 9 ns for a number of those shapes.

These are the nanoseconds for totals, in streams of 20 million gaps. Without AVX-512, checking, indexing and searching take up to twice as long. Among long runs of zeros, a search takes no longer than in the first column.

| Bytes in a gap | 1 | 1, and 2 or 3 in one of twenty | 1 to 5 |
|-|-:|-:|-:|
| `Totals`, for each gap | 0.18 | 0.6 | 1.2 |
| `TotalIndex`, within 64 KiB | 0.19 | 0.56 | 1.5 |
| `TotalIndex`, within 4 MiB | 0.8 | 1.2 | 1.9 |
| `read_into` | 0.5 | 0.84 | 1.6 |
| `iter` | 0.38 | 1.2 | 2.3 |
| `reversed` | 0.44 | 1.8 | 2.3 |
| `cursor.next` | 1.1 | 2.4 | 3.2 |
| One `get` at random, within 64 KiB | 390 | 920 | 2,100 |
| The same, within 4 MiB | 290 | 400 | 410 |
| One `search` at random, within 64 KiB | 750 | 2,000 | 4,100 |
| The same, within 4 MiB | 640 | 700 | 910 |
| One `slice_totals` at random, within 64 KiB | 1,700 | 3,600 | 9,200 |
| One `advance` of about 4 gaps, within 64 KiB | 22 | 26 | 30 |
| Reading as far with `next` | 12 | 17 | 19 |
| One `advance` of about 100 gaps | 240 | 320 | 390 |
| Reading as far with `next` | 110 | 230 | 310 |
| One `advance` of about 100,000 gaps | 860 | 1,700 | 3,700 |

To measure these, build with `stet build bench/totals.stet -o tmp/totals`, and run `tmp/totals`.

Going through all of a stream's pages of 4,096 bytes takes 0.6 to 0.9 times as long as `count`, and for gaps 1.05 to 1.2 times as long as `Totals`. The two programs above time those too. A page of 32 bytes or less takes about 15 ns, or 50 for gaps.

## How it's checked
The claims are about *plain decoding*, which core/format.stet defines a byte at a time, with none of the package's code. It's proved to read a number just as std's `leb128.read` does. The lemmas are in core/proofs/.

**Proved,** for any bytes, budget and position:
- `count` and `Stream` accept the bytes if no number in them is bad, and the count is exact. Otherwise they give the first bad number's first byte, position and kind. `skip` does the same for the numbers that it passes, and stops just after them.
- No Stream, and so no slice, holds an overflowing or unfinished number.
- `get`, `values` and `iter` give the numbers that plain decoding does, and `reversed` gives them in reverse. So does a Cursor, after any seek and any mix of reads and skips, and its `position` and `offset` are right. `read_into` leaves the rest of your buffer alone.
- Every range that's inside the stream has a slice, which holds just that range's numbers and their bytes, and so splits none. Its count is exact.
- To find its count, `slice_bytes` makes two scans at most, each of no more bytes than it keeps or than it drops, whichever are fewer. That the rest of its work is small is only tested.
- `padded_positions` lists every padded number and no other, in order.
- An Index's `memory_size()` is within its budget.
- An Index makes use of its budget. Its marks are at least as close as the budget can pay for at 4 bytes each (8 from 4 GiB on), or else as close as is useful. That's 16 numbers apart, and never fewer, or for compact marks at most 90 bytes apart on average.
- In an Index's `get` and `seek`, the scan from a mark passes at most half a stride of numbers. From a compact mark it may pass 127 more, or 13 strides if that mark is lost. Compact marks try a quick guess before they scan, and that work isn't counted.
- A Cursor's `skip` scans once at most, and passes no more numbers than it skips. If the cursor came from an Index, it also passes no more than a `seek` to that position may. The quick guess isn't counted here either.
- No call panics or runs forever, unless you pass a negative budget or run out of memory. A loop over a stream ends.
- Making a Cursor or a loop, and reading from one or from an Index, allocates nothing.

**Proved of totals,** for any stream, base, budget and target:
- `Totals` accepts a stream just when the base plus all its numbers fits 64 bits. Otherwise it gives the position and first byte of the first gap that takes the total over.
- `last`, `get`, `search`, both loops and a TotalCursor give the base plus the plainly decoded numbers through that position, in exact arithmetic, so no total wraps. That holds after any mix of seeks, reads, skips and advances, and the cursor's `position` and `offset` are right.
- `search` gives the first total that's at least the target, and none only if every total is smaller. `advance` does the same for the totals ahead of the cursor, and stops just before that total, or else at the end.
- Every range of positions that's inside the stream has a slice, and so does every pair of bounds that are in order. It holds just the gaps that qualify and their bytes, with the totals that they had, and its base is the total before them.
- A TotalIndex's `memory_size()` is within its budget. Its marks are at least as close as the budget can pay for at 16 bytes each, or else 64 gaps apart.
- Each scan that a query makes adds up at most a stride of gaps, or half a stride if it's looking for a position. A query makes one scan, or two for a slice, and an advance may first read up to 256 gaps one by one. Those counts aren't proved.
- No query, cursor or loop allocates. None panics or runs forever.

**Proved of pages,** for any stream, base and size:
- `pages` gives none just when the size is below 1. Otherwise it fails just when a number is longer than the size, with the first such number's position and first byte, and so never for a size of 10 or more.
- Each page is a slice of whole numbers that starts at the position and offset given with it. It isn't empty, is within the size, and has no room for the next number. That goes for gaps too, so they're cut at the same places.
- The pages, joined in order, are the stream's bytes, with nothing lost or repeated.
- A page of gaps has the totals that the whole stream has there, and its base is the total before them.
- Cutting allocates nothing and never panics, and a loop over the pages ends.

The proofs are about the source, and take std's claims as given. None of these rules relies on a check at run time. The rules that a call allocates nothing are checked by the compiler in this package's own build. It doesn't check them again in your program, or for JavaScript.

**Only tested**
- `memory_size()` is what either kind of index really asks the heap for.
- In a steady stream, few compact marks are lost, and their quick guess finds most numbers. Otherwise the answers only come slower.
- A skip takes about as long as a seek. tests/far.stet allows four times as long, for near and far skips with six budgets, and with no marks, compact ones and 4-byte ones. It also allows using up a stream by `slice_bytes`, from either end or both, six times as long as taking adjoining ranges.
- The wording of a Fault's message.
- The built vector code, which test/optimized.sh runs. tests/large.stet tries seven million numbers in an optimized build, with and without AVX-512, and tests/odd.stet tries 20,000 short, padded or damaged streams in the same way. tests/large_totals.stet does so for three million totals, and for the two posting lists above, and cuts 20 million gaps into pages. test/huge.sh tries streams of just under, exactly and over 4 GiB, with positions past 2^31 and 2^32, and is skipped on a machine that has under 6 GB free. slow/over_4_gib.stet, which you build and run by hand, tries 4.5 GB of long numbers.
- A program that adds the package can make every call under its own `must not panic` and `must terminate`. slow/caller.sh, which you run by hand, proves one that does.

The tests also compare each call with a second plain decoder (tests/plain.tests). Any other speed is only measured.
