# varnav
Many formats store a small integer in few bytes, so reaching the millionth number normally means decoding all those before it. varnav is a Stet package that lets you decode only the ones that you need. It checks and counts a stream of such numbers, and finds any of them with an index that fits the memory you allow. It can also search a stream's running totals, and cut a stream into pages.

The format is unsigned LEB128, as in protobuf, WebAssembly and DWARF, with values of up to 64 bits. Write it with std's `leb128.put`. If you wrote with `leb128.put_zigzag`, pass each value that you read to `leb128.from_zigzag`.

It's proved that you get the answers that decoding from the start would give, and that a bad number is reported at its first byte. The built vector code and the heap that an index really takes are only tested, and speed is only tested or measured. [The full list](#whats-proved-and-whats-only-tested) is below.

## A first program
Make a project and add the package to it. PATH is this folder.

```sh
stet new first tool empty
cd first
stet add PATH local/varnav
```

Put this in src/main.stet, and run it with `stet run src/main.stet`. It prints 3000000, and then 36, 33 and 30.

```stet
import leb128
import local/varnav { Index, Stream }

fn main() {
  var bytes = List<u8>()
  for n in 0..2_000_000 { leb128.put(edit bytes, u64(3 * n)) }

  stream = Stream(bytes)  // This checks every number, and fails at a bad one.
  index = Index(stream, budget: 4096)
  if index.get(1_000_000) is some(value) { Console.print("{value}") }  // 3000000
  if index.slice(10, 13) is some(slice) {
    for value in slice.reversed() { Console.print("{value}") }  // 36, 33, 30
  }
}
```

This folder's demo goes further, and rescues a log that a crash cut short. Build it with `stet build demo/main.stet -o tmp/demo`, and run `tmp/demo`.

## Reading numbers
A *position* counts numbers and an *offset* counts bytes, both from 0. A range leaves out its end, and a position or a range that's outside the stream gives none. Streams, indexes and cursors borrow your bytes, and never copy them. A slice is a stream of its own, so its positions and offsets start again from 0.

| Call | What it does |
|-|-|
| `varnav.count(bytes)` | Checks every number, and returns how many there are. |
| `varnav.skip(bytes, n)` | Returns the offset just past the first n numbers. It checks only those, so anything may follow them. |
| `Stream(bytes)` | Checks every number once, so that no later read can fail. It has `count` and `bytes`. |
| `stream.iter()`, `stream.reversed()` | Give the numbers to a `for` loop. |
| `stream.values()` | Returns all the numbers as a List. |
| `stream.slice(start, end)` | Returns a Stream of the numbers at those positions. |
| `stream.slice_bytes(start, end)` | Returns a Stream of the numbers that *start* at those offsets. Adjoining ranges share out the numbers wherever you cut, which suits splitting up work. |
| `stream.padded_positions()` | Lists the positions of numbers that take more bytes than they need. |
| `stream.cursor()` | Returns a Cursor before the first number. It needs no index. |
| `Index(stream, budget)` | Keeps a mark for every `stride` numbers, in at most `budget` bytes of heap. `memory_size()` says how many it took, which depends on the stream's bytes too. |
| `index.get(position)` | Returns one number. |
| `index.seek(position)` | Returns a Cursor before that number, or at the stream's end if position is its count. The cursor borrows the index, so the index has to outlive it. |
| `index.slice(start, end)` | Returns what `stream.slice` does, but sooner. |
| `cursor.next()`, `cursor.previous()` | Read one number and move past it. A Cursor has `position` and `offset`. |
| `cursor.skip(n)` | Moves n numbers either way. If there aren't that many, it stays put and returns false. |
| `cursor.read_into(edit buffer)` | Decodes the next numbers into your buffer, leaves the rest of it alone, and returns how many. It's the fastest way to read. |

Every budget from 0 up gives the same answers. A negative one is your mistake, and panics, here and for a TotalIndex.

## Totals
A posting list stores the steps between document numbers, and a log the steps between times. `Totals` reads any Stream as such *gaps*. The *total* at a position is a base plus every number up to and including that one. It's a u64, and a gap of 0 repeats it.

This intersects two posting lists, by looping over the short one and advancing through the long one:

```stet
import leb128
import local/varnav { Stream, TotalIndex, Totals }

fn main() {
  var long = List<u8>(), short = List<u8>()
  for _ in 0..20_000_000 { leb128.put(edit long, 3) }
  for _ in 0..600 { leb128.put(edit short, 100_000) }

  index = TotalIndex(Totals(Stream(long)), budget: 65_536)
  var cursor = index.cursor()
  for document in Totals(Stream(short)).iter() {
    if cursor.advance(document) == document {
      Console.print("{document}")  // 300000, 600000 and so on, up to 60000000
    }
  }
}
```

| Call | What it does |
|-|-|
| `Totals(stream, base)` | Adds up every gap once, so that no later total can pass 64 bits. The base is 0 if you leave it out. It has `base`, `last` (the last total, or the base if there are no gaps), `stream.count` and `stream.bytes`. |
| `totals.iter()`, `totals.reversed()` | Give the totals to a `for` loop. |
| `TotalIndex(totals, budget)` | Finds both positions and totals, so you don't need an Index too. Its `budget`, `stride` and `memory_size()` are like an Index's. |
| `index.get(position)` | Returns one total. |
| `index.search(target)` | Returns the `position` and `total` of the first total that's at least the target, or none if every total is smaller. |
| `index.slice(start, end)` | Returns a Totals of those positions. |
| `index.slice_totals(low, high)` | Returns a Totals of those that are at least `low` and below `high`, which you may leave out. If there are none, it's empty, at the place where `low` would go. A `low` above `high` gives none. |
| `index.cursor()`, `index.seek(position)` | Return a TotalCursor at the start, or at any position up to the count. It borrows the index. |
| `cursor.next()`, `previous()`, `skip(n)`, `read_into(edit buffer)` | Do what a Cursor's do, with totals in place of numbers. It has `position` and `offset` too. |
| `cursor.advance(target)` | Stops just before the first total ahead that's at least the target, and returns it. If there's none, it goes to the end and returns none. It never moves backward. |

A slice keeps its totals, since its base is the total just before it. To search or slice it in turn, give it a TotalIndex with a budget of its own.

## Pages
To store a stream in disk pages or send it in packets, cut it into *pages* of at most a given number of bytes. Each takes as many of the next numbers as fit, and is never empty.

```stet
import local/varnav { Stream, Totals }

fn main() {
  bytes: [u8] = [0x05, 0, 0, 0xac, 0x02, 0x01, 0x80, 0x80, 0x01]
  stream = Stream(bytes)
  for page in stream.pages(4) else panic("the size is at least 1") {
    Console.print("{page.offset}: {page.stream.values()}")  // 0: [5, 0, 0], 3: [300, 1], 6: [16384]
  }

  for page in Totals(stream, base: 1000).pages(4) else panic("the size is at least 1") {
    Console.print("{page.position}: {page.totals.base}")  // 0: 1000, 3: 1005, 5: 1306
  }
}
```

| Call | What it does |
|-|-|
| `stream.pages(size)` | Gives the pages to a `for` loop, or gives none if the size is below 1. Each Page has a `stream`, and the `position` and `offset` at which it starts in the stream that you cut, even if that's a slice. |
| `totals.pages(size)` | Cuts at the same places. Each TotalPage has `totals` in place of `stream`, whose base is the total just before the page. |

A page is a slice like any other, so it keeps any padding and you can cut it in turn.

Numbers are never split, so **a number that's longer than the size fits no page.** `pages` then fails before it gives any page. No number is over ten bytes, so a size of 10 or more never fails.

## Bad numbers
`count`, `skip` and `Stream` fail with a `Fault` for the first bad number, `Totals` for the first gap that's too large, and `pages` for the first number that's too long for a page. Its `offset` is that number's first byte, and its `position` is how many numbers come before it. To read those, make a Stream of `bytes[..fault.offset]`.

| `kind` | Meaning |
|-|-|
| `:overflow` | It needs more than 64 bits, or takes more than ten bytes. |
| `:unfinished` | The bytes end inside it. |
| `:padded` | It has a shorter form, as `80 00` does. This is a fault only if you pass `padding: :refuse`. |
| `:total_overflow` | As a gap, it takes the total past 64 bits. Only `Totals` gives this, and the whole stream still reads as plain numbers. |
| `:page_overflow` | It has more bytes, with any padding, than the size of a page. Only `pages` gives this, and only for a size under 10. |

## What calls cost
To *scan* is to pass numbers without decoding them, 64 bytes at a time. An index's *marks* are known places to scan from, so a larger budget makes its scans shorter. If every number is one byte, finding a number takes no marks and no scan.

- **Without an index,** `stream.slice` scans to its range. A skip on a cursor from `stream.cursor()` scans the numbers that it skips, or those between its new position and an end of the stream if they're fewer. So both are slow far into a long stream.
- **With an Index,** `get` and `seek` scan about half a stride at most, or up to 13 strides where the mix of lengths changes suddenly. With a budget of 0, they scan from the nearer end.
- **A skip on a cursor from an index** of either kind costs no more than about what a seek to that position does, in either direction and with any budget. A short skip is quick even where the marks are far apart or there are none.
- **With a TotalIndex,** a search adds up at most a stride of gaps, even among zeros, and finding a position adds up half that. With a budget under 16 bytes, the stride is the whole stream.
- **`slice_bytes`** takes time in proportion to the bytes that it keeps or the bytes that it drops, whichever are fewer.
- **Cutting** needs no index. Going through pages of 4,096 bytes costs about what `count` does, or for gaps what `Totals` does. A size under 10 may cost a pass over the bytes first, to look for a number that's too long.
- **Only `values`, `padded_positions` and making an index allocate.** A cursor or a loop holds a batch of up to 248 decoded numbers inline, which is about 2 KB. To remember many places, keep their positions and not their cursors.

## What's proved, and what's only tested
The claims are about *plain decoding*, which core/format.stet defines a byte at a time, with none of the package's code. It's proved to read a number just as std's `leb128.read` does.

**These are proved** for any bytes, budget and position:
- `count` and `Stream` accept the bytes if no number in them is bad, and the count is exact. Otherwise they give the first bad number's first byte, position and kind. `skip` does the same for the numbers that it passes, and stops just after them. No Stream holds an overflowing or unfinished number.
- `get`, `values` and `iter` give the numbers that plain decoding does, and `reversed` gives them in reverse. A Cursor gives them too, after any seek and any mix of reads and skips, and its `position` and `offset` are right. `read_into` leaves the rest of your buffer alone.
- Every range that's inside the stream has a slice, which holds just that range's numbers and their bytes. Its count is exact.
- `padded_positions` lists every padded number and no other, in order.
- The `memory_size()` of either kind of index is within its budget.
- No call panics or runs forever, unless you pass a negative budget or run out of memory. A loop over numbers, totals or pages ends.
- Cursors, loops, cutting and an index's queries allocate nothing.

**These are proved of totals and pages,** for any base, target and size:
- `Totals` accepts a stream just when the base plus all its numbers fits 64 bits. Otherwise it gives the position and first byte of the first gap that takes the total over.
- `last`, `get`, `search`, both loops and a TotalCursor give the exact total, so none wraps. That holds after any mix of seeks, reads, skips and advances, and the cursor's `position` and `offset` are right.
- `search`, `advance` and both kinds of slice give just the answers that are described under Totals, and miss no total that qualifies. A slice or a page has the totals that the whole stream has there.
- `pages` gives none just when the size is below 1. Otherwise it fails just when a number is longer than the size, with the first such number's position and first byte.
- Each page is a slice that starts at the position and offset given with it. It isn't empty, is within the size, and has no room for the next number. The pages, joined in order, are the stream's bytes.

**These limits on work are proved too.** The next section explains compact marks.
- An index's marks are at least as close as its budget can pay for at 4 bytes each (8 from 4 GiB on, and 16 for totals), or else as close as is useful. That's 16 numbers apart, 64 for totals, or at most 90 bytes on average for compact marks.
- The scan in an Index's `get` or `seek` passes at most half a stride of numbers. From a compact mark it may pass 127 more, or 13 strides if that mark is lost.
- A Cursor's `skip` scans once at most, and passes no more numbers than it skips. If it came from an Index, it also passes no more than a `seek` to that position may. Neither of these two limits counts the quick guess that compact marks try first.
- Each scan in a query of totals adds up at most a stride of gaps, or half a stride if it's looking for a position. A query makes one scan, or two for a slice, and an advance may first read up to 256 gaps one by one, but those counts aren't proved.
- To find its count, `slice_bytes` makes two scans at most, each of no more bytes than it keeps or than it drops, whichever are fewer.

The proofs are about the source, and take std's claims as given. None relies on a check at run time. The compiler checks the rules on allocating in this package's own build, and not again in your program or for JavaScript.

**These are only tested:**
- `memory_size()` is what either kind of index really asks the heap for.
- A negative budget panics, and a Fault's message is worded rightly.
- In a steady stream, few compact marks are lost, and their quick guess finds most numbers. Otherwise the answers only come slower.
- In the streams of tests/far.stet, a Cursor's skip takes at most four times as long as a seek. Using up a stream by `slice_bytes`, from either end or both, takes at most six times as long as taking adjoining ranges.
- The built vector code gives the right answers, with and without AVX-512. test/optimized.sh tries millions of numbers, totals and pages, and 20,000 short, padded or damaged streams.
- Streams of around 4 GiB work too. test/huge.sh tries them, unless the machine has under 6 GB free, and slow/over_4_gib.stet, which you build and run by hand, tries 4.5 GB of long numbers.
- Your program can make every call under its own `must not panic` and `must terminate`. slow/caller.sh, which you run by hand, proves one that does.

The tests also compare each call with a second plain decoder, in tests/plain.tests. Any other speed is only measured. To check everything, run `stet prove --thorough` and then `stet test --thorough --scripts`.

## How it works
A number's last byte is the only one under 128, so one SIMD mask shows where all the numbers in 64 bytes end. core/check.stet uses such masks to find bad numbers, core/scan.stet to pass good ones, and core/batches.stet to choose a decoder for each 64 bytes.

An Index (core/index.stet) chooses its marks to suit the stream:
- If the mix of lengths is much the same from one stretch to the next, it uses *compact marks* (core/compact_marks.stet). Each holds only how far off a straight-line guess is, and 26 of them take 32 bytes. They're no closer than about 90 bytes, and one that's too far off the line is *lost*. They need a stream of 2,340 bytes or more and under 4 GiB, and a budget that allows a stride of 3,000 or less.
- Otherwise a mark is an offset of 4 bytes, or 8 in a stream of 4 GiB or more. Those are at least 16 numbers apart.

A TotalIndex's mark is an offset and a total, which take 16 bytes, and its marks are at least 64 gaps apart. A search finds the last mark that's below its target by binary search, and adds up from there.

## Measurements
On one core of a shared Xeon with AVX-512, checking a stream takes 0.06 to 0.3 ns a number, and indexing it under 1 ns. Reading takes 0.1 to 1.1 ns by `read_into`, and 0.3 to 1.8 ns by a loop or a cursor. Among 50 million numbers, a `get` at random takes up to 290 ns with a budget of 64 KiB, and under 100 ns with 4 MiB. Among 20 million gaps, a `search` takes up to about 4 µs and 1 µs with those budgets. Without AVX-512, some calls take up to twice as long.

[bench/README.md](bench/README.md) has the time of each call on each input, and says how to measure your own machine.
