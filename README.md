# varnav
A Stet package that counts, checks and skips through streams of variable-length integers, so that you decode only the ones that you need. It finds where numbers end with SIMD masks, 64 bytes at a time, and builds a sparse index that fits the memory you allow it.

The format is unsigned LEB128, as in protobuf, WebAssembly and DWARF, with values of up to 64 bits. Write it with std's `leb128.put`. If you wrote with `leb128.put_zigzag`, pass each value that you read to `leb128.from_zigzag`.

Add the package with `stet add PATH local/varnav`, where PATH is this folder. Then:

```stet
import leb128
import local/varnav { Index, Stream }

fn main() {
  var bytes = List<u8>()
  for n in 0..2_000_000 { leb128.put(edit bytes, u64(3 * n)) }

  stream = Stream(bytes)  // This checks every number, and fails at a bad one.
  index = Index(stream, budget: 4096)
  if index.get(1_000_000) is some(value) { Console.print("{value}") }  // 3000000
  if index.slice(10, 13) is some(slice) {
    for value in slice.reversed() { Console.print("{value}") }  // 36, 33, 30
  }
}
```

demo/main.stet goes further, and rescues a log that a crash cut short. Build it with `stet build demo/main.stet -o tmp/demo`, and run `tmp/demo`.

## Calls
A *position* counts numbers and an *offset* counts bytes, both from 0. A range leaves out its end. A position or a range that's outside the stream gives none. Streams, indexes and cursors borrow your bytes, and never copy them.

| Call | What it does |
|-|-|
| `varnav.count(bytes)` | Checks every number, and returns how many there are. |
| `varnav.skip(bytes, n)` | Returns the offset just past the first n numbers. It checks only those, so anything may follow them. |
| `Stream(bytes)` | Checks every number once, so that no later read can fail. It has `count` and `bytes`. |
| `stream.iter()`, `stream.reversed()` | The numbers, for a `for` loop. They're decoded up to 248 at a time. |
| `stream.values()` | All the numbers, as a List. |
| `stream.slice(start, end)` | A Stream of the numbers at those positions, found by scanning. |
| `stream.slice_bytes(start, end)` | A Stream of the numbers that *start* at those offsets. Adjoining ranges share out the numbers wherever you cut, which suits splitting up work. |
| `stream.padded_positions()` | The positions of numbers that take more bytes than they need. |
| `stream.cursor()` | A Cursor before the first number. |
| `Index(stream, budget)` | Keeps a mark for every `stride` numbers, in at most `budget` bytes of heap. `memory_size()` says how many it took. |
| `index.get(position)` | One number. |
| `index.seek(position)` | A Cursor before that number, or at the stream's end if position is its count. |
| `index.slice(start, end)` | Like `stream.slice`, without the long scan. |
| `cursor.next()`, `cursor.previous()` | Read one number and move past it. A Cursor has `position` and `offset`. |
| `cursor.skip(n)` | Moves n numbers either way. If there aren't that many, it stays put and returns false. |
| `cursor.read_into(edit buffer)` | Decodes the next numbers into your buffer, and returns how many. It's the fastest way to read. |

An index chooses its marks to suit the stream:
- If every number is one byte, it needs none.
- If the mix of lengths is much the same from one stretch to the next, a mark holds only how far off a straight line is, and 26 of them take 32 bytes. They're no closer than about 90 bytes, and a seek scans about half a stride at most. A mark that's too far off the line is lost, and a seek near it scans up to 13 strides. These marks need a stream of 2,340 bytes or more and under 4 GiB, and a budget that allows a stride of 3,000 or less.
- Otherwise a mark takes 4 bytes, or 8 in a stream of 4 GiB or more. They're at least 16 numbers apart, and a seek scans at most half a stride. A budget of 0 works too, by scanning from the nearer end.

A Cursor or a loop holds a batch of about 2 KB inline, and allocates nothing. To remember many places, keep their positions and not their Cursors.

## Bad numbers
The first three calls fail with a `Fault` for the first bad number. Its `offset` is that number's first byte, and its `position` is how many good numbers come before it. To read those, make a Stream of `bytes[..fault.offset]`.

| `kind` | Meaning |
|-|-|
| `:overflow` | It needs more than 64 bits, or takes more than ten bytes. |
| `:unfinished` | The bytes end inside it. |
| `:padded` | It has a shorter form, as `80 00` does. This is a fault only if you pass `padding: :refuse`. |

## Speed
Nanoseconds for each number or call, in streams of 50 million numbers, on one core of a shared Xeon with AVX-512. Runs differ by a third or more, and reads at random mostly wait for memory. Without AVX-512 the whole load takes about a fifth longer, and `get` up to twice as long.

| Bytes in a number | 1 | 1, and 2 or 3 in one of twenty | 1 to 5 | 1 to 10 |
|-|-:|-:|-:|-:|
| `count` or `Stream` | 0.06 | 0.06 | 0.16 | 0.3 |
| `Index`, within 64 KiB | 0 | 0.08 | 0.24 | 0.44 |
| `Index`, within 4 MiB | 0 | 0.12 | 0.38 | 0.76 |
| `read_into` | 0.12 | 0.34 | 0.84 | 1.1 |
| `iter` | 0.44 | 0.58 | 1.1 | 1.3 |
| `reversed` | 0.3 | 0.8 | 1.3 | 1.6 |
| `cursor.next` or `previous` | 0.5 | 1.0 | 1.6 | 1.8 |
| One `get` at random, within 64 KiB | 14 | 93 | 180 | 290 |
| The same, within 4 MiB | 13 | 74 | 85 | 86 |
| Reading a slice of 1 to 200 at random, within 64 KiB | 140 | 320 | 500 | 630 |
| The same, within 4 MiB | 140 | 330 | 480 | 550 |
| Checking and reading a stream of 1 to 60 | 37 | 54 | 80 | 97 |

To measure your own machine, build with `stet build bench/load.stet -o tmp/load`, and run `tmp/load 50000000 3`. bench/main.stet times the package beside a loop of std's `leb128.read`, which takes about 0.3, 1, 7 and 9 ns for a number of those shapes.

## How it's checked
The claims are about *plain decoding*, which core/format.stet defines a byte at a time, with none of the package's code. It's proved to read a number just as std's `leb128.read` does. The lemmas are in core/proofs/.

**Proved,** for any bytes, budget and position:
- `count` and `Stream` accept the bytes if no number in them is bad, and the count is exact. Otherwise they give the first bad number's first byte, position and kind. `skip` does the same for the numbers that it passes, and stops just after them.
- No Stream, and so no slice, holds an overflowing or unfinished number.
- `get`, `values` and `iter` give the numbers that plain decoding does, and `reversed` gives them in reverse. So does a Cursor, after any seek and any mix of reads and skips, and its `position` and `offset` are right. `read_into` leaves the rest of your buffer alone.
- Every range that's inside the stream has a slice, which holds just that range's numbers and their bytes, and so splits none.
- `padded_positions` lists every padded number and no other, in order.
- An index's `memory_size()` is within its budget. Unless its marks are already as close as is useful (16 numbers, or for one-byte marks 90 bytes), its stride is no longer than that budget allows at 4 bytes a mark, or 8 from 4 GiB on. Only one-byte marks are ever under 16 numbers apart.
- In `get` and `seek`, the scan from a mark passes at most half a stride of numbers. From a one-byte mark it may pass 127 more, or 13 strides if that mark is lost. The quick search that one-byte marks try first isn't counted.
- No call panics or runs forever, unless you pass a negative budget or run out of memory. A loop over a stream ends.
- Making a Cursor or a loop, and reading from one or from an Index, allocates nothing.

The proofs are about the source, and take std's claims as given. None of these rules relies on a check at run time.

**Only tested**
- `memory_size()` is what the index really asks the heap for.
- In a steady stream, few one-byte marks are lost, and their quick search finds most numbers. Otherwise the answers only come slower.
- The wording of a Fault's message.
- The built vector code. test/large.sh tries seven million numbers in an optimized build, with and without AVX-512, and test/odd.sh tries 20,000 short, padded or damaged streams in the same way. test/huge.sh tries streams of just under, exactly and over 4 GiB, with positions past 2^31 and 2^32, and is skipped on a machine that has under 6 GB free. slow/over_4_gib.stet, which you build and run by hand, tries 4.5 GB of long numbers.
- A program that adds the package can make every call under its own `must not panic` and `must terminate`. slow/caller.sh, which you run by hand, proves one that does.

The tests also compare each call with a second plain decoder (tests/plain.tests). Speed is only measured.
