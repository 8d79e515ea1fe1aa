# Reviews

## 2027-01-08, at 0cae698 (a second look)
**No bug found.** The last review's two gaps, below, are still open.

### For the owner to decide
Both give right answers, but can take minutes where another call takes well under a second, and neither README.md nor NOTES.md warns of it. They aren't counted as bugs, since no speed is promised for either and an owner could fairly want a plain scan. The input is the numbers 0 to 19,999,999 (78 MB), and the times are from single runs.
1. **A far `skip` on a Cursor from `index.seek` gains nothing from the index.** With a budget of 65,536, visit position `q * 7_234_577 % 20_000_000` for each q below 100,000, and read one number there. By `cursor.skip(position - cursor.position)` that took 195 s, and by a new `index.seek` each time 0.03 s. The same skips on a TotalCursor took 0.35 s, though README.md calls its `skip` "the same as a Cursor's". So code that moves from totals to plain numbers can get 500 times slower.
2. **`slice_bytes` takes time in proportion to the slice, even if it drops only a few bytes.** Using up the stream by `rest = rest.slice_bytes(min(4096, rest.bytes.size), rest.bytes.size)` took 78 s. Taking adjoining ranges of 4,096 bytes from the whole stream took 0.01 s. Dropping one page at a time by `rest.slice(n, rest.count)` is quick too.

### What was tried
All from a separate project that added the package.
- **Reads and writes past an edge.** A C program called the package through a small library, and compared it with a decoder written in C. The bytes were read-only and lay against an inaccessible page, first at one end and then at the other, and `read_into`'s buffer lay against one too. It tried 43,200 streams, with every size up to 400 bytes and from 2,200 to 5,199, where compact marks begin. Some were padded or damaged. An empty stream at a null address worked too.
- **Every short ending.** `count` and `skip` got every string of up to 11 bytes from `00 01 02 80`, after 0, 10, 54, 55 and 63 good bytes, with padding accepted and refused. That's 28 million inputs.
- **Old processors.** Both of those ran with AVX-512, with AVX2, in a small build, and in the code for processors without AVX2 (a profile showed that it was that code). The library also builds for arm64 Linux, macOS and Windows, but those weren't run.
- **Misuse.** The compiler refuses changing the bytes under a Stream, an Index or a loop over pages, replacing a TotalIndex under its cursor, forging a Stream, setting a field and calling an internal method.
- **Copies and threads.** A copied cursor or loop goes on by itself, and a copied index of either kind asks the heap for just its `memory_size()`. A parallel loop that read one Index got the right numbers.
- **NOTES.md's gap on a stream that's steady only where it's sampled.** In one built that way, raising the budget from 8,192 to 8,224 slowed `get` from 0.4 to 2.8 µs. The answers were right, and that's too little to hurt.
- **Times** in six shapes of 20 million numbers, for cursors that keep turning around, buffers of 1 to 1,000 numbers, and near and far advances with and without marks. Only the two cases above stood out.
- **Shipping.** `stet release` (without the scripts) and `stet publish` pass in a scratch clone. `stet publish` points out that there's no LICENSE file.

## 2027-01-08, at 8c9e14b (pages)
**No bug found.**

### For the owner to decide
1. **One number that's longer than the size refuses the whole cut.** The ticket says "the size may be anything from 1 up", but its stream A gives no pages with size 1 (`number 3, at byte 3, is too long for a page`) or size 2 (number 5, at byte 6). Padding counts, so `01 85 80 80 80 00`, which is just 1 and 5, is refused with size 4. No data is lost and the fault is exact, but a sender with frames of under 10 bytes can work for months and then fail on one large value. This is the open question in NOTES.md.
2. **A negative budget panics,** while a bad size, position or range gives none. A caller who passes "my limit less what I've used" stops when that goes below 0, though a budget of 0 works. NOTES.md calls it deliberate.

### What was tried
All from a separate project that added the package.
- About 100,000 streams built from known values, of up to 300,000 numbers: runs of one length, bursts, long runs of zeros, padding up to ten bytes, and values at each power of two. Every call was compared with the known answer, including mixed cursor steps, pages of slices and of pages, and an index on a slice. Positions and skips went out to ±2^63, budgets and sizes up to 2^63 - 1, and bases were chosen to end at 2^64 - 1 or just pass it. Each stream was also damaged five times, with an overflowing or unfinished number at a known place.
- Those were shared among optimized builds with and without AVX-512, a small build, a development build, a release, JavaScript and Wasm, and a few ran under valgrind. Node 22 itself crashed on the longest Wasm run with its experimental `node:wasi`, and the same module and input passed without that layer.
- A stream of 4 GiB and 1,000 bytes whose last total is 2^64 - 1, cut into pages of 4,096 bytes and of 2^32 - 1 to 2^32 + 1. One more in its base is refused at the last gap.
- The heap that each index asks for, at every budget under 140 and six larger ones, on 32 streams. It always equaled `memory_size()`, within the budget. Queries, cursors and pages asked for none.
- Times for 20 million numbers in seven shapes (ties, padded zeros, bursts, one huge last gap), changing only the budget or the page size. Nothing grew faster than it should. Pages of 4,096 bytes took 1 to 1.8 times as long as `count` in single runs, where README.md measured 0.6 to 0.9, and for gaps 1 to 1.4 times as long as `Totals`.
- The README's three examples, the demo and slow/caller.sh. In a scratch copy, `stet prove` caught both a panic and an endless loop that were planted in `pages`.
