# Reviews

## 2027-01-08, at 8c9e14b (pages)
**No bug found.**

### For the owner to decide
1. **One number that's longer than the size refuses the whole cut.** The ticket says "the size may be anything from 1 up", but its stream A gives no pages with size 1 (`number 3, at byte 3, is too long for a page`) or size 2 (number 5, at byte 6). Padding counts, so `01 85 80 80 80 00`, which is just 1 and 5, is refused with size 4. No data is lost and the fault is exact, but a sender with frames of under 10 bytes can work for months and then fail on one large value. This is the open question in NOTES.md.
2. **A negative budget panics,** while a bad size, position or range gives none. A caller who passes "my limit less what I've used" stops when that goes below 0, though a budget of 0 works. NOTES.md calls it deliberate.

### What was tried
All from a separate project that added the package.
- About 100,000 streams built from known values, of up to 300,000 numbers: runs of one length, bursts, long runs of zeros, padding up to ten bytes, and values at each power of two. Every call was compared with the known answer, including mixed cursor steps, pages of slices and of pages, and an index on a slice. Positions and skips went out to ±2^63, budgets and sizes up to 2^63 - 1, and bases were chosen to end at 2^64 - 1 or just pass it. Each stream was also damaged five times, with an overflowing or unfinished number at a known place.
- Those were shared among optimized builds with and without AVX-512, a small build, a development build, a release, JavaScript and Wasm, and a few ran under valgrind. Node 22 itself crashed on the longest Wasm run with its experimental `node:wasi`, and the same module and input passed without that layer.
- A stream of 4 GiB and 1,000 bytes whose last total is 2^64 - 1, cut into pages of 4,096 bytes and of 2^32 - 1 to 2^32 + 1. One more in its base is refused at the last gap.
- The heap that each index asks for, at every budget under 140 and six larger ones, on 32 streams. It always equaled `memory_size()`, within the budget. Queries, cursors and pages asked for none.
- Times for 20 million numbers in seven shapes (ties, padded zeros, bursts, one huge last gap), changing only the budget or the page size. Nothing grew faster than it should. Pages of 4,096 bytes took 1 to 1.8 times as long as `count` in single runs, where README.md measured 0.6 to 0.9, and for gaps 1 to 1.4 times as long as `Totals`.
- The README's three examples, the demo and slow/caller.sh. In a scratch copy, `stet prove` caught both a panic and an endless loop that were planted in `pages`.
