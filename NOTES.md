# Notes

## Open questions
None.

## Rules that must always hold
1. However I reach a position, I get the value that plain decoding from the start gives there. After any mix of seeks, skips and reads, a cursor's position and offset are right too.
2. An overflowing or unfinished number is reported at its first byte, and I'm never handed a value for it.
3. A stream with no bad number is never refused as plain numbers, and its count is exact.
4. The index never takes more memory than I allowed it.
5. A slice never splits a number, and its count is exact. A page is a slice.
6. Reading backward gives me the same numbers as reading forward, in reverse.
7. However I reach a total, it's the base plus the plainly decoded numbers through that position. It never wraps.
8. A search, an advance or a slice by totals never misses a total that qualifies.
9. The index for totals never takes more memory than I allowed it.
10. The pages, joined in order, are the stream's bytes, with nothing lost or repeated.
11. A page of gaps has the same totals as the whole stream has there.
12. A skip on a cursor from an index never scans more than a seek to that position is allowed to.
13. A number that's longer than the page size refuses the whole cut at the outset, since a page that's too long could overrun a frame.

## Other rules
- The format is unsigned LEB128, and a number "fits" if it fits a u64.
- A padded number is accepted, unless the caller asks to refuse those.
- Reading stops at a bad number, as plain decoding does. Nothing after it has a position.
- A budget covers the bytes that the marks ask the heap for. It doesn't cover an index's own few words, or the allocator's rounding.
- A seek may be slower so that the budget is never passed. An Index chooses its kind of mark from 32 samples before it allocates, and never starts again, even if the stream is steady only where they fall.
- Rule 12 comes before a short skip's speed. Where marks are very close, even a skip of a dozen numbers starts from a mark, which takes a few nanoseconds more.
- A number of more than ten bytes is an overflow even if the extra bytes are only padding, as it is for std's `leb128.read`.
- A stream that ends inside a number is an overflow, and not unfinished, if that number already has ten bytes. More input couldn't mend it.
- A slice is a stream of its own, so its positions and offsets start again from 0. A slice of totals keeps its totals, since its base is the total just before it.
- An Index's `stride` and `memory_size()` depend on the stream's bytes, and not only on its count and the budget.
- A negative budget is the caller's mistake, and panics.
- `read_into` leaves the part of the buffer after the numbers that it read as it was.
- A stream whose totals would pass 64 bits is refused as gaps at the outset, with a fault of its own kind, at the first gap that takes them over. The bytes before that gap can be read as gaps.
- One budget covers finding both positions and totals, and every budget from 0 up gives the same answers. A query allocates nothing.
- A search gives the first of equal totals. An advance looks only at the totals ahead of the cursor, stops just before the one that it gives, and goes to the end if there's none.
- A slice by totals has those at least its low bound and below its high one, if it has one. A low bound above the high one gives none, and a range that holds no total gives an empty slice where the low bound would go.
- A query of totals does work that depends on how far apart the marks are, and not on how far in its answer lies, even among zeros.
- A page has at most the size that I asked for, takes as many of the next numbers as fit, and is never empty. A size below 1 gives none. Gaps are cut at the same places as plain numbers.
- A number's padding counts toward its length, so a padded number may be too long for a page that its shortest form would fit.
- A page's position and offset are in the stream that was cut, even if that's a slice or a page.
- Cutting needs no index and allocates nothing. With pages of 4,096 bytes, going through them all costs about what counting the stream does, or for gaps what adding them up once does.
