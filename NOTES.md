# Notes

## Open questions
None.

## Rules that must always hold
1. However I reach a position, I get the value that plain decoding from the start gives there, so reading backward gives the same numbers in reverse. After any mix of seeks, skips and reads, a cursor's position and offset are right too.
2. An overflowing or unfinished number is reported at its first byte, and I'm never handed a value for it or for anything after it.
3. A stream with no bad number is never refused as plain numbers, and its count is exact.
4. An index, of numbers or of totals, never takes more memory than I allowed it, even if that makes a seek slower.
5. A slice never splits a number, and its count is exact. A page is a slice.
6. However I reach a total, even in a slice or a page, it's the whole stream's base plus the plainly decoded numbers through that position. It never wraps.
7. A search, an advance or a slice by totals never misses a total that qualifies.
8. The pages, joined in order, are the stream's bytes, with nothing lost or repeated.
9. A number that's longer than the page size refuses the whole cut at the outset, since a page that's too long could overrun a frame.
10. A skip on a cursor from an index never scans more than a seek to that position is allowed to.

## Other rules
- A budget covers the bytes that the marks ask the heap for. It doesn't cover an index's own few words, or the allocator's rounding.
- An Index chooses its kind of mark from up to 32 samples before it allocates, and never starts again, even if the stream is steady only where they fall.
- The limit on a skip's scan comes before a short skip's speed. Where marks are very close, even a skip of a dozen numbers starts from a mark, which takes a few nanoseconds more.
- A stream that ends inside a number is an overflow, and not unfinished, if that number already has ten bytes. More input couldn't mend it.
