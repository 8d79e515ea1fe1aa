# Notes

## Open questions
- **Which format?** SPEC.md doesn't name one. We read unsigned LEB128, as protobuf, WebAssembly and DWARF write it, and a number "fits" if it fits a u64.
- **Is a padded number an error?** SPEC.md says to find them, but lists only overflowing and unfinished numbers as never returned. We accept them unless the caller asks to refuse them.
- **What comes after a bad number?** We stop there, as plain decoding does. Nothing after it has a position.

## Rules that must always hold
1. However I reach a position, I get the value that plain decoding from the start gives there.
2. An overflowing or unfinished number is reported at its first byte, and I'm never handed a value for it.
3. A stream with no bad number is never refused, and its count is exact.
4. The index never takes more memory than I allowed it.
5. A slice never splits a number.
6. Reading backward gives me the same numbers as reading forward, in reverse.

## Other rules
- A number of more than ten bytes is an overflow even if the extra bytes are only padding, as it is for std's `leb128.read`.
- A stream that ends inside a number is an overflow, and not unfinished, if that number already has ten bytes. More input couldn't mend it.
- A slice is a stream of its own, so its positions and offsets start again from 0.
- The budget covers the marks on the heap, and not the Index's own few words or the allocator's overhead.
- An index's `stride` and `memory_size()` depend on the stream's bytes, and not only on its count and the budget.
- A negative budget is the caller's mistake, and panics.
- `read_into` leaves the part of the buffer after the numbers that it read as it was.
