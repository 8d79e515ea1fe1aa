# Notes

## Open questions
- **Which format?** SPEC.md doesn't name one. We read unsigned LEB128, as protobuf, WebAssembly and DWARF write it, and a number "fits" if it fits a u64.
- **Is a padded number an error?** SPEC.md says to find them, but lists only overflowing and unfinished numbers as never returned. We accept them unless the caller asks to refuse them.
- **What comes after a bad number?** We stop there, as plain decoding does. Nothing after it has a position.
- **Does the budget cover overhead?** We count the bytes that the marks ask the heap for, and not the Index's own few words or the allocator's rounding, which gives a 4-byte mark 16. To count those too, we'd have to guess at the allocator, and refuse a budget of 0.
- **May a seek be slower, so that the budget is never passed?** We choose the kind of mark from 32 samples, before allocating. A stream that's steady only where they fall loses most of its one-byte marks, and a seek then scans up to 13 strides, which is several times slower than with four-byte marks. We could start again with those, but the index would then have asked for up to twice its budget, though not all at once.

## Rules that must always hold
1. However I reach a position, I get the value that plain decoding from the start gives there.
2. An overflowing or unfinished number is reported at its first byte, and I'm never handed a value for it.
3. A stream with no bad number is never refused, and its count is exact.
4. The index never takes more memory than I allowed it.
5. A slice never splits a number.
6. Reading backward gives me the same numbers as reading forward, in reverse.

## Other rules
- A number of more than ten bytes is an overflow even if the extra bytes are only padding, as it is for std's `leb128.read`.
- A stream that ends inside a number is an overflow, and not unfinished, if that number already has ten bytes. More input couldn't mend it.
- A slice is a stream of its own, so its positions and offsets start again from 0.
- An index's `stride` and `memory_size()` depend on the stream's bytes, and not only on its count and the budget.
- A negative budget is the caller's mistake, and panics.
- `read_into` leaves the part of the buffer after the numbers that it read as it was.
