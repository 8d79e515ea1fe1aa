// Seeks in a stream whose offsets don't fit in 32 bits. It needs some 5 GB of memory.

import leb128
import varnav { Index, Stream }

// Every value takes nine bytes.
fn value_at(position: Int) -> u64 { u64((1 << 62) + position) }

fn main() {
  count = 500_000_000
  var bytes = List<u8>()
  bytes.reserve_exact(9 * count + leb128.max_size)
  for position in 0..count { leb128.put(edit bytes, value_at(position)) }

  start = Clock.monotonic()
  index = Index(Stream(bytes), budget: 1 << 20)
  Console.print("{bytes.size} bytes checked and indexed in {Clock.monotonic() - start}")
  if index.memory_size() > 1 << 20 { panic("the index is over its budget") }
  for position in 0..count by 997 {
    if index.get(position) != value_at(position) { panic("number {position} is wrong") }
  }

  if index.stream.reversed().first() != value_at(count - 1) { panic("the last number is wrong") }
  Console.print("every seek was right")
}
