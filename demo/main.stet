// Finds its way around a log of two million sensor readings, without decoding the log.

import leb128
import varnav { Index, Stream }

fn main() {
  var log = List<u8>()
  for second in 0..2_000_000 { leb128.put(edit log, u64(second * second % 20_011)) }

  stream = Stream(log)  // This checks every number, and fails at a bad one.
  index = Index(stream, budget: 16 * 1024)
  Console.print("{stream.count} readings in {log.size} bytes, indexed in {index.memory_size()}")

  if index.get(1_000_000) is some(reading) { Console.print("reading 1000000 is {reading}") }
  if index.slice(100, 104) is some(slice) { Console.print("100 to 103 are {slice.values()}") }

  for reading in stream.reversed() {
    if reading < 100 {
      Console.print("the latest one under 100 is {reading}")
      break
    }
  }

  // A crash cuts the log off inside its last number. The readings before that are still good.
  torn = log[..log.size - 1]
  rescued = Stream(torn) catch fault {
    Console.print("after a crash, {fault}")
    Stream(torn[..fault.offset])
  }

  Console.print("{rescued.count} readings are left")
}
