// Times the package beside std's decoder. The argument is how many numbers each stream has.

import leb128
import varnav { Index, Stream }
import extra/timing
import ./shapes { Shape }
import ./sums { sum_at_random, sum_backward, sum_by_next, sum_forward, sum_in_batches }

const timed_shapes: List<Shape> = [:one_byte, :rare_14_bits, :up_to_32_bits, :up_to_64_bits]

fn sum_plainly(bytes: [u8]) -> u64 {
  var sum: u64 = 0, at = 0
  while leb128.read(bytes, edit at) is some(value) { sum +%= value }
  sum
}

const seeks = 100_000

// Prints the time for each number, or for each seek.
fn measure(bytes: [u8]) {
  stream = Stream(bytes)
  indexes = [256, 4].map(numbers_per_byte => Index(stream, stream.count / numbers_per_byte))

  // Each case depends on its input, or the compiler could do the work once for all the rounds.
  start = timing.inputs_with_size([0], "numbers", _ => stream.count)
  seeds = timing.inputs_with_size([1, 2, 3, 4], "seeks", _ => seeks)
  report = timing.run(timing.Options { rounds: 9, time_per_case: 200ms }, (edit bench) => {
    bench.time("leb128.read", start, at => sum_plainly(bytes[at..]))
    bench.time("count", start, at => varnav.count(bytes[at..]))
    bench.time("count, refusing padding", start, at => varnav.count(bytes[at..], :refuse))
    bench.time("read_into", start, at => sum_in_batches(rest_of(stream, at)))
    bench.time("iter", start, at => sum_forward(rest_of(stream, at)))
    bench.time("reversed", start, at => sum_backward(rest_of(stream, at)))
    bench.time("Cursor.next", start, at => sum_by_next(rest_of(stream, at)))
    for index in indexes {
      bench.time("Index, stride {index.stride}", start, at => {
        Index(rest_of(stream, at), index.memory_size()).memory_size()
      })

      bench.time("get, stride {index.stride}", seeds, seed => sum_at_random(index, seeks, seed))
    }
  })

  for case in report.cases {
    nanoseconds = case.median() / case.mean_input_size
    Console.print("  {case.name.pad_end(24)}{nanoseconds.to_fixed(2).pad_start(8)} ns")
  }
}

fn rest_of(stream: Stream, position: Int) -> Stream {
  stream.slice(position, stream.count) else panic("it's in the stream")
}

fn main() -> u8 {
  count = Env.args().first()?.to_int() else 0
  if not 1000 <= count <= 1_000_000_000 {
    Log.line("usage: bench COUNT, from 1000 to 1000000000")
    return 2
  }

  for shape in timed_shapes {
    bytes = shape.bytes(count)
    Console.print("{shape.title}, {bytes.size.with_commas()} bytes")
    measure(bytes)
  }

  0
}
