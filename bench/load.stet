// Times a caller's whole work: four long streams that are checked, indexed and read in every way,
// and many short ones. The sums of what it read go to standard output, and the times to stderr.

import io
import random
import varnav { Index, Stream }
import ./results { Results, print_table, print_total }
import ./shapes { Shape }
import ./sums { sum_at_random, sum_backward, sum_by_next, sum_forward, sum_in_batches }

const timed_shapes: List<Shape> = [:one_byte, :rare_2_or_3_bytes, :up_to_5_bytes, :up_to_10_bytes]

// One long stream, and short ones that lie end to end in `fields`.
type Input { long: List<u8> = [], fields: List<u8> = [], field_sizes: List<u16> = [] }

fn input_of(shape: Shape, count: Size) -> Input {
  var rng = random.new(1), input = Input {}
  shape.put(edit input.long, count, edit rng)
  for _ in 0..count / 40 {
    start = input.fields.size
    shape.put(edit input.fields, 1 + rng.below(60), edit rng)
    input.field_sizes.push(u16(input.fields.size - start))
  }

  input
}

fn sum_of_slices(index: Index) -> u64 {
  count = index.stream.count
  var sum: u64 = 0, rng = random.new(3)
  for n in 0..count / 100 {
    length = 1 + rng.below(200)
    start = rng.below(count - length + 1)
    slice = index.slice(start, start + length) else panic("it's in the stream")
    if n % 2 == 0 {
      for value in slice.iter() { sum +%= value }
    } else {
      for value in slice.reversed() { sum +%= value }
    }
  }

  sum
}

fn sum_by_previous(index: Index) -> u64 {
  var sum: u64 = 0, cursor = index.seek(index.stream.count) else panic("it's the stream's end")
  while cursor.previous() is some(value) { sum +%= value }
  sum
}

fn sum_of_pages(stream: Stream) -> u64 {
  var sum: u64 = 0
  for page in stream.pages(4096) else panic("its size is at least 1") { sum +%= u64(page.position) }

  sum
}

fn sum_of_fields(input: Input) -> u64 {
  var sum: u64 = 0, at = 0
  for size in input.field_sizes {
    for value in Stream(input.fields[at..at + size]).iter() { sum +%= value }
    at += size
  }

  sum
}

fn run(input: Input, edit results: Results) {
  results.time("Stream", () => u64(Stream(input.long).count))
  stream = Stream(input.long)
  results.time("pages", () => sum_of_pages(stream))
  for (name, budget) in [("64 KiB", 64 << 10), ("4 MiB", 4 << 20)] {
    results.time("Index, {name}", () => u64(Index(stream, budget).stream.count))
    index = Index(stream, budget)
    results.time("get, {name}", () => sum_at_random(index, stream.count / 25, seed: 2))
    results.time("slice, {name}", () => sum_of_slices(index))
  }

  results.time("read_into", () => sum_in_batches(stream))
  results.time("iter", () => sum_forward(stream))
  results.time("reversed", () => sum_backward(stream))
  results.time("next", () => sum_by_next(stream))
  results.time("previous", () => sum_by_previous(Index(stream, 0)))
  results.time("short streams", () => sum_of_fields(input))
}

fn main() -> u8 {
  numbers = Env.args().map(arg => arg.to_int() else 0)
  if numbers.size != 2 or not 200 <= numbers[0] <= 1_000_000_000 or numbers[1] < 1 {
    io.print_error("usage: load COUNT ROUNDS, as in `load 50000000 3`")
    return 2
  }

  columns = timed_shapes.map(shape => {
    input = input_of(shape, numbers[0])
    var results = Results(shape)
    for _ in 0..numbers[1] { run(input, edit results) }
    results
  })

  print_table(columns, :ms)
  print_total(columns, :ms)
  0
}
