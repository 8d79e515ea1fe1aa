// Each way of reading a stream, with a sum that keeps the compiler from dropping the work.

import random
import varnav { Index, Stream }

pub fn sum_in_batches(stream: Stream) -> u64 {
  var sum: u64 = 0, cursor = stream.cursor(), batch = [u64(0); 1024]
  for _ in 0..stream.count by batch.size {
    count = cursor.read_into(edit batch)
    for value in batch[..count] { sum +%= value }
  }

  sum
}

pub fn sum_forward(stream: Stream) -> u64 {
  var sum: u64 = 0
  for value in stream.iter() { sum +%= value }
  sum
}

pub fn sum_backward(stream: Stream) -> u64 {
  var sum: u64 = 0
  for value in stream.reversed() { sum +%= value }
  sum
}

pub fn sum_by_next(stream: Stream) -> u64 {
  var sum: u64 = 0, cursor = stream.cursor()
  while cursor.next() is some(value) { sum +%= value }
  sum
}

pub fn sum_at_random(index: Index, reads: Int, seed: Int) -> u64 {
  count = index.stream.count
  var sum: u64 = 0, rng = random.new(seed)
  for _ in 0..reads {
    sum +%= index.get(rng.below(count)) else panic("it's in the stream")
  }

  sum
}
