// Compares every way of reading with the numbers that were written, on millions of them.

import leb128
import random
import varnav { Fault, Index, Stream }
import ./helpers { fault_in, insist }

// Runs of numbers, each with its own largest size, so that every decoder gets some.
fn random_values(count: Size) -> List<u64> {
  var rng = random.new(1), widest = 7
  List.filled_by(count, _ => {
    if rng.below(500) == 0 { widest = [7, 14, 32, 56, 64][rng.below(5)] }
    rng.next() >> (63 - rng.below(widest))
  })
}

// Numbers of up to `widest` bits all the way through, which an index marks in another way.
fn read_steady_stream(widest: Int) {
  var rng = random.new(widest), bytes = List<u8>(), offsets: List<Size> = [0]
  values = List.filled_by(1_000_000, _ => rng.next() >> (63 - rng.below(widest)))
  for value in values {
    leb128.put(edit bytes, value)
    offsets.push(bytes.size)
  }

  stream = Stream(bytes)
  var cursor = stream.cursor()
  for k, value in values {
    insist(cursor.next() == value and cursor.offset == offsets[k + 1], "next")
  }

  for k, value in reverse values {
    insist(cursor.previous() == value and cursor.offset == offsets[k], "previous")
  }

  for budget in [500, 1300, 10_000, 1 << 20] {
    index = Index(stream, budget)
    insist(index.memory_size() <= budget, "memory_size")
    for position, value in values { insist(index.get(position) == value, "steady get") }
    for start in 0..values.size by 13 {
      expected = values[start..].first_items(rng.below(300))
      slice = index.slice(start, start + expected.size) else panic("wrong: slice")
      insist(Stream(slice.bytes).count == expected.size, "a slice's count")
      insist(slice.iter().list() == expected, "a slice's iter")
      insist(slice.reversed().list() == expected.reversed(), "a slice's reversed")
    }
  }
}

fn main() {
  for widest in [7, 8, 35, 64] { read_steady_stream(widest) }

  values = random_values(3_000_000)
  var bytes = List<u8>(), offsets = List<Size>()
  for value in values {
    offsets.push(bytes.size)
    leb128.put(edit bytes, value)
  }

  stream = Stream(bytes, :refuse)
  insist(stream.values() == values, "values")
  insist(stream.iter().list() == values, "iter")
  insist(stream.reversed().list() == values.reversed(), "reversed")
  insist(stream.padded_positions().is_empty(), "padded_positions")

  for (budget, step) in [(0, 100_003), (1000, 1009), (65_536, 7), (1 << 30, 1)] {
    index = Index(stream, budget)
    insist(index.memory_size() <= budget, "memory_size")
    for position in 0..values.size by step {
      insist(index.get(position) == values[position], "get")
    }
  }

  for position in 2_000_000..2_000_020 {
    offset = offsets[position]
    insist(varnav.skip(bytes, position) == offset, "skip")
    for (ending, kind) in bad_endings {
      found = fault_in(() => varnav.count(concat([bytes[..offset], ending]), :refuse))
      insist(found == Fault { kind, offset, position }, "fault")
    }
  }
}

const bad_endings: List<(List<u8>, varnav.FaultKind)> = [
  ([0xff, 0xff, 0xff, 0xff, 0xff, 0xff, 0xff, 0xff, 0xff, 2], :overflow),
  ([0xff, 0xff], :unfinished),
  ([0xff, 0], :padded),
]
