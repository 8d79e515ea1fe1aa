import leb128
import random
import varnav { Stream }
import ./plain
import ./samples

fn expect_reads(bytes: [u8], values: [u64]) {
  stream = Stream(bytes)
  expect stream.values() == values and stream.iter().list() == values
  expect stream.reversed().list() == values.reversed()

  offsets = plain.decode(bytes).offsets
  var cursor = stream.cursor()
  for position, value in values {
    expect cursor.next() == value
    expect cursor.position == position + 1 and cursor.offset == offsets[position + 1]
  }

  expect cursor.next() is none
  for position, value in reverse values {
    expect cursor.previous() == value
    expect cursor.position == position and cursor.offset == offsets[position]
  }

  expect cursor.previous() is none
}

test "what std wrote reads back, in both directions" (values: List<u64>) {
  var bytes = List<u8>()
  for value in values { leb128.put(edit bytes, value) }
  expect_reads(bytes, values)
}

test "numbers that other programs write" {
  // The examples in DWARF's standard.
  expect_reads([2, 0x7f, 0x80, 1, 0x81, 1, 0x82, 1, 0xb9, 0x64], [2, 127, 128, 129, 130, 12_857])

  // Protobuf's 150, and its -2 as an int64.
  minus_two: [u8] = [0xfe, 0xff, 0xff, 0xff, 0xff, 0xff, 0xff, 0xff, 0xff, 1]
  expect_reads(concat([[u8(0x96), 1], minus_two]), [150, u64.max_value() - 1])

  // A section's id and size in a WebAssembly object file, padded for a linker to patch.
  expect_reads([1, 0x87, 0x80, 0x80, 0x80, 0], [1, 7])
}

test "signed numbers that were written as zigzags read back" {
  signed = [-1, 1, -64, 64, Int.min_value()]
  var bytes = List<u8>()
  for value in signed { leb128.put_zigzag(edit bytes, value) }
  expect bytes == concat([[u8(0x01), 0x02, 0x7f, 0x80, 0x01], List.filled(9, u8(0xff)), [0x01]])
  expect_reads(bytes, [1, 2, 127, 128, u64.max_value()])
  expect Stream(bytes).values().map(value => leb128.from_zigzag(value)) == signed
}

test "the edges of every length read back, alone and among others" {
  power = u64(1) << each(0..64)
  for value in [power - 1, power, power | (power - 1)] {
    for values in [List.filled(1, value), List.filled(100, value)] {
      var bytes = List<u8>()
      for one in values { leb128.put(edit bytes, one) }
      expect_reads(bytes, values)
    }
  }
}

test "reading agrees with plain decoding, in both directions" (seed: u32) {
  bytes = samples.good(seed)
  expect_reads(bytes, plain.decode(bytes).values)
}

test "one longer number among one-byte numbers, at every place in a block" {
  length = each(2, 3, 8, 9, 10)
  var rng = random.new(length)
  for before in 0..=130 {
    var bytes = List.filled_by(before, i => u8(i % 128))
    samples.add_number(edit bytes, length, edit rng)
    bytes.grow_by(150, 127)
    expect_reads(bytes, plain.decode(bytes).values)
  }
}

test "every arrangement of one-byte and two-byte numbers" {
  var rng = random.new(1), bytes = List<u8>()
  for arrangement in 0..256 {
    for k in 0..40 {
      samples.add_number(edit bytes, 1 + ((arrangement >> (k % 8)) & 1), edit rng)
    }
  }

  expect_reads(bytes, plain.decode(bytes).values)
}

test "a number of each length, at every distance from the stream's two ends" {
  length = each(1..=10)
  var rng = random.new(length)
  for before in [0, 1, 7, 8, 15, 16, 55, 63, 64] {
    var bytes = List.filled_by(before, i => u8(i))
    samples.add_number(edit bytes, length, edit rng)
    for after in 0..=82 {
      expect_reads(bytes, plain.decode(bytes).values)
      bytes.push(u8(after))
    }
  }
}

test "a buffer of any size is filled, and nothing past it is touched" (seed: u32, room: u8) {
  bytes = samples.good(seed)
  var cursor = Stream(bytes).cursor()
  for expected in plain.decode(bytes).values.chunks(Int(room) + 1) {
    var out = List.filled(Int(room) + 9, u64(777))
    expect cursor.read_into(edit out[..Int(room) + 1]) == expected.size
    expect out.starts_with(expected) and out[expected.size..].all(value => value == 777)
  }
}

test "one-byte numbers of every count up to two batches, after a longer one or not" {
  var bytes = each<List<u8>>([], [0x81, 1])
  for count in 0..=520 {
    values = plain.decode(bytes).values
    expect Stream(bytes).iter().list() == values
    expect Stream(bytes).reversed().list() == values.reversed()
    bytes.push(u8(count % 128))
  }
}

test "counts on either side of a whole batch" {
  var rng = random.new(1), bytes = List<u8>()
  for _ in 0..each(247, 248, 249, 256, 511, 512, 513, 1024, 1025) {
    samples.add_number(edit bytes, 1 + rng.below(10), edit rng)
  }

  expect_reads(bytes, plain.decode(bytes).values)
}

test "a skip that's too long leaves the cursor where it was" {
  bytes: [u8] = [1, 0xac, 0x02, 5]
  var cursor = Stream(bytes).cursor()
  expect cursor.next() == 1
  expect not cursor.skip(each(3, -2, Int.max_value(), Int.min_value()))
  expect cursor.next() == 300
}

test "a cursor that reads long runs turns and jumps inside its batches" (seed: u32) {
  bytes = samples.good(seed)
  decoded = plain.decode(bytes)
  var rng = random.new(seed), cursor = Stream(bytes).cursor(), position = 0
  for _ in 0..12 {
    goal = rng.below(decoded.offsets.size)
    if rng.chance(0.2) {
      expect cursor.skip(goal - position)
      position = goal
    }

    while position != goal {
      if position < goal {
        expect cursor.next() == decoded.values[position]
        position += 1
      } else {
        position -= 1
        expect cursor.previous() == decoded.values[position]
      }

      expect cursor.position == position and cursor.offset == decoded.offsets[position]
    }

    var out = [u64(0); 3]
    if rng.chance(0.2) { position += cursor.read_into(edit out) }
  }
}
