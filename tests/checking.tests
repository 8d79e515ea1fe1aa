import leb128
import varnav { Fault, Padding, Stream }
import ./plain
import ./samples

fn expect_plain_count(bytes: [u8], padding: Padding) {
  decoded = plain.decode(bytes, padding)
  counted = varnav.count(bytes, padding) catch fault {
    expect decoded.fault == fault
    return
  }

  expect decoded.fault is none and counted == decoded.values.size
  expect Stream(bytes).padded_positions() == decoded.padded_positions
}

fn nines_then(last: [u8]) -> List<u8> { concat([List.filled(9, u8(0xff)), last]) }

expect varnav.count([]) == 0
expect varnav.count([1, 0xac, 0x02, 0]) == 3
expect varnav.count(nines_then([1])) == 1
expect varnav.count(nines_then([2])) fails Fault { kind: :overflow, offset: 0, position: 0 }
expect varnav.count(nines_then([])) fails Fault { kind: :unfinished, offset: 0, position: 0 }
expect varnav.count(nines_then([0x80])) fails Fault { kind: :overflow, offset: 0, position: 0 }
expect varnav.count([0xac, 0x02, 0x80]) fails Fault { kind: :unfinished, offset: 2, position: 1 }
expect varnav.count([7, 0x80, 0]) == 2
expect varnav.count([7, 0x80, 0], :refuse) fails Fault { kind: :padded, offset: 1, position: 1 }
expect Stream([0, 0x80, 0, 0, 0x80, 1, 0xff, 0x80, 0]).padded_positions() == [1, 4]

test "a fault says where it is" {
  at = "number 2, at byte 5,"
  expect "{Fault { kind: :overflow, offset: 5, position: 2 }}" == "{at} is too long for 64 bits"
  expect "{Fault { kind: :unfinished, offset: 5, position: 2 }}" == "{at} is unfinished"
  expect "{Fault { kind: :padded, offset: 5, position: 2 }}" == "{at} is padded"
  expect "{Fault { kind: :total_overflow, offset: 5, position: 2 }}"
    == "gap 2, at byte 5, takes the total past 64 bits"

  expect "{Fault { kind: :page_overflow, offset: 5, position: 2 }}" == "{at} is too long for a page"
}

test "of two faults in one block, the first is reported" {
  padded: [u8] = [0x80, 0]
  too_large = nines_then([2])
  expect varnav.count(concat([padded, too_large]), :refuse) fails Fault {
    kind: :padded,
    offset: 0,
    ..,
  }

  expect varnav.count(concat([too_large, padded]), :refuse) fails Fault {
    kind: :overflow,
    offset: 0,
    ..,
  }
}

test "every length and ending of a number, at every place in a block" {
  padding = each(Padding.all)
  ending = each<List<u8>>([], [0], [1], [2], [0x7f], [0, 5, 0x80, 0], [1, 5])
  for before in 0..=130 {
    for length in 0..=11 {
      bytes = concat([List.filled(before, u8(0)), List.filled(length, u8(0x80)), ending])
      expect_plain_count(bytes, padding)
    }
  }
}

test "counting agrees with plain decoding" (seed: u32, padding: Padding) {
  expect_plain_count(samples.good(seed), padding)
  expect_plain_count(samples.damaged(seed), padding)
}

test "counting any bytes agrees with plain decoding" (bytes: List<u8>, padding: Padding) {
  expect_plain_count(bytes, padding)
}

test "the tests' plain decoder agrees with std's" (seed: u32) {
  bytes = samples.damaged(seed)
  var values = List<u64>(), at = 0
  while leb128.read(bytes, edit at) is some(value) { values.push(value) }
  decoded = plain.decode(bytes)
  expect decoded.values == values
  expect (decoded.fault?.offset else bytes.size) == at
}

expect varnav.skip([1, 0xac, 0x02, 0x80], 2) == 3
expect varnav.skip([1, 0xac, 0x02, 0x80], 3) fails Fault { kind: :unfinished, offset: 3, .. }
expect varnav.skip([0x80], 0) == 0
expect varnav.skip([1, 2], 3) is none
expect varnav.skip([1, 2], Int.max_value()) is none
expect varnav.skip([1, 2], -1) is none

test "skipping stops where plain decoding does" (seed: u32, padding: Padding) {
  bytes = samples.damaged(seed)
  decoded = plain.decode(bytes, padding)
  for numbers in 0..decoded.offsets.size + 2 {
    offset = varnav.skip(bytes, numbers, padding) catch fault {
      expect numbers > decoded.values.size and decoded.fault == fault
      continue
    }

    expect offset == decoded.offsets.get(numbers)
    expect offset is not none or decoded.fault is none
  }
}
