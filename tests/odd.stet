// Compares every call with std's decoder, on many streams that are short, padded or damaged. The
// .tests files try such streams too, but run the vector code a lane at a time.

import leb128
import random
import varnav { Fault, FaultKind, Index, Stream }
import ./helpers { fault_in, insist }

const stream_count = 20_000

// Runs of numbers, each with its own range of lengths. A third of the streams are then damaged.
fn random_bytes(edit rng: random.Rng) -> List<u8> {
  var bytes = List<u8>(), shortest = 1, longest = 1
  mean_run = [1, 8, 60, 1_000_000][rng.below(4)]
  for k in 0..rng.below([4, 20, 100, 600, 3000][rng.below(5)]) {
    if k == 0 or rng.below(mean_run) == 0 {
      longest = [1, 1, 2, 3, 5, 8, 9, 10][rng.below(8)]
      shortest = if rng.chance(0.3) { longest } else { 1 }
    }

    length = rng.between(shortest, longest)
    for _ in 1..length { bytes.push(u8(128 + rng.below(128))) }
    bytes.push(u8(rng.below(if length == 10 { 2 } else { 128 })))
  }

  if rng.below(3) == 0 {
    at = rng.below(bytes.size + 1)
    bytes[at..].first_items(rng.below(14)).fill([u8(0), 1, 2, 0x80, 0x81, 0xff][rng.below(6)])
    if rng.chance(0.5) { bytes.truncate(rng.below(bytes.size + 1)) }
  }

  bytes
}

// What std reads before the first bad number. `offsets` ends with where it stopped.
type Decoded { values: List<u64> = [], offsets: List<Size> = [0], padded: List<Size> = [] }

fn decode(bytes: [u8]) -> Decoded {
  var decoded = Decoded {}, at = 0
  while leb128.read(bytes, edit at) is some(value) {
    position = decoded.values.size
    if at - decoded.offsets[position] > max(value.bit_width().ceil_div(7), 1) {
      decoded.padded.push(position)
    }

    decoded.values.push(value)
    decoded.offsets.push(at)
  }

  decoded
}

fn Decoded.fault_at(self, position: Size, kind: FaultKind) -> Fault {
  Fault { kind, offset: @offsets[position], position }
}

fn check_faults(bytes: [u8], decoded: Decoded) {
  count = decoded.values.size
  fault: Fault? = match bytes.size - decoded.offsets[count] {
    0 => none
    1..=9 => decoded.fault_at(count, :unfinished)
    else => decoded.fault_at(count, :overflow)
  }

  padded = decoded.padded.first().map(position => decoded.fault_at(position, :padded))
  insist(fault_in(() => varnav.count(bytes, :accept)) == fault, "a fault")
  refused = fault_in(() => varnav.count(bytes, :refuse))
  insist(refused == (padded else fault), "a fault, refusing padding")
  insist(varnav.skip(bytes, count) == decoded.offsets[count], "skip")
}

fn read_stream(stream: Stream, decoded: Decoded, edit rng: random.Rng) {
  Decoded { values, offsets, padded } = decoded
  insist(stream.values() == values and stream.iter().list() == values, "values")
  insist(stream.reversed().list() == values.reversed(), "reversed")
  insist(stream.padded_positions() == padded, "padded_positions")

  end = rng.below(stream.bytes.size + 1)
  start = rng.below(end + 1)
  (first, last) = (offsets.count(offset => offset < start), offsets.count(offset => offset < end))
  bytes = stream.bytes[offsets[first]..offsets[last]]
  for slice in [stream.slice_bytes(start, end), stream.slice(first, last)] {
    insist(slice?.bytes == bytes and slice?.count == last - first, "a slice")
  }
}

fn cut(stream: Stream, decoded: Decoded, size: Int) {
  offsets = decoded.offsets
  lengths = List.filled_by(stream.count, k => offsets[k + 1] - offsets[k])
  pages = (stream.pages(size) else panic("wrong: pages")) catch fault {
    too_long = lengths.find_where(length => length > size) else panic("wrong: every number fits")
    insist(fault == decoded.fault_at(too_long, :page_overflow), "a number that's too long")
    return
  }

  var position = 0
  for page in take pages {
    insist(page.position == position and page.offset == offsets[position], "a page's place")
    position = offsets.partition_point(offset => offset - page.offset <= size) - 1
    insist(page.stream.bytes == stream.bytes[page.offset..offsets[position]], "a page's bytes")
    insist(page.stream.count == position - page.position > 0, "a page's count")
  }

  insist(position == stream.count, "the last page")
}

fn read_by_index(index: Index, decoded: Decoded, edit rng: random.Rng) {
  Decoded { values, offsets, .. } = decoded
  for position, value in values { insist(index.get(position) == value, "get") }

  var position = rng.below(offsets.size)
  var cursor = index.seek(position) else panic("wrong: seek")
  for _ in 0..10 {
    goal = (position + rng.between(-300, 300)).clamp(0, values.size)
    if rng.chance(0.3) {
      insist(cursor.skip(goal - position), "a cursor's skip")
    } else if goal < position {
      for value in reverse values[goal..position] { insist(cursor.previous() == value, "previous") }
    } else if rng.chance(0.5) {
      for value in values[position..goal] { insist(cursor.next() == value, "next") }
    } else {
      var out = List.filled(goal - position + 8, u64(777))
      count = cursor.read_into(edit out[..goal - position])
      insist(out[..count] == values[position..goal], "read_into")
      insist(out[count..].all(value => value == 777), "the rest of a buffer")
    }

    position = goal
    insist(cursor.position == position and cursor.offset == offsets[position], "a place")
  }
}

fn main() {
  var rng = random.new(1)
  for _ in 0..stream_count {
    bytes = random_bytes(edit rng)
    decoded = decode(bytes)
    check_faults(bytes, decoded)
    stream = Stream(bytes[..decoded.offsets[decoded.values.size]])
    read_stream(stream, decoded, edit rng)
    read_by_index(Index(stream, budget: rng.below(1 << rng.below(12))), decoded, edit rng)
    cut(stream, decoded, size: 1 + rng.below(1 << rng.below(10)))
  }
}
