// Plain decoding from the start, a byte at a time. It says what the right answers are, so it must
// call nothing in the package.

import varnav { Fault, Padding }

pub data Decoded {
  values: List<u64> = [],
  offsets: List<Size> = [0],  // Where each value starts, and then where the last one ends.
  padded_positions: List<Size> = [],
  fault: Fault? = none,
}

pub fn decode(bytes: [u8], padding: Padding = :accept) -> Decoded {
  var decoded = Decoded {}, start: Size = 0, value: i128 = 0, weight: i128 = 1
  for at, byte in bytes {
    position = decoded.values.size
    length = at + 1 - start
    value += i128(byte % 128) * weight
    weight *= 128
    if value > i128(u64.max_value()) or (length == 10 and byte >= 128) {
      return Decoded { ..decoded, fault: Fault { kind: :overflow, offset: start, position } }
    }

    if byte >= 128 { continue }
    if length > 1 and value < i128(1) << (7 * (length - 1)) {
      if padding is :refuse {
        return Decoded { ..decoded, fault: Fault { kind: :padded, offset: start, position } }
      }

      decoded.padded_positions.push(position)
    }

    decoded.values.push(u64(value))
    decoded.offsets.push(at + 1)
    (start, value, weight) = (at + 1, 0, 1)
  }

  if start < bytes.size {
    decoded.fault = Fault { kind: :unfinished, offset: start, position: decoded.values.size }
  }

  decoded
}

// The running totals of some gaps, up to the first that doesn't fit a u64.
pub fn totals(gaps: [u64], base: u64) -> List<u64> {
  var running = List<u64>(), total = base
  for gap in gaps {
    total = total.checked_add(gap) else break
    running.push(total)
  }

  running
}

// The position at which each page starts, and then the count. A page takes one number after another
// while they fit, so each has to fit a page alone.
pub fn cuts(offsets: [Size], size: Int) -> List<Size> {
  var positions = List<Size>()
  for position in 0..offsets.size - 1 {
    does_fit = positions.last() is some(first) and offsets[position + 1] - offsets[first] <= size
    if not does_fit { positions.push(position) }
  }

  positions + [offsets.size - 1]
}
