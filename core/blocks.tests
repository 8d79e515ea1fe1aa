test "a mask has a bit for each byte that's left, wherever the stream ends" {
  bytes = List.filled_by(each(0..=150), i => u8.wrap(i * i * 37))
  for at in 0..=bytes.size {
    ends = ends_at(bytes, at)
    for k in 0..64 {
      expect ((ends >> k) & 1 == 1) == (bytes.get(at + k) is some(byte) and byte < 128)
    }
  }
}

fn expect_selects(mask: u64) {
  var rank = 0
  for place in 0..64 {
    if (mask >> place) & 1 == 1 {
      expect select(mask, rank) == place
      rank += 1
    }
  }
}

test "select finds each set bit" (mask: u64) {
  expect_selects(mask)
  expect_selects(~mask)
  expect_selects(mask *% 0x9e37_79b9_7f4a_7c15)
}

test "bytes_past marks the bytes with that many ends on one side" (mask: u64, count: u8) {
  for ends in [mask, ~mask, mask *% 0x9e37_79b9_7f4a_7c15] {
    wanted = u8(count % (ends.count_ones() + 2))
    (forward, backward) = (bytes_past(ends, 0, wanted), bytes_past(ends, -1, wanted))
    for k in 0..64 {
      from_here = (ends >> k).count_ones()
      expect ((forward >> k) & 1 == 1) == (ends.count_ones() - from_here == wanted)
      expect ((backward >> k) & 1 == 1) == (from_here == wanted)
    }
  }
}

test "select knows every byte, in every place" {
  for byte in 0..256 {
    for shift in 0..64 by 8 { expect_selects(u64(byte) << shift) }
  }
}
