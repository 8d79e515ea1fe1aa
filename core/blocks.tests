test "a mask has a bit for each byte that's left, wherever the stream ends" {
  bytes = List.filled_by(each(0..=150), i => u8.wrap(i * i * 37))
  for at in 0..=bytes.size {
    ends = ends_at(bytes, at)
    for k in 0..64 {
      expect ((ends >> k) & 1 == 1) == (bytes.get(at + k) is some(byte) and byte < 128)
    }
  }
}

fn expect_selects(mask: u64) {
  var rank = 0
  for place in 0..64 {
    if (mask >> place) & 1 == 1 {
      expect select(mask, rank) == place
      rank += 1
    }
  }
}

test "select finds each set bit" (mask: u64) {
  expect_selects(mask)
  expect_selects(~mask)
  expect_selects(mask *% 0x9e37_79b9_7f4a_7c15)
}

test "select knows every byte, in every place" {
  for byte in 0..256 {
    for shift in 0..64 by 8 { expect_selects(u64(byte) << shift) }
  }
}
