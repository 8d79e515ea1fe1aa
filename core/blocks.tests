test "a mask has a bit for each byte that's left, wherever the stream ends" {
  bytes = List.filled_by(each(0, 1, 63, 64, 65, 150), i => u8.wrap(i * i * 37))
  for at in 0..=bytes.size {
    ends = ends_at(bytes, at)
    for k in 0..64 {
      expect ((ends >> k) & 1 == 1) == (bytes.get(at + k) is some(byte) and byte < 128)
    }
  }
}
