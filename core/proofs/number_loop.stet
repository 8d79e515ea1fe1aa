// Taking numbers off either end of good bytes leaves good bytes, with all the other numbers.

part of number_loop

proof fn first_byte(bytes: [u8]) {
  require is_good(bytes), count_of(bytes) == bytes.size > 0

  claim is_good(bytes[1..]) and count_of(bytes[1..]) == bytes.size - 1
  claim numbers_of(bytes) == [Int(bytes[0])] + numbers_of(bytes[1..])

  format.part_is_good(bytes, 1, bytes.size)
}

proof fn last_byte(bytes: [u8]) {
  require is_good(bytes), count_of(bytes) == bytes.size > 0

  last = bytes.size - 1
  claim is_good(bytes[..last]) and count_of(bytes[..last]) == last
  claim numbers_of(bytes) == numbers_of(bytes[..last]) + [Int(bytes[last])]

  format.part_is_good(bytes, 0, last)
}

proof fn first_batch(bytes: [u8], batch: [u64], count: Int) {
  require is_good(bytes), 0 <= count <= count_of(bytes), batches.has_values(batch, count, bytes, 0)

  rest = bytes[offset_of(bytes, count)..]
  claim is_good(rest) and numbers_of(bytes) == exact(batch[..count]) + numbers_of(rest)

  format.offset_is_place(bytes, count)
  format.part_is_good(bytes, offset_of(bytes, count), bytes.size)
  prove every k in 0..count { batch[k] == numbers_of(bytes)[k] } by {
    format.number_at_position(bytes, k)
  }
}

proof fn last_batch(bytes: [u8], batch: [u64], count: Int) {
  require is_good(bytes), 0 <= count <= count_of(bytes)
  require batches.has_values(batch, count, bytes, count_of(bytes) - count)

  first = count_of(bytes) - count
  rest = bytes[..offset_of(bytes, first)]
  claim is_good(rest) and numbers_of(bytes) == numbers_of(rest) + exact(batch[..count])

  format.offset_is_place(bytes, first)
  format.part_is_good(bytes, 0, offset_of(bytes, first))
  prove every k in 0..count { batch[k] == numbers_of(bytes)[first + k] }
}
