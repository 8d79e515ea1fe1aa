part of summing

proof fn sum_of_batch(bytes: [u8], position: Int, batch: [u64], count: Int) {
  require 0 <= position, 0 <= count, batches.has_values(batch, count, bytes, position)
  decreases count

  claim batch[..count].sum() == sum_before(bytes, position + count) - sum_before(bytes, position)

  if count > 0 { sum_of_batch(bytes, position, batch, count - 1) }
}
