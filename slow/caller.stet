// Makes every call of the package, and asks for proof that it can't panic or loop forever.
// slow/caller.sh proves it in a project of its own, where the prover has less to go on than here.

must not panic
must terminate

import varnav { Cursor, Index, Stream, TotalCursor, TotalIndex, Totals }

fn check(bytes: [u8], numbers: Int) {
  Console.print("{varnav.count(bytes, :refuse)} {varnav.skip(bytes, numbers) else 0}")
}

fn read_stream(stream: Stream, start: Int, end: Int) {
  Console.print("{stream.values()} {stream.padded_positions()}")
  for value in stream.iter() { Console.print("{value}") }
  for value in stream.reversed() { Console.print("{value}") }
  if stream.slice(start, end) is some(slice) { Console.print("{slice.count}") }
  if stream.slice_bytes(start, end) is some(slice) { Console.print("{slice.count}") }
  read_cursor(stream.cursor(), start)
}

fn cut_stream(stream: Stream, size: Int) {
  for page in stream.pages(size) else return {
    Console.print("{page.position} {page.offset} {page.stream.count}")
  }
}

fn read_index(index: Index, start: Int, end: Int) {
  Console.print("{index.memory_size()} {index.get(start) else 0}")
  if index.slice(start, end) is some(slice) { Console.print("{slice.count}") }
  if index.seek(start) is some(cursor) { read_cursor(cursor, end) }
}

fn read_cursor(take cursor: Cursor, numbers: Int) {
  var buffer = [u64(0); 100]
  Console.print("{cursor.skip(numbers)} {buffer[..cursor.read_into(edit buffer)]}")
  while cursor.next() is some(value) { Console.print("{value}") }
  while cursor.previous() is some(value) { Console.print("{value}") }
}

fn read_totals(totals: Totals) {
  Console.print("{totals.stream.count} {totals.base} {totals.last}")
  for total in totals.iter() { Console.print("{total}") }
  for total in totals.reversed() { Console.print("{total}") }
}

fn cut_totals(totals: Totals, size: Int) {
  for page in totals.pages(size) else return {
    Console.print("{page.position} {page.offset}")
    read_totals(page.totals)
  }
}

fn read_total_index(index: TotalIndex, start: Int, end: Int, low: u64, high: u64) {
  Console.print("{index.memory_size()} {index.get(start) else 0}")
  if index.search(low) is some(found) { Console.print("{found.position} {found.total}") }
  if index.slice(start, end) is some(slice) { read_totals(slice) }
  if index.slice_totals(low, high) is some(slice) { read_totals(slice) }
  if index.slice_totals(low) is some(slice) { read_totals(slice) }
  if index.seek(start) is some(cursor) { read_total_cursor(cursor, end, low) }
  read_total_cursor(index.cursor(), end, high)
}

fn read_total_cursor(take cursor: TotalCursor, numbers: Int, target: u64) {
  var buffer = [u64(0); 100]
  Console.print("{cursor.advance(target) else 0} {cursor.position} {cursor.offset}")
  Console.print("{cursor.skip(numbers)} {buffer[..cursor.read_into(edit buffer)]}")
  while cursor.next() is some(total) { Console.print("{total}") }
  while cursor.previous() is some(total) { Console.print("{total}") }
}

fn main() {
  bytes = Random.bytes(100)
  (start, end) = (Random.below(100), Random.below(100))
  check(bytes, start)
  stream = Stream(bytes)
  read_stream(stream, start, end)
  cut_stream(stream, size: Random.below(100))
  read_index(Index(stream, budget: Random.below(100)), start, end)

  (low, high) = (u64(Random.below(10_000)), u64(Random.below(10_000)))
  totals = Totals(stream, base: u64(Random.below(100)))
  read_totals(totals)
  cut_totals(totals, size: Random.below(100))
  read_total_index(TotalIndex(totals, budget: Random.below(100)), start, end, low, high)
}
