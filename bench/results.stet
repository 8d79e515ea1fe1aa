// Times the parts of some work, and prints them in a table with a column for each shape of input.

import io
import ./shapes { Shape }

pub table Unit | nanoseconds: F64 | decimals: Int {
  ms           | 1e6              | 1
  ns           | 1.0              | 2
}

// The least time that a part has taken for each of its steps, and its answer.
type Best { nanoseconds: F64, answer: u64 }

pub type Results { shape: Shape, parts: Map<Text, Best> = Map() }

pub fn Results.new(shape: Shape) -> Results { Results { shape } }

pub fn Results.time<E>(edit self, part: Str, work: fn() -> u64 fails E) fails E {
  @time_each(part, steps: 1, work)
}

pub fn Results.time_each<E>(edit self, part: Str, steps: Int, work: fn() -> u64 fails E) fails E {
  start = Clock.monotonic()
  answer = work()
  time = (Clock.monotonic() - start).float_seconds() * 1e9 / F64(steps)
  @parts[part] = Best { nanoseconds: min(time, @parts.get(part)?.nanoseconds else time), answer }
}

// The answers go to standard output, so that two builds' can be compared, and the times to stderr.
pub fn print_table(columns: [Results], unit: Unit) {
  print_row(unit.name, columns.map(column => copy column.shape.title))
  for part, _ in columns[0].parts {
    row = columns.filter_map(column => column.parts.get(part))
    Console.print("{part}: {row.map(best => best.answer)}")
    print_row(part, row.map(best => unit.format(best.nanoseconds)))
  }
}

pub fn print_total(columns: [Results], unit: Unit) {
  total = columns.sum(column => column.parts.values().sum(best => best.nanoseconds))
  print_row("in all", [unit.format(total)])
}

fn Unit.format(self, nanoseconds: F64) -> Text { (nanoseconds / @nanoseconds).to_fixed(@decimals) }

fn print_row(heading: Str, cells: [Text]) {
  io.print_error(heading.pad_end(24) + cells.map(cell => cell.pad_start(16)).join(""))
}
