# Measurements
The tables give nanoseconds for each number or call, on one core of a shared Xeon with AVX-512. Runs differ by a third or more, and reads at random mostly wait for memory. Run the commands from the package's top. bench/shapes.stet defines each input, and "rare" means one number in twenty.

These are for 50 million numbers. Without AVX-512 the whole load takes about a fifth longer, and `get` up to twice as long. To measure them, build with `stet build bench/load.stet -o tmp/load`, and run `tmp/load 50000000 3`.

| Input | 1 byte | rare 2-3 bytes | 1-5 bytes | 1-10 bytes |
|-|-:|-:|-:|-:|
| `count` or `Stream` | 0.06 | 0.06 | 0.16 | 0.3 |
| `Index`, within 64 KiB | 0 | 0.08 | 0.24 | 0.44 |
| `Index`, within 4 MiB | 0 | 0.12 | 0.38 | 0.76 |
| `read_into` | 0.12 | 0.34 | 0.84 | 1.1 |
| `iter` | 0.44 | 0.58 | 1.1 | 1.3 |
| `reversed` | 0.3 | 0.8 | 1.3 | 1.6 |
| `cursor.next` or `previous` | 0.5 | 1.0 | 1.6 | 1.8 |
| One `get` at random, within 64 KiB | 14 | 93 | 180 | 290 |
| The same, within 4 MiB | 13 | 74 | 85 | 86 |
| Reading a slice of 1 to 200 at random, within 64 KiB | 140 | 320 | 500 | 630 |
| The same, within 4 MiB | 140 | 330 | 480 | 550 |
| Checking and reading a stream of 1 to 60 | 37 | 54 | 80 | 97 |

bench/main.stet times the package beside a loop of std's `leb128.read`. That loop takes about 0.3, 1, 7 and 9 ns for a number of the inputs "1 byte", "rare 14 bits", "1-32 bits" and "1-64 bits". Only the first of those is in the table above, so compare the others within a run of that program.

These are for 20 million gaps. Small gaps take one byte, rare large ones up to three, and varied ones about one to five. Without AVX-512, checking, indexing and searching take up to twice as long. Among long runs of zeros, a search takes no longer than in the first column. To measure them, build with `stet build bench/totals.stet -o tmp/totals`, and run `tmp/totals`.

| Input | small gaps | rare large gaps | varied gaps |
|-|-:|-:|-:|
| `Totals`, for each gap | 0.18 | 0.6 | 1.2 |
| `TotalIndex`, within 64 KiB | 0.19 | 0.56 | 1.5 |
| `TotalIndex`, within 4 MiB | 0.8 | 1.2 | 1.9 |
| `read_into` | 0.5 | 0.84 | 1.6 |
| `iter` | 0.38 | 1.2 | 2.3 |
| `reversed` | 0.44 | 1.8 | 2.3 |
| `cursor.next` | 1.1 | 2.4 | 3.2 |
| One `get` at random, within 64 KiB | 390 | 920 | 2,100 |
| The same, within 4 MiB | 290 | 400 | 410 |
| One `search` at random, within 64 KiB | 750 | 2,000 | 4,100 |
| The same, within 4 MiB | 640 | 700 | 910 |
| One `slice_totals` at random, within 64 KiB | 1,700 | 3,600 | 9,200 |
| One `advance` of about 4 gaps, within 64 KiB | 22 | 26 | 30 |
| Reading as far with `next` | 12 | 17 | 19 |
| One `advance` of about 100 gaps | 240 | 320 | 390 |
| Reading as far with `next` | 110 | 230 | 310 |
| One `advance` of about 100,000 gaps | 860 | 1,700 | 3,700 |

Going through pages of 4,096 bytes takes 0.6 to 0.9 times as long as `count`, and for gaps 1.05 to 1.2 times as long as `Totals`. A page of 32 bytes or less takes about 15 ns, or 50 for gaps.
