// What the programs in this folder share. They can't import a .tests file, or use `expect`.

import varnav { Fault }

pub fn insist(holds: Bool, what: Str) {
  if not holds { panic("wrong: {what}") }
}

// The fault that a call fails with, or none if it succeeds.
pub fn fault_in<R>(call: fn() -> R fails Fault) -> Fault? {
  _ = call() catch fault { return fault }
  none
}

// Runs of `short` one-byte numbers and `long` five-byte ones in turn, with as many whole pairs of
// runs as fit in `count` numbers.
pub fn runs(short: Size, long: Size, count: Size) -> List<u8> {
  five: [u8] = [0x81, 0x82, 0x83, 0x84, 5]
  concat([List.filled(short, u8(1)), five.repeat(long)]).repeat(count / (short + long))
}
