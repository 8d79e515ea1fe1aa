// Counts, checks and skips through streams of variable-length integers (unsigned LEB128).
//
// A *position* counts numbers and an *offset* counts bytes, both from 0.

pub module

import ./core/scan

pub type Padding = scan.Padding
pub type Fault = scan.Fault
pub type FaultKind = scan.FaultKind

// Checks every number without decoding any, and returns how many there are.
pub fn count(bytes: [u8], padding: Padding = :accept) -> Size fails Fault {
  scan.count(bytes, padding)
}
