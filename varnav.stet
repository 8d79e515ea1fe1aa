// Counts, checks and skips through streams of variable-length integers (unsigned LEB128). It also
// reads a stream as gaps and searches their running totals, and cuts either kind into pages.
//
// A *position* counts numbers and an *offset* counts bytes, both from 0.

pub module

must be proved
must not panic
must terminate

import ./core/check
import ./core/cursor
import ./core/fault
import ./core/format { is_first_fault, is_good_before, is_place, numbers_of }
import ./core/index
import ./core/number_loop
import ./core/pages
import ./core/stream
import ./core/total_cursor
import ./core/total_index
import ./core/total_loop
import ./core/total_pages
import ./core/totals

pub type Stream = stream.Stream
pub type Index = index.Index
pub type Cursor = cursor.Cursor
pub type Numbers = number_loop.Numbers
pub type Page = pages.Page
pub type Pages = pages.Pages
pub type Totals = totals.Totals
pub type TotalIndex = total_index.TotalIndex
pub type TotalCursor = total_cursor.TotalCursor
pub type TotalLoop = total_loop.TotalLoop
pub type TotalPage = total_pages.TotalPage
pub type TotalPages = total_pages.TotalPages
pub type Found = total_index.Found
pub type Padding = fault.Padding
pub type Fault = fault.Fault
pub type FaultKind = fault.FaultKind

// Checks every number without decoding any, and returns how many there are.
pub fn count(bytes: [u8], padding: Padding = :accept) -> Size fails Fault {
  claim succeeds == is_good_before(bytes, bytes.size, padding)
  claim if succeeds { result == numbers_of(bytes).size }
  claim if fails fault { is_first_fault(bytes, fault, padding) }

  check.pass(bytes, Int.max_value(), padding).position
}

// The offset just past the first `numbers` numbers, or none if there aren't that many. Only those
// numbers are checked, so anything may follow them.
pub fn skip(bytes: [u8], numbers: Int, padding: Padding = :accept) -> Size? fails Fault {
  claim if succeeds and result is some(offset) {
    is_place(bytes, numbers, offset) and is_good_before(bytes, offset, padding)
  }

  claim if succeeds and result is none and numbers >= 0 {
    is_good_before(bytes, bytes.size, padding) and numbers_of(bytes).size < numbers
  }

  claim if fails fault {
    is_first_fault(bytes, fault, padding) and fault.position < numbers
  }

  if numbers < 0 { return none }
  if numbers == 0 { return 0 }
  reached = check.pass(bytes, numbers, padding)
  if reached.position == numbers { reached.offset } else { none }
}
