// Whether a number may take more bytes than it needs, as when 0 is written 0x80 0x00.
pub type Padding = accept | refuse

// - `overflow`: the number needs more than 64 bits, or takes more than ten bytes.
// - `unfinished`: the stream ends inside the number.
// - `padded`: the number has a shorter form, and the caller asked to refuse those.
// - `total_overflow`: the number is good, but as a gap it takes the total past 64 bits.
// - `page_overflow`: the number is good, but has more bytes than the caller allows a page.
pub type FaultKind = overflow | unfinished | padded | total_overflow | page_overflow

// The first number that a call refused, which may be a good one (see FaultKind). `offset` is that
// of its first byte, and `position` is how many numbers come before it.
pub data Fault { kind: FaultKind, offset: Size, position: Size }

Fault is Shown {
  fn text(self) -> LogLine {
    match @kind {
      :overflow => "number {@position}, at byte {@offset}, is too long for 64 bits"
      :unfinished => "number {@position}, at byte {@offset}, is unfinished"
      :padded => "number {@position}, at byte {@offset}, is padded"
      :total_overflow => "gap {@position}, at byte {@offset}, takes the total past 64 bits"
      :page_overflow => "number {@position}, at byte {@offset}, is too long for a page"
    }
  }
}
