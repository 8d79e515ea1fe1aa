// Counts, checks and skips through streams of variable-length integers (unsigned LEB128).

pub module
