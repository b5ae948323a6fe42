// Only LF or CR LF ends a line. An editor also begins a new line after a CR alone, so a reader
// could take what its author sees as a theorem for the rest of a comment.

// Whether no line that a reader gets has a break in it, where an editor would show two.
pub spec fn hides_no_line(text: Str) -> Bool {
  every line in text.lines() { not has_break(line.bytes) }
}

spec fn has_break(line: [u8]) -> Bool {
  line.has('\r')
    or line.contains("\u{85}".bytes)
    or line.contains("\u{2028}".bytes)
    or line.contains("\u{2029}".bytes)
}

spec fn is_stray_return(bytes: [u8], at: Int) -> Bool {
  0 <= at < bytes.size and bytes[at] == '\r' and bytes.get(at + 1) is not some('\n')
}

// Returns the line, counted from 1, of the first CR that isn't directly followed by LF.
pub fn find_stray_return(text: Str) -> Int? {
  claim if result is none { hides_no_line(text) }
  claim if result is some(line) {
    any at in 0..text.size {
      is_stray_return(text.bytes, at)
        and (every earlier in 0..at { not is_stray_return(text.bytes, earlier) })
        and line == 1 + text.bytes[..at].count(byte => byte == '\n')
    }
  }

  bytes = text.bytes
  for at, byte in bytes {
    if byte == '\r' and bytes.get(at + 1) is not some('\n') {
      return 1 + bytes[..at].count(earlier => earlier == '\n')
    }
  }

  proof returns_only_end_lines(bytes)
  none
}

proof fn returns_only_end_lines(bytes: [u8]) {
  require every at in 0..bytes.size { not is_stray_return(bytes, at) }
  decreases bytes.size
  claim every line in bytes.line_list() { not line.has('\r') }

  end = bytes.find_or_end('\n')
  if end < bytes.size { returns_only_end_lines(bytes[end + 1..]) }
}
