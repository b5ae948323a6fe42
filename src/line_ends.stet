// Only LF or CR LF ends a line. An editor also begins a new line after four other breaks, so a
// reader could take what its author sees as a theorem for the rest of a comment.

pub table Break       | message: Str {
  carriage_return     | "a carriage return can only come directly before a line feed"
  next_line           | "U+0085 isn't allowed, since only LF or CR LF can end a line"
  line_separator      | "U+2028 isn't allowed, since only LF or CR LF can end a line"
  paragraph_separator | "U+2029 isn't allowed, since only LF or CR LF can end a line"
}

// Its line is counted from 1.
pub data Stray { line: Int, kind: Break }

// Whether no line that a reader gets has a break in it, where an editor would show two.
pub spec fn hides_no_line(text: Str) -> Bool {
  every line in text.lines() { not has_break(line.bytes) }
}

spec fn has_break(line: [u8]) -> Bool {
  line.has('\r')
    or line.contains("\u{85}".bytes)
    or line.contains("\u{2028}".bytes)
    or line.contains("\u{2029}".bytes)
}

spec fn is_stray(kind: Break, bytes: [u8], at: Int) -> Bool {
  match kind {
    :carriage_return =>
      appears_at(bytes, "\r".bytes, at) and not appears_at(bytes, "\r\n".bytes, at)
    :next_line => appears_at(bytes, "\u{85}".bytes, at)
    :line_separator => appears_at(bytes, "\u{2028}".bytes, at)
    :paragraph_separator => appears_at(bytes, "\u{2029}".bytes, at)
  }
}

spec fn has_no_stray(bytes: [u8], end: Int) -> Bool {
  every at in 0..end {
    every kind: Break { not is_stray(kind, bytes, at) }
  }
}

// Returns the first break, other than a CR that's directly followed by LF.
pub fn find_stray_break(text: Str) -> Stray? {
  claim if result is none { hides_no_line(text) }
  claim if result is some(stray) {
    any at in 0..text.size {
      is_stray(stray.kind, text.bytes, at)
        and has_no_stray(text.bytes, at)
        and stray.line == 1 + text.bytes[..at].count(byte => byte == '\n')
    }
  }

  bytes = text.bytes
  for at in 0..bytes.size {
    if stray_at(bytes, at) is some(kind) {
      return Stray { line: 1 + bytes[..at].count(earlier => earlier == '\n'), kind }
    }
  }

  proof breaks_only_end_lines(bytes)
  none
}

fn stray_at(bytes: [u8], at: Int) -> Break? {
  proved require 0 <= at < bytes.size
  claim every kind: Break { (result == kind) == is_stray(kind, bytes, at) }

  match bytes[at..] {
    ['\r', '\n', ..] => none
    ['\r', ..] => :carriage_return
    [0xc2, 0x85, ..] => :next_line
    [0xe2, 0x80, 0xa8, ..] => :line_separator
    [0xe2, 0x80, 0xa9, ..] => :paragraph_separator
    else => none
  }
}

proof fn breaks_only_end_lines(bytes: [u8]) {
  require has_no_stray(bytes, bytes.size)
  decreases bytes.size
  claim every line in bytes.line_list() { not has_break(line) }

  end = bytes.find_or_end('\n')
  if end < bytes.size { breaks_only_end_lines(bytes[end + 1..]) }
}
