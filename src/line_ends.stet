// Only LF or CR LF ends a line. An editor also begins a new line after a CR alone, so a reader could
// take what its author sees as a theorem for the rest of a comment.

// Whether each line that a reader gets is one line in an editor too.
pub spec fn hides_no_line(text: Str) -> Bool {
  every line in text.lines() { not line.has('\r') }
}
