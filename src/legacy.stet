// The group's older Rust tools, which are in legacy/. legacy.rs answers the port.

pub data BadLine { line: Size, message: Text }

// The Rust side's own reading of an archive, which shares no code with archive.stet.
pub foreign type Checker

pub type Verdict =
  | faithful
  | hint_dropped  // It has the theorem's structure, but not a hint that it could have kept.
  | different

pub port Legacy {
  // Turns a line `name: statement` for each theorem into the text of an archive.
  encode(source: Str) readonly -> Text fails BadLine

  Checker.open(archive: Str) -> Checker fails BadLine

  // Encodes a line `name: statement`, and compares it with the name, the structure and the hints of
  // the theorem at `position`. Sharing doesn't count.
  Checker.compare(self, position: Size, line: Str) readonly -> Verdict

  // The reader that the command replaces, with numbered names and every parenthesis. Only the tests
  // call it now, to compare the two.
  numbered_catalog(archive: Str) readonly -> Text fails BadLine
}
