// The group's older Rust tools, which are in legacy/. legacy.rs answers the port.

pub data BadLine { line: Size, message: Text }

// The Rust side's own reading of an archive, which shares no code with archive.stet.
pub foreign type Checker

pub port Legacy {
  // Turns a line `name: statement` for each theorem into the text of an archive.
  encode(source: Str) readonly -> Text fails BadLine

  Checker.open(archive: Str) -> Checker fails BadLine

  // Returns whether `entry`, a line `name: statement`, encodes to exactly the theorem at
  // `position`. Hints and sharing don't count.
  Checker.confirms(self, position: Size, entry: Str) readonly -> Bool

  // The reader that the command replaces, with numbered names and every parenthesis. Only the tests
  // call it now, to compare the two.
  numbered_catalog(archive: Str) readonly -> Text fails BadLine
}
