// The group's older Rust tools, which are in legacy/. legacy.rs answers the port.

pub data BadLine { line: Size, message: Text }

pub port Legacy {
  // Turns a line `name: statement` for each theorem into the text of an archive.
  encode(source: Str) readonly -> Text fails BadLine

  // The reader that the command replaces, with numbered names and every parenthesis. Only the tests
  // call it now, to compare the two.
  numbered_catalog(archive: Str) readonly -> Text fails BadLine
}
