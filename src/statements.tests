// Helpers that make statements for the other tests.
import ./archive
import ./legacy { Legacy }
import ./term { Term }

// Encodes a statement with the Rust encoder. That can't make hints that clash, so here a variable
// written as `x_2` gets the hint `x`.
pub fn term_of(statement: Str) -> Term {
  stored = archive.parse(Legacy.encode("t: {statement}").replace("_2 ", " ").replace("_3 ", " "))
  stored.expand(stored.theorems[0], 1_000_000)
}
