// The names that a hint can take when it clashes.

// Returns them in the order to try them.
pub fn primed(hint: Str) -> [Text; 3] { ["{hint}'", "{hint}''", "{hint}'''"] }
