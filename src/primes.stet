// The names that a hint can take when it clashes.

pub spec fn is_primed(name: Text, hint: Text?) -> Bool {
  hint is some(plain)
    and (name.bytes == plain.bytes + "'".bytes
      or name.bytes == plain.bytes + "''".bytes
      or name.bytes == plain.bytes + "'''".bytes)
}

// Returns them in the order to try them.
pub fn primed(hint: Text) -> [Text; 3] {
  claim every name: Text { result.has(name) == is_primed(name, hint) }
  claim every at, name in result { name.size == hint.size + at + 1 }

  ["{hint}'", "{hint}''", "{hint}'''"]
}
