// The names that a hint can take when it clashes.

// Returns them in the order to try them.
pub fn primed(hint: Str) -> [Text; 3] { ["{hint}'", "{hint}''", "{hint}'''"] }

// A name, or none, for each binder around a term, with the innermost last. One that ends in a prime
// can be found without a search.
pub type NameStack {
  pub readonly names: List<Text?> = [],
  innermost: Map<Text, Int> = Map(),
  hidden: List<Int?> = [],  // For each name, what `innermost` had for it before.
}

pub fn NameStack.new() -> NameStack { NameStack {} }

pub fn NameStack.push(edit self, name: Text?) {
  var hidden: Int? = none
  if name is some(text) and text.ends_with("'") { hidden = @innermost.put(text, @names.size) }
  @hidden.push(hidden)
  @names.push(name)
}

pub fn NameStack.pop(edit self) {
  proved require not @names.is_empty()

  name = @names.remove(@names.size - 1)
  hidden = @hidden.remove(@hidden.size - 1)
  if name is some(text) and text.ends_with("'") {
    if hidden is some(outer) { @innermost[text] = outer } else { @innermost.swap_remove(text) }
  }
}

pub fn NameStack.has_primed(self) -> Bool { not @innermost.is_empty() }

// Whether the name is at this position, or at one further in.
pub fn NameStack.has_from(self, position: Int, name: Text) -> Bool {
  proved require name.ends_with("'")

  @innermost.get(name) is some(last) and last >= position
}
