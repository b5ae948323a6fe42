// A name, or none, for each binder around a term, with the innermost last. Finding one takes no
// search.
pub type NameStack {
  pub readonly names: List<Text?> = [],
  innermost: Map<Text, Int> = Map(),
  hidden: List<Int?> = [],  // For each name, what `innermost` had for it before.
}

pub fn NameStack.new() -> NameStack { NameStack {} }

pub fn NameStack.push(edit self, name: Text?) {
  @hidden.push(if name is some(text) { @innermost.put(text, @names.size) } else { none })
  @names.push(name)
}

pub fn NameStack.pop(edit self) {
  proved require not @names.is_empty()

  name = @names.remove(@names.size - 1)
  hidden = @hidden.remove(@hidden.size - 1)
  if name is some(text) {
    if hidden is some(outer) { @innermost[text] = outer } else { @innermost.swap_remove(text) }
  }
}

pub fn NameStack.find_last(self, name: Text) -> Int? { @innermost.get(name) }
