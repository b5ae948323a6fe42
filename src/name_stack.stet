// The name of each binder around a term, with the innermost last. Finding one takes no search.
pub type NameStack {
  pub readonly names: List<Text> = [],
  innermost: Map<Text, Int> = Map(),
  hidden: List<Int?> = [],  // For each name, what `innermost` had for it before.
}
  claim @hidden.size == @names.size
  claim every name: Text { is_last(@innermost.get(name), name, @names, @names.size) }
  claim every at, name in @names { is_last(@hidden[at], name, @names, at) }

// Whether `found` is the name's last position before `end`, or is none if it has none.
spec fn is_last(found: Int?, name: Text, names: [Text], end: Int) -> Bool {
  end <= names.size and match found {
    some(last) => 0 <= last < end
      and names[last] == name
      and every at in last + 1..end { names[at] != name }
    none => every at in 0..end { names[at] != name }
  }
}

pub fn NameStack.new() -> NameStack { NameStack {} }

pub fn NameStack.push(edit self, name: Text) {
  claim @names == old @names + [name]

  @hidden.push(@innermost.put(name, @names.size))
  @names.push(name)
}

pub fn NameStack.pop(edit self) {
  proved require not @names.is_empty()
  claim @names == (old @names)[..(old @names).size - 1]

  name = @names.remove(@names.size - 1)
  hidden = @hidden.remove(@hidden.size - 1)
  if hidden is some(outer) { @innermost[name] = outer } else { @innermost.swap_remove(name) }
}

pub fn NameStack.find_last(self, name: Text) -> Int? {
  claim is_last(result, name, @names, @names.size)

  @innermost.get(name)
}
