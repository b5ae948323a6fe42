import ./syntax { Binder, Infix, Prefix }

// A nameless statement, or a part of one, with nothing shared. A variable counts the binders
// between it and its own. A sort is a Term too, and is outside its binder's scope.
pub type Term =
  | variable(Size)
  | constant(Text)
  | numeral(Text)
  | prefix(Prefix, Term)
  | infix(Infix, Term, Term)
  | binder(kind: Binder, hint: Text?, sort: Term, body: Term)

// Expanding, naming and printing all recurse, so this keeps them within the stack.
pub const deepest = 4096

// Whether every variable has a binder, given that there are `binders` around the term.
pub spec fn is_closed(term: Term, binders: Int) -> Bool {
  match term {
    :variable(index) => index < binders
    :constant(_) | :numeral(_) => true
    :prefix(_, operand) => is_closed(operand, binders)
    :infix(_, left, right) => is_closed(left, binders) and is_closed(right, binders)
    :binder(_, _, sort, body) => is_closed(sort, binders) and is_closed(body, binders + 1)
  }
}

pub spec fn has_hint(term: Term, name: Text) -> Bool {
  match term {
    :variable(_) | :constant(_) | :numeral(_) => false
    :prefix(_, operand) => has_hint(operand, name)
    :infix(_, left, right) => has_hint(left, name) or has_hint(right, name)
    :binder(_, hint, sort, body) => hint == name or has_hint(sort, name) or has_hint(body, name)
  }
}

pub spec fn has_constant(term: Term, name: Text) -> Bool {
  match term {
    :variable(_) | :numeral(_) => false
    :constant(constant) => constant == name
    :prefix(_, operand) => has_constant(operand, name)
    :infix(_, left, right) | :binder(_, _, left, right) =>
      has_constant(left, name) or has_constant(right, name)
  }
}

pub spec fn symbol_count(term: Term) -> Int {
  claim result >= 1

  match term {
    :variable(_) | :constant(_) | :numeral(_) => 1
    :prefix(_, operand) => 1 + symbol_count(operand)
    :infix(_, left, right) | :binder(_, _, left, right) =>
      1 + symbol_count(left) + symbol_count(right)
  }
}

// The size of the constants, numerals and hints, where a variable counts as its binder's hint.
// `hint_sizes` is for the binders around the term, with the innermost last.
pub spec fn byte_count(term: Term, hint_sizes: [Size]) -> Int {
  claim result >= 0

  match term {
    :variable(index) => hint_sizes.get(hint_sizes.size - 1 - index) else 0
    :constant(word) | :numeral(word) => word.size
    :prefix(_, operand) => byte_count(operand, hint_sizes)
    :infix(_, left, right) => byte_count(left, hint_sizes) + byte_count(right, hint_sizes)
    :binder(_, hint, sort, body) => {
      size = hint?.size else 0
      size + byte_count(sort, hint_sizes) + byte_count(body, hint_sizes + [size])
    }
  }
}

pub spec fn level_count(term: Term) -> Int {
  claim result >= 1

  match term {
    :variable(_) | :constant(_) | :numeral(_) => 1
    :prefix(_, operand) => 1 + level_count(operand)
    :infix(_, left, right) | :binder(_, _, left, right) =>
      1 + max(level_count(left), level_count(right))
  }
}
