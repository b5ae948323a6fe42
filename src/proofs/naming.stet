// Why the chosen names mean what the numbers did. `depth` counts the binders between a scope and a
// term, which have no names yet.
part of naming

spec fn is_collected(term: Term, given: Set<Text>) -> Bool {
  every name: Text { not is_given(name, term) or given.has(name) }
}

spec fn Namer.knows_given_names(self) -> Bool {
  every name: Text { @given.has(name) == is_given(name, @statement) }
}

// Whether the scope's names hide none of the constants or the scope's variables that the term uses.
spec fn is_visible(term: Term, scope: [Text], depth: Int) -> Bool {
  match term {
    :variable(index) => {
      at = scope.size - 1 - (index - depth)
      not (0 <= at < scope.size) or is_innermost(scope, at, scope[at])
    }
    :constant(name) => not scope.has(name)
    :numeral(_) => true
    :prefix(_, operand) => is_visible(operand, scope, depth)
    :infix(_, left, right) => is_visible(left, scope, depth) and is_visible(right, scope, depth)
    :binder(_, _, sort, body) =>
      is_visible(sort, scope, depth) and is_visible(body, scope, depth + 1)
  }
}

spec fn meaning(name: Text, scope: [Text]) -> Need {
  if scope.find_last(name) is some(outer) { :variable(outer) } else { :constant(name) }
}

proof fn nothing_hidden_at_first(term: Term, depth: Int) { claim is_visible(term, [], depth) }

proof fn free_name_hides_nothing(name: Text, term: Term, scope: [Text], depth: Int) {
  claim if hides(name, term, scope, depth) { has_constant(term, name) or scope.has(name) }
}

proof fn only_its_meaning_is_hidden(name: Text, term: Term, scope: [Text], depth: Int) {
  require depth >= 0 and is_visible(term, scope, depth)
  claim hides(name, term, scope, depth) == needs(term, scope.size + depth, meaning(name, scope))
}

proof fn stays_visible(name: Text, term: Term, scope: [Text], depth: Int) {
  require depth >= 0
  require is_visible(term, scope, depth + 1) and not hides(name, term, scope, depth + 1)
  claim is_visible(term, scope + [name], depth)

  match term {
    :variable(_) | :constant(_) | :numeral(_) => {}
    :prefix(_, operand) => stays_visible(name, operand, scope, depth)
    :infix(_, left, right) => {
      stays_visible(name, left, scope, depth)
      stays_visible(name, right, scope, depth)
    }
    :binder(_, _, sort, body) => {
      stays_visible(name, sort, scope, depth)
      stays_visible(name, body, scope, depth + 1)
    }
  }
}

proof fn hiding_is_unwritable(name: Text, body: Term, scope: [Text]) {
  claim if hides(name, body, scope, 1) { is_unwritable(body, scope + [name]) }

  if hides(name, body, scope, 1) {
    prove every named: Named { not means(named, scope + [name], body) } by {
      meaning_hides_nothing(name, body, scope, named, scope + [name])
    }
  }
}

// `inner` is the scope, then `name`, and then the names of any binders inside that one.
proof fn meaning_hides_nothing(name: Text, term: Term, scope: [Text], named: Named, inner: [Text]) {
  require inner.size > scope.size and inner[scope.size] == name
  require every at in 0..scope.size { inner[at] == scope[at] }
  claim if means(named, inner, term) { not hides(name, term, scope, inner.size - scope.size) }

  if term is :prefix(_, operand) and named is :prefix(_, named_operand) {
    meaning_hides_nothing(name, operand, scope, named_operand, inner)
  } else if term is :infix(_, left, right) and named is :infix(_, named_left, named_right) {
    meaning_hides_nothing(name, left, scope, named_left, inner)
    meaning_hides_nothing(name, right, scope, named_right, inner)
  } else if term is :binder(_, _, sort, body)
      and named is :binder(_, bound, named_sort, named_body) {
    meaning_hides_nothing(name, sort, scope, named_sort, inner)
    meaning_hides_nothing(name, body, scope, named_body, inner + [bound])
  }
}
