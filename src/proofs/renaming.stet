// The printer only ever asks whether two names are the same, and two namings agree about that.
// Here `a` and `b` are the two namings of a term, each with its own scope.
part of renaming

spec fn are_in_step(a_scope: [Text], b_scope: [Text], statement: Term) -> Bool {
  a_scope.size == b_scope.size and every i in 0..a_scope.size {
    are_alike(a_scope[i], b_scope[i], statement)
      and every j in 0..a_scope.size { (a_scope[i] == a_scope[j]) == (b_scope[i] == b_scope[j]) }
  }
}

spec fn is_renaming(a: Named, a_scope: [Text], b: Named, b_scope: [Text], statement: Term) -> Bool {
  are_in_step(a_scope, b_scope, statement) and match a {
    :name(x) => b is :name(y)
      and ((x == y and is_given(x, statement))
        or any at in 0..a_scope.size { a_scope[at] == x and b_scope[at] == y })
    :numeral(_) => b == a
    :prefix(operator, a_operand) => b is :prefix(written, b_operand)
      and written == operator
      and is_renaming(a_operand, a_scope, b_operand, b_scope, statement)
    :infix(operator, a_left, a_right) => b is :infix(written, b_left, b_right)
      and written == operator
      and is_renaming(a_left, a_scope, b_left, b_scope, statement)
      and is_renaming(a_right, a_scope, b_right, b_scope, statement)
    :binder(kind, x, a_sort, a_body) => b is :binder(written, y, b_sort, b_body)
      and written == kind
      and is_renaming(a_sort, a_scope, b_sort, b_scope, statement)
      and is_renaming(a_body, a_scope + [x], b_body, b_scope + [y], statement)
  }
}

proof fn hint_clashes_in_both(
  hint: Text,
  term: Term,
  a_scope: [Text],
  b_scope: [Text],
  depth: Int,
  statement: Term,
) {
  require are_in_step(a_scope, b_scope, statement) and is_given(hint, statement)
  claim hides(hint, term, a_scope, depth) == hides(hint, term, b_scope, depth)
}

proof fn namings_are_renamings(
  a: Named,
  a_scope: [Text],
  b: Named,
  b_scope: [Text],
  term: Term,
  statement: Term,
) {
  require are_in_step(a_scope, b_scope, statement)
  require every name: Text {
    if is_given(name, term) { is_given(name, statement) }
  }

  require means(a, a_scope, term) and uses_hints_or_free_names(a, a_scope, term, statement)
  require means(b, b_scope, term) and uses_hints_or_free_names(b, b_scope, term, statement)
  claim is_renaming(a, a_scope, b, b_scope, statement)

  match (term, a, b) {
    (:prefix(_, operand), :prefix(_, a_operand), :prefix(_, b_operand)) =>
      namings_are_renamings(a_operand, a_scope, b_operand, b_scope, operand, statement)
    (:infix(_, left, right), :infix(_, a_left, a_right), :infix(_, b_left, b_right)) => {
      namings_are_renamings(a_left, a_scope, b_left, b_scope, left, statement)
      namings_are_renamings(a_right, a_scope, b_right, b_scope, right, statement)
    }
    (
      :binder(_, hint, sort, body),
      :binder(_, x, a_sort, a_body),
      :binder(_, y, b_sort, b_body),
    ) => {
      if hint is some(wanted) {
        hint_clashes_in_both(wanted, body, a_scope, b_scope, 1, statement)
      }

      namings_are_renamings(a_sort, a_scope, b_sort, b_scope, sort, statement)
      namings_are_renamings(a_body, a_scope + [x], b_body, b_scope + [y], body, statement)
    }
    else => {}
  }
}

// `x` and `y` are the names of a variable whose sort is `a` and `b`, and the next binder's sort is
// `a_next` and `b_next`.
proof fn sharing_agrees(
  a: Named,
  x: Text,
  a_next: Named,
  a_scope: [Text],
  b: Named,
  y: Text,
  b_next: Named,
  b_scope: [Text],
  statement: Term,
) {
  require is_renaming(a, a_scope, b, b_scope, statement)
  require is_renaming(a_next, a_scope + [x], b_next, b_scope + [y], statement)
  claim (can_share(a, x) and a_next == a) == (can_share(b, y) and b_next == b)

  match (a, a_next, b, b_next) {
    (:prefix(_, a1), :prefix(_, a_next1), :prefix(_, b1), :prefix(_, b_next1)) =>
      sharing_agrees(a1, x, a_next1, a_scope, b1, y, b_next1, b_scope, statement)
    (
      :infix(_, a1, a2),
      :infix(_, a_next1, a_next2),
      :infix(_, b1, b2),
      :infix(_, b_next1, b_next2),
    ) => {
      sharing_agrees(a1, x, a_next1, a_scope, b1, y, b_next1, b_scope, statement)
      sharing_agrees(a2, x, a_next2, a_scope, b2, y, b_next2, b_scope, statement)
    }
    else => {}
  }
}

// The names in each scope from `start` on are those of the list so far.
proof fn lists_agree(
  a: Named,
  a_scope: [Text],
  b: Named,
  b_scope: [Text],
  start: Int,
  statement: Term,
) {
  require is_renaming(a, a_scope, b, b_scope, statement) and 0 <= start <= a_scope.size
  claim differ_only_in_made_up_names(
    listed(a, a_scope[start..]),
    listed(b, b_scope[start..]),
    statement,
  )

  size = a_scope.size
  match (a, b) {
    (:prefix(_, a_operand), :prefix(_, b_operand)) =>
      lists_agree(a_operand, a_scope, b_operand, b_scope, size, statement)
    (:infix(_, a_left, a_right), :infix(_, b_left, b_right)) => {
      lists_agree(a_left, a_scope, b_left, b_scope, size, statement)
      lists_agree(a_right, a_scope, b_right, b_scope, size, statement)
    }
    (:binder(_, x, a_sort, a_body), :binder(_, y, b_sort, b_body)) => {
      joining_agrees(a, a_scope, b, b_scope, start, statement)
      next_start = if joins_next(a, a_scope[start..]) { start } else { size + 1 }
      lists_agree(a_sort, a_scope, b_sort, b_scope, size, statement)
      lists_agree(a_body, a_scope + [x], b_body, b_scope + [y], next_start, statement)
    }
    else => {}
  }
}

proof fn joining_agrees(
  a: Named,
  a_scope: [Text],
  b: Named,
  b_scope: [Text],
  start: Int,
  statement: Term,
) {
  require is_renaming(a, a_scope, b, b_scope, statement) and 0 <= start <= a_scope.size
  claim joins_next(a, a_scope[start..]) == joins_next(b, b_scope[start..])

  if a is :binder(_, x, a_sort, :binder(_, _, a_next, _))
      and b is :binder(_, y, b_sort, :binder(_, _, b_next, _)) {
    sharing_agrees(a_sort, x, a_next, a_scope, b_sort, y, b_next, b_scope, statement)
  }
}

proof fn parentheses_agree(a: Written, b: Written, place: Place, statement: Term) {
  require differ_only_in_made_up_names(a, b, statement)
  claim differ_only_in_made_up_names(bracketed(a, place), bracketed(b, place), statement)
}
