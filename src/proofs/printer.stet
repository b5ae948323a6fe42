// Why the printed text is grammatical, has the fewest parentheses, and lists no name twice. The
// proof goes through `bracketed(listed(statement, []), alone)`, which is what the printer writes.
part of printer

// The statement with its variables listed as the printer does, and no parentheses yet. If it's a
// binder, `earlier` has the names that come before its own in its list.
pub spec fn listed(named: Named, earlier: [Text]) -> Written {
  match named {
    :name(word) => :name(word)
    :numeral(digits) => :numeral(digits)
    :prefix(operator, operand) => :prefix(operator, listed(operand, []))
    :infix(operator, left, right) => :infix(operator, listed(left, []), listed(right, []))
    :binder(kind, name, sort, body) => :binder(
      kind,
      name,
      listed(sort, []),
      listed(body, before_next(named, earlier)),
      joins_next(named, earlier),
    )
  }
}

pub spec fn joins_next(binder: Named, earlier: [Text]) -> Bool {
  binder is :binder(kind, name, sort, body)
    and body is :binder(next_kind, next_name, next_sort, _)
    and next_kind == kind
    and next_name != name
    and not earlier.has(next_name)
    and can_share(sort, name)
    and next_sort == sort
}

// The `earlier` of a binder's body.
spec fn before_next(binder: Named, earlier: [Text]) -> [Text] {
  if binder is :binder(_, name, _, _) and joins_next(binder, earlier) {
    earlier + [name]
  } else {
    []
  }
}

pub spec fn can_share(sort: Named, variable: Str) -> Bool {
  match sort {
    :name(name) => name != variable
    :numeral(_) => true
    :prefix(_, operand) => can_share(operand, variable)
    :infix(_, left, right) => can_share(left, variable) and can_share(right, variable)
    :binder(_, _, _, _) => false
  }
}

// Puts the printer's parentheses into a statement that has none.
pub spec fn bracketed(plain: Written, place: Place) -> Written {
  is_enclosed = is_misplaced(plain, place)
  next = if is_enclosed { none } else { place.next }
  inside: Written = match plain {
    :name(_) | :numeral(_) | :enclosed(_) => plain
    :prefix(operator, operand) => :prefix(operator, bracketed(operand, under(operator, next)))
    :infix(operator, left, right) => :infix(
      operator,
      bracketed(left, left_of(operator)),
      bracketed(right, right_of(operator, next)),
    )
    :binder(kind, name, sort, body, is_listed) =>
      :binder(kind, name, bracketed(sort, alone), bracketed(body, alone), is_listed)
  }

  if is_enclosed { :enclosed(inside) } else { inside }
}

spec fn under(operator: Prefix, next: Int?) -> Place { Place { lowest: operator.level, next } }

spec fn left_of(operator: Infix) -> Place {
  Place {
    lowest: operator.level + if operator.grouping == :left { 0 } else { 1 },
    next: operator.level,
  }
}

spec fn right_of(operator: Infix, next: Int?) -> Place {
  Place { lowest: operator.level + if operator.grouping == :right { 0 } else { 1 }, next }
}

spec fn is_misplaced(written: Written, place: Place) -> Bool {
  is_argument = place.lowest > Infix.apply.level
  is_function = place.lowest == Infix.apply.level and place.next == Infix.apply.level
  match written {
    :name(_) | :enclosed(_) => false
    :numeral(_) => is_function
    :infix(operator, _, _) => operator.level < place.lowest
    :prefix(operator, _) => is_argument or (place.next is some(next) and next > operator.level)
    :binder(_, _, _, _, _) => is_argument or place.next is not none
  }
}

// What the grammar asks of an operand in this place.
spec fn fits(written: Written, place: Place) -> Bool {
  is_grammatical(written)
    and not is_misplaced(written, place)
    and (place.next is not some(next) or not takes_in(written, next))
}

proof fn printed_form_is_best(statement: Named) {
  claim is_best_form(bracketed(listed(statement, []), alone), statement)

  written = bracketed(listed(statement, []), alone)
  only_parentheses_are_added(statement, [], alone)
  bracketed_fits(statement, [], alone)
  prove every other: Written {
    if is_grammatical(other) and bare(other) == bare(written) {
      pair_count(written) <= pair_count(other)
    }
  } by {
    no_form_has_fewer(other, alone)
  }
}

proof fn only_parentheses_are_added(named: Named, earlier: [Text], place: Place) {
  claim reading(bracketed(listed(named, earlier), place)) == named
  claim bare(bracketed(listed(named, earlier), place)) == listed(named, earlier)

  next = if is_misplaced(listed(named, earlier), place) { none } else { place.next }
  match named {
    :name(_) | :numeral(_) => {}
    :prefix(operator, operand) => only_parentheses_are_added(operand, [], under(operator, next))
    :infix(operator, left, right) => {
      only_parentheses_are_added(left, [], left_of(operator))
      only_parentheses_are_added(right, [], right_of(operator, next))
    }
    :binder(_, _, sort, body) => {
      only_parentheses_are_added(sort, [], alone)
      only_parentheses_are_added(body, before_next(named, earlier), alone)
    }
  }
}

proof fn bracketed_fits(named: Named, earlier: [Text], place: Place) {
  claim fits(bracketed(listed(named, earlier), place), place)

  next = if is_misplaced(listed(named, earlier), place) { none } else { place.next }
  match named {
    :name(_) | :numeral(_) => {}
    :prefix(operator, operand) => bracketed_fits(operand, [], under(operator, next))
    :infix(operator, left, right) => {
      bracketed_fits(left, [], left_of(operator))
      bracketed_fits(right, [], right_of(operator, next))
    }
    :binder(_, name, sort, body) => {
      bracketed_fits(sort, [], alone)
      bracketed_fits(body, before_next(named, earlier), alone)
      shared_sort_has_no_binder(sort, name, alone)
    }
  }
}

// A list never goes on to one of its `earlier` names.
proof fn no_name_comes_again(named: Named, earlier: [Text], place: Place) {
  require named is not :binder(_, name, _, _) or not earlier.has(name)
  claim lists_no_name_twice(bracketed(listed(named, earlier), place))
  claim every name in earlier {
    not is_in_list(name, bracketed(listed(named, earlier), place))
  }

  next = if is_misplaced(listed(named, earlier), place) { none } else { place.next }
  match named {
    :name(_) | :numeral(_) => {}
    :prefix(operator, operand) => no_name_comes_again(operand, [], under(operator, next))
    :infix(operator, left, right) => {
      no_name_comes_again(left, [], left_of(operator))
      no_name_comes_again(right, [], right_of(operator, next))
    }
    :binder(_, _, sort, body) => {
      no_name_comes_again(sort, [], alone)
      no_name_comes_again(body, before_next(named, earlier), alone)
    }
  }
}

proof fn shared_sort_has_no_binder(sort: Named, variable: Str, place: Place) {
  claim if can_share(sort, variable) { not has_binder(bracketed(listed(sort, []), place)) }

  next = if is_misplaced(listed(sort, []), place) { none } else { place.next }
  match sort {
    :name(_) | :numeral(_) | :binder(_, _, _, _) => {}
    :prefix(operator, operand) =>
      shared_sort_has_no_binder(operand, variable, under(operator, next))
    :infix(operator, left, right) => {
      shared_sort_has_no_binder(left, variable, left_of(operator))
      shared_sort_has_no_binder(right, variable, right_of(operator, next))
    }
  }
}

// Where `other` has no parentheses it shows that none are needed. Where it has a pair, that's at
// least as many as it can save inside.
proof fn no_form_has_fewer(other: Written, place: Place) {
  require fits(other, place)
  claim pair_count(bracketed(bare(other), place)) <= pair_count(other)

  match other {
    :name(_) | :numeral(_) => {}
    :enclosed(inner) => {
      no_form_has_fewer(inner, alone)
      one_pair_at_most(bare(inner), place)
    }
    :prefix(operator, operand) => no_form_has_fewer(operand, under(operator, place.next))
    :infix(operator, left, right) => {
      no_form_has_fewer(left, left_of(operator))
      no_form_has_fewer(right, right_of(operator, place.next))
    }
    :binder(_, _, sort, body, _) => {
      no_form_has_fewer(sort, alone)
      no_form_has_fewer(body, alone)
    }
  }
}

// The operator that comes next only matters down the right edge, and as far as the first pair.
proof fn one_pair_at_most(plain: Written, place: Place) {
  claim pair_count(bracketed(plain, place)) <= 1 + pair_count(bracketed(plain, alone))

  match plain {
    :prefix(operator, operand) => one_pair_at_most(operand, under(operator, place.next))
    :infix(operator, _, right) => one_pair_at_most(right, right_of(operator, place.next))
    else => {}
  }
}
