// README.md's grammar, for the claims about printing. None of this is built into the program.
//
// It says which ways of writing a statement are right, and not how to find one, so that it doesn't
// share the printer's mistakes. grammar.tests compares it with the encoder.
import ./named { Named }
import ./syntax { Binder, Grouping, Infix, Prefix }

// A statement with its parentheses. A binder that `is_listed` leaves its sort to the binder that's
// its body, as `x` does in `∀ x y : S, b`.
pub type Written =
  | name(Text)
  | numeral(Text)
  | enclosed(Written)
  | prefix(Prefix, Written)
  | infix(Infix, Written, Written)
  | binder(kind: Binder, name: Text, sort: Written, body: Written, is_listed: Bool)

// The exact text of a written statement, with its spaces and parentheses.
pub spec fn spelling(written: Written) -> [u8] {
  match written {
    :name(word) | :numeral(word) => word.bytes
    :enclosed(inner) => "(".bytes + spelling(inner) + ")".bytes
    // Two minus signs never touch, since they'd look like the start of a comment.
    :prefix(:negative, operand) if operand is :prefix(:negative, _) =>
      "- ".bytes + spelling(operand)
    :prefix(operator, operand) => operator.symbol.bytes + spelling(operand)
    :infix(operator, left, right) => spelling(left) + operator.symbol.bytes + spelling(right)
    :binder(kind, _, _, _, _) => kind.symbol.bytes + spelling_after_symbol(written)
  }
}

pub spec fn spelling_after_symbol(binder: Written) -> [u8] {
  :binder(_, name, sort, body, is_listed) = binder else return []
  if is_listed { return " ".bytes + name.bytes + spelling_after_symbol(body) }
  " ".bytes + name.bytes + " : ".bytes + spelling(sort) + ", ".bytes + spelling(body)
}

// The statement that the writer means.
pub spec fn reading(written: Written) -> Named {
  match written {
    :name(word) => :name(word)
    :numeral(digits) => :numeral(digits)
    :enclosed(inner) => reading(inner)
    :prefix(operator, operand) => :prefix(operator, reading(operand))
    :infix(operator, left, right) => :infix(operator, reading(left), reading(right))
    :binder(kind, name, sort, body, _) => :binder(kind, name, reading(sort), reading(body))
  }
}

// Whether someone who sees only the spelling would group it as the writer did.
pub spec fn is_grammatical(written: Written) -> Bool {
  match written {
    :name(_) | :numeral(_) => true
    :enclosed(inner) => is_grammatical(inner)
    :prefix(operator, operand) => is_grammatical(operand)
      and (operand is not :infix(inner, _, _) or inner.level > operator.level)
    :infix(operator, left, right) => is_grammatical(left)
      and is_grammatical(right)
      and holds_together(left, operator, :left)
      and holds_together(right, operator, :right)
      and not takes_in(left, operator.level)
      and (operator != :apply or can_apply(left, right))
    :binder(kind, _, sort, body, is_listed) => is_grammatical(sort)
      and is_grammatical(body)
      and (not is_listed or can_list(kind, sort, body))
  }
}

// A bare numeral with something after it would be taken for a longer number, or for a product.
pub spec fn can_apply(function: Written, argument: Written) -> Bool {
  function is not :numeral(_) and argument is :name(_) | :numeral(_) | :enclosed(_)
}

// Whether an operand on this `side` of an operator is grouped before that operator is.
pub spec fn holds_together(operand: Written, operator: Infix, side: Grouping) -> Bool {
  :infix(inner, _, _) = operand else return true
  inner.level > operator.level or (inner.level == operator.level and operator.grouping == side)
}

// Whether a binder or a prefix operator at the end of `written` would reach past an operator of
// this level that came next.
pub spec fn takes_in(written: Written, level: Int) -> Bool {
  match written {
    :name(_) | :numeral(_) | :enclosed(_) => false
    :prefix(operator, operand) => level > operator.level or takes_in(operand, level)
    :infix(_, _, right) => takes_in(right, level)
    :binder(_, _, _, _, _) => true
  }
}

pub spec fn can_list(kind: Binder, sort: Written, body: Written) -> Bool {
  body is :binder(next_kind, _, next_sort, _, _)
    and next_kind == kind
    and next_sort == sort
    and not has_binder(sort)
}

pub spec fn has_binder(written: Written) -> Bool {
  match written {
    :name(_) | :numeral(_) => false
    :enclosed(inner) | :prefix(_, inner) => has_binder(inner)
    :infix(_, left, right) => has_binder(left) or has_binder(right)
    :binder(_, _, _, _, _) => true
  }
}

// Whether no list of variables has a name twice. The encoder would accept one that did.
pub spec fn lists_no_name_twice(written: Written) -> Bool {
  match written {
    :name(_) | :numeral(_) => true
    :enclosed(inner) | :prefix(_, inner) => lists_no_name_twice(inner)
    :infix(_, left, right) => lists_no_name_twice(left) and lists_no_name_twice(right)
    :binder(_, name, sort, body, is_listed) => lists_no_name_twice(sort)
      and lists_no_name_twice(body)
      and not (is_listed and is_in_list(name, body))
  }
}

// Whether the name is one of those from this binder's variable to the next colon.
pub spec fn is_in_list(name: Text, binder: Written) -> Bool {
  binder is :binder(_, variable, _, body, is_listed)
    and (variable == name or (is_listed and is_in_list(name, body)))
}

pub spec fn is_best_form(written: Written, statement: Named) -> Bool {
  reading(written) == statement and is_grammatical(written) and has_fewest_parentheses(written)
}

// Whether there's no way to write the same symbols, with the same grouping, in fewer parentheses.
pub spec fn has_fewest_parentheses(written: Written) -> Bool {
  every other: Written {
    if is_grammatical(other) and bare(other) == bare(written) {
      pair_count(written) <= pair_count(other)
    }
  }
}

pub spec fn bare(written: Written) -> Written {
  match written {
    :name(_) | :numeral(_) => written
    :enclosed(inner) => bare(inner)
    :prefix(operator, operand) => :prefix(operator, bare(operand))
    :infix(operator, left, right) => :infix(operator, bare(left), bare(right))
    :binder(kind, name, sort, body, is_listed) =>
      :binder(kind, name, bare(sort), bare(body), is_listed)
  }
}

pub spec fn pair_count(written: Written) -> Int {
  match written {
    :name(_) | :numeral(_) => 0
    :enclosed(inner) => 1 + pair_count(inner)
    :prefix(_, operand) => pair_count(operand)
    :infix(_, left, right) => pair_count(left) + pair_count(right)
    :binder(_, _, sort, body, is_listed) => pair_count(body)
      + if is_listed { 0 } else { pair_count(sort) }
  }
}
