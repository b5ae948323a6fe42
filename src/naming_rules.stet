// README.md's rules about names, for the claims about naming.stet. None of this is built into the
// program.
//
// A `scope` has the names of the binders around a term, with the innermost last.
import ./letters_file { LettersFile }
import ./named { Named }
import ./primes { is_primed }
import ./term { Term, has_constant, has_hint }

// Whether `named` stands for `term`, when each name is read as the innermost binder that has it, or
// as a constant if none does.
pub spec fn means(named: Named, scope: [Text], term: Term) -> Bool {
  match term {
    :variable(index) => named is :name(name) and is_innermost(scope, scope.size - 1 - index, name)
    :constant(constant) => named is :name(name) and name == constant and not scope.has(name)
    :numeral(digits) => named is :numeral(written) and written == digits
    :prefix(operator, operand) => named is :prefix(written, named_operand)
      and written == operator
      and means(named_operand, scope, operand)
    :infix(operator, left, right) => named is :infix(written, named_left, named_right)
      and written == operator
      and means(named_left, scope, left)
      and means(named_right, scope, right)
    :binder(kind, _, sort, body) => named is :binder(written, name, named_sort, named_body)
      and written == kind
      and means(named_sort, scope, sort)
      and means(named_body, scope + [name], body)
  }
}

pub spec fn is_innermost(scope: [Text], at: Int, name: Text) -> Bool {
  0 <= at < scope.size
    and scope[at] == name
    and every later in at + 1..scope.size { scope[later] != name }
}

// Whether the name is one of the statement's hints or constants.
pub spec fn is_given(name: Text, statement: Term) -> Bool {
  has_hint(statement, name) or has_constant(statement, name)
}

// A made-up name avoids the hints too, so that it's never the reason why one is dropped.
pub spec fn is_free(name: Text, scope: [Text], statement: Term) -> Bool {
  not is_given(name, statement) and not scope.has(name)
}

// Whether each binder has its hint just when that hides nothing, and otherwise has a free name.
// `term` is a part of `statement`.
pub spec fn uses_hints_or_free_names(
  named: Named,
  scope: [Text],
  term: Term,
  statement: Term,
) -> Bool {
  match term {
    :variable(_) | :constant(_) | :numeral(_) => true
    :prefix(_, operand) => named is :prefix(_, named_operand)
      and uses_hints_or_free_names(named_operand, scope, operand, statement)
    :infix(_, left, right) => named is :infix(_, named_left, named_right)
      and uses_hints_or_free_names(named_left, scope, left, statement)
      and uses_hints_or_free_names(named_right, scope, right, statement)
    :binder(_, hint, sort, body) => named is :binder(_, name, named_sort, named_body)
      and (if hint is some(wanted) and not hides(wanted, body, scope, 1) {
        name == wanted
      } else {
        is_free(name, scope, statement)
      })
      and uses_hints_or_free_names(named_sort, scope, sort, statement)
      and uses_hints_or_free_names(named_body, scope + [name], body, statement)
  }
}

// Whether a binder of this name, just inside the scope, would hide a constant or a variable that
// the term needs. `depth` counts the binders between the scope and the term, including that one.
pub spec fn hides(name: Text, term: Term, scope: [Text], depth: Int) -> Bool {
  match term {
    :variable(index) =>
      0 <= index - depth < scope.size and scope[scope.size - 1 - (index - depth)] == name
    :constant(constant) => constant == name
    :numeral(_) => false
    :prefix(_, operand) => hides(name, operand, scope, depth)
    :infix(_, left, right) => hides(name, left, scope, depth) or hides(name, right, scope, depth)
    :binder(_, _, sort, body) =>
      hides(name, sort, scope, depth) or hides(name, body, scope, depth + 1)
  }
}

// Whether each binder has its hint, unless there's no way at all to write its body under that name.
// A name that isn't its binder's hint mustn't be one that a binder in its body asks for.
//
// uses_hints_or_free_names trusts `hides` to say what a clash is, so it would still hold if `hides`
// saw clashes that aren't there. This rules that out, since it goes by `means` alone.
pub spec fn drops_no_usable_hint(named: Named, scope: [Text], term: Term) -> Bool {
  match term {
    :variable(_) | :constant(_) | :numeral(_) => true
    :prefix(_, operand) =>
      named is :prefix(_, named_operand) and drops_no_usable_hint(named_operand, scope, operand)
    :infix(_, left, right) => named is :infix(_, named_left, named_right)
      and drops_no_usable_hint(named_left, scope, left)
      and drops_no_usable_hint(named_right, scope, right)
    :binder(_, hint, sort, body) => named is :binder(_, name, named_sort, named_body)
      and (hint == name
        or (not has_hint(body, name)
          and (hint is not some(wanted) or is_unwritable(body, scope + [wanted]))))
      and drops_no_usable_hint(named_sort, scope, sort)
      and drops_no_usable_hint(named_body, scope + [name], body)
  }
}

pub spec fn is_unwritable(term: Term, scope: [Text]) -> Bool {
  every named: Named { not means(named, scope, term) }
}

// Whether each hint that's not kept gets the fewest primes that make a free name, if any do.
pub spec fn primes_hints(named: Named, scope: [Text], term: Term, statement: Term) -> Bool {
  match term {
    :variable(_) | :constant(_) | :numeral(_) => true
    :prefix(_, operand) =>
      named is :prefix(_, named_operand) and primes_hints(named_operand, scope, operand, statement)
    :infix(_, left, right) => named is :infix(_, named_left, named_right)
      and primes_hints(named_left, scope, left, statement)
      and primes_hints(named_right, scope, right, statement)
    :binder(_, hint, sort, body) => named is :binder(_, name, named_sort, named_body)
      and (hint == name or has_fewest_primes(name, hint, scope, statement))
      and primes_hints(named_sort, scope, sort, statement)
      and primes_hints(named_body, scope + [name], body, statement)
  }
}

spec fn has_fewest_primes(name: Text, hint: Text?, scope: [Text], statement: Term) -> Bool {
  every other: Text {
    if is_primed(other, hint) and is_free(other, scope, statement) {
      is_primed(name, hint) and name.size <= other.size
    }
  }
}

// Whether each name that's neither a hint nor a primed hint comes from the closest entry, wherever
// any entry matches its sort. `sorts` has the sorts of the scope's variables.
pub spec fn follows_letters_file(
  named: Named,
  scope: [Text],
  sorts: [Term],
  term: Term,
  statement: Term,
  letters_file: LettersFile,
) -> Bool {
  match term {
    :variable(_) | :constant(_) | :numeral(_) => true
    :prefix(_, operand) => named is :prefix(_, named_operand)
      and follows_letters_file(named_operand, scope, sorts, operand, statement, letters_file)
    :infix(_, left, right) => named is :infix(_, named_left, named_right)
      and follows_letters_file(named_left, scope, sorts, left, statement, letters_file)
      and follows_letters_file(named_right, scope, sorts, right, statement, letters_file)
    :binder(_, hint, sort, body) => named is :binder(_, name, named_sort, named_body)
      and (hint == name
        or is_primed(name, hint)
        or not letters_file.has_match(sort, sorts)
        or any position, entry in letters_file.entries {
          letters_file.is_closest(position, sort, sorts)
            and is_picked(name, entry.names, scope, statement)
        })
      and follows_letters_file(named_sort, scope, sorts, sort, statement, letters_file)
      and follows_letters_file(
        named_body,
        scope + [name],
        sorts + [sort],
        body,
        statement,
        letters_file,
      )
  }
}

// Whether the name is the first free choice, or if there's none, the first choice with a number.
pub spec fn is_picked(name: Text, choices: [Text], scope: [Text], statement: Term) -> Bool {
  match choices.find_where(choice => is_free(choice, scope, statement)) {
    some(first) => name == choices[first]
    none => choices is [first, ..]
      and any number: Int { name.bytes == first.bytes + signed_decimal(number) }
  }
}
