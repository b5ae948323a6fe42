// Chooses a name for each variable of a nameless statement.
//
// A `scope` has the names of the binders around a term, with the innermost last.
part proofs/naming

import ./conventions { Conventions }
import ./letters
import ./name_stack { NameStack }
import ./outline { Need, Outline, needs }
import ./primes { is_primed, primed }
import ./syntax { Binder, Infix, Prefix }
import ./term { Term, deepest, is_closed, level_count }

// A statement as it's written, in which only the scope tells a variable from a constant.
pub type Named =
  | name(Text)
  | numeral(Text)
  | prefix(Prefix, Named)
  | infix(Infix, Named, Named)
  | binder(kind: Binder, name: Text, sort: Named, body: Named)

// Whether `named` stands for `term`, when each name is read as the innermost binder that has it, or
// as a constant if none does.
pub spec fn means(named: Named, scope: [Text], term: Term) -> Bool {
  match term {
    :variable(index) => named is :name(name) and is_innermost(scope, scope.size - 1 - index, name)
    :constant(constant) => named is :name(name) and name == constant and not scope.has(name)
    :numeral(digits) => named is :numeral(written) and written == digits
    :prefix(operator, operand) => named is :prefix(written, named_operand)
      and written == operator
      and means(named_operand, scope, operand)
    :infix(operator, left, right) => named is :infix(written, named_left, named_right)
      and written == operator
      and means(named_left, scope, left)
      and means(named_right, scope, right)
    :binder(kind, _, sort, body) => named is :binder(written, name, named_sort, named_body)
      and written == kind
      and means(named_sort, scope, sort)
      and means(named_body, scope + [name], body)
  }
}

spec fn is_innermost(scope: [Text], at: Int, name: Text) -> Bool {
  0 <= at < scope.size
    and scope[at] == name
    and every later in at + 1..scope.size { scope[later] != name }
}

// Whether each binder has its hint, unless there's no way at all to write its body under that name.
// A name that isn't its binder's hint mustn't be one that a binder in its body asks for.
pub spec fn keeps_hints(named: Named, scope: [Text], term: Term) -> Bool {
  match term {
    :variable(_) | :constant(_) | :numeral(_) => true
    :prefix(_, operand) =>
      named is :prefix(_, named_operand) and keeps_hints(named_operand, scope, operand)
    :infix(_, left, right) => named is :infix(_, named_left, named_right)
      and keeps_hints(named_left, scope, left)
      and keeps_hints(named_right, scope, right)
    :binder(_, hint, sort, body) => named is :binder(_, name, named_sort, named_body)
      and (hint == name
        or (not has_hint(body, name)
          and (hint is not some(wanted) or is_unwritable(body, scope + [wanted]))))
      and keeps_hints(named_sort, scope, sort)
      and keeps_hints(named_body, scope + [name], body)
  }
}

spec fn is_unwritable(term: Term, scope: [Text]) -> Bool {
  every named: Named { not means(named, scope, term) }
}

spec fn has_hint(term: Term, name: Text) -> Bool {
  match term {
    :variable(_) | :constant(_) | :numeral(_) => false
    :prefix(_, operand) => has_hint(operand, name)
    :infix(_, left, right) => has_hint(left, name) or has_hint(right, name)
    :binder(_, hint, sort, body) => hint == name or has_hint(sort, name) or has_hint(body, name)
  }
}

// Whether the name is one of the statement's hints or constants.
pub spec fn is_given(name: Text, statement: Term) -> Bool {
  has_hint(statement, name) or has_constant(statement, name)
}

spec fn is_unused(name: Text, scope: [Text], statement: Term) -> Bool {
  not is_given(name, statement) and not scope.has(name)
}

// Whether a binder has its hint just when that hides nothing, and otherwise has an unused name.
// `term` is a part of `statement`.
pub spec fn makes_up_unused_names(
  named: Named,
  scope: [Text],
  term: Term,
  statement: Term,
) -> Bool {
  match term {
    :variable(_) | :constant(_) | :numeral(_) => true
    :prefix(_, operand) => named is :prefix(_, named_operand)
      and makes_up_unused_names(named_operand, scope, operand, statement)
    :infix(_, left, right) => named is :infix(_, named_left, named_right)
      and makes_up_unused_names(named_left, scope, left, statement)
      and makes_up_unused_names(named_right, scope, right, statement)
    :binder(_, hint, sort, body) => named is :binder(_, name, named_sort, named_body)
      and (if hint is some(wanted) and not hides(wanted, body, scope, 1) {
        name == wanted
      } else {
        is_unused(name, scope, statement)
      })
      and makes_up_unused_names(named_sort, scope, sort, statement)
      and makes_up_unused_names(named_body, scope + [name], body, statement)
  }
}

// Whether each hint that's not kept gets the fewest primes that make an unused name, if any do.
pub spec fn primes_hints(named: Named, scope: [Text], term: Term, statement: Term) -> Bool {
  match term {
    :variable(_) | :constant(_) | :numeral(_) => true
    :prefix(_, operand) =>
      named is :prefix(_, named_operand) and primes_hints(named_operand, scope, operand, statement)
    :infix(_, left, right) => named is :infix(_, named_left, named_right)
      and primes_hints(named_left, scope, left, statement)
      and primes_hints(named_right, scope, right, statement)
    :binder(_, hint, sort, body) => named is :binder(_, name, named_sort, named_body)
      and (hint == name or has_fewest_primes(name, hint, scope, statement))
      and primes_hints(named_sort, scope, sort, statement)
      and primes_hints(named_body, scope + [name], body, statement)
  }
}

spec fn has_fewest_primes(name: Text, hint: Text?, scope: [Text], statement: Term) -> Bool {
  every other: Text {
    if is_primed(other, hint) and is_unused(other, scope, statement) {
      is_primed(name, hint) and name.size <= other.size
    }
  }
}

// Whether each name that's neither a hint nor a primed hint comes from the closest entry, wherever
// any entry matches its sort. `sorts` has the sorts of the scope's variables.
pub spec fn follows_conventions(
  named: Named,
  scope: [Text],
  sorts: [Term],
  term: Term,
  statement: Term,
  conventions: Conventions,
) -> Bool {
  match term {
    :variable(_) | :constant(_) | :numeral(_) => true
    :prefix(_, operand) => named is :prefix(_, named_operand)
      and follows_conventions(named_operand, scope, sorts, operand, statement, conventions)
    :infix(_, left, right) => named is :infix(_, named_left, named_right)
      and follows_conventions(named_left, scope, sorts, left, statement, conventions)
      and follows_conventions(named_right, scope, sorts, right, statement, conventions)
    :binder(_, hint, sort, body) => named is :binder(_, name, named_sort, named_body)
      and (hint == name
        or is_primed(name, hint)
        or not conventions.has_match(sort, sorts)
        or any position, entry in conventions.entries {
          conventions.is_closest(position, sort, sorts)
            and is_picked(name, entry.names, scope, statement)
        })
      and follows_conventions(named_sort, scope, sorts, sort, statement, conventions)
      and follows_conventions(
        named_body,
        scope + [name],
        sorts + [sort],
        body,
        statement,
        conventions,
      )
  }
}

// Whether the name is the first unused choice, or if there's none, the first choice with a number.
spec fn is_picked(name: Text, choices: [Text], scope: [Text], statement: Term) -> Bool {
  match choices.find_where(choice => is_unused(choice, scope, statement)) {
    some(first) => name == choices[first]
    none => choices is [first, ..]
      and any number: Int { name.bytes == first.bytes + signed_decimal(number) }
  }
}

// The names that come with a statement.
data Given { constants: Set<Text> = Set(), hints: Set<Text> = Set() }

// A walk through one statement.
data Namer {
  statement: ProofOnly<Term>,
  outline: Outline,
  given: Given,
  conventions: read Conventions,
  scope: NameStack = NameStack(),
  sorts: List<read Term> = [],      // The sort of each variable in the scope.
  numbers: Map<Text, Int> = Map(),  // The last one that each letter got, so none is tried twice.
}

pub fn choose_names(statement: Term, conventions: Conventions) -> Named {
  proved require is_closed(statement, 0) and level_count(statement) <= deepest

  // No name hides a variable or a constant that's needed inside its scope.
  claim means(result, [], statement)

  // The author's hint is kept whenever it causes no clash.
  claim keeps_hints(result, [], statement)

  // No made-up name, primed or not, is a constant or a hint anywhere in the statement.
  claim makes_up_unused_names(result, [], statement, statement)

  // A hint that clashes gets one to three primes, unless none of those names is free.
  claim primes_hints(result, [], statement, statement)

  // Where any entry matches a variable's sort, a name that's made up from it comes from the
  // closest.
  claim follows_conventions(result, [], [], statement, statement, conventions)

  // There's always an answer.
  claim terminates
  claim never panics except [out_of_numbers, "deep recursion"]

  var given = Given {}
  given.collect(statement)
  proof nothing_hidden_at_first(statement, 0)
  var namer = Namer {
    statement: proof_only(statement),
    outline: Outline(statement),
    given,
    conventions,
  }

  root = namer.outline.root()
  namer.name_term(statement, root)
}

fn Given.has(self, name: Text) -> Bool { @hints.has(name) or @constants.has(name) }

fn Given.collect(edit self, term: Term) {
  claim every name: Text {
    @constants.has(name) == ((old @constants).has(name) or has_constant(term, name))
  }

  claim every name: Text {
    @hints.has(name) == ((old @hints).has(name) or has_hint(term, name))
  }

  match term {
    :variable(_) | :numeral(_) => {}
    :constant(name) => @constants.add(name)
    :prefix(_, operand) => @collect(operand)
    :infix(_, left, right) => {
      @collect(left)
      @collect(right)
    }
    :binder(_, hint, sort, body) => {
      if hint is some(name) { @hints.add(name) }
      @collect(sort)
      @collect(body)
    }
  }
}

// `at` is the term's position in the statement's outline.
fn Namer.name_term(edit self, term: Term, at: Int) -> Named {
  from term
  proved require is_closed(term, @sorts.size) and @outline.has_at(at, term, @sorts.size)
  proved require is_collected(term, @given) and is_visible(term, @scope.names, 0)
  proved require @knows_given_names() and @sorts.size == @scope.names.size
  claim @scope.names == old @scope.names and @sorts == old @sorts
  claim means(result, old @scope.names, term) and keeps_hints(result, old @scope.names, term)
  claim makes_up_unused_names(result, old @scope.names, term, @statement)
  claim primes_hints(result, old @scope.names, term, @statement)
  claim follows_conventions(result, old @scope.names, old @sorts, term, @statement, @conventions)

  match term {
    :variable(index) => :name(@scope.names[@scope.names.size - 1 - index])
    :constant(name) => :name(name)
    :numeral(digits) => :numeral(digits)
    :prefix(operator, operand) => :prefix(operator, @name_term(operand, at - 1))
    :infix(operator, left, right) => {
      named_left = @name_term(left, @outline.before(at - 1))
      named_right = @name_term(right, at - 1)
      :infix(operator, named_left, named_right)
    }
    :binder(kind, hint, sort, body) => {
      named_sort = @name_term(sort, @outline.before(at - 1))
      proof if hint is some(wanted) { only_its_meaning_is_hidden(wanted, body, @scope.names, 1) }
      name: Text = if hint is some(wanted) and not @outline.has_need(at - 1, @meaning(wanted)) {
        wanted
      } else {
        @prime(hint) else @make_up_name(sort)
      }

      proof unused_name_hides_nothing(name, body, @scope.names, 1)
      proof stays_visible(name, body, @scope.names, 0)
      proof if hint is some(wanted) { hiding_is_unwritable(wanted, body, @scope.names) }
      @scope.push(name)
      @sorts.push(sort)
      named_body = @name_term(body, at - 1)
      @scope.pop()
      _ = @sorts.pop()
      :binder(kind, name, named_sort, named_body)
    }
  }
}

// Returns what a name stands for in the scope, which is what a new binder with it would hide.
fn Namer.meaning(self, name: Text) -> Need {
  claim result == meaning(name, @scope.names)

  if @scope.find_last(name) is some(outer) { :variable(outer) } else { :constant(name) }
}

// Returns the hint's first primed name that's free.
fn Namer.prime(self, hint: Text?) -> Text? {
  proved require @knows_given_names()
  claim if result is some(name) {
    is_primed(name, hint) and is_unused(name, @scope.names, @statement)
  }

  claim every other: Text {
    if is_primed(other, hint) and is_unused(other, @scope.names, @statement) {
      result is some(name) and name.size <= other.size
    }
  }

  primed(try hint).first_where(name => is_free(name, @given, @scope))
}

fn Namer.make_up_name(edit self, sort: Term) -> Text {
  proved require @knows_given_names()
  claim is_unused(result, @scope.names, @statement)
  claim if @conventions.has_match(sort, @sorts) {
    any position, entry in @conventions.entries {
      @conventions.is_closest(position, sort, @sorts)
        and is_picked(result, entry.names, @scope.names, @statement)
    }
  }

  conventions = @conventions
  if conventions.closest(sort, @sorts) is some(entry) {
    @pick(conventions.entries[entry].names)
  } else {
    @pick(letters.conventional(sort))
  }
}

// Returns the first choice that's free, or else the first with a number.
fn Namer.pick(edit self, choices: [Text]) -> Text {
  proved require @knows_given_names() and not choices.is_empty()
  claim is_unused(result, @scope.names, @statement)
    and is_picked(result, choices, @scope.names, @statement)

  for letter in choices {
    if is_free(letter, @given, @scope) { return letter }
  }

  edit number = @numbers.get_or_insert(choices[0], 0)
  loop {
    decreases Int.max_value() - number

    number = number.checked_add(1) else out_of_numbers()
    numbered = "{choices[0]}{number}"
    if is_free(numbered, @given, @scope) { return numbered }
  }
}

// A number is only passed over if the statement has that name, so no memory could hold one that
// gets this far.
fn out_of_numbers() -> never { panic("a letter has had every number") }

// A made-up name avoids the hints too, so that it's never the reason why one is dropped.
fn is_free(name: Text, given: Given, scope: NameStack) -> Bool {
  scope.find_last(name) is none and not given.has(name)
}
