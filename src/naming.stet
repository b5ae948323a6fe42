// Chooses a name for each variable of a nameless statement, by the rules in naming_rules.stet.
part proofs/naming

import ./built_in_letters
import ./letters_file { LettersFile }
import ./name_stack { NameStack }
import ./named { Named }
import ./naming_rules {
  drops_no_usable_hint, follows_letters_file, hides, is_free, is_given, is_innermost, is_picked,
  is_unwritable, means, primes_hints, uses_hints_or_free_names,
}
import ./outline { Need, Outline, needs }
import ./primes { is_primed, primed }
import ./term { Term, deepest, has_constant, is_closed, level_count }

pub fn choose_names(statement: Term, letters_file: LettersFile) -> Named {
  proved require is_closed(statement, 0) and level_count(statement) <= deepest

  // No name hides a variable or a constant that's needed inside its scope.
  claim means(result, [], statement)

  // The author's hint is kept whenever it causes no clash. Any other name, primed or not, is free.
  claim uses_hints_or_free_names(result, [], statement, statement)

  // No hint is dropped if the statement could have been written with it.
  claim drops_no_usable_hint(result, [], statement)

  // A hint that clashes gets one to three primes, unless none of those names is free.
  claim primes_hints(result, [], statement, statement)

  // Where any entry matches a variable's sort, a name that's made up from it comes from the
  // closest.
  claim follows_letters_file(result, [], [], statement, statement, letters_file)

  // There's always an answer.
  claim terminates
  claim never panics except [out_of_numbers, "deep recursion"]

  var given = Set<Text>()
  add_given_names(statement, edit given)
  proof nothing_hidden_at_first(statement, 0)
  var namer = Namer {
    statement: proof_only(statement),
    outline: Outline(statement),
    given,
    letters_file,
  }

  root = namer.outline.root()
  namer.name_term(statement, root)
}

fn add_given_names(term: Term, edit given: Set<Text>) {
  claim every name: Text {
    given.has(name) == ((old given).has(name) or is_given(name, term))
  }

  match term {
    :variable(_) | :numeral(_) => {}
    :constant(name) => given.add(name)
    :prefix(_, operand) => add_given_names(operand, edit given)
    :infix(_, left, right) => {
      add_given_names(left, edit given)
      add_given_names(right, edit given)
    }
    :binder(_, hint, sort, body) => {
      if hint is some(name) { given.add(name) }
      add_given_names(sort, edit given)
      add_given_names(body, edit given)
    }
  }
}

// A walk through one statement.
data Namer {
  statement: ProofOnly<Term>,
  outline: Outline,
  given: Set<Text>,  // The statement's hints and constants.
  letters_file: read LettersFile,
  scope: NameStack = NameStack(),
  sorts: List<read Term> = [],      // The sort of each variable in the scope.
  numbers: Map<Text, Int> = Map(),  // The last one that each letter got, so none is tried twice.
}

// `at` is the term's position in the statement's outline.
fn Namer.name_term(edit self, term: Term, at: Int) -> Named {
  from term
  proved require is_closed(term, @sorts.size) and @outline.has_at(at, term, @sorts.size)
  proved require is_collected(term, @given) and is_visible(term, @scope.names, 0)
  proved require @knows_given_names() and @sorts.size == @scope.names.size
  claim @scope.names == old @scope.names and @sorts == old @sorts
  claim means(result, old @scope.names, term)
  claim drops_no_usable_hint(result, old @scope.names, term)
  claim uses_hints_or_free_names(result, old @scope.names, term, @statement)
  claim primes_hints(result, old @scope.names, term, @statement)
  claim follows_letters_file(result, old @scope.names, old @sorts, term, @statement, @letters_file)

  match term {
    :variable(index) => :name(@scope.names[@scope.names.size - 1 - index])
    :constant(name) => :name(name)
    :numeral(digits) => :numeral(digits)
    :prefix(operator, operand) => :prefix(operator, @name_term(operand, at - 1))
    :infix(operator, left, right) => {
      named_left = @name_term(left, @outline.before(at - 1))
      named_right = @name_term(right, at - 1)
      :infix(operator, named_left, named_right)
    }
    :binder(kind, hint, sort, body) => {
      named_sort = @name_term(sort, @outline.before(at - 1))
      proof if hint is some(wanted) { only_its_meaning_is_hidden(wanted, body, @scope.names, 1) }
      name: Text = if hint is some(wanted) and not @outline.has_need(at - 1, @meaning(wanted)) {
        wanted
      } else {
        @prime(hint) else @name_from_sort(sort)
      }

      proof free_name_hides_nothing(name, body, @scope.names, 1)
      proof stays_visible(name, body, @scope.names, 0)
      proof if hint is some(wanted) { hiding_is_unwritable(wanted, body, @scope.names) }
      @scope.push(name)
      @sorts.push(sort)
      named_body = @name_term(body, at - 1)
      @scope.pop()
      _ = @sorts.pop()
      :binder(kind, name, named_sort, named_body)
    }
  }
}

// Returns what a name stands for in the scope, which is what a new binder with it would hide.
fn Namer.meaning(self, name: Text) -> Need {
  claim result == meaning(name, @scope.names)

  if @scope.find_last(name) is some(outer) { :variable(outer) } else { :constant(name) }
}

fn Namer.is_free(self, name: Text) -> Bool {
  proved require @knows_given_names()
  claim result == is_free(name, @scope.names, @statement)

  @scope.find_last(name) is none and not @given.has(name)
}

// Returns the hint's first primed name that's free.
fn Namer.prime(self, hint: Text?) -> Text? {
  proved require @knows_given_names()
  claim if result is some(name) {
    is_primed(name, hint) and is_free(name, @scope.names, @statement)
  }

  claim every other: Text {
    if is_primed(other, hint) and is_free(other, @scope.names, @statement) {
      result is some(name) and name.size <= other.size
    }
  }

  primed(try hint).first_where(name => @is_free(name))
}

fn Namer.name_from_sort(edit self, sort: Term) -> Text {
  proved require @knows_given_names()
  claim is_free(result, @scope.names, @statement)
  claim if @letters_file.has_match(sort, @sorts) {
    any position, entry in @letters_file.entries {
      @letters_file.is_closest(position, sort, @sorts)
        and is_picked(result, entry.names, @scope.names, @statement)
    }
  }

  letters_file = @letters_file
  if letters_file.closest(sort, @sorts) is some(entry) {
    @pick(letters_file.entries[entry].names)
  } else {
    @pick(built_in_letters.for_sort(sort))
  }
}

// Returns the first choice that's free, or else the first with a number.
fn Namer.pick(edit self, choices: [Text]) -> Text {
  proved require @knows_given_names() and not choices.is_empty()
  claim is_free(result, @scope.names, @statement)
    and is_picked(result, choices, @scope.names, @statement)

  for letter in choices {
    if @is_free(letter) { return letter }
  }

  var number = @numbers.get(choices[0]) else 0
  loop {
    decreases Int.max_value() - number

    number = number.checked_add(1) else out_of_numbers()
    numbered = "{choices[0]}{number}"
    if @is_free(numbered) {
      @numbers[choices[0]] = number
      return numbered
    }
  }
}

// A number is only passed over if the statement has that name, so no memory could hold one that
// gets this far.
fn out_of_numbers() -> never { panic("a letter has had every number") }
