// Chooses a name for each variable of a nameless statement.
//
// A `scope` has the names of the binders around a term, with the innermost last.
import ./letters
import ./syntax { Binder, Infix, Prefix }
import ./term { Term }

// A statement as it's written, in which only the scope tells a variable from a constant.
pub type Named =
  | name(Text)
  | numeral(Text)
  | prefix(Prefix, Named)
  | infix(Infix, Named, Named)
  | binder(kind: Binder, name: Text, sort: Named, body: Named)

// The names that come with a statement.
data Given { constants: Set<Text> = Set(), hints: Set<Text> = Set() }

// Every variable in the statement has to have a binder there.
pub fn choose_names(statement: Term) -> Named {
  var given = Given {}, scope = List<Text>(), numbers = Map<Text, Int>()
  given.collect(statement)
  name_term(statement, given, edit scope, edit numbers)
}

fn Given.collect(edit self, term: Term) {
  match term {
    :variable(_) | :numeral(_) => {}
    :constant(name) => @constants.add(name)
    :prefix(_, operand) => @collect(operand)
    :infix(_, left, right) => {
      @collect(left)
      @collect(right)
    }
    :binder(_, hint, sort, body) => {
      if hint is some(name) { @hints.add(name) }
      @collect(sort)
      @collect(body)
    }
  }
}

fn name_term(
  term: Term,
  given: Given,
  edit scope: List<Text>,
  edit numbers: Map<Text, Int>,
) -> Named {
  match term {
    :variable(index) => :name(scope[scope.size - 1 - index])
    :constant(name) => :name(name)
    :numeral(digits) => :numeral(digits)
    :prefix(operator, operand) =>
      :prefix(operator, name_term(operand, given, edit scope, edit numbers))
    :infix(operator, left, right) => {
      named_left = name_term(left, given, edit scope, edit numbers)
      named_right = name_term(right, given, edit scope, edit numbers)
      :infix(operator, named_left, named_right)
    }
    :binder(kind, hint, sort, body) => {
      named_sort = name_term(sort, given, edit scope, edit numbers)
      name: Text = if hint is some(wanted) and not clashes(wanted, body, given, scope) {
        wanted
      } else {
        make_up_name(sort, given, scope, edit numbers)
      }

      scope.push(name)
      named_body = name_term(body, given, edit scope, edit numbers)
      _ = scope.pop()
      :binder(kind, name, named_sort, named_body)
    }
  }
}

// Returns whether a binder with this name would hide something that its body needs. Most names
// aren't in use at all, and testing that first saves a search of the body.
fn clashes(name: Text, body: Term, given: Given, scope: [Text]) -> Bool {
  is_in_use(name, given, scope) and would_hide(name, body, scope, 1)
}

// Returns whether `term` uses a constant, or a variable of `scope`, that's called `name`. There are
// `depth` more binders between the scope and the term.
fn would_hide(name: Str, term: Term, scope: [Text], depth: Size) -> Bool {
  match term {
    :variable(index) => index >= depth and scope[scope.size - 1 - (index - depth)] == name
    :constant(constant) => constant == name
    :numeral(_) => false
    :prefix(_, operand) => would_hide(name, operand, scope, depth)
    :infix(_, left, right) =>
      would_hide(name, left, scope, depth) or would_hide(name, right, scope, depth)
    :binder(_, _, sort, body) =>
      would_hide(name, sort, scope, depth) or would_hide(name, body, scope, depth + 1)
  }
}

// Returns the sort's first free letter, or else its first letter with a number. `numbers` has the
// last number that each letter was given in this statement, so that none is tried twice.
fn make_up_name(sort: Term, given: Given, scope: [Text], edit numbers: Map<Text, Int>) -> Text {
  choices = letters.conventional(sort)
  for letter in choices {
    if is_free(letter, given, scope) { return letter }
  }

  edit number = numbers.get_or_insert(choices[0], 0)
  loop {
    number += 1
    numbered = "{choices[0]}{number}"
    if is_free(numbered, given, scope) { return numbered }
  }
}

// A made-up name avoids the hints too, so that it's never the reason why one is dropped.
fn is_free(name: Text, given: Given, scope: [Text]) -> Bool {
  not given.hints.has(name) and not is_in_use(name, given, scope)
}

fn is_in_use(name: Text, given: Given, scope: [Text]) -> Bool {
  given.constants.has(name) or scope.has(name)
}
