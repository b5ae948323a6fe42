// Chooses a name for each variable of a nameless statement.
//
// A `scope` has the names of the binders around a term, with the innermost last.
import ./letters
import ./syntax { Binder, Infix, Prefix }
import ./term { Term }

// A statement as it's written, in which only the scope tells a variable from a constant.
pub type Named =
  | name(Text)
  | numeral(Text)
  | prefix(Prefix, Named)
  | infix(Infix, Named, Named)
  | binder(kind: Binder, name: Text, sort: Named, body: Named)

// Every variable in the statement has to have a binder there.
pub fn choose_names(statement: Term) -> Named {
  var reserved = Set<Text>(), scope = List<Text>(), numbers = Map<Text, Int>()
  reserve_names(statement, edit reserved)
  name_term(statement, reserved, edit scope, edit numbers)
}

// Adds the term's constants and hints. A made-up name avoids the hints so that it can never be the
// reason why one of them is dropped.
fn reserve_names(term: Term, edit reserved: Set<Text>) {
  match term {
    :variable(_) | :numeral(_) => {}
    :constant(name) => reserved.add(name)
    :prefix(_, operand) => reserve_names(operand, edit reserved)
    :infix(_, left, right) => {
      reserve_names(left, edit reserved)
      reserve_names(right, edit reserved)
    }
    :binder(_, hint, sort, body) => {
      if hint is some(name) { reserved.add(name) }
      reserve_names(sort, edit reserved)
      reserve_names(body, edit reserved)
    }
  }
}

fn name_term(
  term: Term,
  reserved: Set<Text>,
  edit scope: List<Text>,
  edit numbers: Map<Text, Int>,
) -> Named {
  match term {
    :variable(index) => :name(scope[scope.size - 1 - index])
    :constant(name) => :name(name)
    :numeral(digits) => :numeral(digits)
    :prefix(operator, operand) =>
      :prefix(operator, name_term(operand, reserved, edit scope, edit numbers))
    :infix(operator, left, right) => {
      named_left = name_term(left, reserved, edit scope, edit numbers)
      named_right = name_term(right, reserved, edit scope, edit numbers)
      :infix(operator, named_left, named_right)
    }
    :binder(kind, hint, sort, body) => {
      named_sort = name_term(sort, reserved, edit scope, edit numbers)
      name: Text = if hint is some(wanted) and not would_hide(wanted, body, scope, 1) {
        wanted
      } else {
        make_up_name(sort, reserved, scope, edit numbers)
      }

      scope.push(name)
      named_body = name_term(body, reserved, edit scope, edit numbers)
      _ = scope.pop()
      :binder(kind, name, named_sort, named_body)
    }
  }
}

// Returns whether `term` uses a constant, or a variable of `scope`, that's called `name`. There are
// `depth` more binders between the scope and the term.
fn would_hide(name: Str, term: Term, scope: [Text], depth: Size) -> Bool {
  match term {
    :variable(index) => index >= depth and scope[scope.size - 1 - (index - depth)] == name
    :constant(constant) => constant == name
    :numeral(_) => false
    :prefix(_, operand) => would_hide(name, operand, scope, depth)
    :infix(_, left, right) =>
      would_hide(name, left, scope, depth) or would_hide(name, right, scope, depth)
    :binder(_, _, sort, body) =>
      would_hide(name, sort, scope, depth) or would_hide(name, body, scope, depth + 1)
  }
}

// Returns the sort's first free letter, or else its first letter with a number. `numbers` has the
// last number that each letter was given in this statement, so that none is tried twice.
fn make_up_name(
  sort: Term,
  reserved: Set<Text>,
  scope: [Text],
  edit numbers: Map<Text, Int>,
) -> Text {
  choices = letters.conventional(sort)
  for letter in choices {
    if is_free(letter, reserved, scope) { return letter }
  }

  edit number = numbers.get_or_insert(choices[0], 0)
  loop {
    number += 1
    numbered = "{choices[0]}{number}"
    if is_free(numbered, reserved, scope) { return numbered }
  }
}

fn is_free(name: Text, reserved: Set<Text>, scope: [Text]) -> Bool {
  not reserved.has(name) and not scope.has(name)
}
