// Writes a statement with as few parentheses as the grammar allows.
part proofs/printer

import ./grammar {
  Written, bare, has_binder, is_best_form, is_grammatical, is_in_list, lists_no_name_twice,
  pair_count, reading, spelling, spelling_after_symbol, takes_in,
}
import ./named { Named }
import ./syntax { Binder, Infix, Prefix }

// Where an expression stands. It needs a level of at least `lowest`, and the operator that comes
// after it has the level `next`. That's none if a bracket, a comma or the end comes first.
pub data Place { lowest: Int, next: Int? }

// An operand needs its operator's level on the side that the operator groups from, and one more on
// the other. Application has the highest level to itself, and groups from the left, so only an
// argument needs more than that level.
fn Place.is_argument(self) -> Bool { @lowest > Infix.apply.level }

// A function needs just that level. So does the left operand of `∘`, but only a function has an
// application next.
fn Place.is_function(self) -> Bool { @lowest == Infix.apply.level and @next == Infix.apply.level }

const alone = Place { lowest: 0, next: none }

pub spec fn printed_form(statement: Named) -> Written { bracketed(listed(statement, []), alone) }

pub fn print(statement: Named) -> Text {
  // The text says just the statement, with its names, and with no parentheses that it could save.
  // None of its lists has a name twice.
  spec written = printed_form(statement)
  claim result.bytes == spelling(written)
    and is_best_form(written, statement)
    and lists_no_name_twice(written)

  var text = ""
  proof printed_form_is_best(statement)
  proof no_name_comes_again(statement, [], alone)
  write(statement, alone, edit text)
  text
}

// A prefix operator or a binder can begin any operand but an argument. It only needs parentheses to
// keep it from taking in what comes after it, as in `p ∧ (∀ x : S, q) ∨ r`. A numeral only needs
// them as a function, as in `(2) x`.
fn needs_parentheses(named: Named, place: Place) -> Bool {
  match named {
    :name(_) => false
    :numeral(_) => place.is_function()
    :infix(operator, _, _) => operator.level < place.lowest
    :prefix(operator, _) =>
      place.is_argument() or (place.next is some(next) and next > operator.level)
    :binder(_, _, _, _) => place.is_argument() or place.next is not none
  }
}

fn write(named: Named, place: Place, edit text: Text) {
  claim text.bytes == (old text).bytes + spelling(bracketed(listed(named, []), place))

  is_enclosed = needs_parentheses(named, place)
  next = if is_enclosed { none } else { place.next }
  if is_enclosed { text.add("(") }
  match named {
    :name(word) | :numeral(word) => text.add(word)
    :prefix(operator, operand) => {
      text.add(operator.symbol)
      if operator == :negative and operand is :prefix(:negative, _) { text.add(" ") }
      write(operand, Place { lowest: operator.level, next }, edit text)
    }
    :infix(operator, left, right) => {
      level = operator.level
      left_lowest = if operator.grouping == :left { level } else { level + 1 }
      right_lowest = if operator.grouping == :right { level } else { level + 1 }
      write(left, Place { lowest: left_lowest, next: level }, edit text)
      text.add(operator.symbol)
      write(right, Place { lowest: right_lowest, next }, edit text)
    }
    :binder(kind, _, _, _) => {
      text.add(kind.symbol)
      write_variables(named, Set(), edit text)
    }
  }

  if is_enclosed { text.add(")") }
}

// Writes a binder from its variable on, and joins `∀ x : S, ∀ y : S,` into `∀ x y : S,`.
// `names` has those that are already in the list.
fn write_variables(binder: Named, take names: Set<Text>, edit text: Text) {
  proved require binder is :binder(_, first, _, _) and not names.has(first)
  claim text.bytes
    == (old text).bytes
      + spelling_after_symbol(bracketed(listed(binder, (old names).keys()), alone))

  :binder(kind, name, sort, body) = binder else panic("only a binder has variables")
  text.add(" {name}")
  names.add(name)
  prove names.keys() == (old names).keys() + [name]
  if body is :binder(next_kind, next_name, next_sort, _)
      and next_kind == kind
      and not names.has(next_name)
      and is_shareable(sort, name)
      and next_sort == sort {
    return write_variables(body, names, edit text)
  }

  text.add(" : ")
  write(sort, alone, edit text)
  text.add(", ")
  write(body, alone, edit text)
}

// The encoder doesn't let variables share a sort that has a binder. One that mentions `variable`
// would mean something else after it, which a reader could miss.
fn is_shareable(sort: Named, variable: Str) -> Bool {
  claim result == can_share(sort, variable)

  match sort {
    :name(name) => name != variable
    :numeral(_) => true
    :prefix(_, operand) => is_shareable(operand, variable)
    :infix(_, left, right) => is_shareable(left, variable) and is_shareable(right, variable)
    :binder(_, _, _, _) => false
  }
}
