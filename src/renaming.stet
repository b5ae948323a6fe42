// Why a letters file changes nothing but made-up names. None of this is built into the program.
part proofs/renaming

import ./grammar { Written }
import ./named { Named }
import ./naming_rules { hides, is_given, means, uses_hints_or_free_names }
import ./printer { Place, bracketed, can_share, joins_next, listed, printed_form }
import ./term { Term }

// Whether two forms have the same symbols, lists and parentheses, and the same name wherever either
// has one of the statement's hints or constants.
pub spec fn differ_only_in_made_up_names(one: Written, other: Written, statement: Term) -> Bool {
  match one {
    :name(name) => other is :name(other_name) and are_alike(name, other_name, statement)
    :numeral(_) => other == one
    :enclosed(inner) => other is :enclosed(other_inner)
      and differ_only_in_made_up_names(inner, other_inner, statement)
    :prefix(operator, operand) => other is :prefix(other_operator, other_operand)
      and other_operator == operator
      and differ_only_in_made_up_names(operand, other_operand, statement)
    :infix(operator, left, right) => other is :infix(other_operator, other_left, other_right)
      and other_operator == operator
      and differ_only_in_made_up_names(left, other_left, statement)
      and differ_only_in_made_up_names(right, other_right, statement)
    :binder(kind, name, sort, body, is_listed) => other
        is :binder(other_kind, other_name, other_sort, other_body, is_other_listed)
      and other_kind == kind
      and is_other_listed == is_listed
      and are_alike(name, other_name, statement)
      and differ_only_in_made_up_names(sort, other_sort, statement)
      and differ_only_in_made_up_names(body, other_body, statement)
  }
}

spec fn are_alike(name: Text, other: Text, statement: Term) -> Bool {
  name == other or not (is_given(name, statement) or is_given(other, statement))
}

// Which free names were made up makes no difference to the rest of what's printed.
pub proof fn namings_print_alike(one: Named, other: Named, statement: Term) {
  require means(one, [], statement) and uses_hints_or_free_names(one, [], statement, statement)
  require means(other, [], statement) and uses_hints_or_free_names(other, [], statement, statement)
  claim differ_only_in_made_up_names(printed_form(one), printed_form(other), statement)

  namings_are_renamings(one, [], other, [], statement, statement)
  lists_agree(one, [], other, [], 0, statement)
  parentheses_agree(listed(one, []), listed(other, []), Place { lowest: 0, next: none }, statement)
}
