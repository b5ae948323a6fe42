import random
import ./archive
import ./statements { primed_names, random_archive, term_of }

// Returns the rivals of the statement's first binder.
fn rivals_of(statement: Str) -> Text {
  outline = Outline(term_of(statement))
  outline.symbols[outline.root()].rivals.sorted().join(" ")
}

test "a rival is the hint of an inner binder whose body needs the variable" {
  expect rivals_of("∀ x x' : S, x") == "x'"
  expect rivals_of("∀ x x' x'' x''' x'''' y' : S, x") == "x' x'' x'''"
  expect rivals_of("∀ x' x x'' : S, x'") == "x''"
  expect rivals_of("∀ x x' : S, (∀ x' : S, x') ∧ x") == "x'"
  expect rivals_of("∀ x : S, x ∧ (∀ x' : x, x') ∧ x") == ""
  expect rivals_of("∀ _a x' : S, _a") == ""
}

// Searches the term, which has `binders` around it, for a use of the variable under this hint.
fn is_used_under(term: Term, binders: Int, variable: Int, hint: Text, is_under: Bool) -> Bool {
  match term {
    :variable(index) => is_under and binders - 1 - index == variable
    :constant(_) | :numeral(_) => false
    :prefix(_, operand) => is_used_under(operand, binders, variable, hint, is_under)
    :infix(_, left, right) => is_used_under(left, binders, variable, hint, is_under)
      or is_used_under(right, binders, variable, hint, is_under)
    :binder(_, own, sort, body) => is_used_under(sort, binders, variable, hint, is_under)
      or is_used_under(body, binders + 1, variable, hint, is_under or own == hint)
  }
}

fn expect_rivals(outline: Outline, at: Int, term: Term, binders: Int) {
  match term {
    :variable(_) | :constant(_) | :numeral(_) => {}
    :prefix(_, operand) => expect_rivals(outline, at - 1, operand, binders)
    :infix(_, left, right) => {
      expect_rivals(outline, outline.before(at - 1), left, binders)
      expect_rivals(outline, at - 1, right, binders)
    }
    :binder(_, hint, sort, body) => {
      if hint is some(wanted) {
        for name in primed(wanted) {
          expect outline.has_rival(at, name)
            == is_used_under(body, binders + 1, binders, name, false)
        }
      }

      expect_rivals(outline, outline.before(at - 1), sort, binders)
      expect_rivals(outline, at - 1, body, binders + 1)
    }
  }
}

test "each binder's rivals are what a search of its body finds" (seed: u64) {
  var rng = random.new(seed)
  for operators in 0..40 {
    stored = archive.parse(random_archive(edit rng, operators, primed_names))
    statement = stored.expand(stored.theorems[0], 1000)
    outline = Outline(statement)
    expect_rivals(outline, outline.root(), statement, 0)
  }
}
