import random
import ./archive
import ./letters_file { LettersFile }
import ./named { Named }
import ./naming { choose_names }
import ./printer
import ./statements { archive_with_clashes, random_archive }
import ./term { Term }

test "variables count outward, and equal subexpressions are stored once" {
  expect Legacy.encode("# A comment.\n\nt: ∀ a : Nat, ∃ _b : Nat, a + 1 = _b\r\nu: ¬Nat") == """
    nameless 1
    0 const Nat
    1 var 1
    2 num 1
    3 add 1 2
    4 var 0
    5 eq 3 4
    6 exists _ 0 5
    7 forall a 0 6
    8 not 0
    theorem t 7
    theorem u 8
    end

    """
}

test "operators group by their levels, and a binder reaches as far as it can" {
  (plain, explicit) = each(
    ("a - b - c", "(a - b) - c"),
    ("a → b → c", "a → (b → c)"),
    ("a ↔ b → c ∨ d ∧ ¬e = f", "a ↔ (b → (c ∨ (d ∧ (¬(e = f)))))"),
    ("-a ^ b * c + d < e", "(((-(a ^ b)) * c) + d) < e"),
    ("f x y ∘ g 2", "((f x) y) ∘ (g 2)"),
    ("f -x", "f - x"),
    ("a * ¬b + c ∧ d", "(a * (¬(b + c))) ∧ d"),
    ("a ∧ ∀ x : S → T, b ↔ x", "a ∧ (∀ x : (S → T), (b ↔ x))"),
    ("∀ a : ∀ x y : S, ∃ z : S, z, a", "∀ a : (∀ x : S, (∀ y : S, (∃ z : S, z))), a"),
    ("λ α : Type, λ x y : α, x", "λ α : Type, (λ x : α, (λ y : α, x))"),
  )
  expect Legacy.encode("t: {plain}") == Legacy.encode("t: {explicit}")
}

test "a name means its innermost binder, and is a constant outside them all" {
  expect Legacy.encode("t: (∀ x : x, ∀ x : x, x) x") == """
    nameless 1
    0 const x
    1 var 0
    2 forall x 1 1
    3 forall x 0 2
    4 apply 3 0
    theorem t 4
    end

    """
}

test "a line that doesn't parse is refused" {
  (line, message) = each(
    ("a = b", "expected a theorem's name and a colon"),
    ("t:", "expected an expression before the end of the line"),
    ("t: a + * b", "expected an expression, not '*'"),
    ("t: (a", "expected ')' before the end of the line"),
    ("t: a)", "expected an operator, not ')'"),
    ("t: f λ x : S, x", "expected an operator, not 'λ'"),
    ("t: a = b < c", "'<' after '=' needs parentheses"),
    ("t: ∀ : S, a", "expected a variable's name, not ':'"),
    ("t: ∀ x, a", "expected ':', not ','"),
    ("t: ∀ x : S", "expected ',' before the end of the line"),
    ("t: f 1e5", "'1e5' is neither a numeral nor a name"),
    ("t: ∀ _n : S, f 2_n", "'2_n' is neither a numeral nor a name"),
    ("t: 2π", "'2π' is neither a numeral nor a name"),
    ("t: f (-2 x)", "a numeral can only be applied if it's in parentheses, as in '(2) x'"),
    ("t: _0", "nothing introduces _0"),
    ("t: ∀ x y : F (∀ z : S, z), x", "variables can't share a sort that has a binder in it"),
  )
  _ = Legacy.encode("fine: a\n{line}") catch e {
    expect e == BadLine { line: 2, message }
    return
  }

  panic("{line} was accepted")
}

test "the old reader numbers the variables, and the encoder reads that back" {
  ugly = "t: ∀ _0 : (Set Nat), (∃ _1 : Nat, ((¬(_1 ∈ _0)) ∧ ((f _1) = (1 + (-2)))))\n"
  archive = Legacy.encode("t: ∀ A : Set Nat, ∃ n : Nat, ¬n ∈ A ∧ f n = 1 + -2")
  expect Legacy.numbered_catalog(archive) == ugly
  expect Legacy.numbered_catalog(Legacy.encode(ugly)) == ugly
}

test "the old reader puts a numeral that's applied in parentheses" {
  expect Legacy.numbered_catalog(Legacy.encode("t: (2) 3 4")) == "t: ((2) 3) 4\n"
}

test "the old reader refuses a damaged archive" {
  expect Legacy.numbered_catalog("t: a") fails BadLine { line: 1, .. }
  expect Legacy.numbered_catalog("nameless 1\n0 not 0\nend") fails BadLine { line: 2, .. }
  expect Legacy.numbered_catalog("nameless 1\n0 num 1\ntheorem t 0") fails BadLine { line: 3, .. }
}

const two_theorems = "t: ∀ a b : Nat, a < b + c\nu: ∀ a b : Nat, b < a + c"

test "the checker allows spare parentheses, and tells other names from another structure" {
  checker = Checker.open(Legacy.encode(two_theorems))
  expect checker.compare(0, "t: ∀ a : Nat, ∀ b : Nat, (a < (b + c))") == :faithful
  expect checker.compare(0, "t: ∀ n : Nat, ∀ _1 : Nat, (n < (_1 + c))") == :hint_dropped
  expect checker.compare(1, "u: ∀ b a : Nat, a < b + c") == :hint_dropped
}

test "the checker refuses any other change" {
  checker = Checker.open(Legacy.encode(two_theorems))
  expect checker.compare(2, "t: ∀ a b : Nat, a < b + c") == :different
  expect checker.compare(
    0,
    each(
      "u: ∀ a b : Nat, a < b + c",
      "t: ∀ a b : Nat, b < a + c",
      "t: ∀ a a : Nat, a < a + c",
      "t: ∀ a c : Nat, a < c + c",
      "t: ∀ a b : Int, a < b + c",
      "t: ∃ a b : Nat, a < b + c",
      "t: ∀ a b : Nat, a ≤ b + c",
      "t: ∀ a b : Nat, (a < b) + c",
      "t: ∀ a b : Nat, a < b + c)",
      "t: c",
      "",
    ),
  ) == :different
}

test "the checker notices a change to any one part of a statement" {
  statement = "t: ∀ a : S, ∃ b : T, ¬f a ∧ b = 07"
  (part, other) = each(
    ("∀", "λ"),
    ("S", "T"),
    ("T", "a"),
    ("¬f a", "-f a"),
    ("¬", ""),
    ("f a", "g a"),
    ("f a", "f b"),
    ("∧", "∨"),
    ("b =", "a ="),
    ("07", "7"),
    ("07", "f"),
  )
  checker = Checker.open(Legacy.encode(statement))
  expect checker.compare(0, statement) == :faithful
  expect checker.compare(0, statement.replace(part, other)) == :different
}

test "the checker doesn't mind a node that's stored twice" {
  checker = Checker.open("nameless 1\n0 num 1\n1 num 1\n2 eq 0 1\ntheorem t 2\nend")
  expect checker.compare(0, "t: 1 = 1") == :faithful
}

test "the checker lets a hint go only for a constant or a kept hint that its body needs" {
  (stored, written, verdict) = each(
    ("∀ _a : S, _a", "∀ y : S, y", Verdict.faithful),
    ("∀ e_2 : S, e_2 < e", "∀ y : S, y < e", Verdict.faithful),
    ("∀ x x_2 : S, x < x_2", "∀ x y : S, x < y", Verdict.faithful),
    ("∀ x x_2 x_3 : S, x", "∀ x y z : S, x", Verdict.faithful),
    ("∀ x_2 : S, ∀ x : x, x", "∀ y : S, ∀ x : x, x", Verdict.faithful),
    ("∀ x_2 : S, x ∧ ∀ x : S, x", "∀ y : S, x ∧ ∀ x : S, x", Verdict.faithful),
    ("∀ x : S, x", "∀ y : S, y", Verdict.hint_dropped),
    ("¬∀ x : S, x", "¬∀ y : S, y", Verdict.hint_dropped),
    ("∀ a : ∀ x : S, x, a", "∀ a : ∀ y : S, y, a", Verdict.hint_dropped),
    // The name is in use, but only in the sort, to one side or by an inner binder.
    ("∀ x : x, x", "∀ y : x, y", Verdict.hint_dropped),
    ("x ∧ (∀ x : S, x) ∧ x", "x ∧ (∀ y : S, y) ∧ x", Verdict.hint_dropped),
    ("∀ x : S, ∀ x : S, x", "∀ x y : S, y", Verdict.hint_dropped),
    ("∀ x : S, ∀ x : S, x", "∀ y x : S, x", Verdict.hint_dropped),
    // It's the inner hint that has to give way, and never to a name that was made up.
    ("∀ x x_2 : S, x < x_2", "∀ y x : S, y < x", Verdict.hint_dropped),
    ("∀ _a x : S, _a < x", "∀ x y : S, x < y", Verdict.hint_dropped),
    // A shared node can clash at one use and not at another.
    (
      "∀ x : S, (∀ x_2 : S, x) ∧ ∀ a x_2 : S, a",
      "∀ x : S, (∀ y : S, x) ∧ ∀ a x : S, a",
      Verdict.faithful,
    ),
    (
      "∀ x : S, (∀ x_2 : S, x) ∧ ∀ a x_2 : S, a",
      "∀ x : S, (∀ y : S, x) ∧ ∀ a y : S, a",
      Verdict.hint_dropped,
    ),
  )
  expect Checker.open(archive_with_clashes(stored)).compare(0, "t: {written}") == verdict
}

// Gives some of the binders other hints, from those that `random_archive` uses.
fn with_other_hints(term: Term, edit rng: random.Rng) -> Term {
  match term {
    :variable(_) | :constant(_) | :numeral(_) => term
    :prefix(operator, operand) => :prefix(operator, with_other_hints(operand, edit rng))
    :infix(operator, left, right) =>
      :infix(operator, with_other_hints(left, edit rng), with_other_hints(right, edit rng))
    :binder(kind, hint, sort, body) => {
      choices: List<Text?> = [none, "n", "x", hint, hint, hint, hint, hint]
      other = choices[rng.below(choices.size)]
      :binder(kind, other, with_other_hints(sort, edit rng), with_other_hints(body, edit rng))
    }
  }
}

fn needs_name(named: Named, name: Str) -> Bool {
  match named {
    :name(word) => word == name
    :numeral(_) => false
    :prefix(_, operand) => needs_name(operand, name)
    :infix(_, left, right) => needs_name(left, name) or needs_name(right, name)
    :binder(_, bound, sort, body) =>
      needs_name(sort, name) or (bound != name and needs_name(body, name))
  }
}

// A slow model of the check on hints. `made_up` has the names that now mean a variable whose hint
// they aren't.
fn drops_a_hint(term: Term, named: Named, made_up: [Text]) -> Bool {
  match (term, named) {
    (:prefix(_, operand), :prefix(_, written)) => drops_a_hint(operand, written, made_up)
    (:infix(_, left, right), :infix(_, named_left, named_right)) =>
      drops_a_hint(left, named_left, made_up) or drops_a_hint(right, named_right, made_up)
    (:binder(_, hint, sort, body), :binder(_, name, named_sort, named_body)) => {
      if hint is some(wanted) and wanted != name {
        if made_up.has(wanted) or not needs_name(named_body, wanted) { return true }
      }

      var inside = made_up.filter(other => other != name)
      if hint != name { inside.push(name) }
      drops_a_hint(sort, named_sort, made_up) or drops_a_hint(body, named_body, inside)
    }
    else => false
  }
}

test "the check on hints agrees with a slow model" (seed: u64) {
  var rng = random.new(seed)
  for operators in 0..30 {
    text = random_archive(edit rng, operators)
    stored = archive.parse(text)
    statement = stored.expand(stored.theorems[0], 1000)
    named = choose_names(with_other_hints(statement, edit rng), LettersFile())
    expected: Verdict = if drops_a_hint(statement, named, []) { :hint_dropped } else { :faithful }
    expect Checker.open(text).compare(0, "t: {printer.print(named)}") == expected
  }
}
