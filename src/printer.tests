import random
import ./letters_file { LettersFile }
import ./naming { choose_names }
import ./statements { term_of }

fn reprinted(statement: Str) -> Text { print(choose_names(term_of(statement), LettersFile())) }

test "parentheses that aren't needed are dropped" {
  (written, expected) = each(
    ("((a - b) - c) = (d * (e ^ (f ^ 2)))", "a - b - c = d * e ^ f ^ 2"),
    ("(a ∧ b) → (c → (¬(x ∈ (A ∪ B))))", "a ∧ b → c → ¬x ∈ A ∪ B"),
    ("((f x) y) + (-(g 1))", "f x y + -g 1"),
    ("(2 ^ (-n)) * (-m)", "2 ^ -n * -m"),
    ("p = (¬q)", "p = ¬q"),
    ("p ∧ (∀ x : (S → T), (q ∨ r))", "p ∧ ∀ x : S → T, q ∨ r"),
    ("(p ∧ (∀ x : S, q)) ∨ r", "p ∧ (∀ x : S, q) ∨ r"),
    ("(¬(¬(∃ x : S, q))) ∧ r", "¬¬(∃ x : S, q) ∧ r"),
  )
  expect reprinted(written) == expected
}

test "parentheses that are needed stay" {
  statement = each(
    "a + (b + c)",
    "(a → b) → c",
    "(a = b) = (c < d)",
    "(a ↔ b) ↔ c",
    "(-a) ^ 2",
    "(¬p) = q",
    "-(a * b)",
    "f (g x) (-1) (λ x : S, x)",
    "(λ x : S, x) a",
    "(f ∘ g) x",
  )
  expect reprinted(statement) == statement
}

test "variables of one binder and sort are listed together" {
  expect reprinted("∀ α : Type, ∀ x : α, ∀ y : α, ∀ z : α, ∃ w : α, P")
    == "∀ α : Type, ∀ x y z : α, ∃ w : α, P"
}

test "variables stay apart where a list would be misread" {
  statement = each(
    "∀ x : x, ∀ y : x, P",
    "∀ x : S, ∀ x : S, P x",
    "∀ x : F (G a), ∀ x : F (G a), b",
    "∀ f : ∀ n : Nat, Fin n, ∀ g : ∀ n : Nat, Fin n, f = g",
  )
  expect reprinted(statement) == statement
}

test "later variables join the new list, even if it repeats the sort's parentheses" {
  (written, expected) = each(
    ("∃ x y z y x w : S, P x y z w", "∃ x y z : S, ∃ y x w : S, P x y z w"),
    (
      "F (λ a b a b a : Set (List T), a ∪ b)",
      "F (λ a b : Set (List T), λ a b : Set (List T), λ a : Set (List T), a ∪ b)",
    ),
  )
  expect reprinted(written) == expected
}

// Returns a run of binders twice: each by itself, and in the lists that they should be printed in.
fn random_binders(edit rng: random.Rng) -> (Text, Text) {
  var apart = "", lists = List<(Binder, List<Text>, Text)>()
  var kind = Binder.all[rng.below(3)], sort = "S"
  for _ in 0..rng.below(12) {
    if rng.below(6) == 0 { kind = Binder.all[rng.below(3)] }
    if rng.below(6) == 0 { sort = ["S", "F (G a)"][rng.below(2)] }
    name = ["x", "y", "z", "w", "x1"][rng.below(5)]
    apart.add("{kind.symbol} {name} : {sort}, ")
    if lists.last() is some(list) and list.0 == kind and list.2 == sort and not list.1.has(name) {
      lists[lists.size - 1].1.push(name)
    } else {
      lists.push((kind, [name], sort))
    }
  }

  (apart, lists.map(list => "{list.0.symbol} {list.1.join(" ")} : {list.2}, ").join(""))
}

test "a list goes on until the binder or the sort changes, or a name comes again" (seed: u64) {
  var rng = random.new(seed)
  for _ in 0..20 {
    // Each run has lists of its own, whatever names are in those around it.
    var written = "?p ∧ f (λ u : ?T, p ∨ ?q) → ?r", expected = written
    for _ in 0..4 {
      (apart, together) = random_binders(edit rng)
      written = written.replace_first("?", apart)
      expected = expected.replace_first("?", together)
    }

    expect reprinted(written) == expected
  }
}

test "Latin A and Greek Alpha are different names" {
  statement = each("∀ A \u{391} : S, A = \u{391}", "∀ A : S, A = \u{391}")
  expect reprinted(statement) == statement
}
