test "variables count outward, and equal subexpressions are stored once" {
  expect Legacy.encode("# A comment.\n\nt: ∀ a : Nat, ∃ _b : Nat, a + 1 = _b\r\nu: ¬Nat") == """
    nameless 1
    0 const Nat
    1 var 1
    2 num 1
    3 add 1 2
    4 var 0
    5 eq 3 4
    6 exists _ 0 5
    7 forall a 0 6
    8 not 0
    theorem t 7
    theorem u 8
    end

    """
}

test "operators group by their levels, and a binder reaches as far as it can" {
  (plain, explicit) = each(
    ("a - b - c", "(a - b) - c"),
    ("a → b → c", "a → (b → c)"),
    ("a ↔ b → c ∨ d ∧ ¬e = f", "a ↔ (b → (c ∨ (d ∧ (¬(e = f)))))"),
    ("-a ^ b * c + d < e", "(((-(a ^ b)) * c) + d) < e"),
    ("f x y ∘ g 2", "((f x) y) ∘ (g 2)"),
    ("f -x", "f - x"),
    ("a * ¬b + c ∧ d", "(a * (¬(b + c))) ∧ d"),
    ("a ∧ ∀ x : S → T, b ↔ x", "a ∧ (∀ x : (S → T), (b ↔ x))"),
    ("λ α : Type, λ x y : α, x", "λ α : Type, (λ x : α, (λ y : α, x))"),
  )
  expect Legacy.encode("t: {plain}") == Legacy.encode("t: {explicit}")
}

test "a name means its innermost binder, and is a constant outside them all" {
  expect Legacy.encode("t: (∀ x : x, ∀ x : x, x) x") == """
    nameless 1
    0 const x
    1 var 0
    2 forall x 1 1
    3 forall x 0 2
    4 apply 3 0
    theorem t 4
    end

    """
}

test "a line that doesn't parse is refused" {
  (line, message) = each(
    ("a = b", "expected a theorem's name and a colon"),
    ("t:", "expected an expression before the end of the line"),
    ("t: a + * b", "expected an expression, not '*'"),
    ("t: (a", "expected ')' before the end of the line"),
    ("t: a)", "expected an operator, not ')'"),
    ("t: f λ x : S, x", "expected an operator, not 'λ'"),
    ("t: a = b < c", "'<' after '=' needs parentheses"),
    ("t: ∀ : S, a", "expected a variable's name, not ':'"),
    ("t: ∀ x, a", "expected ':', not ','"),
    ("t: ∀ x : S", "expected ',' before the end of the line"),
    ("t: _0", "nothing introduces _0"),
    ("t: ∀ x y : F (∀ z : S, z), x", "variables can't share a sort that has a binder in it"),
  )
  _ = Legacy.encode("fine: a\n{line}") catch e {
    expect e == BadLine { line: 2, message }
    return
  }

  panic("{line} was accepted")
}

test "the old reader numbers the variables, and the encoder reads that back" {
  ugly = "t: ∀ _0 : (Set Nat), (∃ _1 : Nat, ((¬(_1 ∈ _0)) ∧ ((f _1) = (1 + (-2)))))\n"
  archive = Legacy.encode("t: ∀ A : Set Nat, ∃ n : Nat, ¬n ∈ A ∧ f n = 1 + -2")
  expect Legacy.numbered_catalog(archive) == ugly
  expect Legacy.numbered_catalog(Legacy.encode(ugly)) == ugly
}

test "the old reader refuses a damaged archive" {
  expect Legacy.numbered_catalog("t: a") fails BadLine { line: 1, .. }
  expect Legacy.numbered_catalog("nameless 1\n0 not 0\nend") fails BadLine { line: 2, .. }
  expect Legacy.numbered_catalog("nameless 1\n0 num 1\ntheorem t 0") fails BadLine { line: 3, .. }
}

const two_theorems = "t: ∀ a b : Nat, a < b + c\nu: ∀ a b : Nat, b < a + c"

test "the checker allows other names and spare parentheses" {
  checker = Checker.open(Legacy.encode(two_theorems))
  expect checker.confirms(0, "t: ∀ n : Nat, ∀ _1 : Nat, (n < (_1 + c))")
  expect checker.confirms(1, "u: ∀ b a : Nat, a < b + c")
}

test "the checker refuses any other change" {
  checker = Checker.open(Legacy.encode(two_theorems))
  expect not checker.confirms(2, "t: ∀ a b : Nat, a < b + c")
  expect not checker.confirms(
    0,
    each(
      "u: ∀ a b : Nat, a < b + c",
      "t: ∀ a b : Nat, b < a + c",
      "t: ∀ a a : Nat, a < a + c",
      "t: ∀ a c : Nat, a < c + c",
      "t: ∀ a b : Int, a < b + c",
      "t: ∃ a b : Nat, a < b + c",
      "t: ∀ a b : Nat, a ≤ b + c",
      "t: ∀ a b : Nat, (a < b) + c",
      "t: ∀ a b : Nat, a < b + c)",
      "t: c",
      "",
    ),
  )
}

test "the checker doesn't mind a node that's stored twice" {
  checker = Checker.open("nameless 1\n0 num 1\n1 num 1\n2 eq 0 1\ntheorem t 2\nend")
  expect checker.confirms(0, "t: 1 = 1")
}
