// The names that variables get when there's no letters file.
import server/scenarios
import ../main { catalog_of, with_tool }

test "a variable with no hint is named from its sort's built-in letters" with scenarios {
  with_tool(() => {
    expect catalog_of([
      "numbers: ∀ _a : Int, ∀ _b : Rat, ∀ _c : Complex, ∀ _d : Real, F _a _b _c _d",
      "logic: ∀ _a : Bool, ∀ _b : Prop, ∀ _c : Nat → Nat → Prop, ∀ _d : (Nat → Prop) → Nat,"
        + " F _a _b _c _d",
      "types: ∀ _a : Type, ∀ _b : Set _a, ∀ _c : List _a, ∀ _d : _a, ∀ _e : Ω, F _b _c _d _e",
      "rising: (∀ _a _b : Group, _a = _b) ∧ ∀ _a _b : Group, _a = g2 _b",
    ])
      == [
        "numbers: ∀ i : Int, ∀ q : Rat, ∀ z : Complex, ∀ x : Real, F i q z x",
        "logic: ∀ b : Bool, ∀ p : Prop, ∀ P : Nat → Nat → Prop, ∀ f : (Nat → Prop) → Nat, F b p P f",
        "types: ∀ α : Type, ∀ A : Set α, ∀ xs : List α, ∀ x : α, ∀ y : Ω, F A xs x y",
        "rising: (∀ g g1 : Group, g = g1) ∧ ∀ g g3 : Group, g = g2 g3",
      ]
  })
}

test "a hint that clashes gets a prime, or up to three" with scenarios {
  with_tool(() => {
    expect catalog_of([
      "unbounded: ∀ x : Real, ∃ x_2 : Real, x < x_2",
      "smaller: ∀ ε : Real, ε > 0 → ∃ ε_2 : Real, ε_2 < ε",
      "above_e: ∃ e_2 : Real, e < e_2",
      "four: ∀ i i_2 i_3 i_4 : Nat, F i i_2 i_3 i_4",
      "six: ∀ i i_2 i_3 i_4 i_5 i_6 : Nat, F i i_2 i_3 i_4 i_5 i_6",
    ])
      == [
        "unbounded: ∀ x : Real, ∃ x' : Real, x < x'",
        "smaller: ∀ ε : Real, ε > 0 → ∃ ε' : Real, ε' < ε",
        "above_e: ∃ e' : Real, e < e'",
        "four: ∀ i i' i'' i''' : Nat, F i i' i'' i'''",
        "six: ∀ i i' i'' i''' n m : Nat, F i i' i'' i''' n m",
      ]
  })
}

test "a primed name is no constant or hint anywhere in its statement" with scenarios {
  with_tool(() => {
    expect catalog_of([
      "derivative: f' 0 = 1 ∧ ∃ f_2 : Real → Real, f_2 0 = f 0",
      "own_sort: ∀ x : S, ∀ x_2 : Below x', x < x_2",
      "inner_hint: ∀ x : S, ∃ x_2 : S, x < x_2 ∧ ∀ x' : S, P x'",
      "run_out: (∀ x' x'' : T, P x''') ∧ ∀ x x_2 : Nat, x ≤ x_2",
      "kept: P x ∧ ∀ x : S, Q x",
    ])
      == [
        "derivative: f' 0 = 1 ∧ ∃ f'' : Real → Real, f'' 0 = f 0",
        "own_sort: ∀ x : S, ∀ x'' : Below x', x < x''",
        "inner_hint: ∀ x : S, ∃ x'' : S, x < x'' ∧ ∀ x' : S, P x'",
        "run_out: (∀ x' x'' : T, P x''') ∧ ∀ x n : Nat, x ≤ n",
        "kept: P x ∧ ∀ x : S, Q x",
      ]
  })
}

test "a hint that ends in primes is like any other" with scenarios {
  with_tool(() => {
    expect catalog_of([
      "primed: ∀ a' a'_2 : G, a' ≠ a'_2",
      "long: ∀ hyp''' hyp'''_2 : G, hyp''' ≠ hyp'''_2",
      "outer: ∀ x' : Real, P x' → ∀ x x_2 : Real, x < x_2",
    ])
      == [
        "primed: ∀ a' a'' : G, a' ≠ a''",
        "long: ∀ hyp''' hyp'''' : G, hyp''' ≠ hyp''''",
        "outer: ∀ x' : Real, P x' → ∀ x x'' : Real, x < x''",
      ]
  })
}

test "binders that don't enclose one another may get the same primed name" with scenarios {
  with_tool(() => {
    expect catalog_of([
      "beside: ∀ n : Nat, (∃ n_2 : Nat, n < n_2) ∧ ∃ n_2 : Int, n_2 < n",
      "in_sort: ∀ x : S, ∀ x_2 : Sub (λ x_2 : S, R x x_2), Q x x_2",
      "no_clash: ∀ x : S, P x → ∀ x : S, Q x",
    ])
      == [
        "beside: ∀ n : Nat, (∃ n' : Nat, n < n') ∧ ∃ n' : Int, n' < n",
        "in_sort: ∀ x : S, ∀ x' : Sub (λ x' : S, R x x'), Q x x'",
        "no_clash: ∀ x : S, P x → ∀ x : S, Q x",
      ]
  })
}

test "a primed hint uses up no letter and no number" with scenarios {
  with_tool(() => {
    expect catalog_of([
      "letters: ∀ x x_2 _a _b _c : Real, F x x_2 _a _b _c",
      "numbers: ∀ g g_2 _a : Group, F g g_2 _a",
    ]) == ["letters: ∀ x x' y z x1 : Real, F x x' y z x1", "numbers: ∀ g g' g1 : Group, F g g' g1"]
  })
}
