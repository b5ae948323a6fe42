# A variable whose name begins with _ has no hint, so the catalog chooses a letter for it.
add_comm: ∀ _0 : Nat, (∀ _1 : Nat, ((_0 + _1) = (_1 + _0)))
induction: ∀ _0 : Nat → Prop, ((_0 0) ∧ (∀ _1 : Nat, ((_0 _1) → (_0 (_1 + 1))))) → (∀ _1 : Nat, _0 _1)
subset_def: ∀ _0 : Type, ∀ _1 _2 : Set _0, (_1 ⊆ _2) ↔ (∀ _3 : _0, (_3 ∈ _1) → (_3 ∈ _2))
archimedes: ∀ ε : Real, (ε > 0) → (∃ _0 : Nat, ((1 / _0) < ε))
de_morgan: ∀ _0 _1 : Prop, (¬(_0 ∧ _1)) ↔ ((¬_0) ∨ (¬_1))
gauss: ∀ _0 : Nat, (sum (range _0) (λ _1 : Nat, _1)) = ((_0 * (_0 - 1)) / 2)
