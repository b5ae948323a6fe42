import ./statements { term_of }

test "each sort has its usual letters" {
  (sort, expected) = each(
    ("Nat", "n m k"),
    ("Int", "i j k"),
    ("Rat", "q r s"),
    ("Real", "x y z"),
    ("Complex", "z w u"),
    ("Bool", "b c d"),
    ("Prop", "p q r"),
    ("Type", "α β γ"),
    ("Set Nat", "A B C"),
    ("List (Set Nat)", "xs ys zs"),
    ("Nat → Real", "f g h"),
    ("(Nat → Prop) → Nat", "f g h"),
    ("Nat → Nat → Prop", "P Q R"),
    ("Group", "g"),
    ("Vector Real 3", "v"),
    ("Ω", "x y z"),
    ("Nat * Nat", "x y z"),
  )
  expect for_sort(term_of(sort)).join(" ") == expected
}
