// The symbols of a statement. The Rust encoder has its own list, so that it checks this one.

// Which side a run of operators at one level groups from: `a - b - c` is `(a - b) - c`.
pub type Grouping = left | right | neither

// `word` is what an archive calls an operator. A higher `level` binds more tightly.
pub table Infix | word: Str | symbol: Str | level: Int | grouping: Grouping {
  iff           | "iff"     | " ↔ "       | 1          | :neither
  implies       | "implies" | " → "       | 2          | :right
  disjunction   | "or"      | " ∨ "       | 3          | :right
  conjunction   | "and"     | " ∧ "       | 4          | :right
  equal         | "eq"      | " = "       | 6          | :neither
  unequal       | "ne"      | " ≠ "       | 6          | :neither
  less          | "lt"      | " < "       | 6          | :neither
  at_most       | "le"      | " ≤ "       | 6          | :neither
  greater       | "gt"      | " > "       | 6          | :neither
  at_least      | "ge"      | " ≥ "       | 6          | :neither
  member        | "in"      | " ∈ "       | 6          | :neither
  subset        | "subset"  | " ⊆ "       | 6          | :neither
  plus          | "add"     | " + "       | 7          | :left
  minus         | "sub"     | " - "       | 7          | :left
  union         | "union"   | " ∪ "       | 7          | :left
  times         | "mul"     | " * "       | 8          | :left
  divide        | "div"     | " / "       | 8          | :left
  intersection  | "inter"   | " ∩ "       | 8          | :left
  power         | "pow"     | " ^ "       | 10         | :right
  compose       | "compose" | " ∘ "       | 11         | :right
  apply         | "apply"   | " "         | 12         | :left
}

pub table Prefix | word: Str | symbol: Str | level: Int {
  negation       | "not"     | "¬"         | 5
  negative       | "neg"     | "-"         | 9
}

// An archive calls a binder by its case's name.
pub table Binder | symbol: Str {
  forall         | "∀"
  exists         | "∃"
  lambda         | "λ"
}

fn is_letter(c: Char) -> Bool {
  c != 'λ' and c is 'a'..='z' | 'A'..='Z' | 'α'..='ω' | 'Α'..='Ρ' | 'Σ'..='Ω'
}

pub fn can_continue_name(c: Char) -> Bool { is_letter(c) or c is '0'..='9' | '_' | '\'' }

pub fn is_name(word: Str) -> Bool {
  chars = word.char_list()
  [first, ..] = chars else return false
  is_letter(first) and chars.all(can_continue_name)
}

pub fn is_numeral(word: Str) -> Bool { not word.is_empty() and word.bytes.all(b => b.is_digit()) }

expect is_name(each("x", "add_comm", "x1'", "ε", "Ω"))
expect not is_name(each("", "_", "_0", "1x", "λ", "xλ", "a+b", "a b", "'", "é"))
expect is_numeral("007") and not is_numeral(each("", "-1", "1x"))
