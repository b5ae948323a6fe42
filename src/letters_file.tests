import random
import ./statements { term_of }

test "each line is an entry, unless it's blank or a comment" {
  text = "\u{feff}G H : Group\r\n\n \t\n  # a : Nat\n#\x0cb : Nat\n\tα' G:(_ : Ring) "
  expect parse(text).entries == [
    Entry { names: ["G", "H"], pattern: :constant("Group") },
    Entry { names: ["α'", "G"], pattern: :variable(:constant("Ring")) },
  ]
}

test "a file may have no entries" {
  expect parse(each("", "\n", "\u{feff}", "# Later")).entries.is_empty()
}

test "the first malformed line is reported" {
  (line, message) = each(
    ("Nat", "expected names, a colon and a pattern"),
    ("\u{a0}", "expected names, a colon and a pattern"),
    (" : Nat", "expected a name before the colon"),
    ("(_ : Ring)", "expected a name, not '(_'"),
    ("a, b : Nat", "expected a name, not 'a,'"),
    ("_ : Nat", "expected a name, not '_'"),
    ("a _b : Nat", "expected a name, not '_b'"),
    ("λ : Nat", "expected a name, not 'λ'"),
    ("1a : Nat", "expected a name, not '1a'"),
    ("a b a : Nat", "'a' is in this entry twice"),
    ("a :", "expected a pattern before the end of the line"),
    ("a : b : Nat", "expected an operator, not ':'"),
    ("a : Nat\x0cb : Int", "expected an operator, not ':'"),
    ("a : Nat\u{2028}b : Int", "expected an operator, not '\u{2028}'"),
  )
  expect parse("# Ours\nn : Nat\n\n{line}\nwrong too\n") fails BadEntry { line: 4, message }
}

test "a name has at most 16 characters, though a constant may have more" {
  name = each("a", "α").repeat(16)
  expect parse("{name} : {name}x").entries
    == [Entry { names: [name], pattern: :constant("{name}x") }]
  expect parse("{name}x : Nat") fails BadEntry {
    line: 1,
    message: "'{name}x' has more than 16 characters",
  }
}

test "an entry has at most 1,000 characters, though other lines may have more" {
  entry = "a : b" + each("b", "β", " ").repeat(995)
  expect parse("\u{feff}{entry}\r\n#{entry}\n{" ".repeat(1001)}\n").entries.size == 1
  expect parse(each("a{entry}", " {entry}")) fails BadEntry {
    line: 1,
    message: "an entry can have at most 1,000 characters",
  }
}

// Returns the first name of the closest entry for the last of these binders.
fn closest_name(entries: Str, binders: Str) -> Text? {
  statement = term_of("{binders}, 0")
  var rest: read Term = statement, sorts = List<read Term>()
  while rest is :binder(_, _, sort, body) {
    sorts.push(sort)
    rest = body
  }

  letters_file = parse(entries)
  last = sorts.size - 1
  letters_file.entries[try letters_file.closest(sorts[last], sorts[..last])].names[0]
}

test "a pattern matches the whole sort, or not at all" {
  (written, binders, is_match) = each(
    ("_", "∀ x : ∀ n : Nat, Fin n", true),
    ("_ → _", "∀ x : ∀ n : Nat, Fin n", false),
    ("Matrix _ _", "∀ x : Matrix n (n + 1)", true),
    ("Matrix _ _", "∀ x : Matrix n n Real", false),
    ("Matrix _ _", "∀ x : Matrix n", false),
    ("_ Real", "∀ x : Matrix n n Real", true),
    ("Nat", "∀ x : Set Nat", false),
    ("Nat", "∀ x : Natural", false),
    ("Fin 2", "∀ x : Fin 2", true),
    ("Fin 2", "∀ x : Fin 02", false),
    ("_ > 0", "∀ x : n > 0", true),
    ("_ > 0", "∀ x : 0 < n", false),
    ("_ > 0", "∀ x : n ≥ 0", false),
    ("¬_", "∀ x : ¬p", true),
    ("¬_", "∀ x : -p", false),
    // A name is a constant, and `(_ : P)` is a variable.
    ("G", "∀ G : Type, ∀ x : G", false),
    ("(_ : _)", "∀ G : Type, ∀ x : G", true),
    ("(_ : _)", "∀ H : Type, ∀ x : G", false),
    ("(_ : Ring)", "∀ R : Ring, ∀ K : Field, ∀ x : R", true),
    ("(_ : Ring)", "∀ R : Ring, ∀ K : Field, ∀ x : K", false),
    ("(_ : Ring)", "∀ Ring : Type, ∀ R : Ring, ∀ x : R", false),
    // A variable's own sort is read where it was written.
    ("(_ : M (_ : Field))", "∀ K : Field, ∀ V : M K, ∀ R : Ring, ∀ x : V", true),
    ("(_ : M (_ : Field))", "∀ R : Ring, ∀ V : M R, ∀ K : Field, ∀ x : V", false),
  )
  expect (closest_name("a : {written}", binders) is not none) == is_match
}

test "the entry with the greatest closeness is chosen, wherever it is" {
  (further, closer) = each(
    ("_", "_ _"),
    ("_ _", "_ _ _"),
    ("_ _ _", "F _ _"),
    ("_ _ _", "_ (_ : _) _"),
    ("F _ _", "_ (_ : Ring) _"),
    ("F _ _", "_ _ (-2)"),
    ("_ _ (-_)", "_ _ (-2)"),
    ("_ (_ : Ring) _", "F _ (-2)"),
  )
  entries = each("a : {further}\nb : {closer}", "b : {closer}\na : {further}")
  expect closest_name(entries, "∀ R : Ring, ∀ x : F R (-2)") == "b"
}

test "a tie goes to the earlier line" {
  patterns = ["F _ _", "_ (_ : _) _", "_ _ (-_)"]
  entries = "a : {patterns[each(0..3)]}\nb : {patterns[each(0..3)]}\nc : {patterns[each(0..3)]}"
  expect closest_name(entries, "∀ R : Ring, ∀ x : F R (-2)") == "a"
}

test "long words that differ only at the end are told apart" {
  long = each("a", "1", "α").repeat(300)
  entries = "a : {long}1\nb : {long}2"
  expect closest_name(entries, "∀ x : {long}2") == "b"
  expect closest_name(entries, "∀ x : {long}3") is none
}

// These have few kinds of symbol, so that many patterns match. `special` makes the other leaves.
fn random_expression(edit rng: random.Rng, depth: Int, special: [Text]) -> Text {
  roll = rng.below(if depth == 0 { 5 } else { 10 })
  if roll < 2 { return ["F", "2"][roll] }
  if roll < 5 { return special[rng.below(special.size)] }

  first = random_expression(edit rng, depth - 1, special)
  if roll == 5 { return "(-{first})" }
  second = random_expression(edit rng, depth - 1, special)
  if roll == 6 { return "({first} - {second})" }
  if first == "2" { "((2) {second})" } else { "({first} {second})" }
}

// The plain way, which tries every entry.
fn closest_by_search(entries: [Entry], sort: Term, sorts: [read Term]) -> Int? {
  var closest: Int? = none, most = -1
  for position, entry in entries {
    if matches(entry.pattern, sort, sorts) and entry.pattern.closeness() > most {
      closest = position
      most = entry.pattern.closeness()
    }
  }

  closest
}

test "the index finds the entry that trying each one would" (seed: u64) {
  var rng = random.new(seed)
  var entries = "", holes: List<Text> = ["_", "_", "_"]
  for _ in 0..rng.below(40) {
    written = random_expression(edit rng, rng.below(3), holes)
    entries.add("a : {written}\n")
    if written.size < 20 { holes.push("(_ : {written})") }
  }

  var binders = "", variables: List<Text> = ["(∀ y : F, y)"]
  for number in 0..30 {
    binders.add("∀ x{number} : {random_expression(edit rng, rng.below(4), variables)}, ")
    variables.push("x{number}")
  }

  letters_file = parse(entries)
  statement = term_of("{binders}0")
  var rest: read Term = statement, sorts = List<read Term>()
  while rest is :binder(_, _, sort, body) {
    expect letters_file.closest(sort, sorts) == closest_by_search(letters_file.entries, sort, sorts)
    sorts.push(sort)
    rest = body
  }
}
