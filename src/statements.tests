// Helpers that make statements for the other tests.
import random
import ./archive
import ./legacy { Legacy }
import ./syntax { Binder, Infix, Prefix }
import ./term { Term }

// Numbers the nodes, and makes the last one the statement of a theorem `t`.
pub fn archive_of(nodes: [Text]) -> Text {
  var text = "nameless 1\n"
  for number, node in nodes { text.add("{number} {node}\n") }
  "{text}theorem t {nodes.size - 1}\nend\n"
}

// The encoder can't make hints that clash. So a test writes a variable as `x_2`, and so on up to
// `x_6`, and this gives it the hint `x` in the encoded archive.
pub fn with_clashes(encoded: Str) -> Text {
  var text: Text = encoded
  for number in 2..=6 { text = text.replace("_{number} ", " ") }
  text
}

pub fn archive_with_clashes(statement: Str) -> Text {
  with_clashes(Legacy.encode("t: {statement}"))
}

pub fn term_of(statement: Str) -> Term {
  stored = archive.parse(archive_with_clashes(statement))
  stored.expand(stored.theorems[0], 1_000_000)
}

// Text that a test has pieced together may have minus signs that touch, and would be refused just
// for that. Matches don't overlap, so the first pass leaves `---` as `- --`.
pub fn with_minuses_apart(text: Str) -> Text { text.replace("--", "- -").replace("--", "- -") }

// Hints and constants come from these few names, which the program also makes up, so they clash.
pub const plain_names: List<Text> = ["n", "m", "x", "n1", "Nat", "α"]

// With these, a hint's primed names are often in use as well.
pub const primed_names: List<Text> = ["n", "n", "n", "n'", "n'", "n''", "n'''", "n''''", "x"]

// Returns an archive of one theorem, `t`, that has `operators` operators and binders.
pub fn random_archive(edit rng: random.Rng, operators: Int, names: [Text] = plain_names) -> Text {
  var nodes = Map<Text, Int>()
  _ = add_random_node(edit rng, operators, 0, names, edit nodes)
  archive_of(nodes.keys())
}

// Returns a letters file for those archives. Its names are theirs too, or as long as they may be.
pub fn random_letters_file(edit rng: random.Rng, names: [Text] = plain_names) -> Text {
  patterns = names + ["_", "2", "_ _", "¬_", "(_ : _)", "(_ : n)", "(_ : (_ : _))"]
  var text = "", choices = Set.of(names).keys() + ["y", "n2", "ω".repeat(16)]
  for _ in 0..rng.below(8) {
    rng.shuffle(edit choices)
    text.add("{choices[..1 + rng.below(3)].join(" ")} : {patterns[rng.below(patterns.size)]}\n")
  }

  text
}

fn add_random_node(
  edit rng: random.Rng,
  operators: Int,
  binders: Int,
  names: [Text],
  edit nodes: Map<Text, Int>,
) -> Int {
  name = names[rng.below(names.size)]
  roll = rng.below(10)
  node = if operators == 0 {
    if roll < 6 and binders > 0 {
      "var {rng.below(binders)}"
    } else if roll < 9 {
      "const {name}"
    } else {
      "num 2"
    }
  } else if roll < 2 {
    operand = add_random_node(edit rng, operators - 1, binders, names, edit nodes)
    "{Prefix.all[rng.below(Prefix.all.size)].word} {operand}"
  } else if roll < 6 {
    on_left = rng.below(operators)
    left = add_random_node(edit rng, on_left, binders, names, edit nodes)
    right = add_random_node(edit rng, operators - 1 - on_left, binders, names, edit nodes)
    operator = if roll == 2 { Infix.apply } else { Infix.all[rng.below(Infix.all.size)] }
    "{operator.word} {left} {right}"
  } else {
    in_sort = if roll == 6 { rng.below(operators) } else { 0 }
    sort = add_random_node(edit rng, in_sort, binders, names, edit nodes)
    body = add_random_node(edit rng, operators - 1 - in_sort, binders + 1, names, edit nodes)
    hint = if rng.below(3) == 0 { "_" } else { name[..] }
    "{Binder.all[rng.below(Binder.all.size)].name} {hint} {sort} {body}"
  }

  count = nodes.size
  nodes.get_or_insert(node, count)
}
