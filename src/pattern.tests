import random
import ./legacy { BadLine }
import ./statements { term_of }
import ./term { Term }

test "a pattern has two forms that a statement doesn't" {
  expect parse("_") == :anything
  expect parse("Fin _") == :infix(:apply, :constant("Fin"), :anything)
  expect parse("(_ : Ring)") == :variable(:constant("Ring"))
  expect parse("(_ : (_ : _) → 02)")
    == :variable(:infix(:implies, :variable(:anything), :numeral("02")))
}

test "spacing and spare parentheses don't matter" {
  text = each("F(_:K)_>2", "\tF  ( _ : K ) _ > 2 ", "(((F) ((_ : (K)))) (_) > (2))")
  expect parse(text) == parse("F (_ : K) _ > 2")
}

test "a malformed pattern is refused" {
  (text, message) = each(
    ("", "expected a pattern before the end of the line"),
    ("_ >", "expected a pattern before the end of the line"),
    ("∀ n : Nat, Fin n", "expected a pattern, not '∀'"),
    ("F (λ _ : S, _)", "expected a pattern, not 'λ'"),
    ("Fin _n", "expected a pattern, not '_n'"),
    ("Matrix __", "expected a pattern, not '__'"),
    ("_1", "expected a pattern, not '_1'"),
    ("_ : Ring", "expected an operator, not ':'"),
    ("(R : Ring)", "expected ')', not ':'"),
    ("((_) : Ring)", "expected ')', not ':'"),
    ("(_ : _ : Ring)", "expected ')', not ':'"),
    ("(_ _ : Ring)", "expected ')', not ':'"),
    ("(_ :)", "expected a pattern, not ')'"),
    ("(Nat", "expected ')' before the end of the line"),
    ("Nat)", "expected an operator, not ')'"),
    ("Nat # counts", "expected an operator, not '#'"),
    ("Fin\u{a0}2", "expected an operator, not '\u{a0}'"),
    ("_ < _ ≤ _", "'≤' after '<' needs parentheses"),
    ("Fin 0x1F", "'0x1F' is neither a numeral nor a name"),
    ("Fin 2_", "'2_' is neither a numeral nor a name"),
    ("_ < 1 000", "a numeral can only be applied if it's in parentheses, as in '(2) x'"),
    ("Fin (2(_ + 1))", "a numeral can only be applied if it's in parentheses, as in '(2) x'"),
  )
  expect parse(text) fails Malformed { message }
}

fn exactly(term: Term) -> Pattern {
  match term {
    :constant(name) => :constant(name)
    :numeral(digits) => :numeral(digits)
    :prefix(operator, operand) => :prefix(operator, exactly(operand))
    :infix(operator, left, right) => :infix(operator, exactly(left), exactly(right))
    :variable(_) | :binder(_, _, _, _) => panic("the text has no binder")
  }
}

fn as_statement(text: Str) -> Pattern? {
  exactly(term_of(text)) catch _ { none }
}

fn as_pattern(text: Str) -> Pattern? {
  parse(text) catch _ { none }
}

fn expect_same_as_encoder(text: Str) {
  expect (text, as_pattern(text)) == (text, as_statement(text))
}

test "every pair of operators groups as it does for the encoder" {
  for first in Infix.all {
    for second in Infix.all {
      for prefix in ["", "¬", "-"] {
        expect_same_as_encoder("{prefix}a{first.symbol}b{second.symbol}c")
        expect_same_as_encoder("a{first.symbol}{prefix}b{second.symbol}c")
      }
    }
  }
}

const operands: List<Text> = ["a", "x1'", "α", "0", "02"]

const oddities: List<Text> = [
  "(",
  ")",
  "¬",
  "-",
  "'",
  ",",
  "λ",
  "é",
  "\t",
  "\x0b",
  "\x0c",
  "\u{a0}",
]

fn random_text(edit rng: random.Rng, operators: Int) -> Text {
  if rng.below(30) == 0 {
    return oddities[rng.below(oddities.size)] + random_text(edit rng, operators)
  }

  if rng.below(5) == 0 { return "({random_text(edit rng, operators)})" }
  if operators == 0 { return operands[rng.below(operands.size)] }
  if rng.below(4) == 0 {
    return Prefix.all[rng.below(2)].symbol + random_text(edit rng, operators - 1)
  }

  on_left = rng.below(operators)
  symbol = Infix.all[rng.below(Infix.all.size)].symbol
  random_text(edit rng, on_left)
    + (if rng.below(2) == 0 { symbol } else { symbol.trim() })
    + random_text(edit rng, operators - 1 - on_left)
}

test "a text with no `_` or binder is read or refused just as the encoder does" (seed: u64) {
  var rng = random.new(seed)
  for round in 0..60 { expect_same_as_encoder(random_text(edit rng, round % 10)) }
}

// Returns every text of up to `size` of these characters.
fn short_texts(characters: Str, size: Int) -> List<Text> {
  if size == 0 { return [""] }
  var texts: List<Text> = [""]
  for shorter in short_texts(characters, size - 1) {
    for c in characters.chars { texts.push("{shorter}{c}") }
  }

  texts
}

fn words_in(pattern: Pattern) -> List<Text> {
  match pattern {
    :anything => ["_"]
    :constant(word) | :numeral(word) => [word]
    :variable(inner) | :prefix(_, inner) => words_in(inner)
    :infix(_, left, right) => words_in(left) + words_in(right)
  }
}

// A word is what a person sees as one: all that lies between spaces, signs and parentheses.
test "each word is read whole, and spaces around a sign only matter between two minuses" {
  for text in short_texts("1eα_' -()", 4) {
    var spaced = text
    for sign in ["-", "(", ")"] { spaced = spaced.replace(sign, " {sign} ") }
    words = spaced.words().map(word => "{word}").filter(word => word is not "-" | "(" | ")")
    for read in [as_statement(text), as_pattern(text)] {
      if read is some(pattern) { expect (text, words_in(pattern)) == (text, words) }
    }

    is_refused = text.contains("--")
    expect (text, as_statement(text))
      == (text, if is_refused { none } else { as_statement(spaced) })
    expect (text, as_pattern(text)) == (text, if is_refused { none } else { as_pattern(spaced) })
  }
}

test "whatever is around a `--`, the text is refused with advice on comments" (seed: u64) {
  var rng = random.new(seed)
  message = "two minus signs can't touch, and a comment is a line that begins with '#'"
  gap = each("", " ")
  for round in 0..30 {
    text = "{random_text(edit rng, round % 5)}{gap}--{gap}{random_text(edit rng, round % 3)}"
    expect term_of(text) fails BadLine { line: 1, message }
    expect parse(text) fails Malformed { message }
  }
}
