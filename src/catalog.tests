import random
import system { FakeLog, FakeStdout }
import ./legacy { Legacy }
import ./statements {
  archive_with_clashes, plain_names, primed_names, random_archive, random_letters_file,
  with_minuses_apart,
}
import ./syntax

with Log = FakeLog.new(), Stdout, Console = FakeStdout.new()

test "a statement that the encoder doesn't confirm isn't printed" {
  stored = archive.parse(Legacy.encode("t: a < b\nu: c"))
  other = Checker.open(Legacy.encode("t: b < a\nu: c"))
  expect not print(stored, other, 100, LettersFile())
  expect Stdout.out == "u: c\n"
  expect Log.lines is [line]
    and line.contains("t is left out: its readable form doesn't encode back")
}

test "a statement that drops a hint for no reason isn't printed" {
  stored = archive.parse(Legacy.encode("t: ∀ _a : Nat, _a\nu: c"))
  other = Checker.open(Legacy.encode("t: ∀ a : Nat, a\nu: c"))
  expect not print(stored, other, 100, LettersFile())
  expect Stdout.out == "u: c\n"
  expect Log.lines is [line] and line.contains("t is left out: its readable form drops a hint")
}

test "each reason has its own words, and the theorem after it is still printed" {
  var text = "nameless 1\n0 var 0\n1 num 1\n"
  for number in 2..=4097 { text.add("{number} neg {number - 1}\n") }
  text.add("4098 add 3000 3000\n")
  text.add("theorem loose 0\ntheorem a 1\ntheorem deep 4097\ntheorem b 2\n")
  text.add("theorem large 4098\ntheorem c 3\nend\n")

  expect not print(archive.parse(text), Checker.open(text), 5000, LettersFile())
  expect Stdout.out == "a: 1\nb: -1\nc: - -1\n"
  expect Log.lines == [
    "theorems: loose is left out: it has a variable that nothing introduces",
    "theorems: deep is left out: it's more than 4,096 levels deep",
    "theorems: large is left out: it has more than 5,000 symbols (see --max-symbols)",
  ]
}

test "a long name that's shared many times is left out, and the next theorem is printed" {
  var text = "nameless 1\n0 num 1\n1 const {"a".repeat(10_000)}\n"
  for number in 2..=9 { text.add("{number} add {number - 1} {number - 1}\n") }
  text.add("theorem long 9\ntheorem short 0\nend\n")

  expect not print(archive.parse(text), Checker.open(text), 1000, LettersFile())
  expect Stdout.out == "short: 1\n"
  expect Log.lines == [
    "theorems: long is left out: its names and numerals take more than 100,000 bytes"
      + " (see --max-symbols)",
  ]
}

fn line_of(text: Str, entries: Str = "") -> Text {
  stored = archive.parse(text)
  catalog_line(stored, stored.theorems[0], 1000, letters_file.parse(entries))
}

test "a printed statement encodes back, and the old reader sees no change in it" (seed: u64) {
  set_time_limit(120s)
  var rng = random.new(seed)
  names = each(plain_names, primed_names)
  for operators in 0..40 {
    text = random_archive(edit rng, operators, names)
    line = line_of(text)
    expect Checker.open(text).compare(0, line) == :faithful

    encoded = Legacy.encode(line)
    expect Legacy.numbered_catalog(encoded) == Legacy.numbered_catalog(text)

    // Now every name is a hint that causes no clash, so all of them stay.
    expect line_of(encoded) == line
  }
}

// Puts `?` for each name that isn't one of the archive's hints or constants.
fn without_made_up_names(line: Str, text: Str) -> Text {
  given = text.words().list()
  var spaced: Text = line
  for symbol in ["(", ")", ",", "¬", "-"] { spaced = spaced.replace(symbol, " {symbol} ") }
  spaced.split(' ')
    .map(word => if syntax.is_name(word) and not given.has(word) { "?" } else { word })
    .join(" ")
}

test "a letters file changes only made-up names, and the encoder confirms the line" (seed: u64) {
  set_time_limit(120s)
  var rng = random.new(seed)
  names = each(plain_names, primed_names)
  for operators in 0..40 {
    text = random_archive(edit rng, operators, names)
    line = line_of(text, random_letters_file(edit rng, names))
    expect Checker.open(text).compare(0, line) == :faithful
    expect without_made_up_names(line, text) == without_made_up_names(line_of(text), text)
  }
}

test "a letters file that takes a primed name doesn't change the lists" {
  text = archive_with_clashes("∀ _a n n_2 n'' : S, F n n''")
  expect line_of(text) == "t: ∀ s n n' n'' : S, F n n''"
  expect line_of(text, "n' : S") == "t: ∀ n' n n''' n'' : S, F n n''"

  again = archive_with_clashes("∀ _a n n_2 : S, ∃ n_3 n'' : S, F n n''")
  expect line_of(again) == "t: ∀ s n n' : S, ∃ n''' n'' : S, F n n''"
  expect line_of(again, "n' : S") == "t: ∀ n' n n''' : S, ∃ n'1 n'' : S, F n n''"
}

// A line is held whole, on both sides, so its size is what bounds the memory for one theorem.
test "the limit on symbols bounds a line's size, whichever words are long" (seed: u64) {
  var rng = random.new(seed)
  kind = each("const", "num", "forall", "exists", "lambda")
  entries = each("", "{"ω".repeat(16)} : _")
  first = if kind == "num" { "2" } else { "x" }
  for operators in 0..40 {
    size = rng.below(3000) + 1
    text = random_archive(edit rng, operators)
    stored = archive.parse(text.replace(" {kind} {first}", " {kind} {first.repeat(size)}"))
    max_symbols = 2 * operators + 1
    chosen = letters_file.parse(entries)
    line = catalog_line(stored, stored.theorems[0], max_symbols, chosen) catch _ {
      expect size > 100
      continue
    }

    expect line.size <= 150 * max_symbols
  }
}

// Returns the text once for each choice of which pairs of parentheses to keep.
fn every_bracketing(text: Str) -> List<Text> {
  var versions = List<Text>()
  for choice in 0..(1 << text.count("(")) {
    var version = "", open = List<Bool>(), pairs = 0
    for c in text.chars {
      var is_kept = true
      if c == '(' {
        is_kept = ((choice >> pairs) & 1) == 1
        open.push(is_kept)
        pairs += 1
      } else if c == ')' {
        is_kept = open.pop() else panic("the parentheses are balanced")
      }

      if is_kept { version.push_char(c) }
    }

    versions.push(with_minuses_apart(version))
  }

  versions
}

// The old reader writes every parenthesis, and the encoder says which choices of them will do.
fn expect_fewest_parentheses(text: Str) {
  checker = Checker.open(text)
  line = line_of(text)
  expect every_bracketing(line).filter(version => checker.compare(0, version) != :different)
    == [line]
  for version in every_bracketing(Legacy.numbered_catalog(text)) {
    if checker.compare(0, version) != :different { expect line.count("(") <= version.count("(") }
  }
}

test "no way of writing a statement has fewer parentheses" (seed: u64) {
  var rng = random.new(seed)
  for operators in 3..9 {
    expect_fewest_parentheses(random_archive(edit rng, operators))
  }
}

test "a long statement needs every pair of parentheses that it has" (seed: u64) {
  var rng = random.new(seed)
  text = random_archive(edit rng, 200)
  checker = Checker.open(text)
  line = line_of(text)
  expect checker.compare(0, line) == :faithful

  var open = List<Int>()
  for at, byte in line.bytes {
    if byte == '(' { open.push(at) }
    if byte != ')' { continue }
    start = open.pop() else panic("the parentheses are balanced")
    without = "{line[..start]}{line[start + 1..at]}{line[at + 1..]}"
    expect checker.compare(0, with_minuses_apart(without)) == :different
  }
}

// Each has a place for one operand.
fn every_context() -> List<Text> {
  var contexts: List<Text> = ["¬?", "-?", "∀ x : ?, a", "λ x : S, ?"]
  for operator in syntax.Infix.all {
    contexts.push("?{operator.symbol}a")
    contexts.push("a{operator.symbol}?")
  }

  contexts
}

test "every operator inside every other has the fewest parentheses" {
  set_time_limit(120s)  // It calls the Rust side so often that a busy machine slows it down.
  for outer in every_context() {
    for inner in every_context() {
      for operand in ["b", "(2)", "(¬b)", "(-b)", "(∃ y : S, y)"] {
        statement = outer.replace("?", "({inner.replace("?", operand)})")
        expect_fewest_parentheses(Legacy.encode("t: {statement}"))
      }
    }
  }
}

// The words of an archive, and some that come close.
const words: List<Text> = [
  "0",
  "1",
  "2",
  "7",
  "+1",
  "01",
  "_",
  "_0",
  "x",
  "λ",
  "var",
  "const",
  "num",
  "neg",
  "apply",
  "forall",
  "theorem",
  "end",
  "#",
  "\n",
  "\r",
  "\x0b",
  "\u{a0}",
  "",
]

test "a damaged archive is refused, or both readers agree on it" (seed: u64) {
  var rng = random.new(seed)
  for _ in 0..50 {
    var parts = random_archive(edit rng, 4).replace("\n", " \n ").split(' ').map(part => "{part}")
    parts[rng.below(parts.size)] = words[rng.below(words.size)]
    text = parts.join(" ")
    stored = archive.parse(text) catch _ { continue }
    checker = Checker.open(text)
    for position, theorem in stored.theorems {
      line = catalog_line(stored, theorem, 1000, LettersFile()) catch problem {
        expect problem == :loose_variable and Legacy.numbered_catalog(text).contains("_?")
        continue
      }

      expect checker.compare(position, line) == :faithful
    }
  }
}
