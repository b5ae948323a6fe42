// README.md's table of operators is the authority. These tests read it, and hold the printer's
// table and the encoder's to it separately, so that the same slip in both can't pass.
import ./legacy { BadLine, Legacy }
import ./statements { archive_of, with_minuses_apart }

const readme: [u8] = embed "../README.md"

type Form = binder | prefix | infix(Grouping)

// An infix symbol has its spaces. The level is the row's position, counted from 0.
data Documented { symbol: Text, word: Text, level: Int, form: Form }

fn documented_operators() -> List<Documented> {
  lines = (readme.utf8() else panic("README.md is text")).lines()
  heading = lines.find_where(line => line.starts_with("| From loosest to tightest |"))
    else panic("README.md has the table")

  var operators = List<Documented>()
  for level, row in lines[heading + 2..] {
    if row.is_empty() { break }
    [_, samples, words, side, _] = row.split('|').list() else panic("a row has three cells")
    pieces = samples.split('`').list()
    expect pieces.size == 2 * words.split(',').count() + 1
    for at, word in words.split(',').list() {
      (symbol, form) = read_sample(pieces[2 * at + 1], side.trim())
      operators.push(Documented { symbol, word: word.trim(), level, form })
    }
  }

  operators
}

fn read_sample(sample: Str, side: Str) -> (Text, Form) {
  if side.is_empty() {
    if sample.strip_suffix(" x : S, b") is some(symbol) { return (symbol, :binder) }
    return (sample.strip_suffix("a") else panic("{sample} isn't a prefix operator"), :prefix)
  }

  grouping: Grouping = match side {
    "the left" => :left
    "the right" => :right
    "neither side" => :neither
    else => panic("{side} isn't a side")
  }

  (if sample == "f x" { " " } else { " {sample} " }, :infix(grouping))
}

test "the printer's operators are README.md's" {
  binders = Binder.all.map(kind => Documented {
    symbol: kind.symbol,
    word: kind.name,
    level: 0,
    form: :binder,
  })

  prefixes = Prefix.all.map(op => Documented {
    symbol: op.symbol,
    word: op.word,
    level: op.level,
    form: :prefix,
  })

  infixes = Infix.all.map(op => Documented {
    symbol: op.symbol,
    word: op.word,
    level: op.level,
    form: :infix(op.grouping),
  })

  expect (binders + prefixes + infixes).sorted_by(op => op.word[..])
    == documented_operators().sorted_by(op => op.word[..])
}

// The operator's text up to its last operand. `first` is its left operand or its sort.
fn Documented.opening(self, first: Str) -> Text {
  match @form {
    :binder => "{@symbol} x : {first}, "
    :prefix => @symbol
    :infix(_) => "{first}{@symbol}"
  }
}

// Adds the node for `opening`'s `first`, if it has one, and returns the start of the operator's.
fn Documented.begin_node(self, first: Str, edit nodes: List<Text>) -> Text {
  if @form is :prefix { return @word }
  nodes.push("const {first}")
  if @form is :binder { "{@word} x {nodes.size - 1}" } else { "{@word} {nodes.size - 1}" }
}

// `a + (b * c)`, for any two operators.
fn nested_on_the_right(first: Documented, second: Documented) -> Text {
  var nodes = List<Text>()
  outer = first.begin_node("a", edit nodes)
  inner = second.begin_node("b", edit nodes)
  nodes.push("const c")
  nodes.push("{inner} {nodes.size - 1}")
  nodes.push("{outer} {nodes.size - 1}")
  archive_of(nodes)
}

// `(a + b) * c`, for any operator and an infix one.
fn nested_on_the_left(first: Documented, second: Documented) -> Text {
  var nodes = List<Text>()
  inner = first.begin_node("a", edit nodes)
  nodes.push("const b")
  nodes.push("{inner} {nodes.size - 1}")
  nodes.push("const c")
  nodes.push("{second.word} {nodes.size - 2} {nodes.size - 1}")
  archive_of(nodes)
}

test "the encoder groups every pair of operators as README.md says" {
  operators = documented_operators()
  for first in operators {
    for second in operators {
      :infix(grouping) = second.form else continue
      line = "t: {first.opening("a")}{second.opening("b")}c"
      if first.level > second.level or (first.level == second.level and grouping == :left) {
        expect Legacy.encode(line) == nested_on_the_left(first, second)
      } else if first.level < second.level or grouping == :right {
        expect Legacy.encode(line) == nested_on_the_right(first, second)
      } else {
        expect Legacy.encode(line) fails BadLine { line: 1, .. }
      }
    }
  }
}

test "the encoder lets a binder or a prefix operator begin any operand but an argument" {
  operators = documented_operators()
  for first in operators {
    for second in operators.filter(op => op.form is not :infix(_)) {
      line = with_minuses_apart("t: {first.opening("a")}{second.opening("b")}c")
      encoded = Legacy.encode(line) catch _ { "" }
      expect (encoded == nested_on_the_right(first, second)) == (first.word != "apply")
    }
  }
}

// A name that the archive's reader allows and the encoder doesn't would have its theorem left out.
test "both sides allow just README.md's characters in a name" {
  latin = "abcdefghijklmnopqrstuvwxyzABCDEFGHIJKLMNOPQRSTUVWXYZ"
  letters = "{latin}αβγδεζηθικμνξοπρςστυφχψωΑΒΓΔΕΖΗΘΙΚΛΜΝΞΟΠΡΣΤΥΦΧΨΩ".char_list()
  for code in 0..0x500 {
    c = Char.of(u32(code)) else panic("these are all characters")
    can_follow = letters.has(c) or c is '0'..='9' | '_' | '\''
    for (word, is_allowed) in [("{c}a", letters.has(c)), ("a{c}a", can_follow)] {
      encoded = Legacy.encode("t: {word}") catch _ { "" }
      expect is_name(word) == is_allowed
      expect (encoded == archive_of(["const {word}"])) == is_allowed
    }
  }
}
