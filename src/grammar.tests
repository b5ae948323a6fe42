// A grammar that's too strict would let the printer's proof pass with needless parentheses, and one
// that's too loose would let it pass with too few. So it has to allow just what the encoder does.
import random
import ./legacy { Legacy }

// If `is_explicit`, every part is in parentheses and every variable has its sort.
fn text_of(written: Written, is_explicit: Bool) -> Text {
  text = match written {
    :name(word) | :numeral(word) => word
    :enclosed(inner) => "({text_of(inner, is_explicit)})"
    :prefix(:negative, operand) if operand is :prefix(:negative, _) =>
      "- {text_of(operand, is_explicit)}"
    :prefix(operator, operand) => "{operator.symbol}{text_of(operand, is_explicit)}"
    :infix(operator, left, right) =>
      "{text_of(left, is_explicit)}{operator.symbol}{text_of(right, is_explicit)}"
    :binder(kind, name, _, body, true) if not is_explicit =>
      "{kind.symbol} {name}{text_of(body, false).trim_prefix(kind.symbol)}"
    :binder(kind, name, sort, body, _) =>
      "{kind.symbol} {name} : {text_of(sort, is_explicit)}, {text_of(body, is_explicit)}"
  }

  if is_explicit { "({text})" } else { text }
}

fn is_read_as_meant(written: Written) -> Bool {
  read = Legacy.encode("t: {text_of(written, false)}") catch _ { return false }
  read == Legacy.encode("t: {text_of(written, true)}")
}

// Puts parentheses in at random, whether or not they're needed.
fn random_written(edit rng: random.Rng, operators: Int) -> Written {
  if rng.below(4) == 0 { return :enclosed(random_written(edit rng, operators)) }
  if operators == 0 {
    return if rng.below(4) == 0 { :numeral("2") } else { :name("x") }
  }

  roll = rng.below(8)
  if roll < 2 {
    return :prefix(Prefix.all[roll], random_written(edit rng, operators - 1))
  }

  in_first = rng.below(operators)
  first = random_written(edit rng, in_first)
  second = random_written(edit rng, operators - 1 - in_first)
  kind = Binder.all[rng.below(Binder.all.size)]
  match roll {
    2 => :binder(kind, "x", first, second, false)
    3 => :binder(kind, "y", first, :binder(kind, "x", first, second, false), true)
    else => :infix(Infix.all[rng.below(Infix.all.size)], first, second)
  }
}

test "the grammar allows just what the encoder reads as it was meant" (seed: u64) {
  var rng = random.new(seed)
  for round in 0..120 {
    written = random_written(edit rng, 2 + round % 6)
    text = text_of(written, false)
    is_read = is_read_as_meant(written)
    claim spelling(written) == text.bytes
    claim is_grammatical(written) == is_read
    claim not (is_grammatical(written) and text.contains("--"))
    claim pair_count(written) == text.count("(")
  }
}
