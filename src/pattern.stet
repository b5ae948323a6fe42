// A pattern says which sorts an entry of a letters file is for. README.md describes them.
import scan
import ./syntax { Infix, Prefix, can_continue_name, is_name, is_numeral }
import ./term { Term }

pub type Pattern =
  | anything                 // `_`
  | variable(sort: Pattern)  // `(_ : P)`
  | constant(Text)
  | numeral(Text)
  | prefix(Prefix, Pattern)
  | infix(Infix, Pattern, Pattern)

// What README.md says that a pattern matches. `sorts` has the sorts of the binders around the term,
// with the innermost last.
pub spec fn is_match(pattern: Pattern, term: Term, sorts: [Term]) -> Bool {
  pattern is :anything or match term {
    :variable(index) => {
      outside = sorts.size - 1 - index
      pattern is :variable(sort)
        and outside >= 0
        and is_match(sort, sorts[outside], sorts[..outside])
    }
    :constant(name) => pattern is :constant(written) and written == name
    :numeral(digits) => pattern is :numeral(written) and written == digits
    :prefix(operator, operand) =>
      pattern is :prefix(written, inner) and written == operator and is_match(inner, operand, sorts)
    :infix(operator, left, right) => pattern is :infix(written, first, second)
      and written == operator
      and is_match(first, left, sorts)
      and is_match(second, right, sorts)
    :binder(_, _, _, _) => false
  }
}

// What README.md says that a pattern's closeness is.
pub spec fn closeness(pattern: Pattern) -> Int {
  match pattern {
    :anything => 0
    :variable(sort) => closeness(sort) + 1
    :constant(_) | :numeral(_) => 1
    :prefix(_, operand) => closeness(operand) + 1
    :infix(_, left, right) => closeness(left) + 1 + closeness(right)
  }
}

pub fn matches(pattern: Pattern, term: Term, sorts: [read Term]) -> Bool {
  claim result == is_match(pattern, term, sorts)

  match pattern {
    :anything => true
    :variable(sort) => {
      :variable(index) = term else return false
      at = sorts.size - 1 - index
      at >= 0 and matches(sort, sorts[at], sorts[..at])
    }
    :constant(name) => term is :constant(constant) and constant == name
    :numeral(digits) => term is :numeral(written) and written == digits
    :prefix(operator, operand) =>
      term is :prefix(written, inner) and written == operator and matches(operand, inner, sorts)
    :infix(operator, left, right) => term is :infix(written, first, second)
      and written == operator
      and matches(left, first, sorts)
      and matches(right, second, sorts)
  }
}

// Of the patterns that match a sort, the one with the greatest closeness is used.
pub fn Pattern.closeness(self) -> Int {
  claim result == closeness(self)

  match self {
    :anything => 0
    :constant(_) | :numeral(_) => 1
    :variable(inner) | :prefix(_, inner) => 1 + inner.closeness()
    :infix(_, left, right) => 1 + left.closeness() + right.closeness()
  }
}

pub data Malformed { message: Text }

// This recurses, so the caller has to limit the text's size.
pub fn parse(text: Str) -> Pattern {
  var parser = Parser { tokens: split_into_tokens(text) }
  pattern = parser.expression(0)
  if parser.peek() is not none { fail parser.unexpected("an operator") }
  pattern
}

// A token is a run of the characters that names and numerals have, or any one other character.
fn split_into_tokens(text: Str) -> List<Text> {
  if text.contains("--") {
    fail Malformed {
      message: "two minus signs can't touch, and a comment is a line that begins with '#'",
    }
  }

  var input = scan.new(text), tokens = List<Text>()
  while input.peek() is some(first) {
    token: Text = if can_continue_name(first) {
      input.eat_chars_while(can_continue_name)
    } else {
      _ = input.next()
      "{first}"
    }

    if first.is_digit() and not is_numeral(token) {
      fail Malformed { message: "'{token}' is neither a numeral nor a name" }
    }

    if not token.trim().is_empty() { tokens.push(token) }
  }

  tokens
}

type Parser { tokens: List<Text>, at: Size = 0 }

fn Parser.peek(self) -> Str? { @tokens.get(@at) }

fn Parser.unexpected(self, wanted: Str) -> Malformed {
  found = if @peek() is some(token) { ", not '{token}'" } else { " before the end of the line" }
  Malformed { message: "expected {wanted}{found}" }
}

// Reads as far as the first operator whose level is below `lowest`.
fn Parser.expression(edit self, lowest: Int) -> Pattern {
  var pattern = @operand()
  while @next_operator() is some(operator) and operator.level >= lowest {
    @at += 1
    right = @expression(operator.level + if operator.grouping == :right { 0 } else { 1 })
    pattern = :infix(operator, pattern, right)
    if operator.grouping == :neither
        and @next_operator() is some(next)
        and next.level == operator.level {
      message = "'{next.symbol.trim()}' after '{operator.symbol.trim()}' needs parentheses"
      fail Malformed { message }
    }
  }

  pattern
}

// This is never an application, which has no token of its own.
fn Parser.next_operator(self) -> Infix? {
  token = try @peek()
  Infix.all.first_where(operator => operator.symbol.trim() == token)
}

fn Parser.operand(edit self) -> Pattern {
  token = @peek() else fail @unexpected("a pattern")
  operator = Prefix.all.first_where(known => known.symbol == token) else return @application()
  @at += 1
  :prefix(operator, @expression(operator.level + 1))
}

// Reads an atom and any arguments that follow it, which bind more tightly than any operator.
fn Parser.application(edit self) -> Pattern {
  is_bare_numeral = @peek() is some(token) and is_numeral(token)
  var pattern = @atom()
  while @is_at_argument() {
    if is_bare_numeral {
      fail Malformed {
        message: "a numeral can only be applied if it's in parentheses, as in '(2) x'",
      }
    }

    pattern = :infix(:apply, pattern, @atom())
  }

  pattern
}

fn Parser.is_at_argument(self) -> Bool {
  @peek() is some(token) and (token == "(" or token.char_list().all(can_continue_name))
}

// Reads one word, or a pattern in parentheses.
fn Parser.atom(edit self) -> Pattern {
  token: Text = @peek() else fail @unexpected("a pattern")
  if token == "(" { return @enclosed() }

  pattern: Pattern = if token == "_" {
    :anything
  } else if is_name(token) {
    :constant(token)
  } else if is_numeral(token) {
    :numeral(token)
  } else {
    fail @unexpected("a pattern")
  }

  @at += 1
  pattern
}

fn Parser.enclosed(edit self) -> Pattern {
  is_variable = @tokens[@at..] is ["(", "_", ":", ..]
  @at += if is_variable { 3 } else { 1 }
  inside = @expression(0)
  if @peek() is not some(")") { fail @unexpected("')'") }
  @at += 1
  if is_variable { :variable(inside) } else { inside }
}
