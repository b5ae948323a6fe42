// Reads an archive, and expands its shared subexpressions. README.md describes the format.
import ./syntax { Binder, Infix, Prefix, is_name, is_numeral }
import ./term { Term, byte_count, deepest, is_closed, level_count, symbol_count }

// A Term whose parts are the numbers of earlier nodes.
type Node =
  | variable(Size)
  | constant(Text)
  | numeral(Text)
  | prefix(Prefix, Size)
  | infix(Infix, Size, Size)
  | binder(kind: Binder, hint: Text?, sort: Size, body: Size)

pub type Theorem { pub readonly name: Text, root: Size }

pub type Archive { nodes: List<Node> = [], pub readonly theorems: List<Theorem> = [] }
  claim has_no_cycle(@nodes)
  claim every theorem in @theorems { theorem.root < @nodes.size }

spec fn has_no_cycle(nodes: [Node]) -> Bool {
  every number, node in nodes { refers_below(node, number) }
}

spec fn refers_below(node: Node, limit: Int) -> Bool {
  match node {
    :variable(_) | :constant(_) | :numeral(_) => true
    :prefix(_, operand) => operand < limit
    :infix(_, left, right) | :binder(_, _, left, right) => left < limit and right < limit
  }
}

// What the archive stores for a theorem, with its hints, however large that is.
pub spec fn Archive.statement(self, theorem: Theorem) -> Term {
  require @theorems.has(theorem)

  unshared(@nodes, theorem.root)
}

spec fn unshared(nodes: [Node], number: Int) -> Term {
  require has_no_cycle(nodes) and 0 <= number < nodes.size
  decreases number

  match nodes[number] {
    :variable(index) => :variable(index)
    :constant(name) => :constant(name)
    :numeral(digits) => :numeral(digits)
    :prefix(operator, operand) => :prefix(operator, unshared(nodes, operand))
    :infix(operator, left, right) => :infix(operator, unshared(nodes, left), unshared(nodes, right))
    :binder(kind, hint, sort, body) =>
      :binder(kind, hint, unshared(nodes, sort), unshared(nodes, body))
  }
}

pub table Flaw | message: Str {
  no_header    | "an archive begins with 'nameless 1'"
  no_end       | "there's no 'end', so the archive may have been cut short"
  after_end    | "there's more after 'end'"
  unknown_line | "expected the next node's number, 'theorem' or 'end'"
  unknown_node | "no kind of node has this name and this many parts"
  bad_name     | "a name is a letter, and then any letters, digits, _ or '"
  bad_number   | "expected a number"
  not_earlier  | "expected the number of an earlier node"
}

pub data Damaged { line: Int, flaw: Flaw }

// Whether the archive has just the nodes and the theorems that these lines give, in their order.
pub spec fn Archive.is_read_from(self, lines: [Str]) -> Bool {
  node_lines = lines.filter(line => is_node_line(line.word_list()))
  theorem_lines = lines.filter(line => is_theorem_line(line.word_list()))
  node_lines.size == @nodes.size
    and theorem_lines.size == @theorems.size
    and (every at, node in @nodes { gives_node(node_lines[at].word_list(), at, node) })
    and (every at, theorem in @theorems { gives_theorem(theorem_lines[at].word_list(), theorem) })
}

spec fn is_node_line(words: [[u8]]) -> Bool {
  words is [first, ..] and first.get(0) is some('0'..='9')
}

spec fn is_theorem_line(words: [[u8]]) -> Bool { words is [first, ..] and first == "theorem".bytes }

spec fn gives_theorem(words: [[u8]], theorem: Theorem) -> Bool {
  words is [_, name, root] and name == theorem.name.bytes and says(root, theorem.root)
}

spec fn gives_node(words: [[u8]], number: Int, node: Node) -> Bool {
  words.size >= 1 and says(words[0], number) and describes(words[1..], node)
}

spec fn describes(words: [[u8]], node: Node) -> Bool {
  match node {
    :variable(index) => words is [word, digits] and word == "var".bytes and says(digits, index)
    :constant(name) => words is [word, written] and word == "const".bytes and written == name.bytes
    :numeral(digits) => words is [word, written] and word == "num".bytes and written == digits.bytes
    :prefix(operator, operand) =>
      words is [word, first] and word == operator.word.bytes and says(first, operand)
    :infix(operator, left, right) => words is [word, first, second]
      and word == operator.word.bytes
      and says(first, left)
      and says(second, right)
    :binder(kind, hint, sort, body) => words is [word, name, first, second]
      and word == kind.name.bytes
      and (if name == "_".bytes { hint is none } else { hint is some(text) and text.bytes == name })
      and says(first, sort)
      and says(second, body)
  }
}

spec fn says(word: [u8], number: Int) -> Bool { value_of_digits(word, 10) == number }

pub fn parse(text: Str) -> Archive {
  // No theorem is skipped, and each node is what its line says, with its hint.
  claim if succeeds { result.is_read_from(text.lines()) }
  claim never panics

  var archive = Archive {}, has_begun = false, has_ended = false
  lines = text.lines()
  for index, line in lines {
    invariant archive.is_read_from(lines[..index])

    words = line.words().list()
    if words.is_empty() or words[0].starts_with("#") { continue }
    if has_ended { fail Damaged { line: index + 1, flaw: :after_end } }
    if not has_begun {
      if words is not ["nameless", "1"] { fail Damaged { line: index + 1, flaw: :no_header } }
      has_begun = true
    } else if words is ["end"] {
      has_ended = true
    } else {
      archive.add_line(words) catch flaw { fail Damaged { line: index + 1, flaw } }
    }
  }

  if not has_begun { fail Damaged { line: 1, flaw: :no_header } }
  if not has_ended { fail Damaged { line: lines.size, flaw: :no_end } }
  archive
}

fn Archive.add_line(edit self, words: [Str]) {
  claim if succeeds and is_theorem_line(words) {
    @nodes == old @nodes
      and @theorems.last() is some(theorem)
      and @theorems == old @theorems + [theorem]
      and gives_theorem(words, theorem)
  }

  claim if succeeds and not is_theorem_line(words) {
    is_node_line(words)
      and @theorems == old @theorems
      and @nodes.last() is some(node)
      and @nodes == old @nodes + [node]
      and gives_node(words, (old @nodes).size, node)
  }

  match words {
    ["theorem", name, root] => {
      theorem = Theorem { name: parse_name(name), root: @earlier(root) }
      @theorems.push(theorem)
    }
    [number, ..] if number.parse_digits(10) == @nodes.size => {
      node = @parse_node(words[1..])
      @nodes.push(node)
    }
    else => fail Flaw.unknown_line
  }
}

fn Archive.parse_node(self, words: [Str]) -> Node {
  claim if succeeds {
    describes(words, result) and refers_below(result, @nodes.size)
  }

  match words {
    ["var", index] => :variable(parse_size(index) else fail Flaw.bad_number)
    ["const", name] => :constant(parse_name(name))
    ["num", digits] => if is_numeral(digits) { :numeral(digits) } else { fail Flaw.bad_number }
    [word, operand] => {
      operator = Prefix.all.first_where(known => known.word == word) else fail Flaw.unknown_node
      :prefix(operator, @earlier(operand))
    }
    [word, left, right] => {
      operator = Infix.all.first_where(known => known.word == word) else fail Flaw.unknown_node
      :infix(operator, @earlier(left), @earlier(right))
    }
    [word, name, sort, body] => {
      kind = Binder.from_name(word) else fail Flaw.unknown_node
      hint: Text? = if name == "_" { none } else { parse_name(name) }
      :binder(kind, hint, @earlier(sort), @earlier(body))
    }
    else => fail Flaw.unknown_node
  }
}

fn parse_name(word: Str) -> Text {
  if is_name(word) { word } else { fail Flaw.bad_name }
}

fn parse_size(word: Str) -> Size? { Size.of(try word.parse_digits(10)) }

// A node can only refer to those before it, which rules out a cycle.
fn Archive.earlier(self, word: Str) -> Size {
  if parse_size(word) is some(number) and number < @nodes.size { return number }
  fail Flaw.not_earlier
}

pub type Unexpandable = loose_variable | too_large | too_long | too_deep

// The reasons for leaving a theorem out, as README.md gives them.
pub spec fn is_true_of(reason: Unexpandable, statement: Term, max_symbols: Int) -> Bool {
  match reason {
    :loose_variable => not is_closed(statement, 0)
    :too_large => symbol_count(statement) > max_symbols
    :too_long => byte_count(statement, []) > 100 * max_symbols
    :too_deep => level_count(statement) > 4096
  }
}

// A name can be any length, and is written out at each use, so counting symbols isn't enough.
pub fn max_bytes(max_symbols: Size) -> Int { 100 * max_symbols }

// How much more a statement may expand to.
data Room { symbols: Size, bytes: Int }

fn Room.use_bytes(edit self, size: Size) {
  if size > @bytes { fail Unexpandable.too_long }
  @bytes -= size
}

// A few dozen nodes can stand for more symbols than would fit in any memory, hence `max_symbols`.
pub fn Archive.expand(self, theorem: Theorem, max_symbols: Size) -> Term {
  proved require @theorems.has(theorem)
  spec stored = @statement(theorem)

  // Expanding changes nothing, not even a hint.
  claim if succeeds { result == stored }

  // It fails just when there's a reason to, and the one that it gives is true.
  claim fails == any reason: Unexpandable { is_true_of(reason, stored, max_symbols) }
  claim if fails reason { is_true_of(reason, stored, max_symbols) }

  var hint_sizes = List<Size>(), room = Room { symbols: max_symbols, bytes: max_bytes(max_symbols) }
  @expand_node(theorem.root, deepest, edit hint_sizes, edit room)
}

// `hint_sizes` is for the binders around this use of the node. Another use may have others.
fn Archive.expand_node(
  self,
  number: Size,
  levels_left: Size,
  edit hint_sizes: List<Size>,
  edit room: Room,
) -> Term {
  proved require number < @nodes.size and room.bytes >= 0
  decreases levels_left
  spec stored = unshared(@nodes, number)
  claim if succeeds {
    result == stored
      and hint_sizes == old hint_sizes
      and is_closed(stored, hint_sizes.size)
      and level_count(stored) <= levels_left
      and room.symbols == old room.symbols - symbol_count(stored)
      and room.bytes == old room.bytes - byte_count(stored, hint_sizes)
      and room.bytes >= 0
  }

  claim if fails :loose_variable { not is_closed(stored, (old hint_sizes).size) }
  claim if fails :too_large { symbol_count(stored) > old room.symbols }
  claim if fails :too_long { byte_count(stored, old hint_sizes) > old room.bytes }
  claim if fails :too_deep { level_count(stored) > levels_left }

  if levels_left == 0 { fail Unexpandable.too_deep }
  if room.symbols == 0 { fail Unexpandable.too_large }
  room.symbols -= 1
  below = levels_left - 1
  match @nodes[number] {
    :variable(index) => {
      size = hint_sizes.get(hint_sizes.size - 1 - index) else fail Unexpandable.loose_variable
      room.use_bytes(size)
      :variable(index)
    }
    :constant(name) => {
      room.use_bytes(name.size)
      :constant(name)
    }
    :numeral(digits) => {
      room.use_bytes(digits.size)
      :numeral(digits)
    }
    :prefix(operator, operand) =>
      :prefix(operator, @expand_node(operand, below, edit hint_sizes, edit room))
    :infix(operator, left, right) => :infix(
      operator,
      @expand_node(left, below, edit hint_sizes, edit room),
      @expand_node(right, below, edit hint_sizes, edit room),
    )
    :binder(kind, hint, sort, body) => {
      size = hint?.size else 0
      room.use_bytes(size)
      expanded_sort = @expand_node(sort, below, edit hint_sizes, edit room)
      hint_sizes.push(size)
      expanded_body = @expand_node(body, below, edit hint_sizes, edit room)
      _ = hint_sizes.pop()
      :binder(kind, hint, expanded_sort, expanded_body)
    }
  }
}
