// Finds the few patterns that may match a sort, without trying each one.
//
// It's a trie, in which a pattern is spelled with each operator before its operands, and a variable
// before its sort. Its nodes are numbered, and the root is 0.
part proofs/pattern_index

import ./pattern { Pattern, is_match }
import ./term { Term }

// For each symbol, the child that it leads to from each node that has one.
type Edges = Map<Text, Map<Int, Int>>

pub type PatternIndex {
  pub readonly size: Size = 0,  // The patterns are numbered in the order that they were added.
  edges: Edges = Map(),
  last_node: Int = 0,
  ends: Map<Int, List<Int>> = Map(),  // The patterns that end at each node.
}
  claim every _, numbers in @ends {
    every number in numbers { 0 <= number < @size }
  }

pub spec fn PatternIndex.has(self, pattern: Pattern, number: Int) -> Bool {
  end_of(@edges, 0, pattern) is some(end)
    and @ends.get(end) is some(numbers)
    and numbers.has(number)
}

const any_symbol = "_"
const variable_symbol = ":"

// Through `(_ : P)`, one huge name could be looked up for every variable in a statement.
fn word_symbol(word: Str) -> Str { word.first_bytes(200) }

pub fn PatternIndex.new() -> PatternIndex { PatternIndex {} }

pub fn PatternIndex.add(edit self, pattern: Pattern) {
  claim @size == old @size + 1 and @has(pattern, old @size)
  claim every other: Pattern, number: Int {
    if (old self).has(other, number) { @has(other, number) }
  }

  end = add_path(0, pattern, edit @edges, edit @last_node)
  proof paths_stay(old @edges, @edges)
  @ends.get_or_insert(end, []).push(@size)
  @size += 1
}

// Returns the node that spelling the pattern leads to from this one.
fn add_path(node: Int, pattern: Pattern, edit edges: Edges, edit last_node: Int) -> Int {
  claim extends(edges, old edges) and end_of(edges, node, pattern) == result

  last_node += 1
  next = edges.get_or_insert(first_symbol(pattern), Map()).get_or_insert(node, last_node)
  match pattern {
    :anything | :constant(_) | :numeral(_) => next
    :variable(inner) | :prefix(_, inner) => add_path(next, inner, edit edges, edit last_node)
    :infix(_, left, right) => {
      middle = add_path(next, left, edit edges, edit last_node)
      spec before = edges
      end = add_path(middle, right, edit edges, edit last_node)
      proof paths_stay(before, edges)
      end
    }
  }
}

fn first_symbol(pattern: Pattern) -> Str {
  match pattern {
    :anything => any_symbol
    :variable(_) => variable_symbol
    :constant(word) | :numeral(word) => word_symbol(word)
    :prefix(operator, _) => operator.symbol
    :infix(operator, _, _) => operator.symbol
  }
}

// Returns the number of every pattern that matches the term, and seldom any other. `sorts` has the
// sorts of the binders around it, with the innermost last.
pub fn PatternIndex.candidates(self, term: Term, sorts: [read Term]) -> List<Int> {
  claim every number in result { 0 <= number < @size }
  claim every pattern: Pattern, number: Int {
    if @has(pattern, number) and is_match(pattern, term, sorts) { result.has(number) }
  }

  var numbers = List<Int>()
  reached = @follow([0], term, sorts)
  for at, node in reached {
    invariant every done in reached[..at] {
      if @ends.get(done) is some(ending) {
        every number in ending { numbers.has(number) }
      }
    }

    if @ends.get(node) is some(ending) { numbers.extend(ending) }
  }

  numbers
}

// Returns the nodes that are reached from these by spelling any pattern that matches the term.
fn PatternIndex.follow(self, nodes: [Int], term: Term, sorts: [read Term]) -> List<Int> {
  claim every node: Int, pattern: Pattern {
    if nodes.has(node)
        and is_match(pattern, term, sorts)
        and end_of(@edges, node, pattern) is some(end) {
      result.has(end)
    }
  }

  if nodes.is_empty() { return [] }

  spelled_out: List<Int> = match term {
    :variable(index) => {
      at = sorts.size - 1 - index
      if at >= 0 {
        @follow(@children(nodes, variable_symbol), sorts[at], sorts[..at])
      } else {
        []
      }
    }
    :constant(word) | :numeral(word) => @children(nodes, word_symbol(word))
    :prefix(operator, operand) => @follow(@children(nodes, operator.symbol), operand, sorts)
    :infix(operator, left, right) =>
      @follow(@follow(@children(nodes, operator.symbol), left, sorts), right, sorts)
    :binder(_, _, _, _) => []
  }

  spelled_out + @children(nodes, any_symbol)
}

fn PatternIndex.children(self, nodes: [Int], symbol: Str) -> List<Int> {
  claim every node in nodes {
    if child(@edges, node, symbol) is some(next) { result.has(next) }
  }

  child_of = @edges.get(symbol) else return []
  nodes.filter_map(node => child_of.get(node))
}
