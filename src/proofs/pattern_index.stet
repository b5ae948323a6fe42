// Why the index never loses a pattern.
part of pattern_index

spec fn child(edges: Edges, node: Int, symbol: Str) -> Int? { (try edges.get(symbol)).get(node) }

// The node that spelling the pattern leads to from this one.
spec fn end_of(edges: Edges, node: Int, pattern: Pattern) -> Int? {
  next = try child(edges, node, first_symbol(pattern))
  match pattern {
    :anything | :constant(_) | :numeral(_) => next
    :variable(inner) | :prefix(_, inner) => end_of(edges, next, inner)
    :infix(_, left, right) => end_of(edges, try end_of(edges, next, left), right)
  }
}

spec fn extends(more: Edges, edges: Edges) -> Bool {
  every node: Int, symbol: Text {
    if child(edges, node, symbol) is some(next) { child(more, node, symbol) == next }
  }
}

proof fn paths_stay(edges: Edges, more: Edges) {
  require extends(more, edges)
  claim every node: Int, pattern: Pattern {
    if end_of(edges, node, pattern) is some(end) { end_of(more, node, pattern) == end }
  } by {
    path_stays(edges, more, node, pattern)
  }
}

proof fn path_stays(edges: Edges, more: Edges, node: Int, pattern: Pattern) {
  require extends(more, edges)
  claim if end_of(edges, node, pattern) is some(end) { end_of(more, node, pattern) == end }
}
