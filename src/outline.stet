// Says whether a part of a statement uses a constant or a variable, without searching that part.
//
// The symbols are numbered so that each comes right after its operands. A part is then a run of
// positions, and is known by its last one.
part proofs/outline

import ./term { Term, deepest, level_count }

// A variable is known by how many binders are around its own.
pub type Need = constant(Text) | variable(Int)

// `start` is the first position of the part that this symbol ends.
data Symbol { need: Need?, start: Size }

pub type Outline { symbols: List<Symbol>, positions: Map<Need, List<Int>> }
  claim is_index(@positions, @symbols)

// Whether `term`, with `binders` around it, has this need.
pub spec fn needs(term: Term, binders: Int, need: Need) -> Bool {
  match term {
    :variable(index) => need is :variable(outer) and outer == binders - 1 - index
    :constant(name) => need is :constant(constant) and constant == name
    :numeral(_) => false
    :prefix(_, operand) => needs(operand, binders, need)
    :infix(_, left, right) => needs(left, binders, need) or needs(right, binders, need)
    :binder(_, _, sort, body) => needs(sort, binders, need) or needs(body, binders + 1, need)
  }
}

// Whether the part that ends at `at` is `term`, with `binders` around it.
pub spec fn Outline.has_at(self, at: Int, term: Term, binders: Int) -> Bool {
  is_at(@symbols, at, term, binders)
}

pub fn Outline.new(statement: Term) -> Outline {
  proved require level_count(statement) <= deepest
  claim result.has_at(result.root(), statement, 0)

  var symbols = List<Symbol>(), positions = Map<Need, List<Int>>()
  add_symbols(statement, 0, edit symbols)
  for at, symbol in symbols {
    invariant is_index(positions, symbols[..at])

    if symbol.need is some(need) { positions.get_or_insert(need, []).push(at) }
  }

  Outline { symbols, positions }
}

fn add_symbols(term: Term, binders: Size, edit symbols: List<Symbol>) {
  proved require binders + level_count(term) <= deepest
  claim extends(symbols, old symbols)
  claim is_at(symbols, symbols.size - 1, term, binders)
  claim start_of(symbols, symbols.size - 1) == (old symbols).size

  start = symbols.size
  var need: Need? = none
  match term {
    :variable(index) => need = :variable(binders - 1 - index)
    :constant(name) => need = :constant(name)
    :numeral(_) => {}
    :prefix(_, operand) => add_symbols(operand, binders, edit symbols)
    :infix(_, left, right) => {
      add_symbols(left, binders, edit symbols)
      add_symbols(right, binders, edit symbols)
    }
    :binder(_, _, sort, body) => {
      add_symbols(sort, binders, edit symbols)
      add_symbols(body, binders + 1, edit symbols)
    }
  }

  spec operands = symbols
  symbols.push(Symbol { need, start })
  proof parts_stay(operands, symbols)
}

pub fn Outline.root(self) -> Int { @symbols.size - 1 }

// Returns the position of the part that comes just before this one.
pub fn Outline.before(self, part: Int) -> Int { @symbols[part].start - 1 }

pub fn Outline.has_need(self, part: Int, need: Need) -> Bool {
  proved require 0 <= part <= @root()

  claim every term: Term, binders: Int {
    if @has_at(part, term, binders) { result == needs(term, binders, need) }
  } by {
    needs_are_listed(@symbols, part, term, binders, need)
  }

  places = @positions.get(need) else return false
  start = @symbols[part].start
  places.get(places.partition_point(at => at < start)) is some(first) and first <= part
}
