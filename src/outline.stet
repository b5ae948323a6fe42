// Says whether a part of a statement uses a constant or a variable, without searching that part.
//
// The symbols are numbered so that each comes right after its operands. A part is then a run of
// positions, and is known by its last one.
//
// A binder's *rivals* are those of its primed names that an inner binder has as its hint, and would
// have to give up if the outer one took the name, because its body needs the outer variable.
part proofs/outline

import ./name_stack { NameStack }
import ./primes { is_primed, primed }
import ./term { Term, deepest, is_closed, level_count }

// A variable is known by how many binders are around its own.
pub type Need = constant(Text) | variable(Int)

// `start` is the first position of the part that this symbol ends.
data Symbol { need: Need?, start: Size, rivals: List<Text> }

// The binders around a term, and the rivals that each has been found to have so far.
type OpenBinders {
  hints: NameStack = NameStack(),
  rivals: List<List<Text>> = [],
  has_met_prime: Bool = false,  // Until a hint ends in one, there are no rivals to look for.
}
  claim @rivals.size == @hints.names.size
  claim @has_met_prime
    or every hint in @hints.names { hint is not some(name) or not name.ends_with("'") }

pub type Outline { symbols: List<Symbol>, positions: Map<Need, List<Int>> }
  claim is_index(@positions, @symbols)

// Whether `term`, with `binders` around it, has this need.
pub spec fn needs(term: Term, binders: Int, need: Need) -> Bool {
  match term {
    :variable(index) => need is :variable(outer) and outer == binders - 1 - index
    :constant(name) => need is :constant(constant) and constant == name
    :numeral(_) => false
    :prefix(_, operand) => needs(operand, binders, need)
    :infix(_, left, right) => needs(left, binders, need) or needs(right, binders, need)
    :binder(_, _, sort, body) => needs(sort, binders, need) or needs(body, binders + 1, need)
  }
}

// Whether a binder in `term` has this hint, and a body that needs the variable that `index` counts
// out to from `term`.
pub spec fn needs_under(term: Term, index: Int, hint: Text) -> Bool {
  match term {
    :variable(_) | :constant(_) | :numeral(_) => false
    :prefix(_, operand) => needs_under(operand, index, hint)
    :infix(_, left, right) => needs_under(left, index, hint) or needs_under(right, index, hint)
    :binder(_, own, sort, body) => (own == hint and has_variable(body, index + 1))
      or needs_under(sort, index, hint)
      or needs_under(body, index + 1, hint)
  }
}

spec fn has_variable(term: Term, index: Int) -> Bool {
  match term {
    :variable(own) => own == index
    :constant(_) | :numeral(_) => false
    :prefix(_, operand) => has_variable(operand, index)
    :infix(_, left, right) => has_variable(left, index) or has_variable(right, index)
    :binder(_, _, sort, body) => has_variable(sort, index) or has_variable(body, index + 1)
  }
}

// Whether the part that ends at `at` is `term`, with `binders` around it.
pub spec fn Outline.has_at(self, at: Int, term: Term, binders: Int) -> Bool {
  is_at(@symbols, at, term, binders)
}

// Whether that part is a binder with this hint and body.
pub spec fn Outline.is_binder_at(self, at: Int, hint: Text?, body: Term, binders: Int) -> Bool {
  @symbols.get(at) is some(symbol)
    and are_rivals(symbol.rivals, hint, body)
    and @has_at(at - 1, body, binders + 1)
}

pub fn Outline.new(statement: Term) -> Outline {
  proved require is_closed(statement, 0) and level_count(statement) <= deepest
  claim result.has_at(result.root(), statement, 0)

  var symbols = List<Symbol>(), positions = Map<Need, List<Int>>()
  var open = OpenBinders {}
  add_symbols(statement, 0, edit open, edit symbols)
  for at, symbol in symbols {
    invariant is_index(positions, symbols[..at])

    if symbol.need is some(need) { positions.get_or_insert(need, []).push(at) }
  }

  Outline { symbols, positions }
}

fn add_symbols(term: Term, binders: Size, edit open: OpenBinders, edit symbols: List<Symbol>) {
  proved require binders + level_count(term) <= deepest
  proved require is_closed(term, binders) and open.rivals.size == binders
  claim open.hints.names == (old open).hints.names
  claim every variable in 0..binders {
    every name: Text {
      open.rivals[variable].has(name)
        == ((old open).rivals[variable].has(name)
          or is_rival(name, variable, open.hints.names, term))
    }
  }

  claim extends(symbols, old symbols)
  claim is_at(symbols, symbols.size - 1, term, binders)
  claim start_of(symbols, symbols.size - 1) == (old symbols).size

  start = symbols.size
  var need: Need? = none, rivals = List<Text>()
  match term {
    :variable(index) => {
      need = :variable(binders - 1 - index)
      open.note_use(binders - 1 - index)
    }
    :constant(name) => need = :constant(name)
    :numeral(_) => {}
    :prefix(_, operand) => add_symbols(operand, binders, edit open, edit symbols)
    :infix(_, left, right) => {
      add_symbols(left, binders, edit open, edit symbols)
      add_symbols(right, binders, edit open, edit symbols)
    }
    :binder(_, hint, sort, body) => {
      add_symbols(sort, binders, edit open, edit symbols)
      open.enter(hint)
      add_symbols(body, binders + 1, edit open, edit symbols)
      rivals = open.leave()
    }
  }

  spec operands = symbols
  symbols.push(Symbol { need, start, rivals })
  proof parts_stay(operands, symbols)
}

fn OpenBinders.enter(edit self, hint: Text?) {
  claim @hints.names == old @hints.names + [hint] and @rivals == old @rivals + [[]]

  if hint is some(name) and name.ends_with("'") { @has_met_prime = true }
  @hints.push(hint)
  @rivals.push([])
}

// Returns the innermost binder's rivals.
fn OpenBinders.leave(edit self) -> List<Text> {
  proved require not @rivals.is_empty()
  claim @hints.names == (old @hints.names)[..@rivals.size] and old @rivals == @rivals + [result]

  @hints.pop()
  @rivals.remove(@rivals.size - 1)
}

fn OpenBinders.note_use(edit self, variable: Int) {
  proved require 0 <= variable < @rivals.size
  claim @hints.names == old @hints.names
  claim every other in 0..@rivals.size {
    every name: Text {
      @rivals[other].has(name)
        == ((old @rivals)[other].has(name)
          or (other == variable
            and is_primed(name, @hints.names[variable])
            and is_inside(name, variable, @hints.names)))
    }
  }

  if not @has_met_prime { return }
  hint = @hints.names[variable] else return
  for name in primed(hint) {
    if @hints.find_last(name) is some(inner) and inner > variable {
      @rivals[variable].push_unique(name)
    }
  }
}

pub fn Outline.root(self) -> Int { @symbols.size - 1 }

// Returns the position of the part that comes just before this one.
pub fn Outline.before(self, part: Int) -> Int { @symbols[part].start - 1 }

pub fn Outline.has_rival(self, binder: Int, name: Text) -> Bool {
  @symbols[binder].rivals.has(name)
}

pub fn Outline.has_need(self, part: Int, need: Need) -> Bool {
  proved require 0 <= part <= @root()

  claim every term: Term, binders: Int {
    if @has_at(part, term, binders) { result == needs(term, binders, need) }
  } by {
    needs_are_listed(@symbols, part, term, binders, need)
  }

  places = @positions.get(need) else return false
  start = @symbols[part].start
  places.get(places.partition_point(at => at < start)) is some(first) and first <= part
}
