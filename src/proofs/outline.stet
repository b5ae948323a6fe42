// Why an outline's answer is what a search of the part would give.
part of outline

// Whether `positions` has just the places where each need arises, in order.
spec fn is_index(positions: Map<Need, List<Int>>, symbols: [Symbol]) -> Bool {
  (every need, places in positions {
    (every at in places { 0 <= at < symbols.size and symbols[at].need == need })
      and every j in 0..places.size {
        every i in 0..j { places[i] < places[j] }
      }
  })
    and every at, symbol in symbols {
      if symbol.need is some(need) { positions.get(need) is some(places) and places.has(at) }
    }
}

spec fn is_at(symbols: [Symbol], at: Int, term: Term, binders: Int) -> Bool {
  symbol = symbols.get(at) else return false
  symbol.start <= at and match term {
    :variable(index) =>
      symbol.start == at and symbol.need is some(:variable(outer)) and outer == binders - 1 - index
    :constant(name) =>
      symbol.start == at and symbol.need is some(:constant(constant)) and constant == name
    :numeral(_) => symbol.start == at and symbol.need is none
    :prefix(_, operand) => symbol.need is none
      and is_at(symbols, at - 1, operand, binders)
      and symbol.start == start_of(symbols, at - 1)
    :infix(_, left, right) => symbol.need is none
      and is_at(symbols, at - 1, right, binders)
      and is_at(symbols, start_of(symbols, at - 1) - 1, left, binders)
      and symbol.start == start_of(symbols, start_of(symbols, at - 1) - 1)
    :binder(_, _, sort, body) => symbol.need is none
      and is_at(symbols, at - 1, body, binders + 1)
      and is_at(symbols, start_of(symbols, at - 1) - 1, sort, binders)
      and symbol.start == start_of(symbols, start_of(symbols, at - 1) - 1)
  }
}

spec fn start_of(symbols: [Symbol], at: Int) -> Int { symbols.get(at)?.start else 0 }

spec fn extends(longer: [Symbol], symbols: [Symbol]) -> Bool {
  longer.size >= symbols.size and every at, symbol in symbols { longer[at] == symbol }
}

proof fn parts_stay(symbols: [Symbol], longer: [Symbol]) {
  require extends(longer, symbols)
  claim every at: Int, term: Term, binders: Int {
    if is_at(symbols, at, term, binders) { is_at(longer, at, term, binders) }
  } by {
    part_stays(symbols, longer, at, term, binders)
  }
}

proof fn part_stays(symbols: [Symbol], longer: [Symbol], at: Int, term: Term, binders: Int) {
  require extends(longer, symbols)
  claim if is_at(symbols, at, term, binders) { is_at(longer, at, term, binders) }

  match term {
    :variable(_) | :constant(_) | :numeral(_) => {}
    :prefix(_, operand) => part_stays(symbols, longer, at - 1, operand, binders)
    :infix(_, left, right) => {
      part_stays(symbols, longer, at - 1, right, binders)
      part_stays(symbols, longer, start_of(symbols, at - 1) - 1, left, binders)
    }
    :binder(_, _, sort, body) => {
      part_stays(symbols, longer, at - 1, body, binders + 1)
      part_stays(symbols, longer, start_of(symbols, at - 1) - 1, sort, binders)
    }
  }
}

proof fn needs_are_listed(symbols: [Symbol], at: Int, term: Term, binders: Int, need: Need) {
  claim if is_at(symbols, at, term, binders) {
    needs(term, binders, need)
      == any place in start_of(symbols, at)..at + 1 { symbols[place].need == need }
  }

  match term {
    :variable(_) | :constant(_) | :numeral(_) => {}
    :prefix(_, operand) => needs_are_listed(symbols, at - 1, operand, binders, need)
    :infix(_, left, right) => {
      needs_are_listed(symbols, at - 1, right, binders, need)
      needs_are_listed(symbols, start_of(symbols, at - 1) - 1, left, binders, need)
    }
    :binder(_, _, sort, body) => {
      needs_are_listed(symbols, at - 1, body, binders + 1, need)
      needs_are_listed(symbols, start_of(symbols, at - 1) - 1, sort, binders, need)
    }
  }
}
