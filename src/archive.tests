import ./statements { archive_of }

fn expand_last(nodes: [Text], max_symbols: Size = 1_000_000) -> Term {
  archive = parse(archive_of(nodes))
  archive.expand(archive.theorems[0], max_symbols)
}

test "a shared node is expanded at each use" {
  sum = Term.infix(:plus, :variable(0), :numeral("1"))
  expect expand_last(["var 0", "num 1", "add 0 1", "neg 2", "lt 3 2", "const Int", "exists k 5 4"])
    == :binder(:exists, "k", :constant("Int"), :infix(:less, :prefix(:negative, sum), sum))
}

test "comments, blank lines and CR LF are allowed" {
  archive = parse("# Old.\r\n\r\nnameless 1\r\n 0  num 1\r\ntheorem b 0\r\ntheorem a 0\r\nend\r\n#")
  expect archive.theorems.map(theorem => theorem.name) == ["b", "a"]
}

test "a damaged line is refused" {
  (line, flaw) = each(
    ("2 num 1", Flaw.unknown_line),
    ("theorem t", Flaw.unknown_line),
    ("1", Flaw.unknown_node),
    ("1 add 0", Flaw.unknown_node),
    ("1 not 0 0", Flaw.unknown_node),
    ("1 most x 0 0", Flaw.unknown_node),
    ("1 const a+b", Flaw.bad_name),
    ("1 forall 2 0 0", Flaw.bad_name),
    ("theorem t: 0", Flaw.bad_name),
    ("1 num x", Flaw.bad_number),
    ("1 var -1", Flaw.bad_number),
    ("1 var 99999999999999999999", Flaw.bad_number),
    ("1 not 1", Flaw.not_earlier),
    ("theorem t 1", Flaw.not_earlier),
  )
  _ = parse("nameless 1\n0 num 0\n{line}\nend\n") catch e {
    expect e == Damaged { line: 3, flaw }
    return
  }

  panic("{line} was accepted")
}

expect parse(each("", "nameless 2\nend")) fails Damaged { line: 1, flaw: :no_header }
expect parse("nameless 1\nend\nnameless 1\nend") fails Damaged { line: 3, flaw: :after_end }

test "an archive that's cut short anywhere is refused" {
  whole = "nameless 1\n0 num 0\n1 neg 0\ntheorem t 1\ntheorem u 0\nend"
  expect parse(whole[..each(0..whole.size)]) fails Damaged { .. }
}

test "a variable has to have a binder at each of its uses" {
  expect expand_last(["var 0"]) fails :loose_variable
  expect expand_last(["var 0", "forall x 0 0"]) fails :loose_variable
  expect expand_last(["var 0", "const S", "forall x 1 0", "and 2 0"]) fails :loose_variable
}

test "expansion stops at the limit on symbols" {
  doubled: List<Text> = ["num 1", "add 0 0", "add 1 1"]
  expect expand_last(doubled, 7) is :infix(_, _, _)
  expect expand_last(doubled, 6) fails :too_large

  huge = List.filled_by(100, n => if n == 0 { "num 1" } else { "add {n - 1} {n - 1}" })
  expect expand_last(huge, 1000) fails :too_large
}

test "expansion stops at 100 bytes of names and numerals for each symbol that's allowed" {
  // Each has `size` bytes of them, and at most 5 symbols.
  size = each(500, 501)
  nodes: List<Text> = each(
    ["const {"a".repeat(size)}"],
    ["num {"1".repeat(size)}"],
    ["const {"α".repeat(125)}", "num {"1".repeat(size - 250)}", "add 0 1"],
    ["const {"S".repeat(size - 300)}", "var 0", "add 1 1", "forall {"x".repeat(100)} 0 2"],
    ["const {"S".repeat(size)}", "var 0", "forall _ 0 1"],
  )
  if size == 500 { _ = expand_last(nodes, 5) } else { expect expand_last(nodes, 5) fails :too_long }
}

test "expansion stops at the limit on depth" {
  chain = List.filled_by(4097, n => if n == 0 { "num 1" } else { "neg {n - 1}" })
  expect expand_last(chain[..4096]) is :prefix(_, _)
  expect expand_last(chain) fails :too_deep
}
