test "each line is an entry, unless it's blank or a comment" {
  text = "\u{feff}G H : Group\r\n\n \t\n  # a : Nat\n#\x0cb : Nat\n\tα' G:(_ : Ring) "
  expect parse(text).entries == [
    Entry { names: ["G", "H"], pattern: :constant("Group") },
    Entry { names: ["α'", "G"], pattern: :variable(:constant("Ring")) },
  ]
}

test "a file may have no entries" {
  expect parse(each("", "\n", "\u{feff}", "# Later")).entries.is_empty()
}

test "the first malformed line is reported" {
  (line, message) = each(
    ("Nat", "expected names, a colon and a pattern"),
    ("\u{a0}", "expected names, a colon and a pattern"),
    (" : Nat", "expected a name before the colon"),
    ("(_ : Ring)", "expected a name, not '(_'"),
    ("a, b : Nat", "expected a name, not 'a,'"),
    ("_ : Nat", "expected a name, not '_'"),
    ("a _b : Nat", "expected a name, not '_b'"),
    ("λ : Nat", "expected a name, not 'λ'"),
    ("1a : Nat", "expected a name, not '1a'"),
    ("a b a : Nat", "'a' is in this entry twice"),
    ("a :", "expected a pattern before the end of the line"),
    ("a : b : Nat", "expected an operator, not ':'"),
    ("a : Nat\x0cb : Int", "expected an operator, not ':'"),
    ("a : Nat\u{2028}b : Int", "expected an operator, not '\u{2028}'"),
  )
  expect parse("# Ours\nn : Nat\n\n{line}\nwrong too\n") fails BadEntry { line: 4, message }
}

test "a name has at most 16 characters, though a constant may have more" {
  name = each("a", "α").repeat(16)
  expect parse("{name} : {name}x").entries
    == [Entry { names: [name], pattern: :constant("{name}x") }]
  expect parse("{name}x : Nat") fails BadEntry {
    line: 1,
    message: "'{name}x' has more than 16 characters",
  }
}

test "an entry has at most 1,000 characters, though other lines may have more" {
  entry = "a : b" + each("b", "β", " ").repeat(995)
  expect parse("\u{feff}{entry}\r\n#{entry}\n{" ".repeat(1001)}\n").entries.size == 1
  expect parse(each("a{entry}", " {entry}")) fails BadEntry {
    line: 1,
    message: "an entry can have at most 1,000 characters",
  }
}
