// What ends a line, and the stray breaks that are refused.
import random
import server/scenarios { CommandResult, run_command, write_file }
import ../main { refusal, sound_archive, stray_return, with_tool }

fn stray_break(file: Str, line: Int, code: Str) -> CommandResult {
  refusal("{file}:{line}: {code} isn't allowed, since only LF or CR LF can end a line")
}

test "a file may mix LF and CR LF" with scenarios {
  with_tool(() => {
    text = "# note\r\nnameless 1\r\n\r\n0 const p\n# more\r\ntheorem a 0\r\ntheorem b 0\nend\r\n"
    expect run_command("catalog -", input: text) == CommandResult { stdout: "a: p\nb: p\n" }
  })
}

test "a stray carriage return is refused, and its line is given" with scenarios {
  (command, text, line) = each(
    ("encode", "# Basics\radd_zero: ∀ n : Nat, n + 0 = n\rrefl: ∀ n : Nat, n = n\r", 1),
    ("catalog", "nameless 1\r\n0 const p\n# note\rtheorem lost 0\ntheorem kept 0\nend\n", 3),
    // These two have another fault, on their first line.
    ("encode", "a: p +\n\nb: q\r", 3),
    ("catalog", "nameless 1\r0 const p\rtheorem a 0\rend\r", 1),
  )
  with_tool(() => {
    write_file("old", text)
    expect run_command("{command} old") == stray_return("old", line)
    expect run_command("{command} -", input: text) == stray_return("-", line)
  })
}

test "a Unicode line break is refused, even in a comment, and ahead of other faults"
    with scenarios {
  (c, code) = each(("\u{85}", "U+0085"), ("\u{2028}", "U+2028"), ("\u{2029}", "U+2029"))
  (command, text) = each(
    ("encode pasted", "first: p\n# Basics{c}add_zero: ∀ n : Nat, n + 0 = n\n"),
    (
      "encode pasted",
      "first: p +\n# Basics{c}add_zero: ∀ n : Nat, n + 0 = n\nrefl: ∀ n : Nat, n = n\r",
    ),
    ("catalog pasted", "nameless 1\n# note{c}0 const q\n0 const p\ntheorem t 0\nend\n"),
    ("catalog - --letters pasted", "G H : Group\n# Points{c}P Q : Point\n"),
  )
  with_tool(() => {
    write_file("pasted", text)
    expect run_command(command, input: sound_archive) == stray_break("pasted", 2, code)
  })
}

test "a comment goes on past a form feed, and other characters that are like a line break"
    with scenarios {
  c = each("\x0c", "\x0b", "\u{84}", "\u{86}", "\u{2027}", "\u{202a}", "\u{2005}", "\u{3028}", "Å")
  with_tool(() => {
    expect run_command("encode -", input: "# Basics{c}u: 1\nt: 0")
      == CommandResult { stdout: "nameless 1\n0 num 0\ntheorem t 0\nend\n" }
  })
}

// Ends each line with LF or CR LF, and then puts in up to two other breaks, anywhere at all.
fn with_random_line_ends(plain: Str, edit rng: random.Rng) -> Text {
  var text = plain.lines().map(line => line + ["\n", "\r\n"][rng.below(2)]).join("")
  if rng.below(4) == 0 { text.insert(0, "\u{feff}") }
  for _ in 0..rng.below(3) {
    chars = text.char_list()
    stray = ["\r", "\r", "\r", "\u{85}", "\u{2028}", "\u{2029}"][rng.below(6)]
    text.insert(chars[..rng.below(chars.size + 1)].sum(c => c.utf8_size()), stray)
  }

  text
}

fn refusal_of_first_break(text: Str) -> CommandResult? {
  var line = 1
  for c in text.replace("\r\n", "\n").chars {
    if c == '\n' { line += 1 }
    if c == '\r' { return stray_return("-", line) }
    if Int(c) is 0x85 | 0x2028 | 0x2029 { return stray_break("-", line, "U+{Int(c).hex(4)}") }
  }

  none
}

test "however its lines end, a file gives every theorem or is refused" (seed: u64) with scenarios {
  var rng = random.new(seed)
  (command, plain, output) = each(
    (
      "encode",
      "# ∀\na: p\n\n#\nb: ¬p",
      "nameless 1\n0 const p\n1 not 0\ntheorem a 0\ntheorem b 1\nend\n",
    ),
    ("catalog", "# ∀\nnameless 1\n\n0 num 1\ntheorem a 0\n#\ntheorem b 0\nend", "a: 1\nb: 1\n"),
  )
  with_tool(() => {
    for _ in 0..10 {
      text = with_random_line_ends(plain, edit rng)
      expected = refusal_of_first_break(text) else CommandResult { stdout: output }
      expect run_command("{command} -", input: text) == expected
    }
  })
}
