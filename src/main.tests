// These tests run the real main on a simulated machine.
import random
import server/scenarios { CommandResult, run_command, write_file }

fn with_tool(scene: fn()) { scenarios.run(main, autostart: false, scene) }

fn refusal(message: Str) -> CommandResult {
  CommandResult { exit_code: 2, stderr: "theorems: {message}\n" }
}

test "encode writes an archive, or says which line is wrong" with scenarios {
  with_tool(() => {
    expect run_command("encode -", input: "t: 0")
      == CommandResult { stdout: "nameless 1\n0 num 0\ntheorem t 0\nend\n" }

    write_file("source", "t: 0\nu: 0 +\n")
    expect run_command("encode source")
      == refusal("source:2: expected an expression before the end of the line")
  })
}

test "a file that can't be read is refused" with scenarios {
  with_tool(() => {
    write_file("binary", [0xff])
    expect run_command("encode binary") == refusal("binary: it isn't UTF-8 text")
    expect run_command("encode missing") == refusal("\"missing\": no such file or folder")
  })
}

fn stray_return(file: Str, line: Int) -> CommandResult {
  refusal("{file}:{line}: a carriage return can only come directly before a line feed")
}

test "a stray carriage return is refused, and its line is given" with scenarios {
  (command, text, line) = each(
    ("encode", "# Basics\radd_zero: ∀ n : Nat, n + 0 = n\rrefl: ∀ n : Nat, n = n\r", 1),
    ("catalog", "nameless 1\r\n0 const p\n# note\rtheorem lost 0\ntheorem kept 0\nend\n", 3),
    // These two have another fault, on their first line.
    ("encode", "a: p +\n\nb: q\r", 3),
    ("catalog", "nameless 1\r0 const p\rtheorem a 0\rend\r", 1),
  )
  with_tool(() => {
    write_file("old", text)
    expect run_command("{command} old") == stray_return("old", line)
    expect run_command("{command} -", input: text) == stray_return("-", line)
  })
}

test "a file may mix LF and CR LF" with scenarios {
  with_tool(() => {
    text = "# note\r\nnameless 1\r\n\r\n0 const p\n# more\r\ntheorem a 0\r\ntheorem b 0\nend\r\n"
    expect run_command("catalog -", input: text) == CommandResult { stdout: "a: p\nb: p\n" }
  })
}

// Ends each line with LF or CR LF, and then puts in up to two CRs, anywhere at all.
fn with_random_line_ends(plain: Str, edit rng: random.Rng) -> Text {
  var text = plain.lines().map(line => line + ["\n", "\r\n"][rng.below(2)]).join("")
  if rng.below(4) == 0 { text.insert(0, "\u{feff}") }
  for _ in 0..rng.below(3) {
    chars = text.char_list()
    text.insert(chars[..rng.below(chars.size + 1)].sum(c => c.utf8_size()), "\r")
  }

  text
}

test "however its lines end, a file gives every theorem or is refused" (seed: u64) with scenarios {
  var rng = random.new(seed)
  (command, plain, output) = each(
    (
      "encode",
      "# ∀\na: p\n\n#\nb: ¬p",
      "nameless 1\n0 const p\n1 not 0\ntheorem a 0\ntheorem b 1\nend\n",
    ),
    ("catalog", "# ∀\nnameless 1\n\n0 num 1\ntheorem a 0\n#\ntheorem b 0\nend", "a: 1\nb: 1\n"),
  )
  with_tool(() => {
    for _ in 0..10 {
      text = with_random_line_ends(plain, edit rng)
      expected = match text.replace("\r\n", "\n").cut('\r') {
        (_, none) => CommandResult { stdout: output }
        (before, some(_)) => stray_return("-", before.count("\n") + 1)
      }

      expect run_command("{command} -", input: text) == expected
    }
  })
}

// The first statement has a hint that clashes, and the second a variable with no binder.
const mixed = """
  nameless 1
  0 const Nat
  1 var 1
  2 var 0
  3 lt 1 2
  4 exists n 0 3
  5 forall n 0 4
  6 eq 0 0
  theorem unbounded 5
  theorem loose 4
  theorem small 6
  end
  """

const loose_report = "theorems: loose is left out: it has a variable that nothing introduces\n"

test "catalog prints what encode stored" with scenarios {
  with_tool(() => {
    source = "comm: ∀ _a : Nat, ∀ _b : Nat, (_a + _b) = (_b + _a)\nsquare: ∀ t : Real, 0 ≤ (t ^ 2)"
    write_file("archive", run_command("encode -", input: source).stdout)
    expect run_command("catalog archive") == CommandResult {
      stdout: "comm: ∀ n m : Nat, n + m = m + n\nsquare: ∀ t : Real, 0 ≤ t ^ 2\n",
    }

    expect run_command("catalog -", input: "nameless 1\nend\n") == CommandResult {}
  })
}

test "a theorem that can't be printed is reported, and the rest are printed" with scenarios {
  with_tool(() => {
    expect run_command("catalog -", input: mixed) == CommandResult {
      exit_code: 1,
      stdout: "unbounded: ∀ n : Nat, ∃ m : Nat, n < m\nsmall: Nat = Nat\n",
      stderr: loose_report,
    }

    expect run_command("catalog - --max-symbols 6", input: mixed) == CommandResult {
      exit_code: 1,
      stdout: "small: Nat = Nat\n",
      stderr: "theorems: unbounded is left out: it has more than 6 symbols (see --max-symbols)\n"
        + loose_report,
    }
  })
}

test "nothing is printed from a damaged archive" with scenarios {
  with_tool(() => {
    write_file("archive", mixed.replace("small 6", "small 7"))
    expect run_command("catalog archive")
      == refusal("archive:11: expected the number of an earlier node")
  })
}

test "a variable whose name is already in the list begins a new one" with scenarios {
  with_tool(() => {
    stored = """
      nameless 1
      0 const Nat
      1 const P
      2 var 0
      3 apply 1 2
      4 var 1
      5 apply 3 4
      6 forall x 0 5
      7 forall y 0 6
      8 forall x 0 7
      theorem again 8
      end
      """
    expect run_command("catalog -", input: stored)
      == CommandResult { stdout: "again: ∀ x y : Nat, ∀ x : Nat, P x y\n" }
  })
}

test "encode accepts a list that has a name twice" with scenarios {
  with_tool(() => {
    expect run_command("encode -", input: "again: ∀ x y x : Nat, x = y\n") == CommandResult {
      stdout: "nameless 1\n0 const Nat\n1 var 0\n2 var 1\n3 eq 1 2\n"
        + "4 forall x 0 3\n5 forall y 0 4\n6 forall x 0 5\ntheorem again 6\nend\n",
    }
  })
}

const basics: [u8] = embed "../demo/basics.txt"
const clashes: [u8] = embed "../demo/clashes.archive"

test "the demos print what README.md shows" with scenarios {
  with_tool(() => {
    write_file("basics", basics)
    expect run_command("catalog -", input: run_command("encode basics").stdout).stdout.lines() == [
      "add_comm: ∀ n m : Nat, n + m = m + n",
      "induction: ∀ P : Nat → Prop, P 0 ∧ (∀ n : Nat, P n → P (n + 1)) → ∀ n : Nat, P n",
      "subset_def: ∀ α : Type, ∀ A B : Set α, A ⊆ B ↔ ∀ x : α, x ∈ A → x ∈ B",
      "archimedes: ∀ ε : Real, ε > 0 → ∃ n : Nat, 1 / n < ε",
      "de_morgan: ∀ p q : Prop, ¬(p ∧ q) ↔ ¬p ∨ ¬q",
      "gauss: ∀ n : Nat, sum (range n) (λ m : Nat, m) = n * (n - 1) / 2",
    ]

    write_file("clashes", clashes)
    expect run_command("catalog clashes").stdout
      == "unbounded: ∀ x : Real, ∃ y : Real, x < y\nabove_e: ∃ x : Real, e < x\n"
  })
}
