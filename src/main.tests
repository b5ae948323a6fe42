// These tests, and those in end_to_end/, run the real main on a simulated machine. This file has
// the helpers that they share, and then the tests of the commands as a whole.
import server/scenarios { CommandResult, run_command, write_file }
import ./statements { with_clashes }

pub fn with_tool(scene: fn()) { scenarios.run(main, autostart: false, scene) }

pub fn refusal(message: Str) -> CommandResult {
  CommandResult { exit_code: 2, stderr: "theorems: {message}\n" }
}

pub fn stray_return(file: Str, line: Int) -> CommandResult {
  refusal("{file}:{line}: a carriage return can only come directly before a line feed")
}

// Encodes these statements, and returns their catalog. A variable that's written as `x_2` has the
// hint `x`, as `with_clashes` explains.
pub fn catalog_of(source: [Str], options: Str = "") -> List<Text> {
  write_file("archive", with_clashes(run_command("encode -", input: source.join("\n")).stdout))
  printed = run_command("catalog archive {options}")
  expect printed.exit_code == 0 and printed.stderr == ""
  printed.stdout.lines().map(line => "{line}")
}

// Returns the catalog of these statements, under a letters file that has these entries.
pub fn lettered(entries: Str, source: [Str]) -> List<Text> {
  write_file("letters", entries)
  catalog_of(source, "--letters letters")
}

pub const sound_archive = "nameless 1\n0 const p\ntheorem t 0\nend\n"

// The first statement has a hint that clashes, and the second a variable with no binder.
pub const archive_with_loose_variable = """
  nameless 1
  0 const Nat
  1 var 1
  2 var 0
  3 lt 1 2
  4 exists n 0 3
  5 forall n 0 4
  6 eq 0 0
  theorem unbounded 5
  theorem loose 4
  theorem small 6
  end
  """

pub const loose_report = "theorems: loose is left out: it has a variable that nothing introduces\n"

test "encode writes an archive, or says which line is wrong" with scenarios {
  with_tool(() => {
    expect run_command("encode -", input: "t: 0")
      == CommandResult { stdout: "nameless 1\n0 num 0\ntheorem t 0\nend\n" }

    write_file("source", "t: 0\nu: 0 +\n")
    expect run_command("encode source")
      == refusal("source:2: expected an expression before the end of the line")
  })
}

test "encode shares what theorems have in common, and skips a byte order mark" with scenarios {
  source = """
    \u{feff}# Shared parts
    t: ∀ a : Nat, ∃ _b : Nat, a + 1 = _b
    u: ∀ a : Nat, ∃ c : Nat, (a + 1) = c

    """
  stored = """
    nameless 1
    0 const Nat
    1 var 1
    2 num 1
    3 add 1 2
    4 var 0
    5 eq 3 4
    6 exists _ 0 5
    7 forall a 0 6
    8 exists c 0 5
    9 forall a 0 8
    theorem t 7
    theorem u 9
    end

    """
  with_tool(() => {
    expect run_command("encode -", input: source) == CommandResult { stdout: stored }
  })
}

test "catalog prints what encode stored" with scenarios {
  with_tool(() => {
    source = "comm: ∀ _a : Nat, ∀ _b : Nat, (_a + _b) = (_b + _a)\nsquare: ∀ t : Real, 0 ≤ (t ^ 2)"
    write_file("archive", run_command("encode -", input: source).stdout)
    expect run_command("catalog archive") == CommandResult {
      stdout: "comm: ∀ n m : Nat, n + m = m + n\nsquare: ∀ t : Real, 0 ≤ t ^ 2\n",
    }

    expect run_command("catalog -", input: "nameless 1\nend\n") == CommandResult {}
  })
}

test "a file that can't be read is refused" with scenarios {
  with_tool(() => {
    write_file("binary", [0xff])
    expect run_command("encode binary") == refusal("binary: it isn't UTF-8 text")
    expect run_command("encode missing") == refusal("\"missing\": no such file or folder")
  })
}

test "nothing is printed from a damaged archive" with scenarios {
  with_tool(() => {
    write_file("archive", archive_with_loose_variable.replace("small 6", "small 7"))
    expect run_command("catalog archive")
      == refusal("archive:11: expected the number of an earlier node")
  })
}

test "nothing is printed from an archive that has no end" with scenarios {
  with_tool(() => {
    write_file("cut.archive", "nameless 1\n0 const p\ntheorem t 0\n")
    expect run_command("catalog cut.archive")
      == refusal("cut.archive:3: there's no 'end', so the archive may have been cut short")
  })
}

test "an option that's given twice is refused" with scenarios {
  (option, arguments) = each(
    ("--letters", "archive --letters house.letters --letters mine.letters"),
    ("--letters", "--letters=house.letters archive --letters house.letters"),
    ("--max-symbols", "archive --max-symbols 1 --letters mine.letters --max-symbols=100"),
  )
  with_tool(() => {
    write_file("archive", "nameless 1\n0 const Group\n1 forall _ 0 0\ntheorem t 1\nend\n")
    write_file("house.letters", "G H : Group\n")
    write_file("mine.letters", "a b : carrier _\n")
    refused = run_command("catalog {arguments}")
    expect refused.exit_code == 2 and refused.stdout == ""
    expect refused.stderr.contains("{option} was given twice")
  })
}

test "the help describes a letters file, with an example" with scenarios {
  with_tool(() => {
    help = run_command("catalog --help").stdout
    expect help.contains("--letters FILE") and help.contains("r s t : carrier (_ : Ring)")
  })
}

const basics: [u8] = embed "../demo/basics.txt"
const algebra: [u8] = embed "../demo/algebra.txt"
const house: [u8] = embed "../demo/house.letters"
const clashes: [u8] = embed "../demo/clashes.archive"

test "the demos print what README.md shows" with scenarios {
  with_tool(() => {
    write_file("basics", basics)
    expect run_command("catalog -", input: run_command("encode basics").stdout).stdout.lines() == [
      "add_comm: ∀ n m : Nat, n + m = m + n",
      "induction: ∀ P : Nat → Prop, P 0 ∧ (∀ n : Nat, P n → P (n + 1)) → ∀ n : Nat, P n",
      "subset_def: ∀ α : Type, ∀ A B : Set α, A ⊆ B ↔ ∀ x : α, x ∈ A → x ∈ B",
      "archimedes: ∀ ε : Real, ε > 0 → ∃ n : Nat, 1 / n < ε",
      "de_morgan: ∀ p q : Prop, ¬(p ∧ q) ↔ ¬p ∨ ¬q",
      "gauss: ∀ n : Nat, sum (range n) (λ m : Nat, m) = n * (n - 1) / 2",
    ]

    write_file("clashes", clashes)
    expect run_command("catalog clashes").stdout
      == "unbounded: ∀ x : Real, ∃ x' : Real, x < x'\nabove_e: ∃ e' : Real, e < e'\n"

    write_file("algebra", algebra)
    write_file("house", house)
    stored = run_command("encode algebra").stdout
    expect run_command("catalog -", input: stored).stdout.contains("∀ c c1 c2 : carrier g")
    expect run_command("catalog - --letters house", input: stored).stdout.lines() == [
      "mul_assoc: ∀ G : Group, ∀ a b c : carrier G, a * b * c = a * (b * c)",
      "add_comm: ∀ R : Ring, ∀ r s : carrier R, r + s = s + r",
      "sub_self: ∀ V : Module Real, ∀ u : V, u - u = 0",
    ]
  })
}
