// These tests run the real main on a simulated machine.
import random
import server/scenarios { CommandResult, run_command, write_file }
import ./statements { with_clashes }

fn with_tool(scene: fn()) { scenarios.run(main, autostart: false, scene) }

fn refusal(message: Str) -> CommandResult {
  CommandResult { exit_code: 2, stderr: "theorems: {message}\n" }
}

test "encode writes an archive, or says which line is wrong" with scenarios {
  with_tool(() => {
    expect run_command("encode -", input: "t: 0")
      == CommandResult { stdout: "nameless 1\n0 num 0\ntheorem t 0\nend\n" }

    write_file("source", "t: 0\nu: 0 +\n")
    expect run_command("encode source")
      == refusal("source:2: expected an expression before the end of the line")
  })
}

const numeral_applied = "a numeral can only be applied if it's in parentheses, as in '(2) x'"

test "a number that would be stored as something else is refused" with scenarios {
  (source, message) = each(
    ("fine: Matrix 2 2 = M\nmillion: ∀ n : Nat, n < 1 000 000\n", "2: {numeral_applied}"),
    ("double: 2(x + 1) = y\n", "1: {numeral_applied}"),
    (
      "fine: near x1 y2z 5\n\nsmall: ∀ x : Real, near x 1e-5\n",
      "3: '1e' is neither a numeral nor a name",
    ),
  )
  with_tool(() => {
    write_file("bounds.txt", source)
    expect run_command("encode bounds.txt") == refusal("bounds.txt:{message}")
  })
}

const touching_minuses = "two minus signs can't touch, and a comment is a line that begins with '#'"

test "a comment after `--` is refused, in a statement or a pattern" with scenarios {
  with_tool(() => {
    write_file(
      "lean.txt",
      """
        # From Lean -- by hand
        signs: ∀ i : Int, - -i = 0 - -i
        comm: ∀ a b : Nat, a + b = b + a -- by symmetry
        """,
    )
    expect run_command("encode lean.txt") == refusal("lean.txt:3: {touching_minuses}")

    write_file("house.letters", "G H : Group\na b : carrier _ -- elements\n")
    expect run_command("catalog - --letters house.letters", input: mixed)
      == refusal("house.letters:2: {touching_minuses}")
  })
}

test "a file that can't be read is refused" with scenarios {
  with_tool(() => {
    write_file("binary", [0xff])
    expect run_command("encode binary") == refusal("binary: it isn't UTF-8 text")
    expect run_command("encode missing") == refusal("\"missing\": no such file or folder")
  })
}

fn stray_return(file: Str, line: Int) -> CommandResult {
  refusal("{file}:{line}: a carriage return can only come directly before a line feed")
}

test "a stray carriage return is refused, and its line is given" with scenarios {
  (command, text, line) = each(
    ("encode", "# Basics\radd_zero: ∀ n : Nat, n + 0 = n\rrefl: ∀ n : Nat, n = n\r", 1),
    ("catalog", "nameless 1\r\n0 const p\n# note\rtheorem lost 0\ntheorem kept 0\nend\n", 3),
    // These two have another fault, on their first line.
    ("encode", "a: p +\n\nb: q\r", 3),
    ("catalog", "nameless 1\r0 const p\rtheorem a 0\rend\r", 1),
  )
  with_tool(() => {
    write_file("old", text)
    expect run_command("{command} old") == stray_return("old", line)
    expect run_command("{command} -", input: text) == stray_return("-", line)
  })
}

fn stray_break(file: Str, line: Int, code: Str) -> CommandResult {
  refusal("{file}:{line}: {code} isn't allowed, since only LF or CR LF can end a line")
}

test "a Unicode line break is refused, even in a comment, and ahead of other faults"
    with scenarios {
  (c, code) = each(("\u{85}", "U+0085"), ("\u{2028}", "U+2028"), ("\u{2029}", "U+2029"))
  (command, text) = each(
    ("encode pasted", "first: p\n# Basics{c}add_zero: ∀ n : Nat, n + 0 = n\n"),
    (
      "encode pasted",
      "first: p +\n# Basics{c}add_zero: ∀ n : Nat, n + 0 = n\nrefl: ∀ n : Nat, n = n\r",
    ),
    ("catalog pasted", "nameless 1\n# note{c}0 const q\n0 const p\ntheorem t 0\nend\n"),
    ("catalog - --letters pasted", "G H : Group\n# Points{c}P Q : Point\n"),
  )
  with_tool(() => {
    write_file("pasted", text)
    expect run_command(command, input: mixed) == stray_break("pasted", 2, code)
  })
}

test "a comment goes on past a form feed, and other characters that are like a line break"
    with scenarios {
  c = each("\x0c", "\x0b", "\u{84}", "\u{86}", "\u{2027}", "\u{202a}", "\u{2005}", "\u{3028}", "Å")
  with_tool(() => {
    expect run_command("encode -", input: "# Basics{c}u: 1\nt: 0")
      == CommandResult { stdout: "nameless 1\n0 num 0\ntheorem t 0\nend\n" }
  })
}

test "a file may mix LF and CR LF" with scenarios {
  with_tool(() => {
    text = "# note\r\nnameless 1\r\n\r\n0 const p\n# more\r\ntheorem a 0\r\ntheorem b 0\nend\r\n"
    expect run_command("catalog -", input: text) == CommandResult { stdout: "a: p\nb: p\n" }
  })
}

// Ends each line with LF or CR LF, and then puts in up to two other breaks, anywhere at all.
fn with_random_line_ends(plain: Str, edit rng: random.Rng) -> Text {
  var text = plain.lines().map(line => line + ["\n", "\r\n"][rng.below(2)]).join("")
  if rng.below(4) == 0 { text.insert(0, "\u{feff}") }
  for _ in 0..rng.below(3) {
    chars = text.char_list()
    stray = ["\r", "\r", "\r", "\u{85}", "\u{2028}", "\u{2029}"][rng.below(6)]
    text.insert(chars[..rng.below(chars.size + 1)].sum(c => c.utf8_size()), stray)
  }

  text
}

fn refusal_of_first_break(text: Str) -> CommandResult? {
  var line = 1
  for c in text.replace("\r\n", "\n").chars {
    if c == '\n' { line += 1 }
    if c == '\r' { return stray_return("-", line) }
    if Int(c) is 0x85 | 0x2028 | 0x2029 { return stray_break("-", line, "U+{Int(c).hex(4)}") }
  }

  none
}

test "however its lines end, a file gives every theorem or is refused" (seed: u64) with scenarios {
  var rng = random.new(seed)
  (command, plain, output) = each(
    (
      "encode",
      "# ∀\na: p\n\n#\nb: ¬p",
      "nameless 1\n0 const p\n1 not 0\ntheorem a 0\ntheorem b 1\nend\n",
    ),
    ("catalog", "# ∀\nnameless 1\n\n0 num 1\ntheorem a 0\n#\ntheorem b 0\nend", "a: 1\nb: 1\n"),
  )
  with_tool(() => {
    for _ in 0..10 {
      text = with_random_line_ends(plain, edit rng)
      expected = refusal_of_first_break(text) else CommandResult { stdout: output }
      expect run_command("{command} -", input: text) == expected
    }
  })
}

// The first statement has a hint that clashes, and the second a variable with no binder.
const mixed = """
  nameless 1
  0 const Nat
  1 var 1
  2 var 0
  3 lt 1 2
  4 exists n 0 3
  5 forall n 0 4
  6 eq 0 0
  theorem unbounded 5
  theorem loose 4
  theorem small 6
  end
  """

const loose_report = "theorems: loose is left out: it has a variable that nothing introduces\n"

test "catalog prints what encode stored" with scenarios {
  with_tool(() => {
    source = "comm: ∀ _a : Nat, ∀ _b : Nat, (_a + _b) = (_b + _a)\nsquare: ∀ t : Real, 0 ≤ (t ^ 2)"
    write_file("archive", run_command("encode -", input: source).stdout)
    expect run_command("catalog archive") == CommandResult {
      stdout: "comm: ∀ n m : Nat, n + m = m + n\nsquare: ∀ t : Real, 0 ≤ t ^ 2\n",
    }

    expect run_command("catalog -", input: "nameless 1\nend\n") == CommandResult {}
  })
}

test "an archive that was written from `1 000 000` or `--i` still opens" with scenarios {
  stored = """
    nameless 1
    0 const Nat
    1 var 0
    2 num 1
    3 num 000
    4 apply 2 3
    5 apply 4 3
    6 lt 1 5
    7 forall n 0 6
    8 const i
    9 neg 8
    10 neg 9
    theorem million 7
    theorem signs 10
    end

    """
  with_tool(() => {
    printed = run_command("catalog -", input: stored)
    expect printed == CommandResult { stdout: "million: ∀ n : Nat, n < (1) 000 000\nsigns: - -i\n" }
    expect run_command("encode -", input: printed.stdout) == CommandResult { stdout: stored }
  })
}

test "a theorem that can't be printed is reported, and the rest are printed" with scenarios {
  with_tool(() => {
    expect run_command("catalog -", input: mixed) == CommandResult {
      exit_code: 1,
      stdout: "unbounded: ∀ n : Nat, ∃ n' : Nat, n < n'\nsmall: Nat = Nat\n",
      stderr: loose_report,
    }

    expect run_command("catalog - --max-symbols 6", input: mixed) == CommandResult {
      exit_code: 1,
      stdout: "small: Nat = Nat\n",
      stderr: "theorems: unbounded is left out: it has more than 6 symbols (see --max-symbols)\n"
        + loose_report,
    }
  })
}

test "nothing is printed from a damaged archive" with scenarios {
  with_tool(() => {
    write_file("archive", mixed.replace("small 6", "small 7"))
    expect run_command("catalog archive")
      == refusal("archive:11: expected the number of an earlier node")
  })
}

test "a variable whose name is already in the list begins a new one" with scenarios {
  with_tool(() => {
    stored = """
      nameless 1
      0 const Nat
      1 const P
      2 var 0
      3 apply 1 2
      4 var 1
      5 apply 3 4
      6 forall x 0 5
      7 forall y 0 6
      8 forall x 0 7
      theorem again 8
      end
      """
    expect run_command("catalog -", input: stored)
      == CommandResult { stdout: "again: ∀ x y : Nat, ∀ x : Nat, P x y\n" }
  })
}

test "encode accepts a list that has a name twice" with scenarios {
  with_tool(() => {
    expect run_command("encode -", input: "again: ∀ x y x : Nat, x = y\n") == CommandResult {
      stdout: "nameless 1\n0 const Nat\n1 var 0\n2 var 1\n3 eq 1 2\n"
        + "4 forall x 0 3\n5 forall y 0 4\n6 forall x 0 5\ntheorem again 6\nend\n",
    }
  })
}

// Returns the catalog of these statements, under a letters file that has these entries.
fn lettered(entries: Str, source: [Str]) -> List<Text> {
  write_file("letters", entries)
  catalog_of(source, "--letters letters")
}

// A variable that's written as `x_2` has the hint `x`, as `with_clashes` explains.
fn catalog_of(source: [Str], options: Str = "") -> List<Text> {
  write_file("archive", with_clashes(run_command("encode -", input: source.join("\n")).stdout))
  printed = run_command("catalog archive {options}")
  expect printed.exit_code == 0 and printed.stderr == ""
  printed.stdout.lines().map(line => "{line}")
}

test "a letters file names the group's own sorts" with scenarios {
  entries = """
    # Our conventions
    G H K : Group
    a b c : carrier _
    r s t : carrier (_ : Ring)

    A B C : Matrix _ _
    i j k : Fin _
    n m k l : Nat
    h : _ > _
    """
  with_tool(() => {
    expect lettered(entries, [
      "mul_assoc: ∀ _G : Group, ∀ _a _b _c : carrier _G, _a * _b * _c = _a * (_b * _c)",
      "add_comm: ∀ R : Ring, ∀ _a _b : carrier R, _a + _b = _b + _a",
      "transpose: ∀ _n : Nat, ∀ _A : Matrix _n _n, ∀ _i _j : Fin _n, tr _A _i _j = _A _j _i",
      "fermat: ∀ _a _b _c _n : Nat, ∀ _h : _n > 2, _a ^ _n + _b ^ _n ≠ _c ^ _n",
      "built_in: ∀ _r : Real, ∀ _a _b : Point, near _r _a _b",
    ])
      == [
        "mul_assoc: ∀ G : Group, ∀ a b c : carrier G, a * b * c = a * (b * c)",
        "add_comm: ∀ R : Ring, ∀ r s : carrier R, r + s = s + r",
        "transpose: ∀ n : Nat, ∀ A : Matrix n n, ∀ i j : Fin n, tr A i j = A j i",
        "fermat: ∀ n m k l : Nat, ∀ h : l > 2, n ^ l + m ^ l ≠ k ^ l",
        "built_in: ∀ x : Real, ∀ p p1 : Point, near x p p1",
      ]
  })
}

test "a numeral that's applied has parentheses, and one that's an argument has none"
    with scenarios {
  with_tool(() => {
    expect lettered("u : (2) _\n", [
      "million: ∀ n : Nat, n < ((1) 000) 000",
      "double: ∀ x : Real, (2)(x + 1) = ((2) x) + (2)",
      "arguments: Matrix (2) (2) = Fin (2 * n) 3",
      "limit: gcd n 1 000",
      "pattern: ∀ _0 : (2) S, R _0",
    ])
      == [
        "million: ∀ n : Nat, n < (1) 000 000",
        "double: ∀ x : Real, (2) (x + 1) = (2) x + 2",
        "arguments: Matrix 2 2 = Fin (2 * n) 3",
        "limit: gcd n 1 000",
        "pattern: ∀ u : (2) S, R u",
      ]
  })
}

test "a double negative has a space, and no parentheses" with scenarios {
  with_tool(() => {
    expect lettered("# Not 1e-5 -- but a comment may say anything\nv : - -_\n", [
      "signs: ∀ i j : Int, -(-i) - (-j) = i - (-(-(-j)))",
      "power: -((-x) ^ 2) ≤ 0",
      "negations: ¬(¬(-(¬(-x))))",
      "pattern: ∀ _0 : -(-S), R _0",
    ])
      == [
        "signs: ∀ i j : Int, - -i - -j = i - - - -j",
        "power: -(-x) ^ 2 ≤ 0",
        "negations: ¬¬-¬-x",
        "pattern: ∀ v : - -S, R v",
      ]
  })
}

test "the closest entry gives the letters" with scenarios {
  entries = """
    t : _
    S T : Set _
    U V:((Set)  (Point))
    φ : _ → Prop
    s : Nat → _
    A : Matrix _ _
    b : Fin 2
    """
  with_tool(() => {
    expect lettered(entries, [
      "closest: ∀ _0 : Set Point, ∀ _1 : Set Nat, R _0 _1",
      "tie: ∀ _0 : Nat → Prop, ∀ _1 : Nat → Nat → Prop, R _0 _1",
      "whole: ∀ _0 : Matrix 2 2, ∀ _1 : Matrix 2 2 Real, R _0 _1",
      "numerals: ∀ _0 : Fin 2, ∀ _1 : Fin 02, R _0 _1",
      "anything: ∀ _0 : Nat, ∀ _1 : ∀ _2' : Set Nat, F _2', R _0 _1",
    ])
      == [
        "closest: ∀ U : Set Point, ∀ S : Set Nat, R U S",
        "tie: ∀ φ : Nat → Prop, ∀ s : Nat → Nat → Prop, R φ s",
        "whole: ∀ A : Matrix 2 2, ∀ t : Matrix 2 2 Real, R A t",
        "numerals: ∀ b : Fin 2, ∀ t : Fin 02, R b t",
        "anything: ∀ t : Nat, ∀ t1 : ∀ S : Set Nat, F S, R t t1",
      ]
  })
}

test "an entry can ask for a variable of some sort" with scenarios {
  entries = """
    K : Field
    V W : Module _
    a b : (_ : Module _)
    u v : (_ : Module (_ : Field))
    c d : (_ : Field)
    R : Ring
    """
  with_tool(() => {
    expect lettered(entries, [
      "vectors: ∀ _K : Field, ∀ _R : Ring, ∀ _V : Module _K, ∀ _W : Module _R,"
        + " ∀ _c : _K, ∀ _u _v : _V, ∀ _a : _W, F (_c * _u + _v) _a",
      "constant_field: ∀ _V : Module Real, ∀ _a : _V, _a = _a",
      "not_a_variable: ∀ _V : Module Field, ∀ _K : Field, F _V _K",
    ])
      == [
        "vectors: ∀ K : Field, ∀ R : Ring, ∀ V : Module K, ∀ W : Module R,"
          + " ∀ c : K, ∀ u v : V, ∀ a : W, F (c * u + v) a",
        "constant_field: ∀ V : Module Real, ∀ a : V, a = a",
        "not_a_variable: ∀ V : Module Field, ∀ K : Field, F V K",
      ]
  })
}

test "an entry's names give way to constants and hints" with scenarios {
  with_tool(() => {
    expect lettered("e a b : G\nn : Card\n", [
      "constant_sort: ∀ _0 : G, _0 = _0",
      "variable_sort: ∀ G : Type, ∀ _0 : G, _0 = _0",
      "taken: ∀ _0 _1 a : G, _0 * e = _1 * a",
      "one_count: ∀ _a _b : Card, ∀ _c _d _e : Nat, F _a _b _c _d _e",
      "clash: ∀ g : G, ∃ g_2 : G, g ≠ g_2",
    ])
      == [
        "constant_sort: ∀ e : G, e = e",
        "variable_sort: ∀ G : Type, ∀ x : G, x = x",
        "taken: ∀ b e1 a : G, b * e = e1 * a",
        "one_count: ∀ n n1 : Card, ∀ m k n2 : Nat, F n n1 m k n2",
        "clash: ∀ g : G, ∃ g' : G, g ≠ g'",
      ]
  })
}

test "a hint that clashes gets a prime, or up to three" with scenarios {
  with_tool(() => {
    expect catalog_of([
      "unbounded: ∀ x : Real, ∃ x_2 : Real, x < x_2",
      "smaller: ∀ ε : Real, ε > 0 → ∃ ε_2 : Real, ε_2 < ε",
      "above_e: ∃ e_2 : Real, e < e_2",
      "four: ∀ i i_2 i_3 i_4 : Nat, F i i_2 i_3 i_4",
      "six: ∀ i i_2 i_3 i_4 i_5 i_6 : Nat, F i i_2 i_3 i_4 i_5 i_6",
    ])
      == [
        "unbounded: ∀ x : Real, ∃ x' : Real, x < x'",
        "smaller: ∀ ε : Real, ε > 0 → ∃ ε' : Real, ε' < ε",
        "above_e: ∃ e' : Real, e < e'",
        "four: ∀ i i' i'' i''' : Nat, F i i' i'' i'''",
        "six: ∀ i i' i'' i''' n m : Nat, F i i' i'' i''' n m",
      ]
  })
}

test "a primed name is no constant or hint anywhere in its statement" with scenarios {
  with_tool(() => {
    expect catalog_of([
      "derivative: f' 0 = 1 ∧ ∃ f_2 : Real → Real, f_2 0 = f 0",
      "own_sort: ∀ x : S, ∀ x_2 : Below x', x < x_2",
      "inner_hint: ∀ x : S, ∃ x_2 : S, x < x_2 ∧ ∀ x' : S, P x'",
      "run_out: (∀ x' x'' : T, P x''') ∧ ∀ x x_2 : Nat, x ≤ x_2",
      "kept: P x ∧ ∀ x : S, Q x",
    ])
      == [
        "derivative: f' 0 = 1 ∧ ∃ f'' : Real → Real, f'' 0 = f 0",
        "own_sort: ∀ x : S, ∀ x'' : Below x', x < x''",
        "inner_hint: ∀ x : S, ∃ x'' : S, x < x'' ∧ ∀ x' : S, P x'",
        "run_out: (∀ x' x'' : T, P x''') ∧ ∀ x n : Nat, x ≤ n",
        "kept: P x ∧ ∀ x : S, Q x",
      ]
  })
}

test "a hint that ends in primes is like any other" with scenarios {
  with_tool(() => {
    expect catalog_of([
      "primed: ∀ a' a'_2 : G, a' ≠ a'_2",
      "long: ∀ hyp''' hyp'''_2 : G, hyp''' ≠ hyp'''_2",
      "outer: ∀ x' : Real, P x' → ∀ x x_2 : Real, x < x_2",
    ])
      == [
        "primed: ∀ a' a'' : G, a' ≠ a''",
        "long: ∀ hyp''' hyp'''' : G, hyp''' ≠ hyp''''",
        "outer: ∀ x' : Real, P x' → ∀ x x'' : Real, x < x''",
      ]
  })
}

test "binders that don't enclose one another may get the same primed name" with scenarios {
  with_tool(() => {
    expect catalog_of([
      "beside: ∀ n : Nat, (∃ n_2 : Nat, n < n_2) ∧ ∃ n_2 : Int, n_2 < n",
      "in_sort: ∀ x : S, ∀ x_2 : Sub (λ x_2 : S, R x x_2), Q x x_2",
      "no_clash: ∀ x : S, P x → ∀ x : S, Q x",
    ])
      == [
        "beside: ∀ n : Nat, (∃ n' : Nat, n < n') ∧ ∃ n' : Int, n' < n",
        "in_sort: ∀ x : S, ∀ x' : Sub (λ x' : S, R x x'), Q x x'",
        "no_clash: ∀ x : S, P x → ∀ x : S, Q x",
      ]
  })
}

test "a primed hint uses up no letter and no number" with scenarios {
  with_tool(() => {
    expect catalog_of([
      "letters: ∀ x x_2 _a _b _c : Real, F x x_2 _a _b _c",
      "numbers: ∀ g g_2 _a : Group, F g g_2 _a",
    ]) == ["letters: ∀ x x' y z x1 : Real, F x x' y z x1", "numbers: ∀ g g' g1 : Group, F g g' g1"]
  })
}

test "a primed hint comes ahead of a letters file's entries" with scenarios {
  with_tool(() => {
    expect lettered("a b c : G\nn n' : Nat\n", [
      "ahead: ∀ g g_2 _a : G, F g g_2 _a",
      "run_out: ∀ g g_2 g_3 g_4 g_5 : G, F g g_2 g_3 g_4 g_5",
      "entry_first: ∀ _a n n_2 : Nat, F _a n n_2",
      "prime_first: ∀ n n_2 _a : Nat, F n n_2 _a",
    ])
      == [
        "ahead: ∀ g g' a : G, F g g' a",
        "run_out: ∀ g g' g'' g''' a : G, F g g' g'' g''' a",
        "entry_first: ∀ n' n n'' : Nat, F n' n n''",
        "prime_first: ∀ n n' n1 : Nat, F n n' n1",
      ]
  })
}

test "either the letters file or the archive can be standard input, but not both" with scenarios {
  stored = """
    nameless 1
    0 const Nat
    1 var 1
    2 var 0
    3 eq 1 2
    4 forall _ 0 3
    5 forall _ 0 4
    6 const Real
    7 eq 2 2
    8 exists _ 6 7
    theorem first 5
    theorem loose 2
    theorem last 8
    end
    """
  long = "αβγδεζηθικμνξοπρ"
  entries = "# From the handbook\r\n{long} n' : Nat\r\n\r\nt : Real"
  expected = CommandResult {
    exit_code: 1,
    stdout: "first: ∀ {long} n' : Nat, {long} = n'\nlast: ∃ t : Real, t = t\n",
    stderr: loose_report,
  }

  with_tool(() => {
    write_file("archive", stored)
    write_file("letters", entries)
    expect run_command("catalog archive --letters -", input: entries) == expected
    expect run_command("catalog - --letters letters", input: stored) == expected
    expect run_command("catalog - --letters -", input: stored)
      == refusal("the archive and the letters file can't both be standard input")
  })
}

test "a letters file's fault is reported, ahead of any in the archive" with scenarios {
  file = each("sound", "damaged", "stray", "missing")
  with_tool(() => {
    write_file("sound", mixed)
    write_file("damaged", "not an archive\n")
    write_file("stray", "nameless 1\rend\r")
    command = "catalog {file} --letters ours"
    expect run_command(command) == refusal("\"ours\": no such file or folder")

    write_file("ours", "# Groups\nG H : Group\na b a : carrier _\nf : ∀ n : Nat, Fin n\n")
    expect run_command(command) == refusal("ours:3: 'a' is in this entry twice")

    write_file("ours", "f : ∀ n : Nat, Fin n\nG H : Group\n# Points\rP Q : Point\n")
    expect run_command(command) == stray_return("ours", 3)

    write_file("ours", [0x0d, 0xff])
    expect run_command(command) == refusal("ours: it isn't UTF-8 text")
  })
}

test "an option that's given twice is refused" with scenarios {
  (option, arguments) = each(
    ("--letters", "archive --letters house.letters --letters mine.letters"),
    ("--letters", "--letters=house.letters archive --letters house.letters"),
    ("--max-symbols", "archive --max-symbols 1 --letters mine.letters --max-symbols=100"),
  )
  with_tool(() => {
    write_file("archive", "nameless 1\n0 const Group\n1 forall _ 0 0\ntheorem t 1\nend\n")
    write_file("house.letters", "G H : Group\n")
    write_file("mine.letters", "a b : carrier _\n")
    refused = run_command("catalog {arguments}")
    expect refused.exit_code == 2 and refused.stdout == ""
    expect refused.stderr.contains("{option} was given twice")
  })
}

test "the help describes a letters file, with an example" with scenarios {
  with_tool(() => {
    help = run_command("catalog --help").stdout
    expect help.contains("--letters FILE") and help.contains("r s t : carrier (_ : Ring)")
  })
}

const basics: [u8] = embed "../demo/basics.txt"
const algebra: [u8] = embed "../demo/algebra.txt"
const house: [u8] = embed "../demo/house.letters"
const clashes: [u8] = embed "../demo/clashes.archive"

test "the demos print what README.md shows" with scenarios {
  with_tool(() => {
    write_file("basics", basics)
    expect run_command("catalog -", input: run_command("encode basics").stdout).stdout.lines() == [
      "add_comm: ∀ n m : Nat, n + m = m + n",
      "induction: ∀ P : Nat → Prop, P 0 ∧ (∀ n : Nat, P n → P (n + 1)) → ∀ n : Nat, P n",
      "subset_def: ∀ α : Type, ∀ A B : Set α, A ⊆ B ↔ ∀ x : α, x ∈ A → x ∈ B",
      "archimedes: ∀ ε : Real, ε > 0 → ∃ n : Nat, 1 / n < ε",
      "de_morgan: ∀ p q : Prop, ¬(p ∧ q) ↔ ¬p ∨ ¬q",
      "gauss: ∀ n : Nat, sum (range n) (λ m : Nat, m) = n * (n - 1) / 2",
    ]

    write_file("clashes", clashes)
    expect run_command("catalog clashes").stdout
      == "unbounded: ∀ x : Real, ∃ x' : Real, x < x'\nabove_e: ∃ e' : Real, e < e'\n"

    write_file("algebra", algebra)
    write_file("house", house)
    stored = run_command("encode algebra").stdout
    expect run_command("catalog -", input: stored).stdout.contains("∀ c c1 c2 : carrier g")
    expect run_command("catalog - --letters house", input: stored).stdout.lines() == [
      "mul_assoc: ∀ G : Group, ∀ a b c : carrier G, a * b * c = a * (b * c)",
      "add_comm: ∀ R : Ring, ∀ r s : carrier R, r + s = s + r",
      "sub_self: ∀ V : Module Real, ∀ u : V, u - u = 0",
    ]
  })
}

test "a variable with no hint is named from its sort's built-in letters" with scenarios {
  with_tool(() => {
    expect catalog_of([
      "numbers: ∀ _a : Int, ∀ _b : Rat, ∀ _c : Complex, ∀ _d : Real, F _a _b _c _d",
      "logic: ∀ _a : Bool, ∀ _b : Prop, ∀ _c : Nat → Nat → Prop, ∀ _d : (Nat → Prop) → Nat,"
        + " F _a _b _c _d",
      "types: ∀ _a : Type, ∀ _b : Set _a, ∀ _c : List _a, ∀ _d : _a, ∀ _e : Ω, F _b _c _d _e",
      "rising: (∀ _a _b : Group, _a = _b) ∧ ∀ _a _b : Group, _a = g2 _b",
    ])
      == [
        "numbers: ∀ i : Int, ∀ q : Rat, ∀ z : Complex, ∀ x : Real, F i q z x",
        "logic: ∀ b : Bool, ∀ p : Prop, ∀ P : Nat → Nat → Prop, ∀ f : (Nat → Prop) → Nat, F b p P f",
        "types: ∀ α : Type, ∀ A : Set α, ∀ xs : List α, ∀ x : α, ∀ y : Ω, F A xs x y",
        "rising: (∀ g g1 : Group, g = g1) ∧ ∀ g g3 : Group, g = g2 g3",
      ]
  })
}

test "a statement has just the parentheses that it needs" with scenarios {
  with_tool(() => {
    expect catalog_of([
      "spare: ((a - b) - c) = (d * (e ^ (f ^ 2)))",
      "needed: ((a → b) → c) ↔ ((a - (b - c)) = ((f ∘ g) (-1)))",
      "chain: (a = b) = (c < d)",
      "last: p ∧ (∀ x : S, (q ∨ r))",
      "middle: (p ∧ (∀ x : S, q)) ∨ r",
      "prefixes: (¬(x ∈ A)) ∧ ((¬p) = (2 ^ (-n)))",
    ])
      == [
        "spare: a - b - c = d * e ^ f ^ 2",
        "needed: (a → b) → c ↔ a - (b - c) = (f ∘ g) (-1)",
        "chain: (a = b) = (c < d)",
        "last: p ∧ ∀ x : S, q ∨ r",
        "middle: p ∧ (∀ x : S, q) ∨ r",
        "prefixes: ¬x ∈ A ∧ (¬p) = 2 ^ -n",
      ]
  })
}

test "theorems keep their order and digits, and variables that can't share a sort stay apart"
    with scenarios {
  lines: List<Text> = [
    "t: ∀ x : x, ∀ y : x, P y",
    "t: ∀ f : ∀ n : Nat, Fin n, ∀ g : ∀ n : Nat, Fin n, f = g",
    "agent: 007 ≠ 7",
  ]
  with_tool(() => { expect catalog_of(lines) == lines })
}

test "a shared symbol counts toward the limit at each use" with scenarios {
  stored = """
    nameless 1
    0 num 1
    1 add 0 0
    2 add 1 1
    3 neg 2
    theorem eight 3
    theorem seven 2
    end

    """
  with_tool(() => {
    expect run_command("catalog - --max-symbols 7", input: stored) == CommandResult {
      exit_code: 1,
      stdout: "seven: 1 + 1 + (1 + 1)\n",
      stderr: "theorems: eight is left out: it has more than 7 symbols (see --max-symbols)\n",
    }
  })
}

test "the limit on names counts bytes, and not characters" with scenarios {
  name = "α".repeat(50)
  stored = "nameless 1\n0 const {name}\n1 const {name}a\ntheorem over 1\ntheorem fits 0\nend\n"
  with_tool(() => {
    expect run_command("catalog - --max-symbols 1", input: stored) == CommandResult {
      exit_code: 1,
      stdout: "fits: {name}\n",
      stderr: "theorems: over is left out: its names and numerals take more than 100 bytes"
        + " (see --max-symbols)\n",
    }
  })
}

test "nothing is printed from an archive that has no end" with scenarios {
  with_tool(() => {
    write_file("cut.archive", "nameless 1\n0 const p\ntheorem t 0\n")
    expect run_command("catalog cut.archive")
      == refusal("cut.archive:3: there's no 'end', so the archive may have been cut short")
  })
}

test "encode shares what theorems have in common, and skips a byte order mark" with scenarios {
  source = """
    \u{feff}# Shared parts
    t: ∀ a : Nat, ∃ _b : Nat, a + 1 = _b
    u: ∀ a : Nat, ∃ c : Nat, (a + 1) = c

    """
  stored = """
    nameless 1
    0 const Nat
    1 var 1
    2 num 1
    3 add 1 2
    4 var 0
    5 eq 3 4
    6 exists _ 0 5
    7 forall a 0 6
    8 exists c 0 5
    9 forall a 0 8
    theorem t 7
    theorem u 9
    end

    """
  with_tool(() => {
    expect run_command("encode -", input: source) == CommandResult { stdout: stored }
  })
}

test "encode refuses a chain of comparisons" with scenarios {
  with_tool(() => {
    write_file("range.txt", "fine: 0 ≤ x ∧ x < 1\nchained: 0 ≤ x < 1\n")
    expect run_command("encode range.txt")
      == refusal("range.txt:2: '<' after '≤' needs parentheses")
  })
}
