// How statements are written: parentheses, lists of variables, numerals and minus signs.
import server/scenarios { CommandResult, run_command, write_file }
import ../main { catalog_of, lettered, refusal, sound_archive, with_tool }

const numeral_applied = "a numeral can only be applied if it's in parentheses, as in '(2) x'"
const touching_minuses = "two minus signs can't touch, and a comment is a line that begins with '#'"

test "a statement has just the parentheses that it needs" with scenarios {
  with_tool(() => {
    expect catalog_of([
      "spare: ((a - b) - c) = (d * (e ^ (f ^ 2)))",
      "needed: ((a → b) → c) ↔ ((a - (b - c)) = ((f ∘ g) (-1)))",
      "chain: (a = b) = (c < d)",
      "last: p ∧ (∀ x : S, (q ∨ r))",
      "middle: (p ∧ (∀ x : S, q)) ∨ r",
      "prefixes: (¬(x ∈ A)) ∧ ((¬p) = (2 ^ (-n)))",
    ])
      == [
        "spare: a - b - c = d * e ^ f ^ 2",
        "needed: (a → b) → c ↔ a - (b - c) = (f ∘ g) (-1)",
        "chain: (a = b) = (c < d)",
        "last: p ∧ ∀ x : S, q ∨ r",
        "middle: p ∧ (∀ x : S, q) ∨ r",
        "prefixes: ¬x ∈ A ∧ (¬p) = 2 ^ -n",
      ]
  })
}

test "encode refuses a chain of comparisons" with scenarios {
  with_tool(() => {
    write_file("range.txt", "fine: 0 ≤ x ∧ x < 1\nchained: 0 ≤ x < 1\n")
    expect run_command("encode range.txt")
      == refusal("range.txt:2: '<' after '≤' needs parentheses")
  })
}

test "a variable whose name is already in the list begins a new one" with scenarios {
  with_tool(() => {
    stored = """
      nameless 1
      0 const Nat
      1 const P
      2 var 0
      3 apply 1 2
      4 var 1
      5 apply 3 4
      6 forall x 0 5
      7 forall y 0 6
      8 forall x 0 7
      theorem again 8
      end
      """
    expect run_command("catalog -", input: stored)
      == CommandResult { stdout: "again: ∀ x y : Nat, ∀ x : Nat, P x y\n" }
  })
}

test "encode accepts a list that has a name twice" with scenarios {
  with_tool(() => {
    expect run_command("encode -", input: "again: ∀ x y x : Nat, x = y\n") == CommandResult {
      stdout: "nameless 1\n0 const Nat\n1 var 0\n2 var 1\n3 eq 1 2\n"
        + "4 forall x 0 3\n5 forall y 0 4\n6 forall x 0 5\ntheorem again 6\nend\n",
    }
  })
}

test "theorems keep their order and digits, and variables that can't share a sort stay apart"
    with scenarios {
  lines: List<Text> = [
    "t: ∀ x : x, ∀ y : x, P y",
    "t: ∀ f : ∀ n : Nat, Fin n, ∀ g : ∀ n : Nat, Fin n, f = g",
    "agent: 007 ≠ 7",
  ]
  with_tool(() => { expect catalog_of(lines) == lines })
}

test "a number that would be stored as something else is refused" with scenarios {
  (source, message) = each(
    ("fine: Matrix 2 2 = M\nmillion: ∀ n : Nat, n < 1 000 000\n", "2: {numeral_applied}"),
    ("double: 2(x + 1) = y\n", "1: {numeral_applied}"),
    (
      "fine: near x1 y2z 5\n\nsmall: ∀ x : Real, near x 1e-5\n",
      "3: '1e' is neither a numeral nor a name",
    ),
  )
  with_tool(() => {
    write_file("bounds.txt", source)
    expect run_command("encode bounds.txt") == refusal("bounds.txt:{message}")
  })
}

test "a numeral that's applied has parentheses, and one that's an argument has none"
    with scenarios {
  with_tool(() => {
    expect lettered("u : (2) _\n", [
      "million: ∀ n : Nat, n < ((1) 000) 000",
      "double: ∀ x : Real, (2)(x + 1) = ((2) x) + (2)",
      "arguments: Matrix (2) (2) = Fin (2 * n) 3",
      "limit: gcd n 1 000",
      "pattern: ∀ _0 : (2) S, R _0",
    ])
      == [
        "million: ∀ n : Nat, n < (1) 000 000",
        "double: ∀ x : Real, (2) (x + 1) = (2) x + 2",
        "arguments: Matrix 2 2 = Fin (2 * n) 3",
        "limit: gcd n 1 000",
        "pattern: ∀ u : (2) S, R u",
      ]
  })
}

test "an archive that was written from `1 000 000` or `--i` still opens" with scenarios {
  stored = """
    nameless 1
    0 const Nat
    1 var 0
    2 num 1
    3 num 000
    4 apply 2 3
    5 apply 4 3
    6 lt 1 5
    7 forall n 0 6
    8 const i
    9 neg 8
    10 neg 9
    theorem million 7
    theorem signs 10
    end

    """
  with_tool(() => {
    printed = run_command("catalog -", input: stored)
    expect printed == CommandResult { stdout: "million: ∀ n : Nat, n < (1) 000 000\nsigns: - -i\n" }
    expect run_command("encode -", input: printed.stdout) == CommandResult { stdout: stored }
  })
}

test "a comment after `--` is refused, in a statement or a pattern" with scenarios {
  with_tool(() => {
    write_file(
      "lean.txt",
      """
        # From Lean -- by hand
        signs: ∀ i : Int, - -i = 0 - -i
        comm: ∀ a b : Nat, a + b = b + a -- by symmetry
        """,
    )
    expect run_command("encode lean.txt") == refusal("lean.txt:3: {touching_minuses}")

    write_file("house.letters", "G H : Group\na b : carrier _ -- elements\n")
    expect run_command("catalog - --letters house.letters", input: sound_archive)
      == refusal("house.letters:2: {touching_minuses}")
  })
}

test "a double negative has a space, and no parentheses" with scenarios {
  with_tool(() => {
    expect lettered("# Not 1e-5 -- but a comment may say anything\nv : - -_\n", [
      "signs: ∀ i j : Int, -(-i) - (-j) = i - (-(-(-j)))",
      "power: -((-x) ^ 2) ≤ 0",
      "negations: ¬(¬(-(¬(-x))))",
      "pattern: ∀ _0 : -(-S), R _0",
    ])
      == [
        "signs: ∀ i j : Int, - -i - -j = i - - - -j",
        "power: -(-x) ^ 2 ≤ 0",
        "negations: ¬¬-¬-x",
        "pattern: ∀ v : - -S, R v",
      ]
  })
}
