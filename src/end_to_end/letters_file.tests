// The names that a letters file gives, and how the file is read.
import server/scenarios { CommandResult, run_command, write_file }
import ../main {
  archive_with_loose_variable, lettered, loose_report, refusal, sound_archive, stray_return,
  with_tool,
}

test "a letters file names the group's own sorts" with scenarios {
  entries = """
    # Our conventions
    G H K : Group
    a b c : carrier _
    r s t : carrier (_ : Ring)

    A B C : Matrix _ _
    i j k : Fin _
    n m k l : Nat
    h : _ > _
    """
  with_tool(() => {
    expect lettered(entries, [
      "mul_assoc: ∀ _G : Group, ∀ _a _b _c : carrier _G, _a * _b * _c = _a * (_b * _c)",
      "add_comm: ∀ R : Ring, ∀ _a _b : carrier R, _a + _b = _b + _a",
      "transpose: ∀ _n : Nat, ∀ _A : Matrix _n _n, ∀ _i _j : Fin _n, tr _A _i _j = _A _j _i",
      "fermat: ∀ _a _b _c _n : Nat, ∀ _h : _n > 2, _a ^ _n + _b ^ _n ≠ _c ^ _n",
      "built_in: ∀ _r : Real, ∀ _a _b : Point, near _r _a _b",
    ])
      == [
        "mul_assoc: ∀ G : Group, ∀ a b c : carrier G, a * b * c = a * (b * c)",
        "add_comm: ∀ R : Ring, ∀ r s : carrier R, r + s = s + r",
        "transpose: ∀ n : Nat, ∀ A : Matrix n n, ∀ i j : Fin n, tr A i j = A j i",
        "fermat: ∀ n m k l : Nat, ∀ h : l > 2, n ^ l + m ^ l ≠ k ^ l",
        "built_in: ∀ x : Real, ∀ p p1 : Point, near x p p1",
      ]
  })
}

test "the closest entry gives the letters" with scenarios {
  entries = """
    t : _
    S T : Set _
    U V:((Set)  (Point))
    φ : _ → Prop
    s : Nat → _
    A : Matrix _ _
    b : Fin 2
    """
  with_tool(() => {
    expect lettered(entries, [
      "closest: ∀ _0 : Set Point, ∀ _1 : Set Nat, R _0 _1",
      "tie: ∀ _0 : Nat → Prop, ∀ _1 : Nat → Nat → Prop, R _0 _1",
      "whole: ∀ _0 : Matrix 2 2, ∀ _1 : Matrix 2 2 Real, R _0 _1",
      "numerals: ∀ _0 : Fin 2, ∀ _1 : Fin 02, R _0 _1",
      "anything: ∀ _0 : Nat, ∀ _1 : ∀ _2' : Set Nat, F _2', R _0 _1",
    ])
      == [
        "closest: ∀ U : Set Point, ∀ S : Set Nat, R U S",
        "tie: ∀ φ : Nat → Prop, ∀ s : Nat → Nat → Prop, R φ s",
        "whole: ∀ A : Matrix 2 2, ∀ t : Matrix 2 2 Real, R A t",
        "numerals: ∀ b : Fin 2, ∀ t : Fin 02, R b t",
        "anything: ∀ t : Nat, ∀ t1 : ∀ S : Set Nat, F S, R t t1",
      ]
  })
}

test "an entry can ask for a variable of some sort" with scenarios {
  entries = """
    K : Field
    V W : Module _
    a b : (_ : Module _)
    u v : (_ : Module (_ : Field))
    c d : (_ : Field)
    R : Ring
    """
  with_tool(() => {
    expect lettered(entries, [
      "vectors: ∀ _K : Field, ∀ _R : Ring, ∀ _V : Module _K, ∀ _W : Module _R,"
        + " ∀ _c : _K, ∀ _u _v : _V, ∀ _a : _W, F (_c * _u + _v) _a",
      "constant_field: ∀ _V : Module Real, ∀ _a : _V, _a = _a",
      "not_a_variable: ∀ _V : Module Field, ∀ _K : Field, F _V _K",
    ])
      == [
        "vectors: ∀ K : Field, ∀ R : Ring, ∀ V : Module K, ∀ W : Module R,"
          + " ∀ c : K, ∀ u v : V, ∀ a : W, F (c * u + v) a",
        "constant_field: ∀ V : Module Real, ∀ a : V, a = a",
        "not_a_variable: ∀ V : Module Field, ∀ K : Field, F V K",
      ]
  })
}

test "an entry's names give way to constants and hints" with scenarios {
  with_tool(() => {
    expect lettered("e a b : G\nn : Card\n", [
      "constant_sort: ∀ _0 : G, _0 = _0",
      "variable_sort: ∀ G : Type, ∀ _0 : G, _0 = _0",
      "taken: ∀ _0 _1 a : G, _0 * e = _1 * a",
      "one_count: ∀ _a _b : Card, ∀ _c _d _e : Nat, F _a _b _c _d _e",
      "clash: ∀ g : G, ∃ g_2 : G, g ≠ g_2",
    ])
      == [
        "constant_sort: ∀ e : G, e = e",
        "variable_sort: ∀ G : Type, ∀ x : G, x = x",
        "taken: ∀ b e1 a : G, b * e = e1 * a",
        "one_count: ∀ n n1 : Card, ∀ m k n2 : Nat, F n n1 m k n2",
        "clash: ∀ g : G, ∃ g' : G, g ≠ g'",
      ]
  })
}

test "a primed hint comes ahead of a letters file's entries" with scenarios {
  with_tool(() => {
    expect lettered("a b c : G\nn n' : Nat\n", [
      "ahead: ∀ g g_2 _a : G, F g g_2 _a",
      "run_out: ∀ g g_2 g_3 g_4 g_5 : G, F g g_2 g_3 g_4 g_5",
      "entry_first: ∀ _a n n_2 : Nat, F _a n n_2",
      "prime_first: ∀ n n_2 _a : Nat, F n n_2 _a",
    ])
      == [
        "ahead: ∀ g g' a : G, F g g' a",
        "run_out: ∀ g g' g'' g''' a : G, F g g' g'' g''' a",
        "entry_first: ∀ n' n n'' : Nat, F n' n n''",
        "prime_first: ∀ n n' n1 : Nat, F n n' n1",
      ]
  })
}

test "either the letters file or the archive can be standard input, but not both" with scenarios {
  stored = """
    nameless 1
    0 const Nat
    1 var 1
    2 var 0
    3 eq 1 2
    4 forall _ 0 3
    5 forall _ 0 4
    6 const Real
    7 eq 2 2
    8 exists _ 6 7
    theorem first 5
    theorem loose 2
    theorem last 8
    end
    """
  long = "αβγδεζηθικμνξοπρ"
  entries = "# From the handbook\r\n{long} n' : Nat\r\n\r\nt : Real"
  expected = CommandResult {
    exit_code: 1,
    stdout: "first: ∀ {long} n' : Nat, {long} = n'\nlast: ∃ t : Real, t = t\n",
    stderr: loose_report,
  }

  with_tool(() => {
    write_file("archive", stored)
    write_file("letters", entries)
    expect run_command("catalog archive --letters -", input: entries) == expected
    expect run_command("catalog - --letters letters", input: stored) == expected
    expect run_command("catalog - --letters -", input: stored)
      == refusal("the archive and the letters file can't both be standard input")
  })
}

test "a letters file's fault is reported, ahead of any in the archive" with scenarios {
  file = each("sound", "loose", "damaged", "stray", "missing")
  with_tool(() => {
    write_file("sound", sound_archive)
    write_file("loose", archive_with_loose_variable)
    write_file("damaged", "not an archive\n")
    write_file("stray", "nameless 1\rend\r")
    command = "catalog {file} --letters ours"
    expect run_command(command) == refusal("\"ours\": no such file or folder")

    write_file("ours", "# Groups\nG H : Group\na b a : carrier _\nf : ∀ n : Nat, Fin n\n")
    expect run_command(command) == refusal("ours:3: 'a' is in this entry twice")

    write_file("ours", "f : ∀ n : Nat, Fin n\nG H : Group\n# Points\rP Q : Point\n")
    expect run_command(command) == stray_return("ours", 3)

    write_file("ours", [0x0d, 0xff])
    expect run_command(command) == refusal("ours: it isn't UTF-8 text")
  })
}
