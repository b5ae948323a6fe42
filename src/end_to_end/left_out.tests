// The theorems that `catalog` leaves out.
import server/scenarios { CommandResult, run_command }
import ../main { archive_with_loose_variable, loose_report, with_tool }

test "a theorem that can't be printed is reported, and the rest are printed" with scenarios {
  with_tool(() => {
    expect run_command("catalog -", input: archive_with_loose_variable) == CommandResult {
      exit_code: 1,
      stdout: "unbounded: ∀ n : Nat, ∃ n' : Nat, n < n'\nsmall: Nat = Nat\n",
      stderr: loose_report,
    }

    expect run_command("catalog - --max-symbols 6", input: archive_with_loose_variable)
      == CommandResult {
        exit_code: 1,
        stdout: "small: Nat = Nat\n",
        stderr: "theorems: unbounded is left out: it has more than 6 symbols (see --max-symbols)\n"
          + loose_report,
      }
  })
}

test "a shared symbol counts toward the limit at each use" with scenarios {
  stored = """
    nameless 1
    0 num 1
    1 add 0 0
    2 add 1 1
    3 neg 2
    theorem eight 3
    theorem seven 2
    end

    """
  with_tool(() => {
    expect run_command("catalog - --max-symbols 7", input: stored) == CommandResult {
      exit_code: 1,
      stdout: "seven: 1 + 1 + (1 + 1)\n",
      stderr: "theorems: eight is left out: it has more than 7 symbols (see --max-symbols)\n",
    }
  })
}

test "the limit on names counts bytes, and not characters" with scenarios {
  name = "α".repeat(50)
  stored = "nameless 1\n0 const {name}\n1 const {name}a\ntheorem over 1\ntheorem fits 0\nend\n"
  with_tool(() => {
    expect run_command("catalog - --max-symbols 1", input: stored) == CommandResult {
      exit_code: 1,
      stdout: "fits: {name}\n",
      stderr: "theorems: over is left out: its names and numerals take more than 100 bytes"
        + " (see --max-symbols)\n",
    }
  })
}
