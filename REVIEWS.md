# Reviews

## 2027-01-09, after "Put a prime on a hint that clashes"
**No bug found.** All of this was tried on the built program.

- 150,000 random statements, crowded with clashing and primed hints, against a separate model of the
  rules in README.md and NOTES.md. Two thirds had a random letters file. Every name and list agreed,
  and each catalog came out the same after going through `encode` and `catalog` again.
- Taking out each of 2,032 printed pairs of parentheses. None was spare.
- 2,500 random patterns. Each was accepted just when `encode` accepted it, and then matched itself.
- 2,500 archives with one character changed or added, such as a control character or an odd space,
  and an archive cut at every byte. Nothing panicked or failed the encoder's check, and every cut
  before the end of `end` was refused.
- Links, pipes, odd file names, byte order marks, two archives joined, each kind of file given as
  another, a file emptied during a run, and closed or full output.
- A million theorems (23 s, 0.9 GB), 100,000 that are left out, and statements near each limit.
  100,000 short theorems took 3 to 4.5 s here, where README.md says about 2.

### For the owner to decide
None of these breaks a rule, but each could mislead or hold up a user.

1. **A primed hint can be the name of a constant in the same line.** If `f` and its derivative `f'`
   are constants, a variable with the hint `f` gives `f' 0 = 1 ∧ ∃ f' : Real → Real, f' 0 = f 0`.
   The first `f'` is the derivative, and the others are the variable. It can happen in the
   variable's own sort too: `∀ x : S, ∀ x' : Below x', x < x'`. Both encode back correctly. This is
   NOTES.md's second open question.
2. **A letters file can cost a hint its primes.** With the entry `x' : G`, the line
   `(∀ x'' x''' : T, p) ∧ ∀ g : G, ∀ x x' : Nat, F g x x'`, in which `g` has no hint and `x'` has
   the hint `x`, ends `∀ x' : G, ∀ x n : Nat, F x' x n`. The ticket's words would give `x''` for
   `n`, and here that would change no list. This is part of NOTES.md's first open question.
3. **Each theorem that's too large takes about 60 ms to leave out.** An archive of 16 KB, whose
   1,000 theorems share one node of 2^31 symbols, took 59 s to print nothing but its 1,000 reports.
   I don't count it as a bug, since `encode` would need gigabytes of source to make such an archive.
   It matters if another program writes yours.
4. **Raising `--max-symbols` takes about 175 bytes of memory for each symbol.** A statement of 17
   million took 2.9 GB. The report suggests that option with no warning, and README.md says that
   running out of memory can lose the rest of the catalog. I didn't run the machine out.
5. **Two choices that you've already confirmed can still mislead.** A variable with no hint gives
   `∀ A : Set Nat, A = Α`, where the last is a Greek constant. And a theorem that follows a comment
   and a Unicode line separator is part of the comment, so `encode` drops it and exits with 0.

## 2027-01-09, a second look, where the review above didn't go
**No bug found.** All of this was tried on the built program.

- `encode` against a separate parser, written from README.md's grammar, that finds every reading of
  a line. The lines were 220,000 short or random runs of tokens, and none had two readings. All
  67,000 with one reading were stored as that, and a sample of 12,000 of the rest were all refused.
- The ticket's "exactly as before", against a build from before the ticket. 107,000 random
  statements in which no hint clashes came out the same, with and without letters files.
- 120,000 theorems again with their nodes shared, their order shuffled, and tabs and CR LF. No line
  changed.
- Notation from papers and other provers, such as `ℕ`, `ϵ`, `x₁`, `Nat.succ`, `1.5`, `<=` and `->`.
  Each of those is refused with its line's number. See 1 and 2 below for what isn't.
- Options that are repeated, empty, misplaced or out of range, and standard input given twice by way
  of `/dev/stdin`.
- An empty environment, a stack of 256 KB, closed and non-blocking streams, a link to the program,
  and eight runs at once. Signals, and killing the Rust half during a run, each gave a failing exit
  status after whole, correct lines.
- An archive of 2.2 GB, mostly comments (11 s, 4 GB of memory), a printed line of 2.2 GB (13 s,
  8 GB), 200,000 entries, and very long Greek names in patterns and reports. 100,000 short theorems
  took 2.0 s this time, as README.md says.

### For the owner to decide
None of these breaks a rule, but each gives an answer that wasn't meant, and exits with 0.

1. **A numeral with a letter or a space in it is stored as an application.** `ε < 1e-5` is stored as
   `(1 e) - 5` on the right, with a constant `e`, and printed as `ε < 1 e - 5`. `6e23` and `0x1F` go
   the same way. `1 000 000` is the hardest to notice: it's 1 applied to two zeros, and is printed
   just as it was written.
2. **A comment after `--`, as in Lean, becomes part of the line.** `a + b = b + a -- by symmetry` is
   stored and printed as `a + b = b + a - -by symmetry`. In a letters file,
   `a b : carrier _ -- elements` is accepted, and then doesn't match `carrier G`. A `#` after a
   statement is refused.
3. **Only the last `--letters` is used.** `--letters house.letters --letters mine.letters` ignores
   the house's entries with no warning, where a user might expect both files to apply.
