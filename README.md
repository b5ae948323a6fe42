# theorems

A proof group's archive stores its theorems without variable names. Each variable is a number that
counts outward to its *binder*, which is the `∀`, `∃` or `λ` that introduced it. This program prints
such an archive as a catalog that people can read, with one line for each theorem. It chooses a name
for each variable, and writes as few parentheses as possible, without changing what any statement
means. The group's older Rust encoder, in legacy/, checks each line before it's printed.

## Running it
Build the program with `stet build`, which needs cargo. That writes tmp/main, and tmp/main.foreign,
which has to stay beside it. The program has two commands, and either takes `-` for standard input.

- `tmp/main catalog ARCHIVE` prints an archive's catalog, which is the main job.
- `tmp/main encode SOURCE` prints the archive for a file of written theorems.

This example makes an archive from one of the demo files, and then prints its catalog:

    $ tmp/main encode demo/basics.txt | tmp/main catalog -
    add_comm: ∀ n m : Nat, n + m = m + n
    induction: ∀ P : Nat → Prop, P 0 ∧ (∀ n : Nat, P n → P (n + 1)) → ∀ n : Nat, P n
    subset_def: ∀ α : Type, ∀ A B : Set α, A ⊆ B ↔ ∀ x : α, x ∈ A → x ∈ B
    archimedes: ∀ ε : Real, ε > 0 → ∃ n : Nat, 1 / n < ε
    de_morgan: ∀ p q : Prop, ¬(p ∧ q) ↔ ¬p ∨ ¬q
    gauss: ∀ n : Nat, sum (range n) (λ m : Nat, m) = n * (n - 1) / 2

The group's old reader printed the first of those as
`∀ _0 : Nat, (∀ _1 : Nat, ((_0 + _1) = (_1 + _0)))`.

## How names are chosen
An archive may record the name that a variable's author gave it, which is called its *hint*. A
variable keeps its hint unless the hint *clashes*, which means that it would hide a constant or an
outer variable that's needed in its scope.

Any other name is *made up*, and is always *free*: no enclosing binder has it, and it's no constant
or hint anywhere in the statement.

A hint that clashes gets one, two or three primes, and takes the first of those names that's free.
That adds to any primes that it has, so `a'` becomes `a''`. In this archive, the hints would give
`∀ x, ∃ x, x < x` and `∃ e, e < e`:

    $ tmp/main catalog demo/clashes.archive
    unbounded: ∀ x : Real, ∃ x' : Real, x < x'
    above_e: ∃ e' : Real, e < e'

A variable with no hint, or with no free primed name, is named from its *sort*, which is what comes
after its colon. The *built-in letters* give the usual names, such as `n`, `m` and `k` for `Nat`.
NOTES.md lists them all.

## Your own letters
`catalog ARCHIVE --letters FILE` takes each sort's names from a *letters file*, such as
demo/house.letters:

    G H K : Group
    a b c : carrier _
    r s t : carrier (_ : Ring)
    u v w : (_ : Module _)
    h : _ > _

Without it, the first theorem here would begin `∀ g : Group, ∀ c c1 c2 : carrier g`:

    $ tmp/main encode demo/algebra.txt | tmp/main catalog - --letters demo/house.letters
    mul_assoc: ∀ G : Group, ∀ a b c : carrier G, a * b * c = a * (b * c)
    add_comm: ∀ R : Ring, ∀ r s : carrier R, r + s = s + r
    sub_self: ∀ V : Module Real, ∀ u : V, u - u = 0

Each line that isn't blank or a comment is an *entry* of at most 1,000 characters: one or more
different names of at most 16 characters each, a colon and a pattern. A pattern is written like a
statement with no binder, and has to match the whole sort. Spacing and spare parentheses don't
matter.

| In a pattern | Matches | Closeness |
|-|-|-|
| `_` | Any expression. No longer name may begin with `_`. | 0 |
| `(_ : P)` | A variable whose own sort matches the pattern P. | 1 more than P |
| A name | That constant, and never a variable. | 1 |
| A numeral, an operator or an application | Itself. | 1 |

A variable that's named from its sort takes its name from the closest entry that matches that sort.
That's the one whose pattern's parts add up to the greatest closeness, and a tie goes to the earlier
line. The variable gets the entry's first free name, or else the first name with a number. If no
entry matches, the built-in letters apply. A primed hint comes ahead of any entry.

A letters file that can't be read or has a malformed line is refused, ahead of any fault in the
archive. Either file may be `-` for standard input, but not both.

## When a theorem is left out
If `catalog` can't print a theorem, it says why on standard error, and goes on to the next one. It
leaves a theorem out for any of these reasons:

- A variable has no binder.
- The statement is over 4,096 levels deep.
- The statement expands to over a million symbols, a limit that `--max-symbols N` changes. A
  *symbol* is one of the archive's nodes, and a shared one counts at each use.
- Its names and numerals take over 100 bytes for each symbol that's allowed, which is 100 MB by
  default. A variable counts as its hint.
- Its line fails the encoder's check, though that would be a bug.

**Take care when you raise `--max-symbols`.** Printing a statement takes about 175 bytes of memory
for each of its symbols, so one of 17 million takes about 3 GB. Running out of memory loses the rest
of the catalog.

**Each theorem that's too large takes 30 to 60 ms to leave out.** So even a small archive can take a
minute, if a thousand of its theorems share one huge statement.

## Exit codes
| Code | Meaning |
|-|-|
| 0 | The command printed everything. |
| 1 | `catalog` left a theorem out. |
| 2 | A file can't be read or has a malformed line, or an option is wrong or is given twice. |
| 101 | The output couldn't be written. |
| 141 | The output is a pipe that was closed. |

With 2, the reason goes to standard error, and nothing else is printed.

## Lines and comments
In every kind of file, blank lines are skipped, and so are comments, which are lines that begin with
`#`.

Only LF or CR LF ends a line. A *stray break* makes its line malformed, even in a comment. That's a
carriage return (CR) anywhere else, or U+0085, U+2028 or U+2029. The first one is reported ahead of
any other malformed line in its file.

## Statements
A source file or a catalog has a line `name: statement` for each theorem. A name is a Latin or Greek
letter other than λ, and then any letters, digits, `_` or `'`. One that no binder introduces is a
constant. Names are compared by their characters and not by their looks, so Latin `A` and Greek `Α`
are different names. In a source file, a variable whose name begins with `_` is stored with no hint.

| From loosest to tightest | An archive's words | Groups from |
|-|-|-|
| `∀ x : S, b`, `∃ x : S, b`, `λ x : S, b` | forall, exists, lambda | |
| `↔` | iff | neither side |
| `→` | implies | the right |
| `∨` | or | the right |
| `∧` | and | the right |
| `¬a` | not | |
| `=` `≠` `<` `≤` `>` `≥` `∈` `⊆` | eq, ne, lt, le, gt, ge, in, subset | neither side |
| `+` `-` `∪` | add, sub, union | the left |
| `*` `/` `∩` | mul, div, inter | the left |
| `-a` | neg | |
| `^` | pow | the right |
| `∘` | compose | the right |
| `f x` | apply | the left |

A binder reaches as far to the right as it can. It, `¬` or `-` can begin any operand except a
function's argument. A sort is any expression, and `∀ x y : S, b` is short for
`∀ x : S, ∀ y : S, b` if S has no binder in it. `catalog` never puts a name in one list twice,
though `encode` accepts that.

A numeral is a run of digits. In a statement or a pattern, it's malformed if a letter or `_` comes
directly after it, as in `1e-5`, `0x1F` or `2n`. It needs parentheses to be the function of an
application, so `1 000 000` and `2(x + 1)` are malformed too. If you mean that, write `(2) x`, as
`catalog` does. An argument needs none, as in `Matrix 2 2`, so a space inside one isn't caught:
`gcd n 1 000` has three arguments.

Two minus signs that touch make a statement or a pattern malformed, since `--` doesn't begin a
comment here. A comment may contain `--`. A double negative is written `- -i`.

## Archives
An archive begins with the line `nameless 1`, and ends with `end`. Between them are nodes, which are
numbered from 0, and theorems. Each refers only to earlier nodes, as in demo/clashes.archive.

| Line | Meaning |
|-|-|
| `7 var 0` | The variable of the nearest binder. 1 is that of the next one out, and so on. |
| `7 const Nat`, `7 num 42` | A constant, or a numeral. |
| `7 not 3`, `7 add 3 4` | An operator and its operands. |
| `7 forall x 3 4` | A binder, its hint or `_`, its sort and its body. The sort is outside its scope. |
| `theorem add_comm 7` | A theorem and its statement. |

## What's proved, checked and tested
These rules are **proved** for any archive that `catalog` accepts, from the file's text to the
printed line.

About names:
- Each name stands for the variable or the constant that was stored in its place, so none hides
  another that's needed.
- A variable keeps its hint, unless that would hide a constant or an outer variable that's needed.
  A made-up name never costs an inner variable its hint.
- Every made-up name, primed or not, is free: it's no constant or hint anywhere in the statement,
  and no enclosing binder has it.
- A hint that clashes gets the first free one of its three primed names. The variable is named from
  its sort only if none of them is free.
- If any entry of the letters file matches that sort, the name is the closest entry's first free
  one. If none is free, it's that entry's first name with a number.
- A letters file changes nothing in a line but made-up names. The kept hints, the lists of variables
  and the parentheses stay the same.

About the rest of the line:
- It has the structure that the archive's text gives, with each shared part written out.
- It follows the grammar in src/grammar.stet, with the fewest parentheses that it could have, given
  which variables are listed together.
- No list of variables has a name twice.

About the whole catalog:
- Each theorem in the file is either printed or reported, in order. `catalog` doesn't exit with 0
  unless all were printed.
- A theorem is left out just when it has a variable with no binder, is too deep, has too many
  symbols or bytes, or fails the encoder's check, which is described below. Only that check could
  depend on a letters file.
- The reason that's chosen for a report is true of its theorem. Putting the theorem's name and that
  reason into words is only tested.
- Making a theorem's line always ends and never panics, so one theorem can't lose the rest. That
  doesn't cover running out of stack or memory, a letter's number passing 2^63, or a crash in the
  Rust code.

For both commands, it's **proved** that a file with a stray break is never read as theorems or as
entries. The search for stray breaks finds the line and the kind of the first one, and finds nothing
in a file that has none.

Two rules are **checked on every run** by the Rust encoder, which reads the archive for itself. It's
proved that no line is printed unless it passed this check.
- The line encodes back to its theorem's name and structure. No proof says that a line can be read
  in only one way, so that rests on this check.
- Each variable has its hint, unless its scope needs a constant of that name, or an outer variable
  that kept the same hint.

The rest is **only tested:**
- The Rust code, including `encode`, has no proofs. Tests show that its check accepts the lines that
  it should, with or without a letters file.
- The operators are those of the table above. The tests read it from this file, and compare it both
  with the printer's table, which the proofs use too, and with how the encoder groups every pair of
  operators.
- The grammar in src/grammar.stet allows just what the encoder does, on random statements.
- The right source files, archives and letters files are accepted, and the right fault is reported
  in one that's refused.
- Each message has the right words and exit code. Only the rule about 0 above is proved.
- The options are read correctly, the default is a million symbols, and the right files are opened.
- A letters file's entries are read as they're written, and a pattern's operators group as the
  encoder's do.
- The built-in letters and the numbers after names are as NOTES.md says, and a primed hint uses up
  no number.
- Variables are listed together wherever they should be.
- A statement of 4,096 levels fits on the stack, and the limits keep a line to 150 bytes for each
  symbol that's allowed.

## Speed
100,000 short theorems take about 2 seconds, and a statement of a million symbols usually under
one. The slowest ones tried, with 100 MB of names, take about a second and a half.

A letters file of 1,000 entries makes 100,000 short theorems about a fifth slower, since only the
entries that resemble a sort are tried. The slowest files tried were built to defeat that. With 256
entries that all match every sort, those theorems take three times as long. A statement whose
200,000 variables each match a pattern with a closeness of 990 takes 5 seconds.
