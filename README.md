# theorems

Prints an archive of nameless theorems as a readable catalog. It keeps the authors' names where it
can, puts a prime on one that clashes, chooses conventional letters for the rest, and writes as few
parentheses as possible. The group's older Rust encoder, in legacy/, checks each statement before
it's printed.

Build it with `stet build`, which needs cargo. Keep tmp/main.foreign beside the program.

    $ tmp/main encode demo/basics.txt | tmp/main catalog -
    add_comm: ∀ n m : Nat, n + m = m + n
    induction: ∀ P : Nat → Prop, P 0 ∧ (∀ n : Nat, P n → P (n + 1)) → ∀ n : Nat, P n
    subset_def: ∀ α : Type, ∀ A B : Set α, A ⊆ B ↔ ∀ x : α, x ∈ A → x ∈ B
    archimedes: ∀ ε : Real, ε > 0 → ∃ n : Nat, 1 / n < ε
    de_morgan: ∀ p q : Prop, ¬(p ∧ q) ↔ ¬p ∨ ¬q
    gauss: ∀ n : Nat, sum (range n) (λ m : Nat, m) = n * (n - 1) / 2

The old reader printed the first of those as `∀ _0 : Nat, (∀ _1 : Nat, ((_0 + _1) = (_1 + _0)))`.
In this archive, the hints would give `∀ x, ∃ x, x < x` and `∃ e, e < e`:

    $ tmp/main catalog demo/clashes.archive
    unbounded: ∀ x : Real, ∃ x' : Real, x < x'
    above_e: ∃ e' : Real, e < e'

A hint that clashes gets the fewest primes that can be used, up to three, so `a'` becomes `a''`. A
primed name can't be used if an enclosing binder has it, if it would hide a constant that's needed,
or if it would make an inner binder give up its own hint. If none of the three can be used, the
variable is named from its sort, as one with no hint is.

`catalog` exits with 1 if it left a theorem out, and says why on standard error. That happens when a
variable has no binder, or a statement is over 4,096 levels deep, or expands to over a million
symbols, which `--max-symbols N` changes. A symbol is one of the archive's nodes, and a shared one
counts at each use. Its names and numerals may take 100 bytes for each symbol that's allowed, so 100
MB by default, where a variable counts as its hint. A line that fails the encoder's check is left
out too, though that would be a bug. Both commands exit with 2, and print nothing, if the file can't
be read or a line of it is malformed. They exit with 101 if the output can't be written, or with 141
if it's a pipe that was closed.

Only LF or CR LF ends a line. A carriage return (CR) anywhere else makes its line malformed, even in
a comment, and the first one is reported ahead of any other malformed line.

## Your own letters
`catalog ARCHIVE --letters FILE` takes each sort's letters from a file such as demo/house.letters:

    G H K : Group
    a b c : carrier _
    r s t : carrier (_ : Ring)
    u v w : (_ : Module _)
    h : _ > _

Without it, the first theorem here would begin `∀ g : Group, ∀ c c1 c2 : carrier g`:

    $ tmp/main encode demo/algebra.txt | tmp/main catalog - --letters demo/house.letters
    mul_assoc: ∀ G : Group, ∀ a b c : carrier G, a * b * c = a * (b * c)
    add_comm: ∀ R : Ring, ∀ r s : carrier R, r + s = s + r
    sub_self: ∀ V : Module Real, ∀ u : V, u - u = 0

Each line that isn't blank or a comment is an entry of at most 1,000 characters: one or more
different names of at most 16 characters each, a colon and a pattern. A pattern is written like a
statement with no binder, and has to match the whole sort. Spacing and spare parentheses don't
matter.

| In a pattern | Matches | Counts |
|-|-|-|
| `_` | Any expression. No longer name may begin with `_`. | 0 |
| `(_ : P)` | A variable whose own sort matches the pattern P. | 1 more than P |
| A name | That constant, and never a variable. | 1 |
| A numeral, an operator or an application | Itself. | 1 |

A variable with no hint, or whose primes have run out, takes its name from the closest entry that
matches its sort. That's the one whose pattern counts the most, and a tie goes to the earlier line.
It gets the entry's first name that no enclosing binder has, and that's no constant or hint in the
statement, or else the first name with a number. If no entry matches, the built-in letters apply.

A primed hint comes ahead of any entry. But an entry's name may end in a prime, so an enclosing
binder may have the primed name that a variable would have had without the file. That variable then
also passes over any primed name that's a constant or a hint in the statement, so that the file
can't change which variables are listed together.

A letters file that can't be read or has a malformed line is refused as an archive is, and ahead of
it. Either file may be `-` for standard input, but not both.

## Statements
A source file or a catalog has a line `name: statement` for each theorem. A name is a Latin or Greek
letter other than λ, and then any letters, digits, `_` or `'`. One that no binder introduces is a
constant. Names are compared by their characters and not by their looks, so Latin `A` and Greek `Α`
are different names. In a source file, a variable whose name begins with `_` is stored with no hint.

| From loosest to tightest | An archive's words | Groups from |
|-|-|-|
| `∀ x : S, b`, `∃ x : S, b`, `λ x : S, b` | forall, exists, lambda | |
| `↔` | iff | neither side |
| `→` | implies | the right |
| `∨` | or | the right |
| `∧` | and | the right |
| `¬a` | not | |
| `=` `≠` `<` `≤` `>` `≥` `∈` `⊆` | eq, ne, lt, le, gt, ge, in, subset | neither side |
| `+` `-` `∪` | add, sub, union | the left |
| `*` `/` `∩` | mul, div, inter | the left |
| `-a` | neg | |
| `^` | pow | the right |
| `∘` | compose | the right |
| `f x` | apply | the left |

A binder reaches as far to the right as it can. It, `¬` or `-` can begin any operand except a
function's argument. A sort is any expression, and `∀ x y : S, b` is short for
`∀ x : S, ∀ y : S, b` if S has no binder in it. `catalog` never puts a name in one list twice,
though `encode` accepts that.

## Archives
An archive begins with the line `nameless 1`, and ends with `end`. Between them are nodes, which are
numbered from 0, and theorems. Each refers only to earlier nodes, as in demo/clashes.archive. In
every kind of file, blank lines and lines that begin with `#` are skipped.

| Line | Meaning |
|-|-|
| `7 var 0` | The variable of the nearest binder. 1 is that of the next one out, and so on. |
| `7 const Nat`, `7 num 42` | A constant, or a numeral. |
| `7 not 3`, `7 add 3 4` | An operator and its operands. |
| `7 forall x 3 4` | A binder, its hint or `_`, its sort and its body. The sort is outside its scope. |
| `theorem add_comm 7` | A theorem and its statement. |

## What's proved, checked and tested
**Proved,** for any archive that `catalog` accepts, from the file's text to the printed line:
- Reading skips no theorem, and takes each node and hint as it's written. Expanding changes nothing.
- No name hides a variable or a constant that's needed in its scope: each name in the line, read as
  its innermost binder or else as a constant, stands for just what was stored there.
- A variable's name in the line is its hint in the archive, unless the binder's body couldn't be
  written at all under that name, given the names outside it. Any other name is made up, and is
  never the hint of an inner binder whose body needs the variable.
- A hint that clashes gets the fewest primes that can be used, and the variable has another kind of
  name only if none of the three can be. If the letters file has a name that ends in a prime, a
  primed name that's a constant or a hint in the statement may be passed over too.
- A made-up name that isn't a primed hint is no constant or hint in the statement. Where any entry
  of the letters file matches the variable's sort, it's the closest entry's first free name, or if
  none is free, that entry's first name with a number. Reading the entries from the file's text is
  only tested.
- A theorem's lines under any two letters files, or under one and none, differ only in made-up
  names, which include primed hints. They have the same hints, lists and parentheses.
- The line follows the grammar in src/grammar.stet, and no other way of putting parentheses around
  the same symbols has fewer. That takes as given which variables are listed together.
- No list of variables in the line has a name twice.
- Each theorem is either printed or reported, in order, and `catalog` doesn't exit with 0 unless all
  were printed. No line is printed unless the encoder's check passed.
- A theorem is left out just when it has a variable with no binder, is too deep, has too many
  symbols or bytes, or fails that check. The report is for that theorem, and its reason is true of
  it. Of those reasons, only the check could depend on a letters file.
- Expanding, naming and printing always end, and never panic, so one theorem can't lose the rest.
  That doesn't cover running out of stack or memory, a letter's number passing 2^63, or a crash on
  the Rust side.

**Proved** for both commands: no text with a stray CR is ever read as theorems or as entries. The
search for one gives the line of the first, and finds nothing in a file that has none.

**Checked on every run,** by the Rust side, from its own reading of the archive: each printed line
encodes back to its theorem's name and structure, and each variable has its hint, unless its body
needs a constant of that name or an outer variable that kept the same hint. It's this check, and no
proof, that shows that a line can be read in only one way.

**Only tested:**
- The Rust code, including `encode`, and that its check accepts every line that it should,
  with or without a letters file.
- That the table of operators above is the one in use. The tests read it from this file, and compare
  it with the table that the printer and its proof share, and separately with how the encoder groups
  every pair of operators. Random statements show that src/grammar.stet allows just what the encoder
  does.
- Which archives and letters files are accepted or refused, which fault is reported and in what
  words, parsing the options, and opening the files that they name.
- That a pattern is read as it's written. Its operators are compared with how the encoder groups
  them.
- The built-in letters, which number a name gets, that a primed hint uses up no number, and that
  variables are listed together wherever they should be.
- That 4,096 levels fit on the stack, and that the limits keep a line to 150 bytes for each symbol
  that's allowed.

100,000 short theorems take about 2 seconds, and a statement of a million symbols usually under
one. The slowest ones tried, with 100 MB of names, take about a second and a half.

A letters file of 1,000 entries makes 100,000 short theorems about a fifth slower, since only the
entries that resemble a sort are tried. The slowest files tried were built to defeat that. With 256
entries that all match every sort, those theorems take three times as long. A statement whose
200,000 variables each match a pattern of 990 symbols takes 5 seconds.
