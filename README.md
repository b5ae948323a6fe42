# theorems

Prints an archive of nameless theorems as a readable catalog. It keeps the authors' names where it
can, chooses conventional letters for the rest, and writes as few parentheses as possible. The
group's older Rust encoder, in legacy/, checks each statement before it's printed.

Build it with `stet build`, which needs cargo. Keep tmp/main.foreign beside the program.

    $ tmp/main encode demo/basics.txt | tmp/main catalog -
    add_comm: ∀ n m : Nat, n + m = m + n
    induction: ∀ P : Nat → Prop, P 0 ∧ (∀ n : Nat, P n → P (n + 1)) → ∀ n : Nat, P n
    subset_def: ∀ α : Type, ∀ A B : Set α, A ⊆ B ↔ ∀ x : α, x ∈ A → x ∈ B
    archimedes: ∀ ε : Real, ε > 0 → ∃ n : Nat, 1 / n < ε
    de_morgan: ∀ p q : Prop, ¬(p ∧ q) ↔ ¬p ∨ ¬q
    gauss: ∀ n : Nat, sum (range n) (λ m : Nat, m) = n * (n - 1) / 2

The old reader printed the first of those as `∀ _0 : Nat, (∀ _1 : Nat, ((_0 + _1) = (_1 + _0)))`.
In this archive, the hints would give `∀ x, ∃ x, x < x` and `∃ e, e < e`:

    $ tmp/main catalog demo/clashes.archive
    unbounded: ∀ x : Real, ∃ y : Real, x < y
    above_e: ∃ x : Real, e < x

`catalog` exits with 1 if it left a theorem out, and says why on standard error. That happens when
a variable has no binder, or a statement is over 4,096 levels deep, or expands to over a million
symbols, which `--max-symbols N` changes. Both commands exit with 2, and print nothing, if the file
can't be read or a line of it is malformed.

## Statements
A source file or a catalog has a line `name: statement` for each theorem. A name is a Latin or Greek
letter other than λ, and then any letters, digits, `_` or `'`. One that no binder introduces is a
constant. In a source file, a variable whose name begins with `_` is stored with no hint.

| From loosest to tightest | An archive's words | Groups from |
|-|-|-|
| `∀ x : S, b`, `∃ x : S, b`, `λ x : S, b` | forall, exists, lambda | |
| `↔` | iff | neither side |
| `→` | implies | the right |
| `∨` | or | the right |
| `∧` | and | the right |
| `¬a` | not | |
| `=` `≠` `<` `≤` `>` `≥` `∈` `⊆` | eq, ne, lt, le, gt, ge, in, subset | neither side |
| `+` `-` `∪` | add, sub, union | the left |
| `*` `/` `∩` | mul, div, inter | the left |
| `-a` | neg | |
| `^` | pow | the right |
| `∘` | compose | the right |
| `f x` | apply | the left |

A binder reaches as far to the right as it can. It, `¬` or `-` can begin any operand except a
function's argument. A sort is any expression, and `∀ x y : S, b` is short for
`∀ x : S, ∀ y : S, b` if S has no binder in it.

## Archives
An archive begins with the line `nameless 1`, and ends with `end`. Between them are nodes, which are
numbered from 0, and theorems. Each refers only to earlier nodes, as in demo/clashes.archive. In
both kinds of file, blank lines and lines that begin with `#` are skipped.

| Line | Meaning |
|-|-|
| `7 var 0` | The variable of the nearest binder. 1 is that of the next one out, and so on. |
| `7 const Nat`, `7 num 42` | A constant, or a numeral. |
| `7 not 3`, `7 add 3 4` | An operator and its operands. |
| `7 forall x 3 4` | A binder, its hint or `_`, its sort and its body. The sort is outside its scope. |
| `theorem add_comm 7` | A theorem and its statement. |

## What's proved, checked and tested
**Proved,** for any expanded statement that the naming step returns an answer for:
- No name hides a variable or a constant that's needed in its scope: each name, read as its
  innermost binder or else as a constant, stands for just what was stored there.
- A hint is dropped only if the binder's body couldn't be written at all under that name, given the
  names outside it. A made-up name is never one that a binder in its body has as its hint.

**Checked on every run:** each printed line encodes back to its theorem's name and structure. The
Rust side does that from its own reading of the archive. It's proved that `catalog` prints no line
without that check passing, that each theorem it read is either printed or reported, and that it
doesn't exit with 0 unless all of those were printed.

**Only tested:** the Rust code, reading and expanding archives, the choice of letters, and turning
the named statement into text. Random statements are compared with the old reader's, and small ones
with every way of placing their parentheses, to show that none has fewer.

100,000 short theorems take about 3 seconds, and a statement of a million symbols usually under
one. Each binder whose hint is already in use costs a search of its body, so the worst case tried,
4,000 nested binders with one hint around a million symbols, takes a minute and a half.
