# Notes

## Open questions
- SPEC.md gives no syntax for statements and no layout for archives, and no real archive came with
  it. Both were made up here. If the group has files already, the two readers have to follow those.
- Is a hint part of "the same nameless structure"? It's taken not to be, since a hint that clashes
  has to change. Nor is the way that an archive shares its subexpressions.
- When two hints clash with each other, either could give way. The outer variable keeps its hint.
- Does rule 4 mean that variables are listed together whenever that saves parentheses? They stay
  apart in `∀ x : F (G a), ∀ x : F (G a), b` and `∀ x : F (G x), ∀ y : F (G x), b`, where a list is
  easy to misread. Listing them would save a pair, and the encoder would accept it.
- Are a million symbols, 100 MB of names and 4,096 levels enough for one statement? SPEC.md gives no
  limits. Without them, an archive of a few KB can use up the memory or the stack, and lose the rest
  of the catalog. `--max-symbols` raises the first two together.

## Rules that must always hold
1. Every statement that I see printed encodes back to exactly the structure that's stored.
2. A variable's name never hides another variable or a constant that's needed inside its scope.
3. The name that I gave a variable is kept, unless it would hide something that's needed.
4. No statement has more parentheses than it needs.
5. No theorem goes missing in silence: each is printed, or I'm told why not and the command fails.
6. A theorem is left out only for a reason that README.md gives, and the one that I'm told is true.
7. Operators group as README.md's table says, both in what's printed and in what's encoded.
8. No theorem goes missing in silence because of the way that a file's lines end.
9. No printed list of variables has a name twice.

## Other rules
- A variable with no hint, or whose hint clashes, gets its sort's first free letter: Nat n m k, Int
  i j k, Rat q r s, Real x y z, Complex z w u, Bool b c d, Prop p q r, Type α β γ, Set A B C, List
  xs ys zs, predicates P Q R, and other functions f g h, if written with `→`. Another constant with
  a Latin name gives its initial in lower case. Anything else gives x y z, including a sort that's a
  variable or begins with `∀`.
- A letter is free if no enclosing binder has it, and it's no constant or hint anywhere in the
  statement. When none is, the first gets a number, which keeps rising through the statement.
- A hint may hide a name that isn't needed in its scope, as in `∀ x : S, P x → ∀ x : S, Q x`.
- Neighboring binders of one kind and sort are listed together, unless the sort has a binder or
  mentions the earlier variable's name. Going inward, a variable whose name is already in the list
  begins a new one, which later variables may join: `∃ x y z : S, ∃ y x w : S, b`. No name changes
  for the sake of a list, and variables stay apart even if that repeats the parentheses in the sort.
- Where one pair of parentheses could go in several places, it goes around the binder or the prefix
  operator that needs it: `p ∧ (∀ x : S, q) ∨ r`.
- Theorems are printed in the archive's order, one to a line however long, even if two share a name.
- A numeral keeps its digits, so `007` and `7` are different statements.
- `encode` has no limit on a statement's size or depth. It reads a list's sort once for each name.
- A file that isn't UTF-8 is refused as that, even if it also has a stray carriage return.
- A form feed or a Unicode line separator doesn't end a line, so a comment goes on past one.
- A variable's number above 2^56 makes its line malformed, so the whole archive is refused.
- If several reasons for leaving a theorem out are true, only the first that's met is reported.
