# Notes

## Rules that must always hold
1. Every statement that I see printed encodes back to exactly the structure that's stored. Neither
   hints nor the sharing of subexpressions are part of that structure.
2. A variable's name never hides another variable or a constant that's needed inside its scope.
3. The name that I gave a variable is kept, unless it would hide something that's needed. It may
   hide what isn't, as in `∀ x : S, P x → ∀ x : S, Q x`. When two hints clash, the outer one is
   kept.
4. Primes are added to a hint just when it clashes. It gets one to three, unless none of those names
   is free.
5. No made-up name, primed or not, is a constant or a hint anywhere in its statement.
6. Where any entry of my letters file matches a variable's sort, a name that's made up from that
   sort comes from the closest one.
7. A letters file that's accepted changes nothing but made-up names. The same theorems are printed
   or left out, with the same hints kept, the same lists and the same parentheses.
8. No statement has more parentheses than it needs, given which variables are listed together.
9. No printed list of variables has a name twice.
10. Operators group as README.md's table says, both in what's printed and in what's encoded.
11. No theorem goes missing in silence, however its file's lines end, and not behind a stray break.
    Each is printed, or the command fails and I'm told why, with a reason that README.md gives and
    that's true.
12. A word that I write in a statement or a pattern is never read as two, and a numeral is a
    function only if I put it in parentheses.
13. Nothing that I write after `--` becomes part of a theorem or a pattern.

## Other rules
Names:
- A variable that's named from the built-in letters gets its sort's first free one: Nat n m k,
  Int i j k, Rat q r s, Real x y z, Complex z w u, Bool b c d, Prop p q r, Type α β γ, Set A B C,
  List xs ys zs, predicates P Q R, and other functions f g h, if written with `→`. Another constant
  with a Latin name gives its initial in lower case. Anything else gives x y z, including a sort
  that's a variable or begins with `∀`.
- When none of a sort's letters is free, the first gets a number, which keeps rising through the
  statement. Entries and built-in letters with the same first name share its count.
- A variable that takes a primed hint uses up no number, and no letter but the name that it takes.

What's printed:
- Each theorem has one line, however long it is, and even if another has the same name.
- Neighboring binders of one kind and sort are listed together, unless the sort has a binder or
  mentions the earlier variable's name. Going inward, a variable whose name is already in the list
  begins a new one, which later variables may join: `∃ x y z : S, ∃ y x w : S, b`. No name changes
  for the sake of a list, and variables stay apart even if that repeats the parentheses in the sort.
- Where one pair of parentheses could go in several places, it goes around the binder or the prefix
  operator that needs it: `p ∧ (∀ x : S, q) ∨ r`.
- A numeral keeps its digits, so `007` and `7` are different statements.

What's accepted:
- `encode` has no limit on a statement's size or depth. It reads a list's sort once for each name.
- A variable's number above 2^56 makes its line malformed, so the whole archive is refused.
- An entry's 1,000 characters include any spaces around it, but not its line end or a byte order
  mark. A comment or a blank line may be any length.
- In `(_ : P)`, the `_` can't have parentheses of its own, just as a binder's variable can't.

Which fault is reported:
- An option that's given twice is refused even if it has the same value, and before any file is
  read. But `--help` prints the help as soon as it's met, so a second one is never seen.
- The archive isn't opened until the whole letters file has been accepted. If both files are `-`,
  neither is read.
- A file that isn't UTF-8 is refused as that, even if it also has a stray break.
- A statement or a pattern that has `--` is refused for that, ahead of any other fault of syntax.
- If several reasons for leaving a theorem out are true, only the first that's met is reported.
