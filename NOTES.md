# Notes

## Open questions
- SPEC.md gives no syntax for statements and no layout for archives, and no real archive came with
  it. Both were made up here. If the group has files already, the two readers have to follow those.
- Is a hint part of "the same nameless structure"? It's taken not to be, since a hint that clashes
  has to change. Nor is the way that an archive shares its subexpressions.
- When two hints clash with each other, either could give way. The outer variable keeps its hint.

## Rules that must always hold
1. Every statement that I see printed encodes back to exactly the structure that's stored.
2. A variable's name never hides another variable or a constant that's needed inside its scope.
3. The name that I gave a variable is kept, unless it would hide something that's needed.
4. No statement has more parentheses than it needs.
5. No theorem goes missing in silence: each is printed, or I'm told why not and the command fails.
