import ./syntax { Binder, Infix, Prefix }

// A nameless statement, or a part of one, with nothing shared. A variable counts the binders
// between it and its own. A sort is a Term too, and is outside its binder's scope.
pub type Term =
  | variable(Size)
  | constant(Text)
  | numeral(Text)
  | prefix(Prefix, Term)
  | infix(Infix, Term, Term)
  | binder(kind: Binder, hint: Text?, sort: Term, body: Term)
