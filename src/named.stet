import ./syntax { Binder, Infix, Prefix }

// A statement as it's written, in which only the scope tells a variable from a constant.
pub type Named =
  | name(Text)
  | numeral(Text)
  | prefix(Prefix, Named)
  | infix(Infix, Named, Named)
  | binder(kind: Binder, name: Text, sort: Named, body: Named)
