import random
import ./archive
import ./statements { primed_names, random_archive, random_letters, term_of }

fn binder_names(named: Named) -> List<Text> {
  match named {
    :name(_) | :numeral(_) => []
    :prefix(_, operand) => binder_names(operand)
    :infix(_, left, right) => binder_names(left) + binder_names(right)
    :binder(_, name, sort, body) => [name] + binder_names(sort) + binder_names(body)
  }
}

// Returns the names that the statement's binders get, from left to right.
fn names(statement: Str, entries: Str = "") -> Text {
  binder_names(choose_names(term_of(statement), conventions.parse(entries))).join(" ")
}

test "a variable with no hint gets its sort's first free letter" {
  expect names("∀ _a _b : Nat, ∀ _c : Real, ∀ _d _e : Int, ∀ _f : Nat, 0") == "n m x i j k"
  expect names("∀ _a : Type, ∀ _b _c : _a, _b = _c") == "α x y"
  expect names("∀ _a _b _c _d _e : Nat, 0") == "n m k n1 n2"
  expect names("(∀ _a : Nat, 0) ∧ ∀ _a : Nat, 0") == "n n"
}

test "a letter's number keeps rising through the statement" {
  expect names("(∀ _a _b : Group, 0) ∧ ∀ _a _b : Group, ∀ _c _d : Hom, 0") == "g g1 g g2 h h1"
}

test "a letter avoids every constant and hint in the statement" {
  expect names("∀ _a : Nat, _a = n") == "m"
  expect names("∀ _a : Set A, 0") == "B"
  expect names("∀ _a : Nat, ∀ n : Nat, _a < n") == "m n"
  expect names("∀ _a : Group, ∀ g1 : Group, _a = g g1 g2") == "g3 g1"
}

test "a hint is kept if what it hides isn't needed in its scope" {
  expect names("∀ x : Nat, P x → ∀ x : Nat, Q x") == "x x"
  expect names("(∀ e : Real, P e) ∧ P e") == "e"
  expect names("∀ x : Type, ∀ x : x, P x") == "x x"
}

test "a hint gives way to a variable or a constant that's needed" {
  expect names("∀ x : Real, ∃ x_2 : Real, x < x_2") == "x x'"
  expect names("∀ e_2 : Real, e_2 < e") == "e'"
  expect names("∀ x : Real, ∀ x_2 : Real, ∀ k : Fin x, 0") == "x x' k"
  expect names("∀ Nat_2 : Type, ∀ n : Nat, 0") == "Nat' n"
}

test "a hint that gave way leaves its name to an inner one" {
  expect names("∀ e_2 : Real, P e ∧ ∀ e_3 : Real, e_2 < e_3") == "e' e"
}

test "a primed name doesn't hide a constant that's needed" {
  expect names("∀ e_2 : Real, F e e' e_2") == "e''"
  expect names("∀ e_2 : Real, F e e'' e_2") == "e'"
  expect names("∀ e_2 : Real, F e e' e'' e''' e_2") == "x"
  expect names("∀ e_2 : Real, ∀ a : Fin e', e") == "e'' a"
}

test "a primed name doesn't cost an inner binder its hint" {
  expect names("∀ x x_2 x' : S, F x x_2 x'") == "x x'' x'"
  expect names("∀ x x_2 x' x'' x''' : S, F x x_2") == "x s x' x'' x'''"
  expect names("∀ x x_2 : S, ∀ a : ∃ x' : S, x_2, x") == "x x'' a x'"
}

test "an enclosing binder's name is skipped, even if it isn't needed" {
  expect names("∀ x' x x_2 : S, x") == "x' x x''"
}

test "a primed name is used even if it's a hint or a constant where that does no harm" {
  expect names("P x' ∧ ∀ x x_2 : S, x < x_2") == "x x'"
  expect names("∀ x : S, ∀ x_2 : Fin x', x < x_2") == "x x'"
  expect names("∀ x : S, (∃ x_2 : S, x < x_2) ∧ ∃ x' : S, x < x'") == "x x' x'"
  expect names("∀ x x_2 : S, x < x_2 ∧ ∀ x' : S, x < x'") == "x x' x'"
  expect names("∀ x x_2 : S, ∀ x' : Fin x_2, x") == "x x' x'"
}

test "an enclosing binder whose hint clashed doesn't hold on to that hint" {
  expect names("∀ e'_2 : S, e' ∧ ∀ e_2 : S, e") == "e'' e'"
}

test "a variable that a letters file moves takes only a free name" {
  expect names("∀ _a n n_2 n'' : S, n", "n' : S") == "n' n n''' n''"
  expect names("∀ _a n n_2 n_3 : S, n ∧ ∀ n'' : S, 0", "n' : S") == "n' n n''' n'' n''"
  expect names("∀ _a _b _c n n_2 : S, n", "n' n'' n''' t : S") == "n' n'' n''' n t"
}

// Whether the term, which is `depth` binders inside some variable's, uses that variable.
fn uses_variable(term: Term, depth: Int) -> Bool {
  match term {
    :variable(index) => index == depth
    :constant(_) | :numeral(_) => false
    :prefix(_, operand) => uses_variable(operand, depth)
    :infix(_, left, right) => uses_variable(left, depth) or uses_variable(right, depth)
    :binder(_, _, sort, body) => uses_variable(sort, depth) or uses_variable(body, depth + 1)
  }
}

// Whether that variable's having this name would hide a constant or make an inner hint clash.
fn does_harm(name: Text, term: Term, depth: Int) -> Bool {
  match term {
    :variable(_) | :numeral(_) => false
    :constant(constant) => constant == name
    :prefix(_, operand) => does_harm(name, operand, depth)
    :infix(_, left, right) => does_harm(name, left, depth) or does_harm(name, right, depth)
    :binder(_, hint, sort, body) => (hint == name and uses_variable(body, depth + 1))
      or does_harm(name, sort, depth)
      or does_harm(name, body, depth + 1)
  }
}

// A slow model of the rule on primes. A name in `passable` may be passed over, though it would do.
fn expect_primes(term: Term, named: Named, scope: [Text], passable: [Text]) {
  match (term, named) {
    (:prefix(_, operand), :prefix(_, written)) => expect_primes(operand, written, scope, passable)
    (:infix(_, left, right), :infix(_, named_left, named_right)) => {
      expect_primes(left, named_left, scope, passable)
      expect_primes(right, named_right, scope, passable)
    }
    (:binder(_, hint, sort, body), :binder(_, name, named_sort, named_body)) => {
      if hint is some(wanted) and wanted != name {
        choices = [1, 2, 3].map(count => wanted + "'".repeat(count))
        usable = choices.filter(choice => not scope.has(choice) and not does_harm(choice, body, 0))
        expect usable.has(name) or not choices.has(name)
        expect usable[..usable.find(name) else usable.size].all(passed => passable.has(passed))
      }

      expect_primes(sort, named_sort, scope, passable)
      expect_primes(body, named_body, scope + [name], passable)
    }
    else => {}
  }
}

test "a hint that clashes gets the fewest primes that will do" (seed: u64) {
  var rng = random.new(seed)
  for operators in 0..40 {
    text = random_archive(edit rng, operators, primed_names)
    stored = archive.parse(text)
    statement = stored.expand(stored.theorems[0], 1000)
    expect_primes(statement, choose_names(statement, Conventions()), [], [])

    letters = conventions.parse(random_letters(edit rng, primed_names))
    given = text.words().map(word => "{word}")
    expect_primes(statement, choose_names(statement, letters), [], given)
  }
}

test "an entry beats the built-in letters, which apply if none matches" {
  expect names("∀ _a : Nat, ∀ _b : Group, ∀ _c : Real, 0", "G H : Group\ni : Nat") == "i G x"
  expect names("∀ _a : Nat, ∀ _b : Real, 0", "t : _") == "t t1"
}

test "an entry names a variable whose primes have run out, and no other that has a hint" {
  expect names("∀ g : G, ∃ g_2 : G, g ≠ g_2", "a : G") == "g g'"
  expect names("∀ g g_2 g_2 g_2 g_2 : G, g", "a : G") == "g g' g'' g''' a"
}

test "if none of the closest entry's names is free, its first gets a number" {
  entries = "t u : _\na b : F _"
  expect names("∀ _a _b _c _d : F 0, 0", entries) == "a b a1 a2"
  expect names("∀ _a _b : F a, ∀ a1 : S, 0", entries) == "b a2 a1"
  expect names("∀ _a _b _c _d : S, 0", "x x1 : S") == "x x1 x2 x3"
}

test "entries and built-in letters with the same first name share its count" {
  statement = "∀ n m k : S, (∀ _a : Card, 0) ∧ (∀ _a : Nat, 0) ∧ (∀ _a : Ord, 0) ∧ ∀ _a : Fin, 0"
  expect names(statement, "n : Card\nn m : Ord\nm n : Fin") == "n m k n1 n2 n3 m1"
}

test "a variable is matched by its own sort, whichever binders have come and gone" {
  entries = "r : (_ : Ring)\nc : (_ : Field)"
  expect names("∀ R : Ring, (∀ K : Field, ∀ _a : K, 0) ∧ ∀ _a : R, 0", entries) == "R K c r"
  expect names("∀ R : Ring, ∀ f : (∀ K : Field, ∀ _a : R, K), ∀ _a : R, 0", entries) == "R f K r r"
}
