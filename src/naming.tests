import random
import ./archive
import ./statements { primed_names, random_archive, random_letters_file, term_of }

fn binder_names(named: Named) -> List<Text> {
  match named {
    :name(_) | :numeral(_) => []
    :prefix(_, operand) => binder_names(operand)
    :infix(_, left, right) => binder_names(left) + binder_names(right)
    :binder(_, name, sort, body) => [name] + binder_names(sort) + binder_names(body)
  }
}

// Returns the names that the statement's binders get, from left to right.
fn names(statement: Str, entries: Str = "") -> Text {
  binder_names(choose_names(term_of(statement), letters_file.parse(entries))).join(" ")
}

test "a variable with no hint gets its sort's first free letter" {
  expect names("∀ _a _b : Nat, ∀ _c : Real, ∀ _d _e : Int, ∀ _f : Nat, 0") == "n m x i j k"
  expect names("∀ _a : Type, ∀ _b _c : _a, _b = _c") == "α x y"
  expect names("∀ _a _b _c _d _e : Nat, 0") == "n m k n1 n2"
  expect names("(∀ _a : Nat, 0) ∧ ∀ _a : Nat, 0") == "n n"
}

test "a letter's number keeps rising through the statement" {
  expect names("(∀ _a _b : Group, 0) ∧ ∀ _a _b : Group, ∀ _c _d : Hom, 0") == "g g1 g g2 h h1"
}

test "a letter avoids every constant and hint in the statement" {
  expect names("∀ _a : Nat, _a = n") == "m"
  expect names("∀ _a : Set A, 0") == "B"
  expect names("∀ _a : Nat, ∀ n : Nat, _a < n") == "m n"
  expect names("∀ _a : Group, ∀ g1 : Group, _a = g g1 g2") == "g3 g1"
}

test "a hint is kept if what it hides isn't needed in its scope" {
  expect names("∀ x : Nat, P x → ∀ x : Nat, Q x") == "x x"
  expect names("(∀ e : Real, P e) ∧ P e") == "e"
  expect names("∀ x : Type, ∀ x : x, P x") == "x x"
}

test "a hint gives way to a variable or a constant that's needed" {
  expect names("∀ x : Real, ∃ x_2 : Real, x < x_2") == "x x'"
  expect names("∀ e_2 : Real, e_2 < e") == "e'"
  expect names("∀ x : Real, ∀ x_2 : Real, ∀ k : Fin x, 0") == "x x' k"
  expect names("∀ Nat_2 : Type, ∀ n : Nat, 0") == "Nat' n"
}

test "a hint that gave way leaves its name to an inner one" {
  expect names("∀ e_2 : Real, P e ∧ ∀ e_3 : Real, e_2 < e_3") == "e' e"
}

test "a hint that clashes gets its first free primed name" {
  // A constant isn't free, wherever it is in the statement.
  expect names("∀ e_2 : Real, F e e' e_2") == "e''"
  expect names("∀ e_2 : Real, F e e'' e_2") == "e'"
  expect names("∀ e_2 : Real, ∀ a : Fin e', e") == "e'' a"
  expect names("P x' ∧ ∀ x x_2 : S, x < x_2") == "x x''"
  expect names("∀ x : S, ∀ x_2 : Fin x', x < x_2") == "x x''"

  // Nor is a hint, wherever it is, and whether or not it's kept.
  expect names("∀ x x_2 x' : S, F x x_2 x'") == "x x'' x'"
  expect names("∀ x x_2 : S, ∀ a : ∃ x' : S, x_2, x") == "x x'' a x'"
  expect names("∀ x : S, (∃ x_2 : S, x < x_2) ∧ ∃ x' : S, x < x'") == "x x'' x'"
  expect names("∀ x x_2 : S, x < x_2 ∧ ∀ x' : S, x < x'") == "x x'' x'"
  expect names("∀ x x_2 : S, ∀ x' : Fin x_2, x") == "x x'' x'"
  expect names("∀ e'_2 : S, e' ∧ ∀ e_2 : S, e") == "e'' e'''"

  // Nor is an enclosing binder's name, even if it isn't needed, or came from a letters file.
  expect names("∀ x' x x_2 : S, x") == "x' x x''"
  expect names("∀ _a n n_2 n'' : S, n", "n' : S") == "n' n n''' n''"
}

test "a variable is named from its sort if none of its hint's primed names is free" {
  expect names("∀ e_2 : Real, F e e' e'' e''' e_2") == "x"
  expect names("∀ x x_2 x' x'' x''' : S, F x x_2") == "x s x' x'' x'''"
  expect names("∀ _a n n_2 n_3 : S, n ∧ ∀ n'' : S, 0", "n' : S") == "n' n n''' n'1 n''"
  expect names("∀ _a _b _c n n_2 : S, n", "n' n'' n''' t : S") == "n' n'' n''' n t"
}

// A slow model of the rule on primes. `given` has the words of the statement's archive.
fn expect_primes(term: Term, named: Named, scope: [Text], given: [Text]) {
  match (term, named) {
    (:prefix(_, operand), :prefix(_, written)) => expect_primes(operand, written, scope, given)
    (:infix(_, left, right), :infix(_, named_left, named_right)) => {
      expect_primes(left, named_left, scope, given)
      expect_primes(right, named_right, scope, given)
    }
    (:binder(_, hint, sort, body), :binder(_, name, named_sort, named_body)) => {
      taken = scope + given
      expect hint == name or not taken.has(name)
      if hint is some(wanted) and wanted != name {
        choices = [1, 2, 3].map(count => wanted + "'".repeat(count))
        if choices.first_where(choice => not taken.has(choice)) is some(free) {
          expect name == free
        }
      }

      expect_primes(sort, named_sort, scope, given)
      expect_primes(body, named_body, scope + [name], given)
    }
    else => {}
  }
}

test "a made-up name is free, and a hint that clashes gets its first free primed name" (seed: u64) {
  var rng = random.new(seed)
  for operators in 0..40 {
    text = random_archive(edit rng, operators, primed_names)
    stored = archive.parse(text)
    statement = stored.expand(stored.theorems[0], 1000)
    given = text.words().map(word => "{word}")
    expect_primes(statement, choose_names(statement, LettersFile()), [], given)

    chosen = letters_file.parse(random_letters_file(edit rng, primed_names))
    expect_primes(statement, choose_names(statement, chosen), [], given)
  }
}

test "an entry beats the built-in letters, which apply if none matches" {
  expect names("∀ _a : Nat, ∀ _b : Group, ∀ _c : Real, 0", "G H : Group\ni : Nat") == "i G x"
  expect names("∀ _a : Nat, ∀ _b : Real, 0", "t : _") == "t t1"
}

test "an entry names a variable whose primes have run out, and no other that has a hint" {
  expect names("∀ g : G, ∃ g_2 : G, g ≠ g_2", "a : G") == "g g'"
  expect names("∀ g g_2 g_2 g_2 g_2 : G, g", "a : G") == "g g' g'' g''' a"
}

test "if none of the closest entry's names is free, its first gets a number" {
  entries = "t u : _\na b : F _"
  expect names("∀ _a _b _c _d : F 0, 0", entries) == "a b a1 a2"
  expect names("∀ _a _b : F a, ∀ a1 : S, 0", entries) == "b a2 a1"
  expect names("∀ _a _b _c _d : S, 0", "x x1 : S") == "x x1 x2 x3"
}

test "entries and built-in letters with the same first name share its count" {
  statement = "∀ n m k : S, (∀ _a : Card, 0) ∧ (∀ _a : Nat, 0) ∧ (∀ _a : Ord, 0) ∧ ∀ _a : Fin, 0"
  expect names(statement, "n : Card\nn m : Ord\nm n : Fin") == "n m k n1 n2 n3 m1"
}

test "a variable is matched by its own sort, whichever binders have come and gone" {
  entries = "r : (_ : Ring)\nc : (_ : Field)"
  expect names("∀ R : Ring, (∀ K : Field, ∀ _a : K, 0) ∧ ∀ _a : R, 0", entries) == "R K c r"
  expect names("∀ R : Ring, ∀ f : (∀ K : Field, ∀ _a : R, K), ∀ _a : R, 0", entries) == "R f K r r"
}
