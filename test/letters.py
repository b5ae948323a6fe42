#!/usr/bin/env python3
"""Runs the built program, $PROGRAM, with long letters files and the largest entries they allow."""
import string

from helpers import archive_of, encode, expect_success, run, stay_on_one_core

stay_on_one_core(max)


def catalog(label, archive, entries):
    """Returns the catalog, which shouldn't take much more than twice as long with the entries."""
    with open("letters", "w", encoding="utf-8") as file:
        file.write("\n".join(entries))
    without = expect_success(run("catalog", archive)).seconds
    printed = expect_success(run("catalog", archive, "--letters", "letters"))
    print(f"{label}: {printed.seconds:.1f} s, and {without:.1f} s without the letters")
    assert printed.seconds < 2 * without + 2, label
    return printed.stdout


line = "t{0}: ∀ R : Ring{1}, ∀ {2} {3} {4} : carrier R, {2} * ({3} + {4}) = f{0} {4}\n"
many = encode("".join(line.format(n, n % 900, "_a", "_b", "_c") for n in range(100_000)))
entries = [f"a{n} b c : carrier (_ : Ring{n})" for n in range(900)] + ["x : carrier _"] * 100
assert catalog("100,000 theorems and 1,000 entries", many, entries) == "".join(
    line.format(n, n % 900, f"a{n % 900}", "b", "c") for n in range(100_000)
)

# The stack isn't covered by any proof, so these match the deepest patterns at the deepest level.
negations = "¬" * 997
chain = "∀ v0 : S, " + "".join(f"∀ v{n + 1} : v{n}, " for n in range(248))
for label, pattern, binders, sort in [
    ("deep in prefixes", f"{negations}S", "", f"{negations}S"),
    ("deep in parentheses", "(" * 498 + "S" + ")" * 498, "", "S"),
    ("deep on the left", "_" + "+_" * 498, "", "a" + " + a" * 498),
    ("deep on the right", "_" + "→_" * 498, "", "a" + " → a" * 498),
    ("deep in variables", "(_:" * 249 + "S" + ")" * 249, chain, "v248"),
    ("deep through a variable", f"(_:{negations[4:]}S)", f"∀ v : {negations[4:]}S, ", "v"),
]:
    levels = 4094 - binders.count("∀") - sum(sort.count(symbol) for symbol in "¬+→")
    line = f"t: {binders}{'¬' * levels}∀ _0 : {sort}, _0\n"
    assert catalog(label, encode(line), [f"u:{pattern}"]) == line.replace("_0", "u"), label

# The sort of each of nearly 200,000 variables is one whose own sort is a name of 50 MB.
nodes = [f"const {'a' * 50_000_000}", "var 0", "lambda _ 1 1"]
nodes += [f"add {n} {n}" for n in range(2, 19)] + ["add 19 18", "forall V 0 20"]
printed = catalog("a huge name behind a variable", archive_of(nodes), ["r : (_ : Ring)", "u : _"])
assert printed.count("λ u : V, u") == 196_608

# Nearly 200,000 variables find an entry's 345 names all taken, by the innermost of 4,000 binders.
latin = string.ascii_letters
names = " ".join([*latin, *(first + second for first in latin for second in latin)][:345])
nodes = ["const Nat", "var 0", "lambda _ 0 1"] + [f"add {n} {n}" for n in range(2, 19)]
nodes += ["add 19 18"] + [f"forall {'_' if n < 365 else f'h{n}'} 0 {n}" for n in range(20, 4020)]
printed = catalog("every name taken", archive_of(nodes), [f"{names} : Nat"])
assert f" h365 {names} : Nat, (λ a1 : Nat, a1) + (λ a2 : Nat, a2) + " in printed
