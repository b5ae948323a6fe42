#!/usr/bin/env python3
"""Runs the built program, $PROGRAM, with long letters files and the largest entries they allow."""
import string

from helpers import Nodes, encode, expect_success, run, stay_on_one_core


def main():
    stay_on_one_core(max)
    check_many_entries()
    check_deepest_patterns()
    check_huge_name_behind_a_variable()
    check_every_name_taken()


def check_many_entries():
    line = "t{0}: ∀ R : Ring{1}, ∀ {2} {3} {4} : carrier R, {2} * ({3} + {4}) = f{0} {4}\n"
    archive = encode("".join(line.format(n, n % 900, "_a", "_b", "_c") for n in range(100_000)))
    entries = [f"a{n} b c : carrier (_ : Ring{n})" for n in range(900)] + ["x : carrier _"] * 100
    assert catalog("100,000 theorems and 1,000 entries", archive, entries) == "".join(
        line.format(n, n % 900, f"a{n % 900}", "b", "c") for n in range(100_000)
    )


def check_deepest_patterns():
    """The stack isn't covered by any proof, so these are matched at the deepest level."""
    negations = "¬" * 997
    chain = "∀ v0 : S, " + "".join(f"∀ v{n + 1} : v{n}, " for n in range(248))
    for label, pattern, binders, sort in [
        ("deep in prefixes", f"{negations}S", "", f"{negations}S"),
        ("deep in parentheses", "(" * 498 + "S" + ")" * 498, "", "S"),
        ("deep on the left", "_" + "+_" * 498, "", "a" + " + a" * 498),
        ("deep on the right", "_" + "→_" * 498, "", "a" + " → a" * 498),
        ("deep in variables", "(_:" * 249 + "S" + ")" * 249, chain, "v248"),
        ("deep through a variable", f"(_:{negations[4:]}S)", f"∀ v : {negations[4:]}S, ", "v"),
    ]:
        levels = 4094 - binders.count("∀") - sum(sort.count(symbol) for symbol in "¬+→")
        line = f"t: {binders}{'¬' * levels}∀ _0 : {sort}, _0\n"
        assert catalog(label, encode(line), [f"u:{pattern}"]) == line.replace("_0", "u"), label


def check_huge_name_behind_a_variable():
    """The sort of each of nearly 200,000 variables is `V`, whose own sort is a name of 50 MB."""
    nodes = Nodes()
    huge_name = nodes.add("const", "a" * 50_000_000)
    nearest = nodes.add("var 0")  # This is `V` in a function's sort, and its variable in its body.
    functions = nodes.huge_sum(nodes.add("lambda", "_", nearest, nearest))
    archive = nodes.archive(nodes.forall(["V"], huge_name, functions))
    printed = catalog("a huge name behind a variable", archive, ["r : (_ : Ring)", "u : _"])
    assert printed.count("λ u : V, u") == 196_608


def check_every_name_taken():
    """Nearly 200,000 variables find an entry's 345 names all taken, by the innermost of 4,000
    binders. The other binders each have a hint of their own."""
    latin = string.ascii_letters
    names = [*latin, *(first + second for first in latin for second in latin)][:345]
    nodes = Nodes()
    nat = nodes.add("const Nat")
    functions = nodes.huge_sum(nodes.add("lambda", "_", nat, nodes.add("var 0")))
    with_no_hints = nodes.forall(["_"] * len(names), nat, functions)
    hints = [f"h{with_no_hints + n}" for n in reversed(range(4000 - len(names)))]
    archive = nodes.archive(nodes.forall(hints, nat, with_no_hints))

    listed = " ".join(names)
    printed = catalog("every name taken", archive, [f"{listed} : Nat"])
    assert f" {hints[-1]} {listed} : Nat, (λ a1 : Nat, a1) + (λ a2 : Nat, a2) + " in printed


def catalog(label, archive, entries):
    """Returns the catalog, which shouldn't take much more than twice as long with the entries."""
    with open("letters", "w", encoding="utf-8") as file:
        file.write("\n".join(entries))
    without = expect_success(run("catalog", archive)).seconds
    printed = expect_success(run("catalog", archive, "--letters", "letters"))
    print(f"{label}: {printed.seconds:.1f} s, and {without:.1f} s without the letters file")
    assert printed.seconds < 2 * without + 2, label
    return printed.stdout


main()
