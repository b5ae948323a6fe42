#!/usr/bin/env python3
"""Runs the built program, $PROGRAM, on a long archive and on the largest statements it allows."""
import re

from helpers import Nodes, encode, expect_success, run, stay_on_one_core

DEEPEST = 4096


def main():
    stay_on_one_core(min)
    check_many_theorems()
    check_deepest_statements()
    check_largest_statements()
    check_statements_just_over_a_limit()
    check_statements_far_over_a_limit()
    check_many_hints()
    check_many_made_up_names()
    check_long_primed_hint()
    check_encoding_time()
    check_naming_time()
    check_naming_time_with_no_free_primes()


def check_many_theorems():
    line = "t{0}: ∀ a b : Nat, a < {0} → ∃ c : Nat, a * (b + c) = f{0} c\n"
    source = "".join(line.format(n) for n in range(100_000))
    expect_round_trip("100,000 theorems", source)

    for command in ["encode", "catalog"]:
        for stray, message in [("\r", "a carriage return"), ("\u2028", "U+2028")]:
            text = source.replace("\n", "\r\n") + f"#{stray}"
            refused = run_and_log(f"{message} after 100,000 lines", command, text)
            assert (refused.exit_code, refused.stdout) == (2, ""), command
            assert refused.stderr.startswith(f"theorems: -:100001: {message}"), refused.stderr


def check_deepest_statements():
    """The stack isn't covered by any proof, so these take each recursion to the limit."""
    levels = DEEPEST - 1
    variables = " ".join(f"x{n}" for n in range(levels))
    for label, statement in [
        ("deep on the left", "a" + " + a" * levels),
        ("deep on the right", "p → " * levels + "p"),
        ("deep in prefixes", "¬" * levels + "p"),
        ("deep in negatives", "- " * (levels - 1) + "-i"),
        ("deep in numerals", "(2) (" * (levels - 1) + "(2) 2" + ")" * (levels - 1)),
        ("deep in sorts", "∀ x : " * levels + "S" + ", x" * levels),
        ("deep in one list", f"∀ {variables} : S, x0"),
        ("deep in repeated lists", "∀ x y z : S, " * (levels // 3) + "x"),
        ("deep in a shared sort", "∀ x y : " + "¬" * (levels - 2) + "S, x"),
        ("deep under a hint in use", "∀ x : x, " + "∀ x : S, " * (levels - 1) + "x"),
    ]:
        expect_round_trip(label, f"t: {statement}\n")

    for sort, letter in [
        ("List" + " a" * (levels - 1), "xs"),
        ("a → " * (levels - 1) + "Prop", "P"),
    ]:
        printed = catalog("deep in choosing a letter", encode(f"t: ∀ _0 : {sort}, _0\n"))
        assert printed == f"t: ∀ {letter} : {sort}, {letter}\n"


def check_largest_statements():
    million = a_million_symbols()
    expect_round_trip("a million symbols", f"t: {million}\n")

    applied = f"t: {doubled('(2) (- -2)', 17)} + ({doubled('(2) (- -2)', 15)})\n"
    expect_round_trip("nearly a million symbols in numerals and negatives", applied)

    # This is at the limits on symbols and on bytes at once.
    padding = "b" * (100_000_000 - 199 * million.count("a"))
    expect_round_trip("100 MB of names", f"t: ¬{padding}{million.replace('a', 'a' * 199)[1:]}\n")


def check_statements_just_over_a_limit():
    too_large = f"¬{a_million_symbols()}"
    many_symbols = "it has more than 1,000,000 symbols (see --max-symbols)"
    for label, statement, reason in [
        ("one symbol too many", too_large, many_symbols),
        ("one level too many", "¬" * DEEPEST + "p", "it's more than 4,096 levels deep"),
    ]:
        done = run_and_log(label, "catalog", encode(f"before: a\nt: {statement}\nafter: b\n"))
        assert (done.exit_code, done.stdout) == (1, "before: a\nafter: b\n"), label
        assert done.stderr == f"theorems: t is left out: {reason}\n", done.stderr

    source = f"t: {too_large}\n"
    assert catalog("a higher limit", encode(source), "--max-symbols", "1000001") == source


def check_statements_far_over_a_limit():
    def sum_of(leaf, doublings):
        nodes = Nodes()
        return nodes.archive(nodes.doubled(nodes.add(leaf), doublings))

    def sum_of_variable(hint, doublings):
        nodes = Nodes()
        body = nodes.doubled(nodes.add("var 0"), doublings)
        return nodes.archive(nodes.forall([hint], nodes.add("const S"), body))

    def negatives(count):
        nodes = Nodes()
        statement = nodes.add("num 1")
        for _ in range(count):
            statement = nodes.add("neg", statement)
        return nodes.archive(statement)

    # Each of the long words would make a line of 26 GB.
    name, digits = "a" * 100_000, "1" * 100_000
    too_long = "its names and numerals take more than 100,000,000 bytes"
    for label, archive, reason in [
        ("2^200 symbols", sum_of("num 1", 200), "has more than 1,000,000"),
        ("a long name", sum_of(f"const {name}", 18), too_long),
        ("a long numeral", sum_of(f"num {digits}", 18), too_long),
        ("a long hint", sum_of_variable(name, 18), too_long),
        ("a million levels", negatives(1_000_000), "4,096 levels deep"),
    ]:
        done = run_and_log(label, "catalog", archive)
        assert (done.exit_code, done.stdout) == (1, ""), label
        assert reason in done.stderr, done.stderr


def check_many_hints():
    variables = " ".join(f"x{n}" for n in range(4000))
    body = " ∧ ".join(doubled("x0", times) for times in (18, 17, 16, 15))
    expect_round_trip("4,000 hints over a huge body", f"t: ∀ {variables} : Nat, {body}\n")
    expect_round_trip("4,000 of one hint", f"t: {'∀ x : S, ' * 4000}{doubled('x', 18)}\n")


def check_many_made_up_names():
    """4,000 binders are around nearly 200,000 more. Either none has a hint, or all have one that
    clashes, so that its primes soon run out."""
    for label, hint, body, beginning in [
        ("200,000 made-up names", "_", "var 0", "t: ∀ n m k n1 n2 "),
        ("200,000 hints that clash", "e", "const e", "t: ∀ e' e'' e''' n m k n1 n2 "),
    ]:
        nodes = Nodes()
        nat = nodes.add("const Nat")
        functions = nodes.huge_sum(nodes.add("lambda", hint, nat, nodes.add(body)))
        statement = nodes.forall([hint] * 4000, nat, functions)
        assert catalog(label, nodes.archive(statement)).startswith(beginning), label


def check_long_primed_hint():
    """The limit on bytes counts a variable as its hint. So this statement is within it, and has to
    be printed whole, though its primes take the line past 100 MB."""
    hint = "a" * 380
    nodes = Nodes()
    uses_of_outer = nodes.doubled(nodes.add("var 1"), 18)
    sort = nodes.add("const S")
    body = nodes.add("eq", uses_of_outer, nodes.add("const", hint))
    statement = nodes.forall([hint, f"{hint}'"], sort, body)
    printed = catalog("100 MB of primed names", nodes.archive(statement))
    name = f"{hint}''"
    assert printed == f"t: ∀ {name} {hint}' : S, {doubled(name, 18)} = {hint}\n"


def check_encoding_time():
    def between(opening, closing):
        return lambda depth, part: f"t: {opening * depth}{part}{closing * depth}\n"

    def sum_of(operand):
        return lambda size: " + ".join([operand] * size)

    expect_times_to_add(
        "encode",
        nestings={
            "implications": between("p → ", ""),
            "prefixes": between("¬", ""),
            "parentheses": between("(", ")"),
            "bodies": between("∀ x : S, ", ""),
            "sorts": between("∀ x : ", ", x"),
        },
        parts={
            "names": sum_of("x"),
            "prefixes": sum_of("-1"),
            "binders": sum_of("(∀ x : S, x)"),
            "lists": sum_of("(∀ x y : S, x)"),
        },
        depth=100_000,
        size=100_000,
    )


def check_naming_time():
    """Finding whether a hint clashes mustn't search its binder's body or the scope."""

    def under(binder, first="", last=""):
        """Makes archives in which a variable that's written as `x_2` has the hint `x`."""

        def nest(depth, part):
            binders = "".join(binder.format(n) for n in range(depth))
            return encode(f"t: {first}{binders}{part}{last}\n").replace("_2 ", " ")

        return nest

    expect_times_to_add(
        "catalog",
        nestings={
            "no hints": under("∀ _a : S, "),
            "different hints": under("∀ x{} : S, "),
            "one hint": under("∀ x : S, "),
            "a hint that hides a constant": under("∀ e_2 : S, ", last=" = e"),
            "a hint that hides a variable": under("∀ v_2 : S, ", first="∀ v : S, ", last=" = v"),
            "a hint that's a constant outside": under("∀ c : S, ", first="c ∧ "),
        },
        parts={
            "names": lambda times: doubled("x", times),
            "binders with no hint": lambda times: doubled("(∀ _b : S, _b)", times),
            "binders with a hint": lambda times: doubled("(∀ x : S, x)", times),
        },
        depth=4000,
        size=16,
    )


def check_naming_time_with_no_free_primes():
    """Finding whether a primed name is free mustn't search the statement or the scope."""

    def with_primes_taken(depth, part):
        """Each outer binder has the hint `e`, which clashes with the constant. All three of its
        primed names are hints further in, so it tries each, and is then named from its sort."""
        variables = [f"v{n}" for n in range(depth)]
        uses = " + ".join(variables)
        source = f"t: ∀ {' '.join(variables)} : S, {part} = e ∧ ∀ e' e'' e''' : S, {uses}\n"
        return re.sub(r"forall v\d+", "forall e", encode(source))

    def primed_binders(times):
        return doubled("(∀ e' e'' e''' : S, e')", times)

    expect_times_to_add(
        "catalog",
        nestings={"hints with no free primed name": with_primes_taken},
        parts={"binders with a primed hint": primed_binders},
        depth=2000,
        size=16,
    )


def doubled(leaf, times):
    """Returns a statement with 2 ** times leaves."""
    text = f"{leaf} + {leaf}"
    for _ in range(times - 1):
        text = f"{text} + ({text})"
    return text


def a_million_symbols():
    sums = " ∧ ".join(doubled("a", times) for times in (18, 17, 16, 15, 13, 8, 4, 3, 2, 1))
    statement = f"¬a ∧ a ∧ {sums}"
    assert sum(statement.count(symbol) for symbol in "a+∧¬") == 1_000_000
    return statement


def run_and_log(label, command, text, *options):
    done = run(command, text, *options)
    print(f"{label}, {command}: {done.seconds:.1f} s")
    return done


def catalog(label, archive, *options):
    return expect_success(run_and_log(label, "catalog", archive, *options)).stdout


def expect_round_trip(label, source):
    archive = expect_success(run_and_log(label, "encode", source)).stdout
    assert catalog(label, archive) == source, label


def expect_times_to_add(command, nestings, parts, depth, size):
    """Puts each large part deep inside each nesting. That should take about as long as the two do
    separately, and not the product of their sizes."""

    def seconds_for(text):
        return expect_success(run(command, text)).seconds

    too_slow = []
    for nesting, nest in nestings.items():
        for part, make in parts.items():
            apart = seconds_for(nest(depth, make(1))) + seconds_for(nest(1, make(size)))
            together = seconds_for(nest(depth, make(size)))
            if together > 5 * apart + 1:
                too_slow.append(f"{part} in {nesting}: {together:.1f} s, but {apart:.1f} s apart")
    assert not too_slow, "\n".join(too_slow)


main()
