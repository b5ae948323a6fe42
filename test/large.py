#!/usr/bin/env python3
"""Runs the built program, $PROGRAM, on a long archive and on the largest statements it allows."""
import re

from helpers import archive_of, encode, expect_success, run, stay_on_one_core

DEEPEST = 4096

stay_on_one_core(min)


def run_and_log(label, command, text, *options):
    done = run(command, text, *options)
    print(f"{label}, {command}: {done.seconds:.1f} s")
    return done


def expect_round_trip(label, source):
    encoded = run_and_log(label, "encode", source)
    assert (encoded.exit_code, encoded.stderr) == (0, ""), encoded.stderr
    printed = run_and_log(label, "catalog", encoded.stdout)
    assert (printed.exit_code, printed.stderr) == (0, ""), printed.stderr
    assert printed.stdout == source, label


def doubled(leaf, times):
    """Returns a statement with 2 ** times leaves."""
    text = f"{leaf} + {leaf}"
    for _ in range(times - 1):
        text = f"{text} + ({text})"
    return text


line = "t{0}: ∀ a b : Nat, a < {0} → ∃ c : Nat, a * (b + c) = f{0} c\n"
many = "".join(line.format(n) for n in range(100_000))
expect_round_trip("100,000 theorems", many)

for command in ["encode", "catalog"]:
    for stray, message in [("\r", "a carriage return"), ("\u2028", "U+2028")]:
        text = many.replace("\n", "\r\n") + f"#{stray}"
        refused = run_and_log(f"{message} after 100,000 lines", command, text)
        assert (refused.exit_code, refused.stdout) == (2, ""), command
        assert refused.stderr.startswith(f"theorems: -:100001: {message}"), refused.stderr

levels = DEEPEST - 1
expect_round_trip("deep on the left", "t: a" + " + a" * levels + "\n")
expect_round_trip("deep on the right", "t: " + "p → " * levels + "p\n")
expect_round_trip("deep in prefixes", "t: " + "¬" * levels + "p\n")
expect_round_trip("deep in negatives", "t: " + "- " * (levels - 1) + "-i\n")
expect_round_trip("deep in numerals", f"t: {'(2) (' * (levels - 1)}(2) 2{')' * (levels - 1)}\n")
expect_round_trip("deep in sorts", "t: " + "∀ x : " * levels + "S" + ", x" * levels + "\n")

# The stack isn't covered by any proof, so these take the other recursions to the limit too.
names = " ".join(f"x{n}" for n in range(levels))
expect_round_trip("deep in one list", f"t: ∀ {names} : S, x0\n")
expect_round_trip("deep in repeated lists", "t: " + "∀ x y z : S, " * (levels // 3) + "x\n")
expect_round_trip("deep in a shared sort", "t: ∀ x y : " + "¬" * (levels - 2) + "S, x\n")
expect_round_trip("deep under a hint in use", "t: ∀ x : x, " + "∀ x : S, " * (levels - 1) + "x\n")
for sort, letter in [("List" + " a" * (levels - 1), "xs"), ("a → " * (levels - 1) + "Prop", "P")]:
    encoded = run_and_log("deep in choosing a letter", "encode", f"t: ∀ _0 : {sort}, _0\n")
    printed = run_and_log("deep in choosing a letter", "catalog", encoded.stdout)
    assert (printed.exit_code, printed.stdout) == (0, f"t: ∀ {letter} : {sort}, {letter}\n")

parts = " ∧ ".join(doubled("a", times) for times in (18, 17, 16, 15, 13, 8, 4, 3, 2, 1))
million = f"¬a ∧ a ∧ {parts}"
assert sum(million.count(symbol) for symbol in "a+∧¬") == 1_000_000
expect_round_trip("a million symbols", f"t: {million}\n")

applied = f"t: {doubled('(2) (- -2)', 17)} + ({doubled('(2) (- -2)', 15)})\n"
expect_round_trip("nearly a million symbols in numerals and negatives", applied)

# This is at both limits at once.
words = million.count("a")
padding = "b" * (100_000_000 - 199 * words)
expect_round_trip("100 MB of names", f"t: ¬{padding}{million.replace('a', 'a' * 199)[1:]}\n")

for label, statement, reason in [
    ("one symbol too many", f"¬{million}", "it has more than 1,000,000 symbols (see --max-symbols)"),
    ("one level too many", "¬" * DEEPEST + "p", "it's more than 4,096 levels deep"),
]:
    encoded = run_and_log(label, "encode", f"before: a\nt: {statement}\nafter: b\n")
    printed = run_and_log(label, "catalog", encoded.stdout)
    assert (printed.exit_code, printed.stdout) == (1, "before: a\nafter: b\n"), label
    assert printed.stderr == f"theorems: t is left out: {reason}\n", printed.stderr

encoded = run_and_log("a higher limit", "encode", f"t: ¬{million}\n")
printed = run_and_log("a higher limit", "catalog", encoded.stdout, "--max-symbols", "1000001")
assert (printed.exit_code, printed.stdout) == (0, f"t: ¬{million}\n"), printed.stderr

variables = " ".join(f"x{n}" for n in range(4000))
body = " ∧ ".join(doubled("x0", times) for times in (18, 17, 16, 15))
expect_round_trip("4,000 hints over a huge body", f"t: ∀ {variables} : Nat, {body}\n")

# 4,000 binders around nearly 200,000 more, none of which has a hint.
nodes = ["const Nat", "var 0", "lambda _ 0 1"] + [f"add {n} {n}" for n in range(2, 19)]
nodes += ["add 19 18"]
nodes += [f"forall _ 0 {n}" for n in range(20, 4020)]
printed = run_and_log("200,000 made-up names", "catalog", archive_of(nodes))
assert (printed.exit_code, printed.stderr) == (0, ""), printed.stderr
assert printed.stdout.startswith("t: ∀ n m k n1 n2 ")

# 4,000 hints that clash, around nearly 200,000 more, for which every primed name is taken.
nodes = ["const Nat", "const e", "lambda e 0 1"] + [f"add {n} {n}" for n in range(2, 19)]
nodes += ["add 19 18"]
nodes += [f"forall e 0 {n}" for n in range(20, 4020)]
printed = run_and_log("200,000 hints that clash", "catalog", archive_of(nodes))
assert (printed.exit_code, printed.stderr) == (0, ""), printed.stderr
assert printed.stdout.startswith("t: ∀ e' e'' e''' n m k n1 n2 ")

# A primed hint is written out at each use, and each use here is under a binder with a primed hint.
hint = "a" * 380
nodes = ["var 1"] + [f"add {n} {n}" for n in range(18)]
nodes += ["const S", f"const {hint}", "eq 18 20", f"forall {hint}' 19 21", f"forall {hint} 19 22"]
printed = run_and_log("100 MB of primed names", "catalog", archive_of(nodes))
assert (printed.exit_code, printed.stderr) == (0, ""), printed.stderr
name = f"{hint}''"
assert printed.stdout == f"t: ∀ {name} {hint}' : S, {doubled(name, 18)} = {hint}\n"

# Each of the long words would make a line of 26 GB.
long = "a" * 100_000
doublings = [f"add {n} {n}" for n in range(18)]
too_long = "its names and numerals take more than 100,000,000 bytes"
for label, nodes, reason in [
    ("2^200 symbols", ["num 1"] + [f"add {n} {n}" for n in range(200)], "has more than 1,000,000"),
    ("a long name", [f"const {long}"] + doublings, too_long),
    ("a long numeral", [f"num {'1' * len(long)}"] + doublings, too_long),
    ("a long hint", ["var 0"] + doublings + ["const S", f"forall {long} 19 18"], too_long),
    ("a million levels", ["num 1"] + [f"neg {n}" for n in range(1_000_000)], "4,096 levels deep"),
]:
    refused = run_and_log(label, "catalog", archive_of(nodes))
    assert (refused.exit_code, refused.stdout) == (1, ""), label
    assert reason in refused.stderr, refused.stderr


def seconds_for(command, text):
    return expect_success(run(command, text)).seconds


def expect_times_to_add(command, nestings, parts, depth, size):
    """Puts each large part deep inside each nesting. That should take about as long as the two do
    separately, and not the product of their sizes."""
    too_slow = []
    for nesting, nest in nestings.items():
        for part, make in parts.items():
            apart = seconds_for(command, nest(depth, make(1)))
            apart += seconds_for(command, nest(1, make(size)))
            together = seconds_for(command, nest(depth, make(size)))
            if together > 5 * apart + 1:
                too_slow.append(f"{part} in {nesting}: {together:.1f} s, but {apart:.1f} s apart")
    assert not too_slow, "\n".join(too_slow)


def between(opening, closing):
    return lambda depth, part: f"t: {opening * depth}{part}{closing * depth}\n"


def sum_of(operand):
    return lambda size: " + ".join([operand] * size)


expect_times_to_add(
    "encode",
    nestings={
        "implications": between("p → ", ""),
        "prefixes": between("¬", ""),
        "parentheses": between("(", ")"),
        "bodies": between("∀ x : S, ", ""),
        "sorts": between("∀ x : ", ", x"),
    },
    parts={
        "names": sum_of("x"),
        "prefixes": sum_of("-1"),
        "binders": sum_of("(∀ x : S, x)"),
        "lists": sum_of("(∀ x y : S, x)"),
    },
    depth=100_000,
    size=100_000,
)

expect_round_trip("4,000 of one hint", f"t: {'∀ x : S, ' * 4000}{doubled('x', 18)}\n")


def under(binder, first="", last=""):
    """Makes archives in which a variable that's written as `x_2` has the hint `x`."""

    def nest(depth, part):
        source = f"t: {first}{''.join(binder.format(n) for n in range(depth))}{part}{last}\n"
        return encode(source).replace("_2 ", " ")

    return nest


expect_times_to_add(
    "catalog",
    nestings={
        "no hints": under("∀ _a : S, "),
        "different hints": under("∀ x{} : S, "),
        "one hint": under("∀ x : S, "),
        "a hint that hides a constant": under("∀ e_2 : S, ", last=" = e"),
        "a hint that hides a variable": under("∀ v_2 : S, ", first="∀ v : S, ", last=" = v"),
        "a hint that's a constant outside": under("∀ c : S, ", first="c ∧ "),
    },
    parts={
        "names": lambda times: doubled("x", times),
        "binders with no hint": lambda times: doubled("(∀ _b : S, _b)", times),
        "binders with a hint": lambda times: doubled("(∀ x : S, x)", times),
    },
    depth=4000,
    size=16,
)


def with_primes_taken(depth, part):
    """Each outer hint clashes, and loses its primed names to binders that come after the part."""
    variables = [f"v{n}" for n in range(depth)]
    uses = " + ".join(variables)
    source = f"t: ∀ {' '.join(variables)} : S, {part} = e ∧ ∀ e' e'' e''' : S, {uses}\n"
    return re.sub(r"forall v\d+", "forall e", encode(source))


expect_times_to_add(
    "catalog",
    nestings={"hints whose primes are wanted inside": with_primes_taken},
    parts={"binders with a primed hint": lambda times: doubled("(∀ e' e'' e''' : S, e')", times)},
    depth=2000,
    size=16,
)
