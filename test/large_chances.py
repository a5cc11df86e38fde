#!/usr/bin/env python3
"""Runs the built program, $PROGRAM, on the largest trees whose chances it has to work out, and on
one that's too tangled. The trees are regular enough to have exact answers by a formula."""
import functools
import os
from fractions import Fraction
from math import comb

import program
from exact import chance_text, share_text


def run(gates, chance, *options):
    """Each gate has the number that it needs and its causes, and the top is last."""
    lines = []
    for name, (needed, causes) in reversed(gates.items()):
        lines.append(f"{name}: {needed} of")
        lines += [f" {each}" if each in gates else f" {each}: chance {chance}" for each in causes]
    return program.run("\n".join(lines), *options)


def check(gates, chance, top, top_without, parts=()):
    printed = run(gates, chance, *(f"--part={name}" for name in parts)).stdout
    assert f"\nChance of the top fault: {chance_text(top)}\n" in printed
    rows = printed.split("What to fix first:\n")[1].splitlines()
    shares = {name: share for share, _, name in map(str.split, rows)}
    for failure, rest in top_without.items():
        assert shares[failure] == share_text(top - rest, top), failure


@functools.cache
def exactly(count, size, chance):
    return comb(size, count) * chance ** count * (1 - chance) ** (size - count)


def at_least(needed, size, chance):
    return sum(exactly(count, size, chance) for count in range(needed, size + 1))


def names(letter, count):
    return [f"{letter}{n}" for n in range(count)]


# 1,000 failures, of which ten are shared. Each of those casts two votes in one very wide gate.
def wide_vote(shared, plain):
    p = Fraction(1, 100)
    return sum(exactly(n, shared, p) * at_least(500 - 2 * n, plain, p) for n in range(shared + 1))


gates = {f"g{n}": (1, [f"s{n}"]) for n in range(10)}
gates["top"] = (500, names("g", 10) + names("s", 10) + names("f", 990))
check(gates, "1%", wide_vote(10, 990), {"s3": wide_vote(9, 990), "f500": wide_vote(10, 989)})

# The smallest chance that 1,000 failures can have.
check({"top": (1000, names("f", 1000))}, "1e-18", Fraction(1, 10 ** 18000), {"f7": 0})

# The same, as one part.
check({"g": (999, names("f", 999)), "top": (2, ["g", "x"])}, "1e-18", Fraction(1, 10 ** 18000),
      {"g": 0, "x": 0}, ["g"])

# 1,000 parts, each of ten failures.
gates = {f"g{n}": (2, names(f"f{n}.", 10)) for n in range(1000)}
gates["top"] = (2, names("g", 1000))
p = at_least(2, 10, Fraction(1, 100))
check(gates, "1%", 1 - exactly(0, 1000, p) - exactly(1, 1000, p),
      {"g7": 1 - exactly(0, 999, p) - exactly(1, 999, p)}, names("g", 1000))

# 20 failures and 100 gates, each of which has all the earlier events as causes. Every gate occurs
# just when ten of the failures do.
gates = {f"g{n}": (10 + n // 2, names("f", 20) + names("g", n)) for n in range(100)}
p = Fraction(2, 5)
check(gates, "0.4", at_least(10, 20, p), dict.fromkeys(names("f", 20), at_least(10, 19, p)))

# A chain that's 20,000 gates deep, and occurs with its last link or with both x and y.
gates = {}
for n in reversed(range(10000)):
    gates |= {f"a{n}": (1, [f"g{n + 1}", "x"]), f"b{n}": (1, [f"g{n + 1}", "y"]),
              f"g{n}": (2, [f"a{n}", f"b{n}"])}
check(gates, "0.4", p + (1 - p) * p * p, {"x": p, "g10000": p * p})

# 61 failures that are all shared across the whole tree.
gates = {f"g{n}": (2, [f"f{(n + step) % 61}" for step in (0, 7, 19)]) for n in range(61)}
gates["top"] = (9, names("g", 61))
result = run(gates, "0.4", "--out", "sheets")
assert (result.returncode, result.stdout) == (1, "") and not os.path.exists("sheets")
assert result.stderr == ("fault-sheets: this tree is too tangled to work out its chances exactly. "
                         "It still runs without chances\n")
