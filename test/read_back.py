#!/usr/bin/env python3
"""Draws random trees with the built program, $PROGRAM, and reads the pages as a person would: by
following the lines and the triangles. What it reads has to be the tree that was written."""
import itertools
import math
import random
import re
from fractions import Fraction

import exact
import model
import program
import svg
from model import logic_of, route
from reader import causes_of, read_pages, squeeze
from svg import numbers
from trees import outline, random_chance, random_parts, random_tree, run_of


def check_triangles(branches):
    referring = {number: set() for number in branches if number}
    for branch in branches.values():
        for box in branch.boxes:
            if box.triangle:
                page = branches[box.triangle].page
                assert box.caption == f"page {page}"
                assert box.href == f"./page-{page:03}.svg#branch-{box.triangle}"
                referring[box.triangle].add(branch.page)
    for number, pages in referring.items():
        listed = re.search(r"referred to from pages? ([\d, ]+)", branches[number].heading)
        assert pages and numbers(listed[1]) == sorted(pages)


def check_tree(gates, branches):
    boxes = [box for branch in branches.values() for box in branch.boxes if not box.is_more]
    drawn = {box.name: box for box in boxes if box.gate}
    logic = logic_of(gates)
    assert sum(bool(box.gate) for box in boxes) == len(set(logic.values())), "not each drawn once"
    assert {box.name for box in boxes} >= set(gates)
    assert branches[""].head.name == list(gates)[-1]

    for box in boxes:
        assert bool(box.failure) == (box.name not in gates)
        places = sum(other.name == box.name for other in boxes)
        assert box.rings == (min(places, 2) if box.failure else 0)
        if box.triangle:
            branch = branches[box.triangle]
            assert logic[branch.head.name] == logic[box.name]
            assert branch.head.name == box.name or f"“{box.name}”" in squeeze(branch.heading)

    for name, box in drawn.items():
        causes = causes_of(box, branches)
        needed = {"ANY": 1, "ALL": len(causes)}.get(box.gate) or int(box.gate[1:])
        assert (needed, sorted(cause.name for cause in causes)) == (logic[name][0], sorted(logic[name][1]))


def check_colors(gates, branches, cuts):
    """Just the routes of `cuts` have to be colored: a single's in red, and a pair's in blue."""
    logic = logic_of(gates)
    expected = {(logic[effect], cause, "red" if len(cut) == 1 else "blue")
                for cut in cuts for effect, cause in route(gates, cut)}
    boxes = [box for branch in branches.values() for box in branch.boxes]
    assert expected == {(logic[box.name], cause.name, color) for box in boxes if box.gate
                        for cause in causes_of(box, branches) for color in cause.line_colors}

    def colors_below(box):
        return {color for cause in causes_of(box, branches) for color in cause.line_colors}

    # A box takes the color of the line above it, and a branch's head of the lines below it.
    for box in boxes:
        if box.is_more and box.triangle:
            assert box.line_colors == colors_below(branches[box.triangle].head)
        colors = box.line_colors if box.has_line else colors_below(box)
        assert box.color == ("red" if "red" in colors else "blue" if colors else None)


def check_folios(folios, branches, traced):
    last_of_tree = max(branch.page for branch in branches.values())
    for page, folio in enumerate(folios, 1):
        note = f"Only {traced} is traced · " if traced and page <= last_of_tree else ""
        assert folio == f"{note}Page {page} of {len(folios)}"


def check_findings(branches, rows, printed, singles, pairs, risks):
    """Returns each finding's label with its failures. `risks` is None if there are no chances."""
    labels, pages = {}, {}
    for branch in branches.values():
        for box in branch.boxes:
            if box.failure:
                assert labels.setdefault(box.name, box.failure) == box.failure
                pages.setdefault(box.name, set()).add(branch.page)
    assert len(set(labels.values())) == len(labels)

    def cell(name):
        on = sorted(pages[name])
        return f"{labels[name]}·{name}(page{'s' * (len(on) > 1)}{','.join(map(str, on))})"

    def order(name):
        return int(labels[name][1:])

    expected = []
    for letter, cuts in (("S", singles), ("P", pairs)):
        cuts = sorted((sorted(cut, key=order) for cut in cuts), key=lambda cut: list(map(order, cut)))
        expected += [(f"{letter}{n}", cut) for n, cut in enumerate(cuts, 1)]

    def named(name):
        return f"[{labels[name]}]{name}"

    def ranked(describe, colon, if_empty):
        top = exact.chance_text(risks.chances[branches[""].head.name])
        chances = [exact.chance_text(math.prod(map(risks.chances.get, cut))) for _, cut in expected]
        findings = sorted(zip(chances, expected), key=lambda each: -Fraction(each[0]))
        failures = sorted(labels, key=lambda name: (-float(risks.shares[name][:-1]), order(name)))
        return [squeeze(row) for row in [
            f"Chance of the top fault: {top}",
            "Singles and pairs, likeliest first" + (colon if findings else if_empty),
            *(chance + label + "+".join(map(describe, cut)) for chance, (label, cut) in findings),
            "What to fix first" + colon,
            *(risks.shares[name] + describe(name) for name in failures)]]

    assert [squeeze(line) for line in printed.splitlines() if re.match(r"  [SP]\d", line)] == [
        label + "+".join(map(named, cut)) for label, cut in expected]
    added = [squeeze(line) for part in printed.split("\n\n")[4:] for line in part.splitlines()]
    if risks:
        assert rows == ranked(cell, "", ": none") and added == ranked(named, ":", ":")
    else:
        listed = [label + "+".join(map(cell, cut)) for label, cut in expected]
        assert not added and rows == [squeeze(row) for row in [
            f"Single failures that are enough by themselves: {len(singles) or 'none'}",
            *listed[:len(singles)],
            f"Pairs in which neither failure is enough alone: {len(pairs) or 'none'}",
            *listed[len(singles):]]]
    return expected


def check_chances(branches, risks):
    for branch in branches.values():
        for box in branch.boxes:
            text = risks and not box.is_more and exact.chance_text(risks.chances[box.name])
            assert box.chance == (f"chance {text}" if text else "")


def check_numbers(branches, text):
    """Failures are numbered by their first mentions."""
    labels = {box.name: box.failure for branch in branches.values() for box in branch.boxes}
    names = (squeeze(re.sub(r": (\w+ of|chance \S+)$", "", line)) for line in text.split("\n"))
    in_order = [labels[name] for name in dict.fromkeys(names) if labels.get(name)]
    assert in_order == [f"F{n + 1}" for n in range(len(in_order))]


def check(written, rng, draw_chance=None, parts=()):
    whole = {squeeze(name): (needed, [squeeze(cause) for cause in causes])
             for name, (needed, causes) in written.items()}
    gates = model.fold(whole, set(map(squeeze, parts)))
    singles, pairs = model.singles_and_pairs(gates)

    chances, risks = {}, None
    if draw_chance:
        chances = {cause: draw_chance(rng)
                   for _, causes in written.values() for cause in causes if cause not in written}
        risks = model.risks_of(whole, gates, {squeeze(name): chances[name] for name in chances})
    text = outline(written, chances)

    def check_run(cuts, traced=None):
        options = [word for name in parts for word in ("--part", name)]
        printed, files = program.draw(text, *options, *(["--trace", traced] if traced else []))
        branches, rows, folios = read_pages(files)
        check_triangles(branches)
        check_tree(gates, branches)
        check_numbers(branches, text)
        check_colors(gates, branches, cuts)
        check_folios(folios, branches, traced)
        check_chances(branches, risks)
        return check_findings(branches, rows, printed, singles, pairs, risks)

    findings = check_run(singles + pairs)
    for letter in "SP":
        choices = [(label, cut) for label, cut in findings if label[0] == letter]
        if choices:
            label, cut = rng.choice(choices)
            check_run([cut], label)


for seed in range(450):
    try:
        rng = random.Random(seed)
        check(random_tree(rng), rng, random_chance if seed >= 300 else None)
    except Exception:
        print(f"with seed {seed}:")
        raise

# Trees with parts, of which half have chances.
for seed in range(450, 750):
    try:
        rng = random.Random(seed)
        tree = random_tree(rng)
        if parts := random_parts(tree, rng):
            check(tree, rng, random_chance if seed % 2 else None, parts)
    except Exception:
        print(f"with seed {seed}:")
        raise

# A part that's repeated, on several pages.
users = {f"g{n}": (2, ["part", f"f{n}"]) for n in range(20)}
check({"part": (2, ["a", "b", "c"]), **users, "top": (1, list(users))}, random.Random(0),
      lambda _: "0.1235", ["part"])

# Names that are too long for a page, in the title, in a shared branch's twin and in the findings.
top, gate, twin, single, paired = (f"{label} {'Wobbling ' * 150}".strip() for label in "TGHsp")
check({gate: (2, [paired, "q"]), twin: (2, ["q", paired]), top: (1, [gate, twin, single, "r"])},
      random.Random(0))

# Every character whose width is known here, in a name that's filled with it.
runs = [f"f{n} {run_of(char, 60)}" for n, char in enumerate(svg.WIDTHS["normal"]) if char != " "]
check({"top": (1, runs)}, random.Random(0))

# Runs of very wide characters, side by side.
check({"Leak": (1, ["⟶" * 18 + " a", "⚠\ufe0f" * 14 + " b", "ǆ" * 20])}, random.Random(0))

# Narrow branches and a failure that are on so many pages that their lists take several lines.
shared = {f"s{n}": (2, ["x", f"y{n}"]) for n in range(3)}
users = {f"g{n}": (2, [*shared, "x", "a", "b", f"f{n}"]) for n in range(70)}
check({**shared, **users, "top": (1, list(users))}, random.Random(0))

# Chances that have long exponents, in boxes and in the table.
check({"g": (2, ["a", "b"]), "h": (60, [f"f{n}" for n in range(60)]), "top": (1, ["g", "h"])},
      random.Random(0), lambda _: "1e-18")
