#!/usr/bin/env python3
"""Draws random trees with the built program, $PROGRAM, and reads the pages as a person would: by
following the lines and the triangles. What it reads has to be the tree that was written."""
import random

import model
import program
import svg
from drawing_checks import check_chances, check_colors, check_folios, check_tree, check_triangles
from finding_checks import check_labels, check_report, check_table, label_findings
from reader import failures_in, read_pages, squeeze
from trees import outline, random_chance, random_parts, random_tree, run_of


def check(written, rng, draw_chance=None, parts=()):
    """Checks the pages with every route colored, and then with one single and one pair traced."""
    whole = {squeeze(name): (needed, [squeeze(cause) for cause in causes])
             for name, (needed, causes) in written.items()}
    gates = model.fold(whole, set(map(squeeze, parts)))
    singles, pairs = model.singles_and_pairs(gates)

    chances, risks = {}, None
    if draw_chance:
        chances = {cause: draw_chance(rng)
                   for _, causes in written.values() for cause in causes if cause not in written}
        risks = model.risks_of(whole, gates, {squeeze(name): chances[name] for name in chances})
    text = outline(written, chances)

    def check_run(cuts, traced=None):
        options = [word for name in parts for word in ("--part", name)]
        report, files = program.draw(text, *options, *(["--trace", traced] if traced else []))
        branches, rows, folios = read_pages(files)
        check_triangles(branches)
        check_tree(gates, branches)
        check_colors(gates, branches, cuts)
        check_folios(folios, branches, traced)
        check_chances(branches, risks)

        labels, pages = failures_in(branches)
        check_labels(labels, text)
        findings = label_findings(singles, pairs, labels)
        check_report(report, findings, labels, risks)
        check_table(rows, findings, labels, pages, risks)
        return findings

    findings = check_run(singles + pairs)
    for letter in "SP":
        choices = [(label, cut) for label, cut in findings if label[0] == letter]
        if choices:
            label, cut = rng.choice(choices)
            check_run([cut], label)


for seed in range(450):
    try:
        rng = random.Random(seed)
        check(random_tree(rng), rng, random_chance if seed >= 300 else None)
    except Exception:
        print(f"with seed {seed}:")
        raise

# Trees with parts, of which half have chances.
for seed in range(450, 750):
    try:
        rng = random.Random(seed)
        tree = random_tree(rng)
        if parts := random_parts(tree, rng):
            check(tree, rng, random_chance if seed % 2 else None, parts)
    except Exception:
        print(f"with seed {seed}:")
        raise

# A part that's repeated, on several pages.
users = {f"g{n}": (2, ["part", f"f{n}"]) for n in range(20)}
check({"part": (2, ["a", "b", "c"]), **users, "top": (1, list(users))}, random.Random(0),
      lambda _: "0.1235", ["part"])

# Names that are too long for a page, in the title, in a shared branch's twin and in the findings.
top, gate, twin, single, paired = (f"{label} {'Wobbling ' * 150}".strip() for label in "TGHsp")
check({gate: (2, [paired, "q"]), twin: (2, ["q", paired]), top: (1, [gate, twin, single, "r"])},
      random.Random(0))

# Every character whose width is known here, in a name that's filled with it.
runs = [f"f{n} {run_of(char, 60)}" for n, char in enumerate(svg.WIDTHS["normal"]) if char != " "]
check({"top": (1, runs)}, random.Random(0))

# Runs of very wide characters, side by side.
check({"Leak": (1, ["⟶" * 18 + " a", "⚠\ufe0f" * 14 + " b", "ǆ" * 20])}, random.Random(0))

# Narrow branches and a failure that are on so many pages that their lists take several lines.
shared = {f"s{n}": (2, ["x", f"y{n}"]) for n in range(3)}
users = {f"g{n}": (2, [*shared, "x", "a", "b", f"f{n}"]) for n in range(70)}
check({**shared, **users, "top": (1, list(users))}, random.Random(0))

# Chances that have long exponents, in boxes and in the table.
check({"g": (2, ["a", "b"]), "h": (60, [f"f{n}" for n in range(60)]), "top": (1, ["g", "h"])},
      random.Random(0), lambda _: "1e-18")
