"""Compares the labels, the report and the table with the model's findings. `labels` has each
failure's label by its name, and `risks` is None for a tree without chances."""
import math
import re
from fractions import Fraction

import exact
from reader import squeeze


def check_labels(labels, outline):
    """Failures are numbered by their first mentions, and no two share a label."""
    names = (squeeze(re.sub(r": (\w+ of|chance \S+)$", "", line)) for line in outline.split("\n"))
    in_order = [labels[name] for name in dict.fromkeys(names) if name in labels]
    assert in_order == [f"F{n + 1}" for n in range(len(labels))]


def label_findings(singles, pairs, labels):
    """Returns each finding's label with its failures, all in the order of the failures' labels."""
    def order(name):
        return int(labels[name][1:])

    findings = []
    for letter, cuts in (("S", singles), ("P", pairs)):
        cuts = [sorted(cut, key=order) for cut in cuts]
        cuts.sort(key=lambda cut: list(map(order, cut)))
        findings += [(f"{letter}{n}", cut) for n, cut in enumerate(cuts, 1)]
    return findings


def finding_rows(findings, describe):
    return [label + "+".join(map(describe, cut)) for label, cut in findings]


def likeliest_rows(findings, risks, describe):
    chances = [exact.chance_text(math.prod(map(risks.chances.get, cut))) for _, cut in findings]
    rows = zip(chances, finding_rows(findings, describe))
    return [chance + row for chance, row in sorted(rows, key=lambda each: -Fraction(each[0]))]


def fix_first_rows(labels, risks, describe):
    ranked = sorted(labels, key=lambda name: (-float(risks.shares[name][:-1]),
                                              int(labels[name][1:])))
    return [risks.shares[name] + describe(name) for name in ranked]


def check_report(report, findings, labels, risks):
    def named(name):
        return f"[{labels[name]}]{name}"

    listed = [squeeze(line) for line in report.splitlines() if re.match(r"  [SP]\d", line)]
    assert listed == finding_rows(findings, named)

    # A report has four sections, and chances add the rest.
    added = [squeeze(line) for part in report.split("\n\n")[4:] for line in part.splitlines()]
    expected = []
    if risks:
        expected = [f"Chance of the top fault: {exact.chance_text(risks.top)}",
                    "Singles and pairs, likeliest first:",
                    *likeliest_rows(findings, risks, named),
                    "What to fix first:",
                    *fix_first_rows(labels, risks, named)]
    assert added == [squeeze(line) for line in expected]


def check_table(rows, findings, labels, pages, risks):
    """`pages` has the pages on which each failure is drawn."""
    def cell(name):
        on = sorted(pages[name])
        return f"{labels[name]}·{name}(page{'s' * (len(on) > 1)}{','.join(map(str, on))})"

    if risks:
        expected = [f"Chance of the top fault: {exact.chance_text(risks.top)}",
                    "Singles and pairs, likeliest first" + ("" if findings else ": none"),
                    *likeliest_rows(findings, risks, cell),
                    "What to fix first",
                    *fix_first_rows(labels, risks, cell)]
    else:
        listed = finding_rows(findings, cell)
        singles, pairs = ([row for row in listed if row[0] == letter] for letter in "SP")
        expected = [f"Single failures that are enough by themselves: {len(singles) or 'none'}",
                    *singles,
                    f"Pairs in which neither failure is enough alone: {len(pairs) or 'none'}",
                    *pairs]
    assert rows == [squeeze(row) for row in expected]
