"""Compares the branches that were read from the pages with the model's tree."""
import re

import exact
from model import logic_of, route
from reader import causes_of, squeeze
from svg import numbers


def check_triangles(branches):
    referring = {number: set() for number in branches if number}
    for branch in branches.values():
        for box in branch.boxes:
            if box.triangle:
                page = branches[box.triangle].page
                assert box.caption == f"page {page}"
                assert box.href == f"./page-{page:03}.svg#branch-{box.triangle}"
                referring[box.triangle].add(branch.page)
    for number, pages in referring.items():
        listed = re.search(r"referred to from pages? ([\d, ]+)", branches[number].heading)
        assert pages and numbers(listed[1]) == sorted(pages)


def check_tree(gates, branches):
    boxes = [box for branch in branches.values() for box in branch.boxes if not box.is_more]
    drawn = {box.name: box for box in boxes if box.gate}
    logic = logic_of(gates)
    assert sum(bool(box.gate) for box in boxes) == len(set(logic.values())), "not each drawn once"
    assert {box.name for box in boxes} >= set(gates)
    assert branches[""].head.name == list(gates)[-1]

    for box in boxes:
        assert bool(box.failure) == (box.name not in gates)
        places = sum(other.name == box.name for other in boxes)
        assert box.rings == (min(places, 2) if box.failure else 0)
        if box.triangle:
            branch = branches[box.triangle]
            assert logic[branch.head.name] == logic[box.name]
            assert branch.head.name == box.name or f"“{box.name}”" in squeeze(branch.heading)

    for name, box in drawn.items():
        causes = causes_of(box, branches)
        needed = {"ANY": 1, "ALL": len(causes)}.get(box.gate) or int(box.gate[1:])
        assert (needed, sorted(cause.name for cause in causes)) == (logic[name][0], sorted(logic[name][1]))


def check_colors(gates, branches, cuts):
    """Just the routes of `cuts` have to be colored: a single's in red, and a pair's in blue."""
    logic = logic_of(gates)
    expected = {(logic[effect], cause, "red" if len(cut) == 1 else "blue")
                for cut in cuts for effect, cause in route(gates, cut)}
    boxes = [box for branch in branches.values() for box in branch.boxes]
    assert expected == {(logic[box.name], cause.name, color) for box in boxes if box.gate
                        for cause in causes_of(box, branches) for color in cause.line_colors}

    def colors_below(box):
        return {color for cause in causes_of(box, branches) for color in cause.line_colors}

    # A box takes the color of the line above it, and a branch's head of the lines below it.
    for box in boxes:
        if box.is_more and box.triangle:
            assert box.line_colors == colors_below(branches[box.triangle].head)
        colors = box.line_colors if box.has_line else colors_below(box)
        assert box.color == ("red" if "red" in colors else "blue" if colors else None)


def check_chances(branches, risks):
    for branch in branches.values():
        for box in branch.boxes:
            text = risks and not box.is_more and exact.chance_text(risks.chances[box.name])
            assert box.chance == (f"chance {text}" if text else "")


def check_folios(folios, branches, traced):
    last_of_tree = max(branch.page for branch in branches.values())
    for page, folio in enumerate(folios, 1):
        note = f"Only {traced} is traced · " if traced and page <= last_of_tree else ""
        assert folio == f"{note}Page {page} of {len(folios)}"
