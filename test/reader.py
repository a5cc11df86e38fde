"""Reads saved pages as a person would, by following the lines. It knows nothing of the outline, and
fails on a page that can't be read, such as one with an overlap or a wrong link."""
import re
from types import SimpleNamespace

import svg
from fit import check_apart_and_inside, check_page
from svg import SVG, frame_of, numbers, of_class, text_areas, text_of


def squeeze(text):
    """A line can break anywhere, so names are compared without their spaces."""
    return "".join(text.split())


def read_pages(files):
    """Returns the branches by their triangles' numbers, the rows of the table, and the line
    that gives each page's number."""
    branches, rows, folios = {}, [], []
    for page, file in enumerate(files, 1):
        root = svg.load(file)
        check_page(root)
        body = root.find(SVG + "g")
        for panel in body.findall(SVG + "g[@id]"):
            branch = read_branch(panel, page)
            assert branch.number not in branches, "two branches have one number"
            assert panel.get("id") == f"branch-{branch.number or 0}"
            branches[branch.number] = branch
        for heading in of_class(body, "heading"):
            check_links(heading, r"referred to from pages? ([\d, ]+)")
        for row in [] if of_class(body, "panel") else body:
            check_links(row, r"\(pages? ([\d, ]+)\)")
            rows.append(squeeze(text_of([row])))
        folios.append(text_of(of_class(root, "folio")))
    return branches, rows, folios


def read_branch(panel, page):
    drawing = panel.findall(SVG + "g")[1]
    frame, shift = frame_of(panel), numbers(drawing.get("transform"))
    left, top = frame[0] + shift[0], frame[1] + shift[1]
    boxes = [read_box(group) for group in of_class(drawing, "event") + of_class(drawing, "more")]

    def box_at(x, y, edge):
        [box] = [box for box in boxes if box.area[0] < left + x < box.area[2]
                 and box.area[edge] == top + y]
        return box

    # Lines overlap, so red has to be drawn over gray, and the blue dashes over both.
    layers = [None, "red", "blue"]
    layer = 0
    for path in drawing.findall(SVG + "path"):
        color = svg.hue_of(path.get("stroke"))
        assert ("stroke-dasharray" in path.attrib) == (color == "blue")
        assert layers.index(color) >= layer, "a route is painted over"
        layer = layers.index(color)

        from_x, from_y, _, to_x, to_y = numbers(path.get("d"))
        effect, cause = box_at(from_x, from_y, 3), box_at(to_x, to_y, 1)
        if not cause.has_line:
            effect.causes.append(cause)
        cause.has_line = True
        cause.line_colors |= {color} - {None}

    # A box's symbol hangs below it.
    areas = [(*box.area[:3], box.area[3] + (47 if box.gate or box.failure or box.href else 0))
             for box in boxes]
    notes = of_class(panel, "heading") + of_class(panel, "entry") + of_class(panel, "caption")
    check_apart_and_inside(areas + text_areas(notes), frame)
    [head] = [box for box in boxes if not box.has_line]
    return SimpleNamespace(page=page, head=head, boxes=boxes,
                           number=text_of(of_class(panel, "entry")),
                           heading=text_of(of_class(panel, "heading")))


def read_box(group):
    area, labels, chance = frame_of(group), of_class(group, "label"), of_class(group, "chance")
    check_apart_and_inside(text_areas(labels + chance),
                           (area[0] + 3, area[1] + 3, area[2] - 3, area[3] - 3))
    link = group.find(SVG + "a")
    return SimpleNamespace(
        name=squeeze(text_of(labels)), area=area, causes=[], has_line=False, line_colors=set(),
        color=svg.hue_of(group.find(SVG + "rect").get("stroke")),
        is_more="more" in group.get("class"), chance=text_of(chance),
        gate=text_of(of_class(group, "gate")), failure=text_of(of_class(group, "failure")),
        triangle=text_of(of_class(group, "triangle")), caption=text_of(of_class(group, "caption")),
        rings=len({circle.get("r") for circle in group.iter(SVG + "circle")}),
        href=None if link is None else link.get("href"))


def check_links(element, page_list):
    """Each number in what the pattern finds is a link to that page, and nothing else is."""
    pages = numbers(" ".join(re.findall(page_list, text_of([element]))))
    assert [(link.text, link.get("href")) for link in element.iter(SVG + "a")] == [
        (str(page), f"./page-{page:03}.svg") for page in pages]


def causes_of(box, branches):
    """The boxes of a gate's causes, including those in the branches that continue it."""
    return [found for cause in box.causes for found in
            (causes_of(branches[cause.triangle].head, branches) if cause.is_more else [cause])]


def failures_in(branches):
    """Returns each failure's label, which all its boxes have to agree on, and then its pages."""
    labels, pages = {}, {}
    for branch in branches.values():
        for box in branch.boxes:
            if box.failure:
                assert labels.setdefault(box.name, box.failure) == box.failure
                pages.setdefault(box.name, set()).add(branch.page)
    return labels, pages
