"""Checks that what's drawn fits where it belongs, without overlapping."""
import itertools
import re

from svg import SVG, frame_of, numbers, of_class, text_areas, text_of

A4 = (1123, 794)


def check_apart_and_inside(areas, outer):
    for a in areas:
        assert outer[0] <= a[0] and outer[1] <= a[1] and a[2] <= outer[2] and a[3] <= outer[3], (
            f"{a} is outside {outer}")
    for a, b in itertools.combinations(areas, 2):
        assert a[2] <= b[0] or b[2] <= a[0] or a[3] <= b[1] or b[3] <= a[1], "an overlap"


def check_page(root):
    """Nothing overlaps or leaves the page, which is only taller than A4 if it has to be."""
    body, key = root.findall(SVG + "g")
    panels, rows = body.findall(SVG + "g[@id]"), of_class(body, "finding") + of_class(body, "fix")
    width, height = int(root.get("width")), int(root.get("height"))
    assert root.get("viewBox") == f"0 0 {width} {height}"
    for row in rows:
        check_apart_and_inside(text_areas([row]), frame_of(row))
    frames = [frame_of(group) for group in panels + rows]
    texts = root.findall(SVG + "text") + of_class(body, "section")
    key_top = numbers(key.get("transform"))[1]
    check_apart_and_inside(frames + text_areas(texts), (30, 20, width - 30, key_top))
    check_apart_and_inside(text_areas([key]), (30, key_top, width - 30, height - 10))

    is_one_row = len({frame[1] for frame in frames}) <= 1
    has_long_list = any(re.search(r"\d,$|pages?$", text_of([line]))
                        for line in of_class(body, "note"))
    assert (width, height) == A4 or (width == A4[0] and height > A4[1]
                                     and (is_one_row or has_long_list))
