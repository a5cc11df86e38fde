#!/usr/bin/env python3
"""Has Chromium print the pages that the built program, $PROGRAM, draws, on A4 in landscape."""
import math
import pathlib
import re
import zlib

import chromium
import program

INCH = 300  # In the units that Chromium draws a PDF in.
PIXEL = INCH / 96


def sheet_count(pdf):
    return len(re.findall(rb"/Type /Page\b", pdf))


def parts_printed(pdf):
    """For each sheet, how much of the page's width and height it has, in the page's pixels, and
    their size in inches. A sheet begins by clipping, scaling and then drawing the page's white."""
    start = rb"[^\n]* cm\nq\n(.*) re\nW\* n\nq\n(.*) cm\n1 1 1 RG"
    for stream in re.findall(rb"/FlateDecode[^>]*>> stream\n(.*?)\nendstream", pdf, re.S):
        if found := re.match(start, zlib.decompress(stream)):
            (_, _, width, height), (across, _, _, down, _, _) = (
                map(float, numbers.split()) for numbers in found.groups())
            # Chromium breaks a tall page at a whole pixel, of which the margin may hide a part.
            height = math.ceil(height / PIXEL) * PIXEL
            yield width / across, height / down, across / INCH


def check(file, margin, pdf):
    """All of the page is printed, as large as an ordinary one can be, which takes one sheet."""
    height = int(re.search(r'height="(\d+)"', file.read_text("utf-8"))[1])
    job = f"{file}, with margins of {margin} inches,"
    assert sheet_count(pdf) == 1 or height > 794, f"{job} takes {sheet_count(pdf)} sheets"

    widths, heights, pixels = zip(*parts_printed(pdf))
    assert len(widths) == sheet_count(pdf), f"{job} has a blank sheet"
    assert min(widths) > 1123 - 2 and sum(heights) > height - 2, f"{job} is cut short"
    assert min(pixels) * 794 > 0.98 * (210 / 25.4 - 2 * margin), f"{job} is too small"


chromium.skip_if_missing()

examples = pathlib.Path(__file__).parent / "../examples"
washer = program.draw((examples / "washer.txt").read_text("utf-8"), folder="washer").pages
counts = [sheet_count(pdf) for pdf in chromium.print_on_a4((file, None) for file in washer)]
assert counts == [1] * 6, f"the washer's pages take {counts} sheets"

# A tree's page, a table's, and both kinds made taller by a long name, with all sorts of margins.
tall = [file for words in (70, 400)
        for file in program.draw("T: any of\n" + " Wobbling" * words, folder=f"{words}").pages]
jobs = [(file, margin) for file in [washer[0], washer[-1], *tall]
        for margin in (0, 0.17, 0.4, 0.75, 1)]
for job, pdf in zip(jobs, chromium.print_on_a4(jobs)):
    check(*job, pdf)
