#!/usr/bin/env python3
"""Has Chromium print the pages that the built program, $PROGRAM, draws, on A4 in landscape."""
import glob
import os
import pathlib
import re
import subprocess

import chromium


def draw(outline, folder):
    subprocess.run([os.environ["PROGRAM"], "--out", folder], input=outline, encoding="utf-8",
                   check=True, capture_output=True)
    return sorted(glob.glob(f"{folder}/*.svg"))


def sheet_count(pdf):
    return len(re.findall(rb"/Type /Page\b", pdf))


chromium.skip_if_missing()

washer = draw((pathlib.Path(__file__).parent / "../examples/washer.txt").read_text("utf-8"), "washer")
counts = [sheet_count(pdf) for pdf in chromium.print_on_a4((file, None) for file in washer)]
assert counts == [1] * 6, f"the washer's pages take {counts} sheets"
