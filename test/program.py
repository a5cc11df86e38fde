"""Runs the built program, $PROGRAM, and gathers the pages that it saves."""
import glob
import os
import pathlib
import subprocess
from typing import NamedTuple


class Output(NamedTuple):
    report: str
    pages: list[pathlib.Path]

    def markup(self):
        """All the pages, one after another, to go in a web page."""
        return "".join(page.read_text("utf-8") for page in self.pages)


def run(outline, *options):
    """Returns the finished process, whatever its exit code."""
    return subprocess.run([os.environ["PROGRAM"], *options], input=outline, encoding="utf-8",
                          capture_output=True, timeout=60)


def draw(outline, *options, folder="sheets"):
    """Saves the pages, which has to succeed. Every file that shows in the folder counts as one."""
    result = run(outline, "--out", folder, *options)
    assert result.returncode == 0, result.stderr
    return Output(result.stdout, [pathlib.Path(file) for file in sorted(glob.glob(f"{folder}/*"))])
