#!/usr/bin/env python3
"""Draws Hebrew and Arabic names with the built program, $PROGRAM, and has Chromium say in which
order the characters of each line stand."""
import random
import re

import chromium
import program

# Each line's text without invisible marks, and then its characters from left to right.
MEASURE_LINES = r"""
return [...document.querySelectorAll("text")].map(line => [
  line.textContent.replace(/\p{Cf}/gu, ""),
  [...line.textContent.matchAll(/[^ \p{Cf}]/gu)]
    .map(found => [found[0], line.getExtentOfChar(found.index)])
    .sort(([, a], [, b]) => a.x + a.width / 2 - b.x - b.width / 2).map(([char]) => char).join("")]);
"""

WORDS = ["חיישן", "שורף", "قصر", "مضخة", "NTC", "K1", "K2", "relay", "2", "230",
         "-", "+", "<&>", "(חם)"]
RIGHT_TO_LEFT = "[\u05d0-\u05ea\u0621-\u064a]"

# Latin text from a letter to its last letter or digit, a number, or any other character.
PIECE = r"[A-Za-z](?:[ -~]*[A-Za-z0-9])?|[0-9]+|."


def from_the_left(name):
    return "\n".join("".join(reversed(re.findall(PIECE, line))) for line in name.split("\n"))


def check(outline):
    """A name with a Hebrew or Arabic letter has its pieces from right to left, on each of its
    lines. Everything else stands in the order that it was written."""
    written, seen = zip(*chromium.evaluate(MEASURE_LINES, program.draw(outline).markup()))

    names = {line.split(":")[0].replace(" ", "") for line in outline.splitlines()}
    pattern = "|".join(r"\s*".join(map(re.escape, name))
                       for name in names if re.search(RIGHT_TO_LEFT, name))
    expected = re.sub(pattern, lambda found: from_the_left(found[0]), "\n".join(written))
    wrong = [line for line, a, b in zip(written, seen, expected.split("\n"))
             if a != b.replace(" ", "")]
    assert not wrong, f"{len(wrong)} of {len(written)} lines are out of order, such as {wrong[0]}"


def random_outline(rng):
    """It has names in the title, in boxes, in a continued gate's head, in a list of twins, and in
    each kind of row of the table."""
    def name(number):
        alphabet = rng.choice(["אבגדהוזחטי", "بتثجحخدذرز", "bcdfghjkmq"])
        own_word = "".join(alphabet[int(digit)] for digit in f"9{number:02}9")
        words = [own_word] + rng.choices(WORDS, k=rng.choice([0, 1, 2, 3, 5, 16]))
        return " ".join(rng.sample(words, len(words)))

    top, wide, *rest = map(name, range(15))
    chance = rng.choice(["", ": chance 0.1"])
    twins, failures = rest[:3], [f"  {failure}{chance}\n" for failure in rest[3:]]
    return (f"{top}: any of\n {wide}: any of\n" + "".join(failures[2:])
            + "".join(f" {twin}: all of\n" + "".join(failures[:2]) for twin in twins))


chromium.skip_if_missing()

check("""
דליפה בדגם X5 החדש: any of
  חיישן NTC מקוצר
  قصر من L إلى N
  K1 שורף את K2
  ניקוז P2 נכשל: all of
    K2 שורף את K1
    2 משאבות חסומות
""")

for seed in range(20):
    check(random_outline(random.Random(seed)))
