#!/usr/bin/env python3
"""Draws long runs of the widest characters of every kind with the built program, $PROGRAM, and has
Chromium say whether they stay inside their boxes and table rows."""
import chromium
import program

LIMIT = 1.75  # README.md only promises room for a character up to this many times the font's size.

# The widest character of each sort in each block of 64, among those that take room of their own.
# A run of some, such as Thai's sara am, makes one huge letter, which is beyond the limit too.
FIND_WIDEST = r"""
const pen = document.createElement("canvas").getContext("2d");
pen.font = '100px "Liberation Sans", Arial, Helvetica, sans-serif';
const widest = new Map();
const letters = new Intl.Segmenter();
function consider(group, text) {
  if ([...letters.segment(text + text)].length < 2) return;
  const width = pen.measureText(text).width / 100;
  if (width <= LIMIT && width > (widest.get(group)?.width ?? 0.6)) widest.set(group, {text, width});
}
for (let code = 0; code < 0x20000; code++) {
  const char = String.fromCodePoint(code);
  if (!/[\p{L}\p{N}\p{P}\p{S}]/u.test(char)) continue;
  const sort = [/\p{Ll}/u, /\p{L}/u, /\p{Emoji_Presentation}/u].findIndex(each => each.test(char));
  consider(`${code >> 6} ${sort}`, char);
  if (/\p{Emoji}/u.test(char) && code > 127) consider(`${code >> 6} as emoji`, char + "\ufe0f");
}
return [...widest.values()].map(each => each.text);
""".replace("LIMIT", str(LIMIT))

JOINED = ["1\ufe0f\u20e3", "🇩🇪", "👍🏽", "👨\u200d👩\u200d👧"]

# Each line of a name, and whether it's inside its frame.
MEASURE_LINES = """
return [...document.querySelectorAll(".label, .cell")].map(line => {
  const text = line.getBoundingClientRect();
  const frame = line.closest(".event, .more, .finding").querySelector("rect").getBoundingClientRect();
  return [line.textContent, frame.left <= text.left && text.right <= frame.right
    && frame.top <= text.top && text.bottom <= frame.bottom];
});
"""

chromium.skip_if_missing()

# They're all in pairs with x, whose rows have the narrowest cells, and come last in their rows.
names = [f"f{n} {text * 70}" for n, text in enumerate(chromium.evaluate(FIND_WIDEST) + JOINED)]
outline = "Leak: all of\n x\n Wide: any of\n" + "".join(f"  {name}\n" for name in names)
lines = chromium.evaluate(MEASURE_LINES, program.draw(outline).markup())
assert len(lines) > 2 * len(names) > 100
outside = sorted({text[-1] for text, is_inside in lines if not is_inside})
assert not outside, f"runs of {len(outside)} characters cross an edge: {' '.join(outside)}"
