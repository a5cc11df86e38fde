# Notes

## Open questions about the spec
- Should names in other right-to-left scripts, such as Syriac or Thaana, follow rule 16 too? For now only a Hebrew or Arabic letter counts, so a Latin word in such a name can still be drawn out of order.

## Rules that must always hold
1. Every failure that is enough by itself for the top fault is listed once, and no other is.
2. A pair is listed, once, exactly when the two together cause the top fault, and neither does alone.
3. A cause used in several branches is always the same event.
4. Each branch is drawn once, and following the triangles gives back the whole tree that I wrote.
5. Every triangle leads to exactly one drawn branch, which lists all the pages that refer to it.
6. A line is colored exactly when a listed failure or pair travels along it to the top fault (with `--trace`, the one that I chose).
7. Every page can be read: nothing overlaps, leaves the page or is cut short, within README.md's limit on wide characters.
8. If two events have close names, I'm warned of the later one, and I'm warned of no other event.
9. A warning never merges events, or changes the report, the pages or the exit code.
10. Every chance and share shown is the true one, rounded, with a shared cause counted as one event.
11. An event shows the same chance wherever it appears, on the sheets and in the report.
12. Chances, even 0 or 1, never change the singles, the pairs, their labels or the colored routes.
13. A part is the same one failure in the report, in the table and in every box. The other rules count it as a failure, and leave out what's inside it, apart from 8 and 9.
14. Names that differ only in the letters I, İ, ı and i, or in quotes that match, are one event. Names that matched in an earlier version still do.
15. Saving never removes or replaces a page that I've put under another name.
16. On the sheets, every name's words read in the order that I wrote them: from the right, on each line, if it has a Hebrew or Arabic letter.

## Other rules that a user would notice
- The input is an indented outline, in which an event is known by its name.
- "N of" means at least N, since one more failure never repairs a machine.
- The same gate over the same causes is drawn once, whatever its own name. If an event inside it has another name, it's drawn separately, so that no name is missing from the sheets.
- About 1,000 failures is enough. Larger trees aren't refused, but twice as many can take eight times as long.
- Names also match if they differ only in invisible characters, the style of an apostrophe, quote, dash or ellipsis, or how an accent was typed. The first spelling is the one shown.
- A dot that's typed as an accent on I, İ, ı or i doesn't count, since that's a way to type İ. It does count on top of another accent.
- Invisible characters don't count in indentation, comments or rules either, so a line that looks blank is blank.
- These are mistakes, reported with a line number: an event that causes itself, a cause listed twice under one event, a number that's 0 or more than there are causes, a branch that doesn't lead to the top fault, and a control character in a name, which includes a mark that sets the direction of text.
- A name that ends with a colon is a mistake. So is one with a `#` at its start or after a space, unless a digit comes straight after it. That goes for gates too, and invisible characters don't count.
- These are mistakes too: the word "chance" straight after a line's last colon without a proper number, that word straight after any other colon, a chance on an event that has causes or after a rule, and a second, different chance for a failure. If nothing else is wrong and only some failures have a chance, the first without one is reported, at its first mention.
- A chance has a space before it, and no sign or space inside it, apart from an exponent's sign. So `.5` and `2e-1%` are chances, and `+0.5` and `5 %` are mistakes. "chances" and "chance2" are other words, and stay part of a name.
- A finding's chance is that all its failures happen. Both ranked lists go by the printed value, largest first. Ties put singles before pairs, and then lower numbers first.
- An exact half rounds up, and a value within one part in a billion of it may round either way. If the top fault's chance is 0, every share is 0.00%.
- README.md says which names are close. A letter with all its accents is one letter, so another accent is one letter changed. Since ß matches ss, it counts as two. A digit is 0 to 9 in any script, and not ² or ½. Two names with no letters or digits at all are close.
- Warnings are printed once the tree has been read, so they also come before an error in `--part`, in `--trace` or in saving, or the refusal of a tree that's too tangled. A tree with a mistake gets only its error.
- A line ends with LF or CR LF. Any other break that has text after it, such as a lone CR or a word processor's soft break, is a mistake too, even in a comment.
- Failures are numbered in the order of their first mention, and findings in the order of their failures.
- A part's first mention is the first line of the whole outline that names it, even if that's where its causes are written out.
- A branch can't be a part if anything inside it is also used outside it, even by another part, or by the same gate under another name. It's refused with exit 2 and the cause's name. A part that's inside another may share causes with the rest of the outer one.
- A failure's name is refused by `--part` even if it's inside another part. Only one wrong name is reported, in the outline's spelling if it has one.
- A part changes no chance of an event that's still shown, and no other failure's share. Its own share is what would go if its branch never occurred. A tree that's too tangled is still too tangled with parts, and a wrong `--part` is reported first.
- A branch has at most 7 boxes across and 4 down. A gate with more causes ends in a dashed box, whose triangle leads to the rest.
- Only a branch gets a triangle. A repeated failure is drawn at each use, with a second ring.
- A shared branch is colored for all its uses together, and each triangle only for its own use. A box on both kinds of route is red.
- Inside a right-to-left name, signs and punctuation go where Unicode's rules put them, as in a word processor. So the minus of "-5" is on the right of the 5.
- Pages are A4 landscape. Text is never cut short, so a long name or page list may make a page taller.
- Saving removes the pages that an earlier run left in the folder and that still have their own numbers. An edited one counts so long as its outermost `<svg>` still has `class="fault-sheet"`. No other file is removed or replaced, and if one has a page's name, the run stops before it changes anything.
- A run that's cut short, by a full disk, a kill or a power cut, may leave pages missing. Those that are left are whole and of one tree, and running it again restores the rest. A hidden file that ends in `.saving~` may stay behind.
