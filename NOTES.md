# Notes

## Rules that must always hold
1. Every failure that is enough by itself for the top fault is listed once, and no other is.
2. A pair is listed, once, exactly when the two together cause the top fault, and neither does alone.
3. A cause used in several branches is always the same event, shown in its first spelling. Names are the same if they differ only in case, spacing, invisible characters, the letters I, İ, ı and i, the quotes that README.md lists, the style of a dash or an ellipsis, or how an accent was typed. A dot that's typed as an accent on one of those four letters is a way to type İ, so it only counts on top of another accent.
4. Each branch is drawn once, and following the triangles gives back the whole tree that I wrote. Every triangle leads to exactly one drawn branch, which lists all the pages that refer to it.
5. A line is colored exactly when a listed failure or pair travels along it to the top fault (with `--trace`, the one that I chose).
6. Every page can be read: nothing overlaps, leaves the page or is cut short, within README.md's limit on wide characters.
7. On the sheets, every name's words read in the order that I wrote them: from the right, on each line, if it has a Hebrew or Arabic letter. README.md gives the limit on other scripts.
8. If two events have close names, I'm warned of the later one, and I'm warned of no other event. A warning never merges events, or changes the report, the pages or the exit code.
9. Every chance and share shown is the true one, rounded, with a shared cause counted as one event. An event shows the same chance wherever it appears, on the sheets and in the report.
10. Chances, even 0 or 1, never change the singles, the pairs, their labels or the colored routes.
11. A part is the same one failure in the report, in the table and in every box. The other rules count it as a failure, and leave out what's inside it, apart from rule 8.
12. Saving removes or replaces no file but an earlier run's pages, and never a page that I've put under another name.

## Other rules that a user would notice

### The outline
- Invisible characters don't count in indentation, comments or rules, or in refusing a name, so a line that looks blank is blank.
- A line ends with LF or CR LF. Any other break that has text after it, such as a lone CR or a word processor's soft break, is a mistake, even in a comment.
- These are mistakes too, reported with a line number: an event that causes itself, a cause listed twice under one event, a number that's 0 or more than there are causes, a branch that doesn't lead to the top fault, and a control character in a name, which includes any mark that sets the direction of text.
- In close names, a letter with all its accents is one letter, so another accent is one letter changed. Since ß matches ss, it counts as two. A digit is 0 to 9 in any script, and not ² or ½. Two names with no letters or digits at all are close.
- Warnings are printed once the tree has been read, so they also come before an error in `--part`, in `--trace` or in saving, or the refusal of a tree that's too tangled. A tree with a mistake gets only its error.

### Chances
- The word "chance" straight after a line's last colon needs a proper number. That has a space before it, and no sign or space inside it, apart from an exponent's sign. So `.5` and `2e-1%` are chances, and `+0.5` and `5 %` are mistakes. "chances" and "chance2" are other words, and stay part of a name.
- A chance after a rule is a mistake, even if no causes follow.
- If nothing else is wrong and only some failures have a chance, the first without one is reported, at its first mention.
- In both ranked lists, ties put singles before pairs, and then lower numbers first.
- An exact half rounds up, and a value within one part in a billion of it may round either way. If the top fault's chance is 0, every share is 0.00%.

### Parts
- A part's first mention is the first line of the whole outline that names it, even if that's where its causes are written out.
- A failure's name is refused by `--part` even if it's inside another part. Only one wrong name is reported, in the outline's spelling if it has one.
- A part changes no chance of an event that's still shown, and no other failure's share. Its own share is what would go if its branch never occurred.
- A tree that's too tangled is still too tangled with parts, and a wrong `--part` is reported first.

### The sheets
- Branches that differ only in the name of an event inside them are drawn separately, so that no name is missing from the sheets.
- A branch has at most 7 boxes across and 4 down. A gate with more causes ends in a dashed box, which shows no chance, and whose triangle leads to the rest.
- A page is only taller than A4 if a long name or page list needs it.
- Only a branch gets a triangle. A repeated failure is drawn at each use, with a second ring.
- A shared branch is colored for all its uses together, and each triangle only for its own use. A box on both kinds of route is red.
- Inside a right-to-left name, signs and punctuation go where Unicode's rules put them, as in a word processor. So the minus of "-5" is on the right of the 5.
