# fault-sheets

This program helps a reliability engineer see how small failures combine into an appliance fault.
You write the fault and its causes as an outline. The program lists the single failures and the
pairs of failures that are enough to cause it, and can draw the whole tree on SVG pages. If you give
each failure a chance, it also says how likely the fault is, and what to fix first.

## A first run

This outline is in examples/leak.txt. Its first line is the top fault, and each event's causes are
indented below it. The tub only overflows if filling goes on and nothing drains.

    Leak: any of
      Hose bursts
      Tub overflows: all of
        Filling goes on: any of
          Valve sticks
          Board freezes
        No drain: any of
          Pump blocks
          Board freezes

Build the program with `stet build`, which writes tmp/main. Then run it on the outline:

    tmp/main examples/leak.txt

It prints this report:

    Top fault: Leak

    Single failures that are enough by themselves: 2
      S1  [F1] Hose bursts
      S2  [F3] Board freezes

    Pairs in which neither failure is enough alone: 1
      P1  [F2] Valve sticks  +  [F4] Pump blocks

    Failures in no single or pair: 0

A frozen board is enough by itself, because it causes both of the events that an overflow needs.

These commands show the options, on a larger tree:

    tmp/main examples/washer.txt --out tmp/sheets           # also saves page-001.svg and so on
    tmp/main examples/washer.txt --out tmp/p4 --trace P4    # colors only the route of pair P4
    tmp/main examples/washer-chances.txt                    # also ranks them, by made-up chances
    tmp/main examples/washer.txt --part "Water escapes inside"    # treats that branch as one failure

With no file, the program reads standard input. It exits with 1 for a mistake in the tree or a tree
that's too tangled, 2 for a wrong option or a file that can't be read, and 3 if it can't write.

## What's proved, and what's only tested

The proofs begin once the outline has been read and its names matched. They end at the lists of
findings (the singles and pairs), and of what goes on each page. They don't say that a run finishes
without a crash. These things are proved:
- The singles are exactly the failures that cause the top fault alone, and the pairs are exactly
  those that cause it together where neither does alone. Each is listed once, in order, and the
  failures in no finding are exactly the rest.
- Each gate is placed once, with a box for each of its causes, and gates with the same rule and
  causes share a place. Every triangle leads to the branch that has its causes. Every branch can be
  reached, is on one page, and lists exactly the pages that refer to it.
- A box is marked as on a route exactly when a finding, or the one that you trace, travels through
  it to the top fault. `--trace` refuses a label only if no finding has it.
- A part counts as one failure, and never makes two causes of one. If it's taken to fail just when
  its branch occurs, it changes no event's outcome. It's refused for a shared cause only if it has one.
- Unless the tree is refused as too tangled, chances change no finding, label or route. An event has
  the same chance in all its boxes, and "Likeliest first" has each finding once. Both rankings go by
  their rounded values, largest first.
- Once names have been split into words, the search for slips finds exactly the names that are close
  to an earlier one.

Every run checks that no event causes itself, and that every event leads to the top fault.

These things are only tested, mostly on random trees, and many against slow models:
- The outline and its chances are read rightly, names are matched and split into words, mistakes are
  refused, and failures are numbered by first mention. `--part` finds the branch that it names.
- Each chance and share is the true one, rounded, for a part too, and "What to fix first" leaves no
  failure out. The program works to 64 bits, and is compared with exact answers.
- Any tree of 20 failures and 100 gates is within the limit on tangled trees.
- The report, the warnings and the SVG say what they should, and everything fits on its page, going
  by a table of letter widths. About 700 random trees are drawn, and read back by following the lines
  and triangles.
- Wide characters stay in their boxes, Hebrew and Arabic names read in order, and pages print whole.
  These tests use Chromium and the installed fonts, are skipped without it, and try no other viewer.
- Saving keeps your own files, and a power cut leaves only whole pages of one tree.

`stet prove` checks the proofs, and `stet prove --list-claims` lists all that they say.
`stet test --scripts` runs the tests.

## Writing a tree

- An event needs `any of`, `all of` or at least `N of` its causes. Such an event is a gate, and one
  with no causes is a failure.
- The same name is always the same event, whatever its case, its spacing or the style of its quotes
  and dashes.
- An outline doesn't give its language, so I, İ, ı and i are one letter wherever names are compared,
  as in `--part` and in close names. Other accents count.
- `‘ ’ ‚ ‛ ′ ʼ ‹ › ＇` all match `'`, and `“ ” „ ‟ ″ « » ＂` all match `"`. Single and double quotes
  differ.
- Write a branch's causes at one use, at every use, or after the tree with no indentation before its
  name, as examples/washer.txt does. Copies have to agree.
- A comment has a line to itself, and begins with `#` and a space.
- A name can't end with a colon, or have a `#` at its start or after a space unless a digit comes
  straight after it. So `#2 pump jams`, `Pump #2 jams` and `Code: E4` are names. That goes for gates
  as well as failures.
- Failures are numbered in the order of their first mention, and findings in the order of their
  failures.

## Chances

To give a failure a chance, write it after the name:

    Leak: all of
      Valve sticks: chance 0.002
      Pump blocks: chance 5%

- A chance is from 0 to 1, and needs at most 18 decimal places. `0.002`, `2e-3` and `0.2%` are equal.
- Give one to every failure or to none, and never to an event that has causes. It can be at any or
  all of a failure's uses, and copies have to agree.
- The word "chance" can't come straight after any colon but a line's last.
- Different failures are taken to be independent, and a shared cause counts as one event.

The report then gives the top fault's chance, which counts every way that it can happen, even by
three or more failures. Next it lists the singles and pairs, likeliest first, each with the chance
that all its failures happen. Last, it says what to fix first, by giving each failure the share of
the top fault's chance that would go if it never happened. Shares overlap, so they can add up to
more than 100%.

Chances are rounded to three significant digits, however small they are, and only a true zero is `0`.

## Treating a branch as one part

A part is a branch that `--part` treats as one failure. Of the washer's 28 pairs, 24 are the same
three guards, for eight ways that water escapes inside. With `--part "Water escapes inside"` there
are 7, in which those 24 have become:

    P4  [F8] Drain pump is blocked  +  [F12] Water escapes inside
    P5  [F12] Water escapes inside  +  [F13] Tray float sticks
    P6  [F12] Water escapes inside  +  [F14] Base tray cracks

- The name matches as it does in the outline, all of which is still checked first.
- A part is a failure at each of its uses, and what's inside it isn't listed or drawn. Failures are
  numbered afresh by first mention. Findings are labeled afresh too, and `--trace` takes the new
  labels.
- With chances, a part has its branch's chance, unrounded, and its own share.
- Give `--part` once for each branch. A part inside another goes with the outer one.
- An unknown name, a failure's or the top fault's is a wrong option.
- **So is a branch that shares a cause with the rest of the tree,** and the message names that cause.
  The washer's "Emergency drain fails" can't be a part, since "Controller can't act" is in it and in
  other branches too. As one failure, it would hide that "Control board freezes" is enough by itself.
  A cause is shared even if its other use is in another part, or in the same gate under another
  name. But a part that's inside another may share causes with the rest of the outer one.

## Slips in names

A misspelled name is another event, which can hide a single failure. So each event whose name is
close to an earlier one's gets a warning on standard error, which names the earliest such event:

    fault-sheets: warning: line 7: "Board freezes." is close to "Board freezes" on line 4, but is another event

The lines and spellings are those of first mentions. A warning changes nothing else. A word is a run
of letters, with their accents, and digits, and two names are close if:
- they have the same letters and digits in the same order, like "O-ring splits" and "O ring splits."
- or just one of their words differs, by one letter added, dropped or changed, or by two neighboring
  letters swapped. Both spellings of that word need at least four letters, and no digit.

**Other slips aren't found.** That includes two typos in one name, a typo in a short word or in one
with a digit ("Fan" and "Fna", "K101" and "K110"), and a word that's added, missing, moved or
replaced. So still look over the printed report, which names every failure outside a part.

Capitals that drop their accents, as Greek ones do, make another event: "ΑΝΤΛΙΑ" isn't "Αντλία". So
can a look-alike letter, an outline's numbering ("1.1 Board freezes" and "2.1 Board freezes"), or an
ending that's nearly a rule or a chance, such as `: any` or `: 0.002`. **There may be no warning.**

Names that you meant to differ can match, too. "1 mΩ" and "1 MΩ" are one name, as are "kır" and
"kir".

## Reading the sheets

- A triangle stands for a branch that's drawn elsewhere, because it's repeated or didn't fit. In a
  browser, it's a link. Each branch's heading lists the pages that refer to it.
- The same gate over the same causes is drawn once, whatever its own name.
- Routes of single failures are red, and routes of pairs are dashed blue. A line can be both.
- A failure keeps its number, such as F3, wherever it's drawn.
- The last pages list the singles (S1, S2, …) and the pairs (P1, P2, …), with their pages.
- With chances, each event's box shows its own. The table then begins with the top fault's, has the
  findings likeliest first, and ends with what to fix first.
- Each page number in that table, and in a branch's heading, is a link too.
- A name that has any Hebrew or Arabic letter is drawn from right to left, on each of its lines,
  wherever it is. Latin words and numbers inside it still read from left to right, and so does a run
  of Latin words. What's around it, such as its failure's number, a pair's "+" and the page links,
  keeps its order. The printed report has names just as you wrote them.
- **Only a Hebrew or Arabic letter makes a name run from the right.** In another right-to-left
  script, such as Syriac or Thaana, a name that has a Latin word can be drawn out of order.
- If you copy a Hebrew or Arabic name from a sheet, it may carry invisible marks that set its
  direction. An outline refuses those as control characters, so copy the name from the report.
- Print on A4 in landscape. A page is scaled to fit inside the margins, so one of ordinary height
  takes one sheet. A page that a long name or list has made taller may take more.

The viewer picks the font, so widths outside ASCII are guesses. Everyday Latin, Greek, Cyrillic,
Hebrew, Arabic, Devanagari, Thai and East Asian text, and most emoji, get from 0.72 to 1.25 times the
font's size for each character. Any other character, such as ⟶, ⚠️ or ǆ, gets at least 1.75 times, so
its lines may look short. Text can still cross an edge where a font is wider than the guess, as many
are for ﷽, or where one letter has a long run of marks, since a letter is never broken.

## Saving again

- **Saving removes an earlier run's pages first, even edited ones.** To keep one, give it another
  name.
- A page that you've copied or renamed is yours, and stays, even under another page's number.
- If a run needs the name of such a page, or of any other file, it stops with exit 3 before it
  changes anything.
- An edited page counts as an earlier run's so long as its outermost `<svg>` still has
  `class="fault-sheet"`, and it still has its own number.
- A run that's cut short, by a full disk, a kill or a power cut, may leave pages missing. Those that
  are left are whole and of one tree, and running it again restores the rest. A hidden file that
  ends in `.saving~` may stay behind.

A page holds its own number out of sight. One that an earlier version saved is known by the numbers
in its `<title>` and in its "Page 1 of 6". If you've made those disagree, or removed both, it stays.

## Limits on size and time

Every pair is tried on all of the tree that's shown. That takes about 2 seconds for 1,000 failures,
and 20 or more for 3,000. Time grows with the gates too: 1,000 failures in 5,000 gates took 9
seconds. The program is meant for up to about 1,000 failures. Larger trees aren't refused for their
size, but twice as many can take eight times as long.

### When a tree is too tangled

No chance is estimated. Each shared event is tried both ways, so each can double the work. **The
limit is 20 billion steps,** of which one is about a look at one cause of a gate. A tree that needs
more is refused, usually after 5 to 20 seconds, and still runs without chances.
- Any tree of up to 20 failures and 100 gates is within the limit. The worst take about 7 seconds.
- So is a tree of 1,000 failures with ten shared events. Its chances usually add under a second, and
  about 4 if it has a gate such as `500 of` 1,000.
- Otherwise, the limit comes at about 16 shared events in a tree of 1,000 failures, and 24 in a small
  one. A branch that shares none of its causes with the rest of the tree is worked out by itself, so
  the events that are shared inside it are counted separately.
