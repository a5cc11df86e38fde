# Reviews

## 2027-01-08, at ad2717e

Two bugs, both in which names count as the same. I found none in the findings, chances, parts or
sheets of a tree that was read rightly.

### Bugs

**1. A Turkish name in another case is another event, which hides a single failure with no warning.**

    Top: all of
      Left: any of
        Isıtıcı yanar
        x
      Right: any of
        ISITICI YANAR
        y

- Right answer: one single, "Isıtıcı yanar", and one pair, x + y, as with "Heater burns" and "HEATER
  BURNS". Line 6 is line 3 in capitals, and README.md says that the same name is always the same
  event, whatever its case (also rules 1 and 3 in NOTES.md).
- The program lists no single and four pairs, the first of them
  `[F1] Isıtıcı yanar  +  [F3] ISITICI YANAR`. It exits with 0, and gives no warning.
- It does the same for "Kart kilitlenir" and "KART KİLİTLENİR", and for "Isı rölesi yapışır" and "ısı
  rölesi yapışır". And `--part "SU SIZAR"` says that there's no such event in a tree with a branch
  "Su sızar".

**2. Some styles of quote make another event.** This is minor, since there's a warning.

- Input: the same tree, with `‹Eco› key sticks` on line 3 and `'Eco' key sticks` on line 6.
- Right answer: one single and one pair, since README.md and NOTES.md say that the style of a quote or
  an apostrophe doesn't count. `«Eco»` does match `"Eco"`, and `‘Eco’` matches `'Eco'`.
- The program lists no single and four pairs, warns that the names are close, and exits with 0.
- It does the same for `Board can＇t act`, with a full-width apostrophe, and `Board can't act`.

### For the owner to decide

These are documented or could be wanted, but each could hurt a user.

- **A reworded name still hides a single failure silently.** Write "cannot" for "can't" on line 17 of
  examples/washer.txt, and "Control board freezes" is no longer a single, the 28 pairs become 40, and
  there's no warning. Nor is there one for "Fan" and "Fna", "CO₂" and "CO2", a full-width "１" and "1",
  or a remark such as `Board freezes // shared`.
- **Saving removes pages that a user has edited or copied.** I added a note to page-001.svg, and copied
  it to page-2026.svg, a name that no run had written. The next run replaced the first and deleted the
  second, without saying so. A copy named keep.svg was kept. NOTES.md promises to remove only an
  earlier run's pages, and README.md doesn't say that saving removes anything.
- **Small, plain trees can be too tangled.** An "any of" over nine separate two-of-three votes, each
  written as three "all of" pairs straight below the top fault, has 27 failures. With chances, it's
  refused after 5 seconds. So is "any two neighbors in a row of 30".
- **9 of the washer's 16 branches can't be parts,** since they share a cause. Among them are all four
  straight below the top fault, such as "Door leaks". This is the open question in NOTES.md.
- **Many short names can make a page taller than A4.** With 60 gates such as "Sensor 7 loses power"
  over the same two causes, the "Also stands for" list makes a page 970 high and not 794. 40 fit.
  NOTES.md allows that for a long name or page list.

### What I tried

- 4,000 random trees against my own model in exact fractions, with shared causes, repeated gates, and
  chances of 0, 1, 1e-18 and just under 1. Of those, 1,686 had parts that were accepted, and 1,121 had
  parts that were rightly refused. All findings, numbers, chances and shares agreed.
- About 1,000 failures: 1,000 deep, with ten shared events, and as "2 of" 1,000 (18,622 pages). None
  took over 8 seconds. Tangled trees were refused within 6.
- Names with markup, commas, leading dashes, 5,000 letters, other scripts and look-alike characters,
  some of them also as `--part`. Wrong options, and text that resembles a rule or a chance.
- An outline that's empty, cut short or there twice, with a byte-order mark, tabs, CR LF, lone CRs or
  UTF-16. The program's own report and page as input.
- Saving through links, over a pipe, a cut page or the input, two runs at once, a kill and a rerun,
  and a full standard output.
- Looking at pages in Chromium: the washer with chances, parts and `--trace`, right-to-left names and
  wide letters. Only a letter with 40 accents left its box, as README.md warns. There was no font for
  Japanese or ﷽, so I didn't see their real widths.

## 2027-01-08, a second review, at f8404d6

One new bug, in how names are drawn. The code is the same as at the first review, so its two bugs
are still open.

### Bugs

**3. A Hebrew or Arabic name with a Latin word in it is drawn with its words out of order,** which can
reverse its meaning. Save this with `--out`, and open the pages in Chromium:

    Top: any of
      חיישן NTC מקוצר
      قصر من L إلى N
      K1 שורף את K2
      K2 שורף את K1

The four names say "Sensor NTC shorted", "Short from L to N", "K1 burns K2" and "K2 burns K1".

- Right answer: read from the right, each name has its words in the order that they were written.
  SPEC.md asks for readable pages (also rule 7 in NOTES.md), and README.md names both scripts.
- The program draws the pieces from left to right. Read from the right, the table on page 2 has F1 as
  "shorted NTC Sensor", and F2 as "N to L Short from". F1's box on page 1 has yet another order, "NTC
  Sensor" and then "shorted". F3 reads as F4's name, and F4 as F3's, both in the boxes and in the
  table. It exits with 0, and gives no warning.
- The page's title does the same, and so does a name that begins with a number: `2 משאבות חסומות`
  ("2 pumps blocked") reads "pumps 2 blocked" in its box.
- A user can't mend it with a right-to-left mark, which is refused as a control character. The
  findings themselves are right.

**Bug 1 isn't only Turkish.** Greek drops its accents in capitals. In bug 1's tree, "Αντλία μπλοκάρει"
and "ΑΝΤΛΙΑ ΜΠΛΟΚΑΡΕΙ" are two events, so the single is missed, with no warning. Since accents are
meant to count, the owner may want this one left.

### For the owner to decide

- **A rule or a chance that's nearly right becomes part of a name, and can hide a single failure
  silently.** Add `: any` to line 17 of examples/washer.txt, and "Control board freezes" is no longer a
  single. `: any of.` and `: 1 of 2` after a branch's name make a new failure too, though `: any of`
  there is refused. In a tree with no proper chance, `Board freezes: 0.002` is another event than
  `Board freezes`. So is `Board freezes：chance 0.002`, with a full-width colon.
- **Names that look alike can be two events, with no warning.** "کلید گیر کرد" from a Persian keyboard
  and "كليد گير كرد" with Arabic's kaf and yeh are. So are "1.1 Board freezes" and "2.1 Board freezes",
  as in a numbered outline.
- **Ignoring case can merge two failures.** "R drops to 1 mΩ" and "R drops to 1 MΩ" are one event, so
  in bug 1's tree they're listed as a single, with no warning.
- **A page can print on two sheets.** In Chromium, on A4 landscape with the default margins, the
  washer's first page spills a sliver of its key onto a second sheet. With no margins, it fits.
- **Ordinary Russian words are broken with no hyphen,** though their boxes have room to spare, as in
  "Электродвигат" and "ель" for "Электродвигатель" (motor).
- **A save that can't write even one page still removes all the old ones.** With a small limit on file
  size, the washer's six pages became none, with exit 3. NOTES.md allows that.

### What I tried

- Names that mix writing directions, with each word's place measured in Chromium.
- In Chromium too: printing, clicking all 39 links of the washer with a part, and checking 57 pages for
  text that overlaps, among them some with four-digit triangles and a chance of 1.00e-18000. The links
  all worked, and no text overlapped. I also looked at `--trace` through a gate that has two names.
- 6,000 randomly damaged washer outlines. Each was read, or refused with a line number, and none
  panicked. The pages of the 320 that I saved were all well-formed XML, as were those for names with
  U+FFFE, U+FFFF and private-use characters.
- Options in every spelling and order, paths with odd characters or that aren't UTF-8, input from a
  process substitution, and each standard stream closed.
- README.md's limits on tangled trees held: 20 failures under 100 dense gates took 6 seconds, and
  "500 of" about 1,000 with ten shared events took 5. A chain 20,000 gates deep, with chances, took
  under 1.
- 1,000 failures in 5,000 small "all of" gates took 15 seconds, where README.md says about 2 for that
  many failures. 100 failures that are each used in 100 branches took 9, for 12,167 pages.
