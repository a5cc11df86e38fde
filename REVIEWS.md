# Reviews

## 2027-01-08, at ad2717e

Two bugs, both in which names count as the same. I found none in the findings, chances, parts or
sheets of a tree that was read rightly.

### Bugs

**1. A Turkish name in another case is another event, which hides a single failure with no warning.**

    Top: all of
      Left: any of
        Isıtıcı yanar
        x
      Right: any of
        ISITICI YANAR
        y

- Right answer: one single, "Isıtıcı yanar", and one pair, x + y, as with "Heater burns" and "HEATER
  BURNS". Line 6 is line 3 in capitals, and README.md says that the same name is always the same
  event, whatever its case (also rules 1 and 3 in NOTES.md).
- The program lists no single and four pairs, the first of them
  `[F1] Isıtıcı yanar  +  [F3] ISITICI YANAR`. It exits with 0, and gives no warning.
- It does the same for "Kart kilitlenir" and "KART KİLİTLENİR", and for "Isı rölesi yapışır" and "ısı
  rölesi yapışır". And `--part "SU SIZAR"` says that there's no such event in a tree with a branch
  "Su sızar".

**2. Some styles of quote make another event.** This is minor, since there's a warning.

- Input: the same tree, with `‹Eco› key sticks` on line 3 and `'Eco' key sticks` on line 6.
- Right answer: one single and one pair, since README.md and NOTES.md say that the style of a quote or
  an apostrophe doesn't count. `«Eco»` does match `"Eco"`, and `‘Eco’` matches `'Eco'`.
- The program lists no single and four pairs, warns that the names are close, and exits with 0.
- It does the same for `Board can＇t act`, with a full-width apostrophe, and `Board can't act`.

### For the owner to decide

These are documented or could be wanted, but each could hurt a user.

- **A reworded name still hides a single failure silently.** Write "cannot" for "can't" on line 17 of
  examples/washer.txt, and "Control board freezes" is no longer a single, the 28 pairs become 40, and
  there's no warning. Nor is there one for "Fan" and "Fna", "CO₂" and "CO2", a full-width "１" and "1",
  or a remark such as `Board freezes // shared`.
- **Saving removes pages that a user has edited or copied.** I added a note to page-001.svg, and copied
  it to page-2026.svg, a name that no run had written. The next run replaced the first and deleted the
  second, without saying so. A copy named keep.svg was kept. NOTES.md promises to remove only an
  earlier run's pages, and README.md doesn't say that saving removes anything.
- **Small, plain trees can be too tangled.** An "any of" over nine separate two-of-three votes, each
  written as three "all of" pairs straight below the top fault, has 27 failures. With chances, it's
  refused after 5 seconds. So is "any two neighbors in a row of 30".
- **9 of the washer's 16 branches can't be parts,** since they share a cause. Among them are all four
  straight below the top fault, such as "Door leaks". This is the open question in NOTES.md.
- **Many short names can make a page taller than A4.** With 60 gates such as "Sensor 7 loses power"
  over the same two causes, the "Also stands for" list makes a page 970 high and not 794. 40 fit.
  NOTES.md allows that for a long name or page list.

### What I tried

- 4,000 random trees against my own model in exact fractions, with shared causes, repeated gates, and
  chances of 0, 1, 1e-18 and just under 1. Of those, 1,686 had parts that were accepted, and 1,121 had
  parts that were rightly refused. All findings, numbers, chances and shares agreed.
- About 1,000 failures: 1,000 deep, with ten shared events, and as "2 of" 1,000 (18,622 pages). None
  took over 8 seconds. Tangled trees were refused within 6.
- Names with markup, commas, leading dashes, 5,000 letters, other scripts and look-alike characters,
  some of them also as `--part`. Wrong options, and text that resembles a rule or a chance.
- An outline that's empty, cut short or there twice, with a byte-order mark, tabs, CR LF, lone CRs or
  UTF-16. The program's own report and page as input.
- Saving through links, over a pipe, a cut page or the input, two runs at once, a kill and a rerun,
  and a full standard output.
- Looking at pages in Chromium: the washer with chances, parts and `--trace`, right-to-left names and
  wide letters. Only a letter with 40 accents left its box, as README.md warns. There was no font for
  Japanese or ﷽, so I didn't see their real widths.
