# Reviews

## 2027-01-09, after `repeat from:`
**No bug found.**

### What I tried
- 40,000 generated charts through the built program, against a model written for this review. They
  mixed flat and circular work, both first sides, plain rows, garter edges, stepped frames, cables,
  placeholders, sizes and `repeat from:`. The model followed 18,285 pages stitch by stitch, and
  agreed with the reason for each of the other charts' refusals. A damaged copy of each accepted
  chart caused no panic.
- By hand: a yo on each side of the step back to row N, one-row repeats, and odd values of N.
- Odd text: a byte-order mark, CRLF, UTF-16, no-break spaces, and symbols that are emoji, non-ASCII
  digits, `#`, `=` or `,`. Also an empty file, one chart twice, and a page fed back in as a chart.
- Sizes up to and past the largest Int, a link, a folder, a pipe, and a full or closed output.
- Large charts: a million squares with plain rows, 400,000 rows to repeat, 200,000 mismatched rows
  and a legend of 2,000 symbols. Each took about a second or less.

### For the owner to decide
Each is as README.md or NOTES.md describes it, but could hurt a knitter. The worst are first. In the
charts, `.` is k, `-` is p, `O` is yo, `/` is k2tog and `\` is ssk.

1. **A shawl that grows can't have a closing line.** With `plain rows: stockinette` and
   `repeat from: 1`, the row `.O|.|O.` is refused, since "row 2 leaves 1 st in the frame and 4 outside
   it". Yet with no size its rows are `k1, yo, k to last st, yo, k1` and `p to end`, which can be
   worked over and over. The ticket doesn't ask for this refusal. It's the open question in NOTES.md.
2. **Nor can one-row garter or seed stitch.** With `repeat from: 1` in flat work, `....` and `.-.-.`
   are refused, since the fabric wouldn't look like the chart. The ticket would print
   `Rep row 1 for pattern.` The refusal does protect rule 2, and drawing two rows gets round it.
3. **A yarn over with another name gets past the check for a double yo.** With
   `plain rows: stockinette` and `W = yfwd, uses 0, makes 1`, the row `./WW\.` is followed by
   `Row 2 (WS): p6.`, with no warning. So is one with `yo twice, uses 0, makes 2`, or with
   `yo, pm, yo`, where the marker uses and makes nothing. Purling both loops makes only one stitch.
4. **A bind-off with another name brings no note.** With `z = cast off, uses 1, makes 0`, `..zz..`
   gives `k2, (cast off) twice, k2. (4 sts)`, and nothing says how to count the stitch on the right
   needle. That's the fault that the note was added for.
5. **`as set` can work a stitch the other way, with no warning.**
   - Above `P = p4tog, uses 4, makes 1`, the row `--P--` is followed by `k2, p1, k2`, which puts a knit
     stitch on the front, above the purl one. The ticket for plain rows allows this.
   - A plain row that starts the repeat is as set only the first time. In circular work, with
     `repeat from: 2` and the rounds `|----| 1` and `|--..| 3`, round 2 is `p to end` each time,
     though it then follows round 4's k2, p2 rib.
6. **A chart with no row numbers can be misread, with no warning.** If its plain rows are left out
   but it has no `plain rows:`, every other drawn row is worked from the wrong side. If it has the
   setting but is drawn in full, it gets twice the rows. If the file is cut short, it loses its first
   rows. Row numbers would show each of these.
7. **A stitch's own name is printed unchecked.** `A = k across, uses 1, makes 1` gives
   `k1, k across, k1`, and the name `k 2` is accepted where `k2` isn't.

Earlier tickets settled these, and they're unchanged: `BO to last 2 sts`, whose 2 include the stitch on
the right needle, a BO with only a CO after it, and a wide symbol whose columns aren't its stitches.

## 2027-01-09, a second look
**No bug found.** I looked where the review above didn't, and haven't repeated its points.

### What I tried
- 5,941 generated charts with stitches of odd counts (0 to 0, 1 to 0, 3 to 2) and wrong sides of their
  own. Each gave the same page when redrawn with other symbols, wide ones, placeholders, spaces, row
  numbers and a shuffled legend. A throwaway model followed the page for every size, and those for 1, 2
  and 5 repeats, stitch by stitch. `--width` and `--repeats` agreed.
- Doing what a refusal says. All 7,091 widths and options that were suggested were then accepted.
- 13,882 characters, each as a symbol, as a stray square and in a title. They include every control,
  format, space and number character. Only spaces are dropped, and no line separator joins two rows.
- Options that are repeated, joined or misspelled, odd file names, and closed standard streams.
- Frames that are slow to shorten: 720,720 squares with one purl, and a Fibonacci word of 832,040. Each
  took under a second. A legend of 16,000 symbols took 8 s. A file of 151 bytes, with a plain row above
  100 of the widest cable, took 4 s and 819 MB, as README.md warns. No knitter would have those.

### For the owner to decide
None breaks SPEC.md, README.md or NOTES.md. The worst are first. In the charts, `.` is k, `-` is p,
`b` is BO, `c` is CO and `x` is a placeholder.

1. **A bind-off that ends a round brings no note, though the work goes straight on.** With
   `--circular` and `plain rows: stockinette`, `bb......` gives `Rnd 1: k6, BO2. (6 sts)` and
   `Rnd 2: k6.` Binding off the second stitch takes round 2's first onto the right needle, so only five
   are left for the `k6`. That's the fault that the note was added for, and an underarm is often worked
   so. The ticket says that such a row needs no note, but a yo is already followed across rounds.
2. **Punctuation after a row number is knitted.** The rows `2. ..--` and `1. ..--` give
   `Cast on 5 sts` for a chart of four, and so does `1 - ..--`. Each row gains the same stitch, so
   there's no mismatch to show it.
3. **Blank knit squares vanish.** Many printed charts leave knit blank. Two rows of `--  --  --` give
   `Cast on 6 sts` and `p6`, with no warning, for a rib of ten. README.md says that spaces are ignored.
4. **A plain row ignores the legend's wrong side for k.** With `. = k, wrong side p tbl`, row 2 above
   `....` is `p4 tbl` if it's drawn, but `p4` with `plain rows: stockinette`. NOTES.md gives this as a
   rule, but it's an exception to rule 9, that the two pages are the same word for word.
5. **A flat row is worked straight across a gap.** `...xx...` above `...bb...` gives `Row 2 (WS): p6.`,
   and so does a plain row there. For a neck, each side needs its own yarn, and the page doesn't say so.
6. **In flat work, `repeat from:` a plain row is refused for nearly every chart.** The ticket says that
   N may be plain. But unless no stitches are left, the page ends on a plain row's number too, so an odd
   number of rows is repeated, and only rows that are the same from both sides pass. With
   `plain rows: stockinette` and `repeat from: 2`, `.... 3` above `---- 1` is refused. That's right by
   rule 2, and bears on the open question in NOTES.md.
7. **Two refusals could mislead.** A file with `chart:` above `legend:` is told that "there's no `chart:`
   line". And with `plain rows: stockinette`, `cccc 3` above `bbbb 1` is told to draw row 2, but
   `xxxx 2` is then refused, since it has no stitches.
