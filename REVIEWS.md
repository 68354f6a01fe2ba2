# Reviews

## 2027-01-09, after `repeat from:`
**No bug found.**

### What I tried
- 40,000 generated charts through the built program, against a model written for this review. They
  mixed flat and circular work, both first sides, plain rows, garter edges, stepped frames, cables,
  placeholders, sizes and `repeat from:`. The model followed 18,285 pages stitch by stitch, and
  agreed with the reason for each of the other charts' refusals. A damaged copy of each accepted
  chart caused no panic.
- By hand: a yo on each side of the step back to row N, one-row repeats, and odd values of N.
- Odd text: a byte-order mark, CRLF, UTF-16, no-break spaces, and symbols that are emoji, non-ASCII
  digits, `#`, `=` or `,`. Also an empty file, one chart twice, and a page fed back in as a chart.
- Sizes up to and past the largest Int, a link, a folder, a pipe, and a full or closed output.
- Large charts: a million squares with plain rows, 400,000 rows to repeat, 200,000 mismatched rows
  and a legend of 2,000 symbols. Each took about a second or less.

### For the owner to decide
Each is as README.md or NOTES.md describes it, but could hurt a knitter. The worst are first. In the
charts, `.` is k, `-` is p, `O` is yo, `/` is k2tog and `\` is ssk.

1. **A shawl that grows can't have a closing line.** With `plain rows: stockinette` and
   `repeat from: 1`, the row `.O|.|O.` is refused, since "row 2 leaves 1 st in the frame and 4 outside
   it". Yet with no size its rows are `k1, yo, k to last st, yo, k1` and `p to end`, which can be
   worked over and over. The ticket doesn't ask for this refusal. It's the open question in NOTES.md.
2. **Nor can one-row garter or seed stitch.** With `repeat from: 1` in flat work, `....` and `.-.-.`
   are refused, since the fabric wouldn't look like the chart. The ticket would print
   `Rep row 1 for pattern.` The refusal does protect rule 2, and drawing two rows gets round it.
3. **A yarn over with another name gets past the check for a double yo.** With
   `plain rows: stockinette` and `W = yfwd, uses 0, makes 1`, the row `./WW\.` is followed by
   `Row 2 (WS): p6.`, with no warning. So is one with `yo twice, uses 0, makes 2`, or with
   `yo, pm, yo`, where the marker uses and makes nothing. Purling both loops makes only one stitch.
4. **A bind-off with another name brings no note.** With `z = cast off, uses 1, makes 0`, `..zz..`
   gives `k2, (cast off) twice, k2. (4 sts)`, and nothing says how to count the stitch on the right
   needle. That's the fault that the note was added for.
5. **`as set` can work a stitch the other way, with no warning.**
   - Above `P = p4tog, uses 4, makes 1`, the row `--P--` is followed by `k2, p1, k2`, which puts a knit
     stitch on the front, above the purl one. The ticket for plain rows allows this.
   - A plain row that starts the repeat is as set only the first time. In circular work, with
     `repeat from: 2` and the rounds `|----| 1` and `|--..| 3`, round 2 is `p to end` each time,
     though it then follows round 4's k2, p2 rib.
6. **A chart with no row numbers can be misread, with no warning.** If its plain rows are left out
   but it has no `plain rows:`, every other drawn row is worked from the wrong side. If it has the
   setting but is drawn in full, it gets twice the rows. If the file is cut short, it loses its first
   rows. Row numbers would show each of these.
7. **A stitch's own name is printed unchecked.** `A = k across, uses 1, makes 1` gives
   `k1, k across, k1`, and the name `k 2` is accepted where `k2` isn't.

Earlier tickets settled these, and they're unchanged: `BO to last 2 sts`, whose 2 include the stitch on
the right needle, a BO with only a CO after it, and a wide symbol whose columns aren't its stitches.
