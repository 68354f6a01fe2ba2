# Notes

## Open questions about the spec
- **What does a chart look like?** The spec gives no format. It's a text file with the legend above
  the rows, and a `|` on each side of the repeat.
- **What is a width?** It's the number of stitches to cast on, and not a length, which would need a
  gauge. A width that the chart can't make is refused, and never rounded.
- **Are the stitches outside the frame worked in the round?** They are, since instructions have to
  expand to exactly the charted row. Some books leave them out. To get that, don't draw them.
- **Is a chart wrong if its rows only agree at one width?** It is, even when that width is the one
  requested, since its frame must be misplaced.

## Rules that must always hold
1. I never run out of stitches in a row, or have any left over. If the chart would make me, I'm shown
   where, and get no instructions.
2. The front of my fabric looks like the chart: wrong-side rows are read backward with each stitch
   reversed in kind, and rounds never are.
3. A placeholder square is never worked or counted.
4. Shortened instructions, worked out in full, are exactly the charted row.
5. A repeat never cuts through a wide symbol.
6. I get exactly the width that I asked for, or I'm told that the chart can't make it.
