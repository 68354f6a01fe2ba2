# Notes

## Open questions
- Is a number in the right margin "more of the row" after `1.`? It's taken to be, so the one-stitch row
  `1. 1` is refused for its mark, though `1.` alone is read as one square.

## Rules that must always hold
1. I never run out of stitches in a row, or have any left over. If the chart would make me, I'm shown
   where, and get no instructions.
2. The front of my fabric looks like the chart: wrong-side rows are read backward with each stitch
   reversed in kind, and rounds never are.
3. A placeholder square is never worked or counted.
4. Shortened instructions, worked out in full, are exactly the charted row.
5. A repeat never cuts through a wide symbol.
6. I get exactly the width that I asked for, or I'm told that the chart can't make it.
7. If a stitch follows a bind-off in any row that I'm to work, or a round has a bind-off and leaves
   stitches, the page tells me how to count it.
8. I'm never told to cast on no stitches.
9. The page for a chart with plain rows is, word for word, the one I'd get by drawing them all myself
   with the standard k and p, whatever wrong side my legend gives them.
10. A plain row never changes the stitch count, and every drawn row keeps its number.
11. No plain row has me work into a double yo.
12. The closing line, "Rep rows 3-10 for pattern", names only rows that are on the page.
13. On any page that has that line, everything above it is what I'd get without `repeat from:`.

## Other rules that a user would notice
- Every row works its frame the same number of times, and at least once.
- Stitches outside the frame are worked in the round too.
- A chart whose rows agree at only one width is refused, even if that width is the one requested.
- The margin that a row's number is in means nothing. Only `first row: wrong side` turns row 1 over.
- A wide symbol needn't have a column for each stitch, so `<> = 2/2 RC` uses 4 and `.. = k` uses 1.
- There's no limit on the size of a legend or of a name.
- A row needs at least one stitch. Rows needn't have the same number of squares.
- A chart with no stitches in any frame has one size, and any other is refused.
- If a row's frame uses no stitches, "to end" would mean nothing, so a size has to be given. If that
  is row 1, the size has to be `--repeats`.
- A row after the first may use no stitches at all, once they've all been bound off.
- In circular work, `first row: wrong side` only chooses which rounds are plain.
- The names of standard stitches and cables are read in any case, and written in their usual one.
  Other names are kept as they are, so `MB` and `mb` are two stitches.
- The hyphen in `cast-off`, `bind-off` and `cast-on` is the ASCII one, with no space beside it. A
  refusal calls those stitches `BO` and `CO`, as the page does.
- One name has one pair of counts, on either side of the work, and each count is at most 65,535.
- A stitch's name can't contain `( ) [ ] * ; ,` or be written as a run is, like `k2`. Nor can it have
  the words `to end` or `to last`, or `rep` or `repeat` before a row, a round or `from`.
- `no stitch` takes no counts or wrong side, and can't be another stitch's wrong side.
- A line that isn't blank is refused if it has a control character other than a tab, or a mark that
  changes the direction of text, since it might be printed.
- If `chart:` is only above `legend:`, that's reported before any mistake but a control character. If
  there's another below, the one above is a wrong setting.
- Only the first mistake in a chart's text, or stitch with no wrong side, is reported. If there's
  none, every mismatch is. After those comes a row 1 that uses no stitches, then the lowest plain row
  that can't be written, then rows that can't be repeated, and then the size. But `--width 0` or
  `--repeats 0` is a wrong option, and is refused before the chart is read.
- The written repeat is the frame's shortest motif, and takes in any copies of it on either side.
- Apart from the frame, no group of more than 256 stitches is looked for.
- A row that's longer than 30 bytes, and worded like an earlier one, is written as "rep row N".
- A row ends with its stitch count only if it changes the count.
- `garter edge:` may come before or after `plain rows:`. That it's alone is only reported if the other
  settings can be read.
- A plain row is made of k and p even if the legend has neither.
- A mark after a row's number is reported after a wrong number in either margin, and before the line's
  other mistakes, such as a digit among its squares. The message drops any zeros before the number.
- A row with a number in both margins has the same one in each, even where two numbers would do.
- A yo at each end of one round isn't a double yo.
- A yo that ends one round and a yo that starts the next are a double yo. In flat work the turn comes
  between them, so they aren't. A stitch that's a double yo by itself only matters to the row above it.
- A garter edge in the frame is refused even with `plain rows: garter`, where it would change nothing.
- The N of `repeat from:` is digits alone, and has no limit. Zeros before it are dropped.
- A plain row is worked as it's written every time, even `as set` when it's row N and follows the last.
- A repeat is refused at every size, for the first of these reasons that applies:
  - The page has no row N.
  - Row N doesn't use what the last row leaves, in the frame and outside it (rule 1). That holds
    even for a shawl that grows by whole repeats of its frame.
  - The work is flat, an odd number of rows is repeated, and one of them would be worked differently
    from the other side, at some size (rule 2). A rib that's the same from both sides is accepted.
  - Going back to row N has a plain row work into a double yo (rule 11).
