# Notes

## Rules that must always hold
1. I never run out of stitches in a row, or have any left over. If the chart would make me, I'm shown
   where, and get no instructions.
2. The front of my fabric looks like the chart: wrong-side rows are read backward with each stitch
   reversed in kind, and rounds never are.
3. A placeholder square is never worked or counted.
4. Shortened instructions, worked out in full, are exactly the charted row.
5. A repeat never cuts through a wide symbol.
6. I get exactly the width that I asked for, or I'm told that the chart can't make it.
7. If a stitch follows a bind-off in any row that I'm to work, or a round has a bind-off and leaves
   stitches, the page tells me how to count it.
8. I'm never told to cast on no stitches.
9. The page for a chart with plain rows is, word for word, the one I'd get by drawing them all myself
   with the standard k and p, whatever wrong side my legend gives them.
10. A plain row never changes the stitch count, and every drawn row keeps its number.
11. No plain row has me work into a double yo.
12. The closing line, "Rep rows 3-10 for pattern", names only rows that are on the page, and everything
    above it is what I'd get without `repeat from:`.

## Other rules that a user would notice
These are the ones that neither SPEC.md nor README.md gives.

### The file and its settings
- A line that isn't blank is refused if it has a control character other than a tab, or a mark that
  changes the direction of text, since it might be printed.
- The settings may come in any order.
- In circular work, `first row: wrong side` only chooses which rounds are plain.
- The N of `repeat from:` is digits alone, and has no limit. Zeros before it are dropped.

### The legend
- A legend or a name may be of any size.
- A wide symbol needn't have a column for each stitch, so `<> = 2/2 RC` uses 4 and `.. = k` uses 1.
- The names of standard stitches and cables are read in any case, and written in their usual one.
  Other names are kept as they are, so `MB` and `mb` are two stitches.
- The hyphen in `cast-off`, `bind-off` and `cast-on` is the ASCII one, with no space beside it. A
  refusal calls those stitches `BO` and `CO`, as the page does.
- One name has one pair of counts, on either side of the work, and each count is at most 65,535.
- A stitch's name can't contain `( ) [ ] * ; ,` or be written as a run is, like `k2`. Nor can it have
  the words `to end` or `to last`, or `rep` or `repeat` before a row, a round or `from`.
- `no stitch` takes no counts or wrong side, and can't be another stitch's wrong side.

### Rows and their numbers
- A row needs at least one stitch. Rows needn't have the same number of squares.
- The margin that a row's number is in means nothing. A row with a number in both margins has the same
  one in each, even where two numbers would do.
- `1. 1` is refused for the mark after its number, and `1.` alone is one square. The refusal drops any
  zeros before the number.

### Frames and sizes
- Every row works its frame the same number of times, and at least once. Stitches outside the frame are
  worked in the round too.
- Rows have to fit at every size. So a chart whose rows agree at only one width is refused, even if
  that width is the one requested, and so is `repeat from:` for a shawl that grows by whole repeats of
  its frame.
- A chart with no stitches in any frame has one size, and any other is refused.
- If a row's frame uses no stitches, "to end" would mean nothing, so a size has to be given. If that
  is row 1, the size has to be `--repeats`.

### Plain rows
- A plain row is made of k and p even if the legend has neither.
- A garter edge in the frame is refused even with `plain rows: garter`, where it would change nothing.
- A yo that ends a round is double only with one that starts the next round, and not with one that
  starts its own. In flat work the turn comes between them. A stitch that's a double yo by itself only
  matters to the row above it, even if it ends a round.

### The page
- The written repeat is the frame's shortest motif, and takes in any copies of it on either side.
- Apart from the frame, no group of more than 256 stitches is looked for.
- A row that's longer than 30 bytes, and worded like an earlier one, is written as "rep row N".
- A row ends with its stitch count only if it changes the count.

### Which mistake is reported
Only the first mistake is reported, except that every mismatch is. They're looked for in this order:
1. A wrong option, such as `--width 0` or `--repeats 0`, before the chart is read.
2. A control character.
3. A missing heading, a `chart:` that's only above `legend:`, or no rows. If there's another `chart:`
   below `legend:`, the one above is a wrong setting.
4. A wrong setting, and then a `garter edge:` with no `plain rows:`.
5. A wrong entry in the legend.
6. A row that can't be read, from row 1 up. Within a row, a wrong number in either margin comes first,
   then a mark after the number, and then the rest, such as a digit among its squares.
7. A stitch with no wrong side.
8. Mismatches.
9. A row 1 that uses no stitches.
10. The lowest plain row that can't be written.
11. Rows that can't be repeated, for the first reason in README.md's list that applies.
12. The size.
