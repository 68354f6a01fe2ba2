#!/bin/sh
# Runs the built program, $PROGRAM, on charts that are far larger than anyone knits.
set -eu

# Prints the text this many times, with nothing between the copies.
copies() { awk -v n="$1" -v text="$2" 'BEGIN { for (i = 0; i < n; i++) printf text }'; }

heading='legend:\n. = k\n- = p\nchart:\n'

# A million squares with no pattern to them.
{
  printf "$heading"
  awk 'BEGIN {
    for (row = 0; row < 1000; row++) {
      for (column = 0; column < 1000; column++) printf (rand() < 0.5 ? "." : "-")
      print ""
    }
  }'
} > square
"$PROGRAM" square > out
test "$(grep -c '^Row ' out)" = 1000

# One row of a million squares.
{ printf "$heading"; copies 250000 '..--'; } > wide
"$PROGRAM" wide > out
printf 'Cast on 1000000 sts.\nRow 1 (RS): [p2, k2] 250000 times.\n' | diff - out

# Many rows, at a width that couldn't be copied out. This rib is the same from both sides.
{ printf "$heading"; copies 100000 '-|.-|.\n'; } > tall
"$PROGRAM" tall --width 2000000000002 > out
grep -qxF 'Row 1 (RS): k1, [p1, k1] 1000000000000 times, p1.' out
test "$(tail -n 1 out)" = 'Row 100000 (WS): rep row 1.'

# Only the last of many rows binds off, and only the next repeat or round puts a stitch after it.
{ printf 'legend:\n. = k\nb = BO\nchart:\n|b.|\n'; copies 100000 '|..|\n'; } > edged
"$PROGRAM" edged --repeats 1000000000000 > out
head -n 1 out | grep -q '^Note: BO counts only '
"$PROGRAM" edged --repeats 1 > out
test "$(head -n 1 out)" = 'Cast on 2 sts.'
"$PROGRAM" edged --circular --repeats 1 > out
head -n 1 out | grep -q '^Note: BO counts only '

# Many plain rows, at a width that couldn't be copied out.
{ printf "plain rows: as set\ngarter edge: 1\n$heading"; copies 100000 '-|.-|-\n'; } > short
"$PROGRAM" short --width 2000000000002 > out
grep -qxF 'Row 2 (WS): k1, [p1, k1] 1000000000000 times, k1.' out
test "$(tail -n 1 out)" = 'Row 200000 (WS): rep row 2.'

# The widest cable and the widest garter edge, which make a plain row of a million stitches.
{
  printf 'plain rows: as set\ngarter edge: 65535\nlegend:\nB = 65534/1 RPC\nchart:\nB|'
  copies 14 B
  printf '|B\n'
} > cabled
"$PROGRAM" cabled > out
test "$(tail -n 1 out)" = 'Row 2 (WS): k65535, *k1, p65534; rep from * to last 65535 sts, k65535.'

# An odd number of rows to repeat, so that each is read from both sides, drawn and plain alike.
{ printf "plain rows: as set\nrepeat from: 2\n$heading"; copies 100000 '.|.-|-\n'; } > ribbed
"$PROGRAM" ribbed --width 2000000000002 > out
test "$(tail -n 1 out)" = 'Rep rows 2-200000 for pattern.'

# One row of a million squares to repeat.
{ printf 'repeat from: 1\n'; cat wide; } > repeated
"$PROGRAM" repeated > out
test "$(tail -n 1 out)" = 'Rep row 1 for pattern.'

# A million markers, across the end of a round, don't part two yarn overs. One stitch does.
marked() {
  printf 'plain rows: garter\nlegend:\n. = k\nb = cast off\nW = yfwd, uses 0, makes 1\n'
  printf 'm = pm, uses 0, makes 0\nchart:\n..W%s' "$1"
  copies 500000 m
  printf '\n2 '
  copies 500000 m
  printf 'W%s\n%s\n' "$2" "$3"
}
marked '' .b .. > joined
if "$PROGRAM" joined --circular 2> err; then exit 1; fi
head -n 1 err | grep -q 'round 4 has to work into a double yo'
marked . ..b ... > parted
"$PROGRAM" parted --circular > out
test "$(tail -n 1 out)" = 'Rnd 4: p4.'
