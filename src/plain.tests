import ./pattern
import ./samples { stockinette, written }

test "a plain row has a stitch for each that the row below leaves" {
  expect written(stockinette, ["V | x O . | /"])
    == "Row 1 (RS): k2tog, [k1, yo] twice, kfb. (7 sts)\nRow 2 (WS): p7."
}

test "stockinette is k from the front, and garter is p" {
  expect written(stockinette, [".-"]).ends_with("Row 2 (WS): p2.")
  expect written(stockinette, [".-"], :circular).ends_with("Rnd 2: k2.")
  expect written("plain rows: garter", [".-"]).ends_with("Row 2 (WS): k2.")
  expect written("plain rows: garter", [".-"], :circular).ends_with("Rnd 2: p2.")
}

test "as set, a stitch looks like the one below it from either side" {
  rows: List<Text> = ["- - V | . - / | O -"]
  expect written("plain rows: as set", rows)
    .ends_with("Row 2 (WS): k2, p2, [p1, k1, p1] twice, p1, k1.")
  expect written("plain rows: as set", rows, :circular)
    .ends_with("Rnd 2: p1, k1, [k1, p1, k1] twice, k2, p2.")
}

test "the odd rows are plain after a wrong-side row 1, in the round too" {
  settings = "first row: wrong side\n{stockinette}"
  expect written(settings, ["-"]) == "Row 1 (WS): k1."
  expect written(settings, ["-", "-"]) == "Row 1 (WS): k1.\nRow 2 (RS): p1.\nRow 3 (WS): p1."
  expect written(settings, ["-", "-"], :circular) == "Rnd 1: p1.\nRnd 2: p1.\nRnd 3: k1."
}

test "a row that would be plain is an ordinary row if it's drawn" {
  expect written(stockinette, ["-", "2 -"]) == "Row 1 (RS): p1.\nRow 2 (WS): k1."
}

test "no plain row follows a top row that leaves no stitches" {
  expect written(stockinette, ["b|b|"]) == "Row 1 (RS): BO3. (0 sts)"
  expect written(stockinette, [".|b|"]).ends_with("Row 2 (WS): p1.")
}

test "a plain row between two drawn ones needs stitches to work" {
  expect written(stockinette, ["..", "bb", "c"])
    == "row 4 has no stitches to work: draw it, with its number\n  bb"
  expect written(stockinette, ["bb", "c 2", "."]).ends_with("Row 4 (WS): p1.")
}

test "a plain row is the standard k or p, whatever the legend has" {
  charted = chart.parse("{stockinette}\nlegend:\n. = k, wrong side p tbl\nchart:\n.")
  expect pattern.follow(charted, :flat).rows[1].worked.before.map(stitch => stitch.name) == ["p"]
}

test "the drawn rows' faults are reported before a plain row's" {
  expect written(stockinette, ["bb", "c", ".."])
    == "row 5 uses 2 sts, but row 3 leaves 1 st\n  ..\n  c"
  expect written(stockinette, ["c", "b", "c"]).starts_with("row 1 uses no stitches")
}

test "the lowest plain row that can't be written is the one refused" {
  expect written(stockinette, [".OO", "bbb", "c"]).starts_with("row 2 has to work into")
  expect written(stockinette, ["b", "OO"]).starts_with("row 2 has no stitches")
}

fn edged(edge: Int, row: Str) -> Text {
  written("{stockinette}\ngarter edge: {edge}", [row])
      .lines()
      .first_where(line => not line.starts_with("Row 1"))
    else panic("no row 2")
}

test edged {
  2, "....."        => "Row 2 (WS): k2, p1, k2."
  3, "....."        => "Row 2 (WS): k5."
  65_535, "."       => "Row 2 (WS): k1."
  2, "V | . | .O."  => "Row 2 (WS): k2, p3, k2."
  2, ". | b | ...." => "Row 2 (WS): k2, p1, k2."
  2, ".... | x | ." => "Row 2 (WS): k2, p1, k2."
  2, "/ | . | .."   => "row 2 has its garter edge in the frame: draw it, with its number"
  2, ".. | . | x."  => "row 2 has its garter edge in the frame: draw it, with its number"
  2, "|.OO|"        => "row 2 has to work into a double yo: draw it, with its number"
}

test "a drawn row has no garter edge" {
  expect written("{stockinette}\ngarter edge: 1", ["|.|", "|.| 2"])
    == "Row 1 (RS): k2.\nRow 2 (WS): p2."
}
