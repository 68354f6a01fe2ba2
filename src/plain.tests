import server/scenarios { run_command }
import ./command { printed, refused, with_tool }
import ./copyist { Kind, Plan }
import ./knitter { Row, Sketch, Square }
import ./model_checks { check_plain_rows }
import ./pattern
import ./samples { key, stockinette, top_line, written }

test "a plain row has a stitch for each that the row below leaves" {
  expect written(stockinette, ["V | x O . | /"])
    == "Row 1 (RS): k2tog, [k1, yo] twice, kfb. (7 sts)\nRow 2 (WS): p7."
}

test "stockinette is k from the front, and garter is p" {
  expect written(stockinette, [".-"]).ends_with("Row 2 (WS): p2.")
  expect written(stockinette, [".-"], :circular).ends_with("Rnd 2: k2.")
  expect written("plain rows: garter", [".-"]).ends_with("Row 2 (WS): k2.")
  expect written("plain rows: garter", [".-"], :circular).ends_with("Rnd 2: p2.")
}

test "as set, a stitch looks like the one below it from either side" {
  rows: List<Text> = ["- - V | . - / | O -"]
  expect written("plain rows: as set", rows)
    .ends_with("Row 2 (WS): k2, p2, [p1, k1, p1] twice, p1, k1.")
  expect written("plain rows: as set", rows, :circular)
    .ends_with("Rnd 2: p1, k1, [k1, p1, k1] twice, k2, p2.")
}

test "the odd rows are plain after a wrong-side row 1, in the round too" {
  settings = "first row: wrong side\n{stockinette}"
  expect written(settings, ["-"]) == "Row 1 (WS): k1."
  expect written(settings, ["-", "-"]) == "Row 1 (WS): k1.\nRow 2 (RS): p1.\nRow 3 (WS): p1."
  expect written(settings, ["-", "-"], :circular) == "Rnd 1: p1.\nRnd 2: p1.\nRnd 3: k1."
}

test "a row that would be plain is an ordinary row if it's drawn" {
  expect written(stockinette, ["-", "2 -"]) == "Row 1 (RS): p1.\nRow 2 (WS): k1."
}

test "no plain row follows a top row that leaves no stitches" {
  expect written(stockinette, ["b|b|"]) == "Row 1 (RS): BO3. (0 sts)"
  expect written(stockinette, [".|b|"]).ends_with("Row 2 (WS): p1.")
}

test "a plain row between two drawn ones needs stitches to work" {
  expect written(stockinette, ["..", "bb", "c"])
    == "row 4 has no stitches to work: draw it, with its number\n  bb"
  expect written(stockinette, ["bb", "c 2", "."]).ends_with("Row 4 (WS): p1.")
}

test "a plain row is the standard k or p, whatever the legend has" {
  charted = chart.parse("{stockinette}\nlegend:\n. = k, wrong side p tbl\nchart:\n.")
  expect pattern.follow(charted, :flat).rows[1].worked.before.map(stitch => stitch.name) == ["p"]
}

test "the lowest plain row that can't be written is the one refused" {
  expect written(stockinette, [".OO", "bbb", "c"]).starts_with("row 2 has to work into")
  expect written(stockinette, ["b", "OO"]).starts_with("row 2 has no stitches")
}

fn edged(edge: Int, row: Str) -> Text {
  written("{stockinette}\ngarter edge: {edge}", [row])
      .lines()
      .first_where(line => not line.starts_with("Row 1"))
    else panic("no row 2")
}

test edged {
  2, "....."        => "Row 2 (WS): k2, p1, k2."
  3, "....."        => "Row 2 (WS): k5."
  65_535, "."       => "Row 2 (WS): k1."
  2, "V | . | .O."  => "Row 2 (WS): k2, p3, k2."
  2, ". | b | ...." => "Row 2 (WS): k2, p1, k2."
  2, ".... | x | ." => "Row 2 (WS): k2, p1, k2."
  2, "/ | . | .."   => "row 2 has its garter edge in the frame: draw it, with its number"
  2, ".. | . | x."  => "row 2 has its garter edge in the frame: draw it, with its number"
  2, "|.OO|"        => "row 2 has to work into a double yo: draw it, with its number"
}

test "a drawn row has no garter edge" {
  expect written("{stockinette}\ngarter edge: 1", ["|.|", "|.| 2"])
    == "Row 1 (RS): k2.\nRow 2 (WS): p2."
}

test "the page has the plain rows that the chart leaves out" with scenarios {
  with_tool(() => {
    expect run_command(
      "--circular --width 24",
      input: "plain rows: garter\n{key}| x/.. |\n| O/.. |\n",
    )
      == printed("""
        Cast on 24 sts.
        Join to work in the round.
        Rnd 1: [k2, k2tog, yo] 6 times.
        Rnd 2: p24.
        Rnd 3: [k2, k2tog] 6 times. (18 sts)
        Rnd 4: p18.
        """)
  })
}

test "rows as set follow the cables, increases and decreases below them" with scenarios {
  with_tool(() => {
    cables = "first row: wrong side\nplain rows: as set\ngarter edge: 1\n"
      + "legend:\n. = k\n- = p\n\{\{} = 2/1 LPC\n[]] = 2/1 RPC\n"
      + "chart:\n. - \{\{} []] - .\n. - []] \{\{} - .\n- - - .... - - -\n"
    expect run_command("", input: cables) == printed("""
      Cast on 10 sts.
      Row 1 (WS): k3, p4, k3.
      Row 2 (RS): k1, p1, 2/1 LPC, 2/1 RPC, p1, k1.
      Row 3 (WS): k3, p4, k3.
      Row 4 (RS): k1, p1, 2/1 RPC, 2/1 LPC, p1, k1.
      Row 5 (WS): [k2, p2] twice, k2.
      """)

    shaped = "plain rows: as set\ngarter edge: 2\n"
      + "legend:\n. = k\n- = p\n/ = k2tog\nb = BO\nf = kfb\n"
      + "chart:\nbbbbbbb 5\n..-/-.. 3\n..-f-.. 1\n"
    expect run_command("", input: shaped) == printed("""
      Cast on 7 sts.
      Row 1 (RS): k2, p1, kfb, p1, k2. (8 sts)
      Row 2 (WS): k3, p2, k3.
      Row 3 (RS): k2, p1, k2tog, p1, k2. (7 sts)
      Row 4 (WS): k3, p1, k3.
      Row 5 (RS): BO7. (0 sts)
      """)
  })
}

test "a garter edge in the frame is refused, before the size is" with scenarios {
  with_tool(() => {
    text = "plain rows: stockinette\ngarter edge: 3\n{key}... | O/.. | ..\n"
    expect run_command("--circular {each("", "--repeats 1", "--width 1")}", input: text)
      == refused("""
        stdin:{top_line + 2}: round 2 has its garter edge in the frame: draw it, with its number
          ... | O/.. | ..
        """)
  })
}

test "a row that would be plain can be drawn, with its number" with scenarios {
  with_tool(() => {
    rows = ". | .... | .\n2 . | .-.. | .\n. | /OO\\ | .\n"
    expect run_command("--repeats 3", input: "{stockinette}\n{key}{rows}") == printed("""
      Cast on 14 sts.
      Row 1 (RS): k1, [ssk, (yo) twice, k2tog] 3 times, k1.
      Row 2 (WS): p1, [p1, k1, p2] 3 times, p1.
      Row 3 (RS): k14.
      Row 4 (WS): p14.
      """)
  })
}

test "a chart that leaves out its plain rows is written as if it drew them" (
  sketch: Sketch,
  plan: Plan,
) {
  rows = knitter.draw(sketch)
  check_plain_rows(rows, plan)

  // Most garter edges would be in the frame, so the chart is tried with a border too.
  border = List.filled(plan.edge, Square.twisted)
  check_plain_rows(
    rows.map(row => Row { ..row, left: border + row.left, right: row.right + border }),
    plan,
  )
}

test "a plain row can be worked above every stitch" {
  square = each(Square.all)
  row = Row { left: [:knit, square, :purl], frame: [square, :knit], right: [square, :knit] }
  check_plain_rows([row], Plan { kind: each(Kind.all), edge: 1, is_circular: each(false, true) })
}

test "a plain row is refused exactly when it can't be written, wherever the cause is" {
  kinds = [Square.bind_off, :knit, :over, :blank]
  row = Row { left: [each(kinds)], frame: [each(kinds), each(kinds)], right: [each(kinds)] }
  for edge in 0..=1 {
    check_plain_rows([row], Plan { kind: :as_set, edge, is_circular: edge == 0 })
  }
}
