import server/scenarios { run_command }
import ./command { printed, refused, with_tool }
import ./copyist { Plan }
import ./knitter { Row, Square }
import ./model_checks { check_plain_rows, check_repeats_of }
import ./samples { ending, key, stockinette, top_line, written }

const problem = "has to work into a double yo: draw it, with its number"

test "two yo are double wherever they meet" {
  row = each(".OO.", ".OxO.", ".O|O.|", "|.O|O.", "|O.O|", ".|O|.", ".O|x|O.")
  expect written(stockinette, [row]) == "row 2 {problem}\n  {row}"
}

test "two yo aren't double with a stitch between them, or at the ends of a row" {
  row = each(".O.O.", ".ObO.", "O.O", "O|.|O", "O|.O|.O", ".cO.")
  expect written(stockinette, [row], each(Method.all)).lines()[1].starts_with("R")
}

test "a yo that ends a round and one that starts the next are double, unless the work is turned" {
  (second, third) = each(("O|.|. 2", "|.|..O"), ("|O.|. 2", ".|..O|"))
  expect written(stockinette, ["|.|.", second, third], :circular)
    .starts_with("round 4 has to work into a double yo")
  expect written(stockinette, ["..", "..O 2", "...O"]).ends_with("Row 4 (WS): p4.")
  expect written(stockinette, ["O..", "...O"], :circular).ends_with("Rnd 4: k4.")
}

test "a plain round can't start the repeat if the last one has a double yo" {
  rows: List<Text> = each(["....", "....", "/OO/ 4"], ["....", "O./.", "/..O 4"])
  expect ending(2, rows, :circular, stockinette) == "can't repeat from round 2: round 2 {problem}"
  expect ending(3, rows, :circular, stockinette) == "Rep rounds 3-4 for pattern."
}

test "a yo that ends the last round is double with one that starts the repeat" {
  rows: List<Text> = ["/.O", "...", "O./ 4"]
  expect ending(1, rows, :circular, stockinette) == "can't repeat from round 1: round 2 {problem}"
  expect ending(1, ["/.O", "... 2", "...", "O./ 4"], :circular, stockinette)
    == "Rep rounds 1-4 for pattern."
}

test "in flat work, the turn comes between the last row's yo and the first's" {
  expect ending(1, ["/.O", "...", "/.O 4"], :flat, stockinette) == "Rep rows 1-4 for pattern."
}

test "a plain row can't start a flat repeat above a double yo either" {
  rows: List<Text> = ["..--", "..--", "b.OO-b 4"]
  expect ending(2, rows, :flat, "plain rows: as set") == "can't repeat from row 2: row 2 {problem}"
}

test "a double yo is refused below a plain row, even if this size has none" with scenarios {
  with_tool(() => {
    size = each("--repeats 1", "", "--width 8")
    expect run_command(size, input: "{stockinette}\n{key}. | O / . \\ O | .\n") == refused("""
      stdin:{top_line + 1}: row 2 {problem}
        . | O / . \\ O | .
      """)
  })
}

test "a double yo is refused by any name, and with a marker in it" with scenarios {
  with_tool(() => {
    row = each("./WW\\.", "./D\\.", "./OmO\\.", "./WmO\\.")
    expect run_command("", input: "{stockinette}\n{key}{row}")
      == refused("stdin:{top_line + 1}: row 2 {problem}\n  {row}")
    expect run_command("--circular --width 16", input: "{stockinette}\n{key}|/D\\|")
      == refused("stdin:{top_line + 1}: round 2 {problem}\n  |/D\\|")
  })
}

test "markers don't part the last round's yo from the one that starts the repeat" with scenarios {
  with_tool(() => {
    expect run_command(
      "--circular",
      input: "repeat from: 1\n{stockinette}\n{key}mO./ 4\n... 3\n/.Wm 1\n",
    )
      == refused("""
        stdin:1: can't repeat from round 1: round 2 {problem}
          repeat from: 1
        """)
  })
}

test "one yarn over isn't double, and a cast-on isn't one at all" with scenarios {
  with_tool(() => {
    expect run_command("", input: "{stockinette}\n{key}.W/m.CC.\n") == printed("""
      Cast on 5 sts.
      Row 1 (RS): k1, CO2, k1, pm, k2tog, yfwd, k1. (7 sts)
      Row 2 (WS): p7.
      """)
  })
}

test "a double yo is found in any part of a row, whatever it's made of" {
  kinds = [Square.knit, :over, :forward, :marker]
  row = Row { left: [:knit, each(kinds)], frame: [each(kinds), each(kinds)], right: [each(kinds)] }
  check_plain_rows([row], Plan { kind: :stockinette, edge: 0 })
}

test "a double yo is found by what any stitch does beside a yo, or between two" {
  square = each(Square.all)
  for left in [[:knit, square, :knit], [:knit, square, :over], [Square.over, square, :over]] {
    check_plain_rows([Row { left, frame: [], right: [:knit] }], Plan { kind: :garter, edge: 0 })
  }
}

// A row that uses and leaves four stitches. It binds off as many as its two ends make.
fn row_with_ends(left: [Square], right: [Square]) -> Row {
  added = (left + right).sum(square => square.makes)
  middle = List.filled(added, Square.bind_off) + List.filled(4 - added, Square.knit)
  Row { left: left + middle + right, frame: [], right: [] }
}

test "a double yo is found where two rounds meet, on the way up or on going back" {
  ends: List<List<Square>> = [
    [:over],
    [:forward],
    [:over_twice],
    [:make],
    [:marker],
    [:marker, :over],
    [:forward, :marker],
  ]

  (left, right) = (each(ends), each(ends))
  (opening, closing) = (row_with_ends([], right), row_with_ends(left, []))
  plan = Plan { kind: :stockinette, edge: 0, is_circular: each(false, true) }
  check_plain_rows([row_with_ends([], []), closing, opening], Plan { ..plan, drawn_anyway: [1] })

  // Going back puts round 4's end before round 1, or else round 2 above round 4.
  first = each(opening, row_with_ends([], []))
  check_repeats_of([first, closing, row_with_ends(left, right)], Plan { ..plan, drawn_anyway: [2] })
}
