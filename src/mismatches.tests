import server/scenarios { run_command }
import ./command { lace, refused, with_tool }
import ./knitter { Sketch, Square }
import ./main { write_out }
import ./pattern { PatternError }
import ./pattern_rows { Method }
import ./reports
import ./samples { key, pattern_of, stockinette, top_line }

// Returns the number of each row that doesn't fit, with what it uses and what's left for it.
fn mismatches_in(rows: [Text]) -> List<(Int, Count, Count)> {
  _ = pattern_of(rows) catch PatternError.mismatches(found) {
    return found.map(mismatch => (mismatch.number, mismatch.used, mismatch.left))
  }

  []
}

fn count(edges: Size, per_repeat: Size) -> Count { Count { edges, per_repeat } }

test "the count may change, and placeholders aren't counted" {
  expect mismatches_in([". | x . |", ". | O . |", ". | . . |", ". | / x |", "x x . | . |"]) == []
}

test "a frame may step sideways" { expect mismatches_in([". | . . | .", "| . . | . ."]) == [] }

test "every row that doesn't fit is found" {
  expect mismatches_in([". . .", ". /  .", ". . .", ". ."])
    == [(2, count(4, 0), count(3, 0)), (4, count(2, 0), count(3, 0))]
}

test "rows that fit as they're drawn, but at no other size, don't fit" {
  expect mismatches_in([". | . . |", "| . . . |"]) == [(2, count(0, 3), count(1, 2))]
  expect mismatches_in(["| . . |", ". ."]) == [(2, count(2, 0), count(0, 2))]
}

test "a mismatch is shown with both rows, and nothing is written" with scenarios {
  with_tool(() => {
    expect run_command("", input: lace.replace("/ O", "/ x")) == refused("""
      stdin:13: row 3 uses 6 sts in the frame and 2 outside it, but row 2 leaves 5 sts in the frame and 2 outside it
            - | < < > > - - | -  3
          2 - | . . / x \\ O | -
      """)
    expect run_command("-c", input: "legend:\n. = k\nchart:\n.\n...\n..") == refused("""
      stdin:5: round 2 uses 3 sts, but round 1 leaves 2 sts
        ...
        ..
      stdin:4: round 3 uses 1 st, but round 2 leaves 3 sts
        .
        ...
      """)
  })
}

test "a mismatch across a plain row shows the two drawn rows" with scenarios {
  with_tool(() => {
    expect run_command("", input: "{stockinette}\n{key}.O/.. 3\n..O/.. 1\n") == refused(
      "stdin:{top_line + 1}: row 3 uses 5 sts, but row 1 leaves 6 sts\n  .O/.. 3\n  ..O/.. 1"
    )
  })
}

test "a stitch too many in any row is caught" (sketch: Sketch, place: u8, is_in_frame: Bool) {
  var rows = knitter.draw(Sketch { ..sketch, height: max(sketch.height, 2) })
  index = 1 + place % (rows.size - 1)
  if is_in_frame { rows[index].frame.push(Square.knit) } else { rows[index].left.push(Square.knit) }

  _ = write_out(knitter.chart_text(rows, false), :flat, none) catch PatternError.mismatches(found) {
    expect found.map(mismatch => mismatch.number)
      == [index + 1, index + 2].filter(number => number <= rows.size)
    return
  }

  panic("the chart was accepted")
}

data Slip { place: u8, square: Square, is_in_frame: Bool }

test "a chart with stray squares is refused with each row's own counts and lines" (
  sketch: Sketch,
  slips: List<Slip>,
  method: Method,
) {
  var rows = knitter.draw(sketch)
  for slip in slips {
    edit row = rows[slip.place % rows.size]
    if slip.is_in_frame { row.frame.push(slip.square) } else { row.right.push(slip.square) }
  }

  text = knitter.chart_text(rows, sketch.starts_on_wrong_side)
  expected =
    knitter.complaints(rows, text.lines().size, if method == :flat { "row" } else { "round" })
  _ = write_out(text, method, :repeats(1)) catch PatternError(error) {
    expect reports.pattern_error("f", method, error) == expected.join("\n")
    return
  }

  expect expected.is_empty()
}
