import ./samples { pattern_of }

test "flat work is turned after each row, and circular work never is" {
  rows: List<Text> = [".", ".", "."]
  turned = "first row: wrong side"
  expect pattern_of(rows).rows.map(row => row.side) == [:right, :wrong, :right]
  expect pattern_of(rows, :flat, turned).rows.map(row => row.side) == [:wrong, :right, :wrong]
  expect pattern_of(rows, :circular, turned).rows.all(row => row.side == :right)
}

test "a cable can be in any round, but only in a right-side row" {
  expect pattern_of(["<>", "<>"], :circular) succeeds
  expect pattern_of(["<>", "<>"]) fails :no_wrong_side(Unworkable {
    number: 2,
    source: Line { number: samples.top_line, .. },
    ..,
  })
}
