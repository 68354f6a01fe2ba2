import ./counts { Count }
import ./samples { pattern_of }

// Returns the number of each row that doesn't fit, with what it uses and what's left for it.
fn mismatches_in(rows: [Text]) -> List<(Int, Count, Count)> {
  _ = pattern_of(rows) catch PatternError.mismatches(found) {
    return found.map(mismatch => (mismatch.number, mismatch.used, mismatch.left))
  }

  []
}

fn count(edges: Size, per_repeat: Size) -> Count { Count { edges, per_repeat } }

test "flat work is turned after each row, and circular work never is" {
  rows: List<Text> = [".", ".", "."]
  turned = "first row: wrong side"
  expect pattern_of(rows).rows.map(row => row.side) == [:right, :wrong, :right]
  expect pattern_of(rows, :flat, turned).rows.map(row => row.side) == [:wrong, :right, :wrong]
  expect pattern_of(rows, :circular, turned).rows.all(row => row.side == :right)
}

test "a cable can be in any round, but only in a right-side row" {
  expect pattern_of(["<>", "<>"], :circular) succeeds
  expect pattern_of(["<>", "<>"]) fails :no_wrong_side(Unworkable {
    number: 2,
    source: Line { number: samples.top_line, .. },
    ..,
  })
}

test "the count may change, and placeholders aren't counted" {
  expect mismatches_in([". | x . |", ". | O . |", ". | . . |", ". | / x |", "x x . | . |"]) == []
}

test "a frame may step sideways" { expect mismatches_in([". | . . | .", "| . . | . ."]) == [] }

test "every row that doesn't fit is found" {
  expect mismatches_in([". . .", ". /  .", ". . .", ". ."])
    == [(2, count(4, 0), count(3, 0)), (4, count(2, 0), count(3, 0))]
}

test "rows that fit as they're drawn, but at no other size, don't fit" {
  expect mismatches_in([". | . . |", "| . . . |"]) == [(2, count(0, 3), count(1, 2))]
  expect mismatches_in(["| . . |", ". ."]) == [(2, count(2, 0), count(0, 2))]
}
