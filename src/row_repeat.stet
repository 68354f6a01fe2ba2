// Checks that the knitter can go back from a page's last row to the one in `repeat from:`.
import ./chart { Chart, ChartRow, RowNumber }
import ./counts { Count }
import ./double_yo
import ./pattern_rows { Method, PatternRow, side_of }
import ./plain
import ./reading { WorkedRow }
import ./stitches { Times }

// Why the rows can't be repeated.
pub type RepeatError =
  | no_such_row
  | mismatch(used: Count, left: Count)  // What the first of them uses, and what the last leaves.
  | changes_sides
  | double_yo(plain_row: Int)

// Each row from `first` on is worked the same from both sides.
spec fn can_change_sides(first: Int, rows: [PatternRow], charted: Chart) -> Bool {
  (every row in charted.rows {
    if row.number >= first { reading.is_same_from_both_sides(row.drawn) }
  })
    and every row in rows {
      if row.number >= first and row.is_plain { plain.is_same_from_both_sides(row.worked) }
    }
}

// This is the first reason that applies, or none if the rows from the one that `digits` names can
// be repeated.
pub spec fn is_verdict(
  reason: RepeatError?,
  digits: Str,
  rows: [PatternRow],
  charted: Chart,
  method: Method,
) -> Bool {
  first = digits.parse_digits(10) else return reason is some(:no_such_row)
  if not 1 <= first <= rows.size { return reason is some(:no_such_row) }

  (start, end) = (rows[first - 1], rows[rows.size - 1])
  if not counts.follows(end.worked, start.worked) {
    reason is some(:mismatch(used, left))
      and counts.is_use_of(used, start.worked)
      and counts.is_yield_of(left, end.worked)
  } else if method == :flat
      and (rows.size - first + 1) % 2 == 1
      and not can_change_sides(first, rows, charted) {
    reason is some(:changes_sides)
  } else if rows.size > 1
      and start.is_plain
      and double_yo.is_left_by(end.worked, rows[rows.size - 2], method) {
    reason is some(:double_yo(number)) and number == first
  } else if first < rows.size
      and rows[first].is_plain
      and double_yo.is_left_by(start.worked, end, method) {
    reason is some(:double_yo(number)) and number == first + 1
  } else {
    reason is none
  }
}

// Returns the first row to repeat. `rows` are the page's, with its plain ones.
pub fn first_row(digits: Str, rows: [PatternRow], charted: Chart, method: Method) -> RowNumber {
  claim if succeeds {
    digits.parse_digits(10) == some(result) and is_verdict(none, digits, rows, charted, method)
  }

  claim if fails RepeatError(reason) { is_verdict(reason, digits, rows, charted, method) }

  first = digits.parse_digits(10) else fail RepeatError.no_such_row
  if not 1 <= first <= rows.size { fail RepeatError.no_such_row }

  (start, end) = (rows[first - 1], rows[rows.size - 1])
  if not counts.can_follow(end.worked, start.worked) {
    fail RepeatError.mismatch(counts.uses(start.worked), counts.makes(end.worked))
  }

  // With an odd number of flat rows, each is worked from the other side the second time round.
  if method == :flat and (rows.size - first) % 2 == 0 and not are_reversible(first, rows, charted) {
    fail RepeatError.changes_sides
  }

  // Only the first two rows are worked above anything new, the second time round.
  if start.is_plain and double_yo.is_in(end.worked, rows[rows.size - 2], method) {
    fail RepeatError.double_yo(first)
  }

  if first < rows.size and rows[first].is_plain and double_yo.is_in(start.worked, end, method) {
    fail RepeatError.double_yo(first + 1)
  }

  first
}

fn are_reversible(first: RowNumber, rows: [PatternRow], charted: Chart) -> Bool {
  claim result == can_change_sides(first, rows, charted)

  charted.rows.all(row => row.number < first or reading.is_reversible(row.drawn))
    and rows.all(row => row.number < first or not row.is_plain or plain.is_reversible(row.worked))
}

// However often a drawn row comes round again, what's written for it shows the chart from the side
// that then faces the knitter. `again` counts the rows that have been worked by then.
pub proof fn repeated_rows_show_the_chart(
  digits: Str,
  rows: [PatternRow],
  charted: Chart,
  method: Method,
  first: RowNumber,
  row: ChartRow,
  written: WorkedRow,
  passes: Times,
  again: RowNumber,
) {
  require digits.parse_digits(10) == some(first), is_verdict(none, digits, rows, charted, method)
  require charted.rows.has(row), first <= row.number
  require reading.shows(written, row.drawn, side_of(row.number, method, charted.first_side))
  require again == row.number + passes * (rows.size - first + 1)
  claim reading.shows(written, row.drawn, side_of(again, method, charted.first_side))

  count = rows.size - first + 1
  if count % 2 == 0 {
    prove again == row.number + 2 * (passes * (count / 2))
    prove side_of(again, method, charted.first_side)
      == side_of(row.number, method, charted.first_side)
  } else if method == :flat {
    prove reading.is_same_from_both_sides(row.drawn)
  }
}
