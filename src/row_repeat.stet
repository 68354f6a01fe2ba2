// Checks that the knitter can go back from a page's last row to the one in `repeat from:`.
import ./chart { Chart, RowNumber }
import ./counts { Count }
import ./pattern { PatternError, PatternRow }

// Why the rows can't be repeated.
pub type RepeatError =
  | no_such_row
  | mismatch(used: Count, left: Count)  // What the first of them uses, and what the last leaves.

// The first row to repeat, if the chart gives one. `rows` are the page's, with its plain ones.
pub fn first_row(rows: [PatternRow], charted: Chart) -> RowNumber? {
  setting = try charted.repeat_from
  check(setting.digits, rows) catch e { fail PatternError.unrepeatable(setting, rows.size, e) }
}

fn check(digits: Str, rows: [PatternRow]) -> RowNumber {
  first = digits.parse_digits(10) else fail RepeatError.no_such_row
  if not 1 <= first <= rows.size { fail RepeatError.no_such_row }

  (start, end) = (rows[first - 1].worked, rows[rows.size - 1].worked)
  if not counts.can_follow(end, start) {
    fail RepeatError.mismatch(counts.uses(start), counts.makes(end))
  }

  first
}
