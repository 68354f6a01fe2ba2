// Checks that the knitter can go back from a page's last row to the one in `repeat from:`.
import ./chart { Chart, RowNumber }
import ./counts { Count }
import ./pattern { Method, PatternError, PatternRow }
import ./plain
import ./reading

// Why the rows can't be repeated.
pub type RepeatError =
  | no_such_row
  | mismatch(used: Count, left: Count)  // What the first of them uses, and what the last leaves.
  | changes_sides
  | double_yo(plain_row: Int)

// The first row to repeat, if the chart gives one. `rows` are the page's, with its plain ones.
pub fn first_row(rows: [PatternRow], charted: Chart, method: Method) -> RowNumber? {
  setting = try charted.repeat_from
  check(setting.digits, rows, charted, method) catch e {
    fail PatternError.unrepeatable(setting, rows.size, e)
  }
}

fn check(digits: Str, rows: [PatternRow], charted: Chart, method: Method) -> RowNumber {
  first = digits.parse_digits(10) else fail RepeatError.no_such_row
  if not 1 <= first <= rows.size { fail RepeatError.no_such_row }

  (start, end) = (rows[first - 1], rows[rows.size - 1])
  if not counts.can_follow(end.worked, start.worked) {
    fail RepeatError.mismatch(counts.uses(start.worked), counts.makes(end.worked))
  }

  // With an odd number of flat rows, each is worked from the other side the second time round.
  if method == :flat and start.side == end.side and not are_reversible(first, rows, charted) {
    fail RepeatError.changes_sides
  }

  // Only the first two rows are worked above anything new, the second time round.
  if start.is_plain and meets_double_yo(rows[rows.size - 2], end, method) {
    fail RepeatError.double_yo(first)
  }

  if first < rows.size and rows[first].is_plain and meets_double_yo(end, start, method) {
    fail RepeatError.double_yo(first + 1)
  }

  first
}

// Whether each row from `first` on is worked the same from both sides.
fn are_reversible(first: RowNumber, rows: [PatternRow], charted: Chart) -> Bool {
  charted.rows.all(row => row.number < first or reading.is_reversible(row.drawn))
    and rows.all(row => row.number < first or not row.is_plain or plain.is_reversible(row.worked))
}

// Whether the row that's worked after these two works into a double yo.
fn meets_double_yo(earlier: PatternRow, below: PatternRow, method: Method) -> Bool {
  lead = if method == :circular { earlier.worked.last_stitch() } else { none }
  plain.has_double_yo(below.worked, lead)
}
