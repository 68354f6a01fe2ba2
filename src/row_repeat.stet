// Checks that the knitter can go back from a page's last row to the one in `repeat from:`.
import ./chart { Chart, RowNumber }
import ./pattern { PatternError, PatternRow }

// Why the rows can't be repeated.
pub type RepeatError = no_such_row

// The first row to repeat, if the chart gives one. `rows` are the page's, with its plain ones.
pub fn first_row(rows: [PatternRow], charted: Chart) -> RowNumber? {
  setting = try charted.repeat_from
  if setting.digits.parse_digits(10) is some(first) and 1 <= first <= rows.size { return first }
  fail PatternError.unrepeatable(setting, rows.size, :no_such_row)
}
