// A chart that has been followed from row to row, and so can be knitted.
import ./chart { Chart, Line, RepeatFrom, RowNumber }
import ./counts
import ./mismatches { Mismatch, all_fit }
import ./pattern_rows { Method, PatternRow, Unworkable, is_reading_of }
import ./plain { Unwritable }
import ./row_repeat { RepeatError }
import ./stitches { Times }

pub type Pattern {
  pub readonly method: Method,
  pub readonly rows: List<PatternRow>,
  pub readonly repeat_from: RowNumber?,  // The row that's worked again after the last.
}
  claim @rows.size > 0
  // A row's number is its place on the page.
  claim every i, row in @rows { row.number == i + 1 }
  // There's something to cast on, at any size.
  claim every repeats: Times { counts.uses_at(@rows[0].worked, repeats) > 0 }
  // No row runs out of stitches or has any left over, at any size.
  claim every i in 1..@rows.size { counts.follows(@rows[i - 1].worked, @rows[i].worked) }
  // The rows to repeat are on the page, and going back to the first runs out of no stitches and
  // leaves none over, at any size.
  claim if @repeat_from is some(first) {
    first <= @rows.size and counts.follows(@rows[@rows.size - 1].worked, @rows[first - 1].worked)
  }

pub type PatternError =
  | no_wrong_side(Unworkable)
  | mismatches(List<Mismatch>)
  | nothing_to_cast_on(source: Line)  // Row 1 uses no stitches.
  | unwritable(Unwritable)
  | unrepeatable(RepeatFrom, last: Int, RepeatError)

pub fn follow(charted: Chart, method: Method) -> Pattern {
  claim if succeeds { result.method == method }
  claim if succeeds and charted.plain is none { result.rows.size == charted.rows.size }

  // Every drawn row keeps its number.
  claim if succeeds {
    every i, row in charted.rows {
      row.number <= result.rows.size
        and is_reading_of(result.rows[row.number - 1], charted, i, method)
    }
  }

  claim if succeeds {
    pattern_rows.read_drawn(charted, method) returns readings
      and plain.is_filled_in(result.rows, readings, charted, method)
  }

  claim if fails PatternError.unwritable(refused) {
    pattern_rows.read_drawn(charted, method) returns readings
      and plain.is_first_unwritable(refused, readings, charted, method)
  }

  // The page repeats from the row that the chart gives, and only if nothing stands in the way.
  claim if succeeds {
    match charted.repeat_from {
      none => result.repeat_from is none
      some(given) => result.repeat_from is some(number)
        and given.digits.parse_digits(10) == some(number)
        and row_repeat.is_verdict(none, given.digits, result.rows, charted, method)
    }
  }

  // A repeat is only refused once all the plain rows have been written.
  claim if fails PatternError.unrepeatable(given, last, reason) {
    charted.repeat_from == some(given)
      and pattern_rows.read_drawn(charted, method) returns readings
      and all_fit(readings)
      and plain.fill_in(readings, charted, method) returns page_rows
      and plain.is_filled_in(page_rows, readings, charted, method)
      and last == page_rows.size
      and row_repeat.is_verdict(reason, given.digits, page_rows, charted, method)
  }

  // `is_reading_of` would let a stitch with no wrong-side form be left out, like a placeholder.
  claim if succeeds {
    every i in 0..charted.rows.size { not pattern_rows.lacks_wrong_side(charted, i, method) }
  }

  // A chart whose rows can all be read is only refused if one of them doesn't fit, if row 1 uses
  // no stitches, or else if a plain row can't be written or the rows can't be repeated.
  claim if pattern_rows.read_drawn(charted, method) returns readings {
    (succeeds or fails PatternError.unwritable(_) or fails PatternError.unrepeatable(_, _, _))
      == (all_fit(readings) and counts.uses_at(readings[0].worked, 1) > 0)
  }

  // The chart's other faults are reported first, and no size would have given it a cast-on.
  claim if fails PatternError.nothing_to_cast_on(line) {
    pattern_rows.read_drawn(charted, method) returns readings
      and all_fit(readings)
      and line == charted.rows[0].source
      and every repeats: Times { counts.uses_at(readings[0].worked, repeats) == 0 }
  }

  claim if fails PatternError.mismatches(found) {
    not found.is_empty()
      and pattern_rows.read_drawn(charted, method) returns readings
      and mismatches.are_all_listed(found, readings)
  }

  claim if fails PatternError.no_wrong_side(refused) {
    pattern_rows.is_unworkable(refused, charted, method)
  }

  rows = pattern_rows.read_drawn(charted, method) catch e { fail PatternError.no_wrong_side(e) }
  misfits = mismatches.find(rows)
  if not misfits.is_empty() { fail PatternError.mismatches(misfits) }
  if counts.uses(rows[0].worked).at(1) == 0 { fail PatternError.nothing_to_cast_on(rows[0].source) }

  filled = plain.fill_in(rows, charted, method) catch e { fail PatternError.unwritable(e) }
  setting = charted.repeat_from else return Pattern { method, rows: filled, repeat_from: none }
  first = row_repeat.first_row(setting.digits, filled, charted, method) catch e {
    fail PatternError.unrepeatable(setting, filled.size, e)
  }

  Pattern { method, rows: filled, repeat_from: first }
}
