// A chart that has been followed from row to row, and so can be knitted.
import ./chart { Chart, Line, RepeatFrom, RowNumber }
import ./counts
import ./mismatches { Mismatch, all_fit }
import ./pattern_rows { Method, PatternRow, Unworkable, is_reading_of, read_drawn }
import ./plain { Unwritable }
import ./row_repeat { RepeatError }
import ./stitches { Times }

pub type Pattern {
  pub readonly method: Method,
  pub readonly rows: List<PatternRow>,
  pub readonly repeat_from: RowNumber?,  // The row that's worked again after the last.
}
  claim @rows.size > 0
  // A row's number is its place on the page.
  claim every i, row in @rows { row.number == i + 1 }
  // There's something to cast on, at any size.
  claim every repeats: Times { counts.uses_at(@rows[0].worked, repeats) > 0 }
  // No row runs out of stitches or has any left over, at any size.
  claim every i in 1..@rows.size { counts.follows(@rows[i - 1].worked, @rows[i].worked) }
  // The rows to repeat are on the page, and going back to the first runs out of no stitches and
  // leaves none over, at any size.
  claim if @repeat_from is some(first) {
    first <= @rows.size and counts.follows(@rows[@rows.size - 1].worked, @rows[first - 1].worked)
  }

// There's a case for each step of `follow`, in order.
pub type PatternError =
  | no_wrong_side(Unworkable)
  | mismatches(List<Mismatch>)
  | nothing_to_cast_on(source: Line)  // Row 1 uses no stitches.
  | unwritable(Unwritable)
  | unrepeatable(RepeatFrom, last: Int, RepeatError)

// Takes the five steps that the claims describe, and refuses the chart at the first that fails.
pub fn follow(charted: Chart, method: Method) -> Pattern {
  // 1. Each drawn row is read from the side that faces the knitter, and keeps its number. A stitch
  // with no wrong-side form is refused there, and never left out like a placeholder.
  claim if succeeds { result.method == method }
  claim if succeeds {
    every i, row in charted.rows {
      row.number <= result.rows.size
        and is_reading_of(result.rows[row.number - 1], charted, i, method)
    }
  }

  claim if succeeds {
    every i in 0..charted.rows.size { not pattern_rows.lacks_wrong_side(charted, i, method) }
  }

  claim if fails PatternError.no_wrong_side(refused) {
    pattern_rows.is_unworkable(refused, charted, method)
  }

  // 2. Every row that doesn't fit the one below is listed.
  claim if fails PatternError.mismatches(found) {
    not found.is_empty()
      and read_drawn(charted, method) returns drawn
      and mismatches.are_all_listed(found, drawn)
  }

  // 3. A chart whose rows fit is refused if no size would give it a cast-on. Any other whose rows
  // fit gets as far as step 4.
  claim if fails PatternError.nothing_to_cast_on(line) {
    read_drawn(charted, method) returns drawn
      and all_fit(drawn)
      and line == charted.rows[0].source
      and every repeats: Times { counts.uses_at(drawn[0].worked, repeats) == 0 }
  }

  claim if read_drawn(charted, method) returns drawn {
    (succeeds or fails PatternError.unwritable(_) or fails PatternError.unrepeatable(_, _, _))
      == (all_fit(drawn) and counts.uses_at(drawn[0].worked, 1) > 0)
  }

  // 4. The plain rows are put in, unless one can't be written.
  claim if succeeds and charted.plain is none { result.rows.size == charted.rows.size }
  claim if succeeds {
    read_drawn(charted, method) returns drawn
      and plain.is_filled_in(result.rows, drawn, charted, method)
  }

  claim if fails PatternError.unwritable(refused) {
    read_drawn(charted, method) returns drawn
      and plain.is_first_unwritable(refused, drawn, charted, method)
  }

  // 5. The page repeats from the row that the chart gives, and only if nothing stands in the way.
  claim if succeeds {
    match charted.repeat_from {
      none => result.repeat_from is none
      some(given) => result.repeat_from is some(number)
        and given.digits.parse_digits(10) == some(number)
        and row_repeat.is_verdict(none, given.digits, result.rows, charted, method)
    }
  }

  claim if fails PatternError.unrepeatable(given, last, reason) {
    charted.repeat_from == some(given)
      and read_drawn(charted, method) returns drawn
      and all_fit(drawn)
      and plain.fill_in(drawn, charted, method) returns page_rows
      and plain.is_filled_in(page_rows, drawn, charted, method)
      and last == page_rows.size
      and row_repeat.is_verdict(reason, given.digits, page_rows, charted, method)
  }

  rows = read_drawn(charted, method) catch e { fail PatternError.no_wrong_side(e) }

  misfits = mismatches.find(rows)
  if not misfits.is_empty() { fail PatternError.mismatches(misfits) }

  if counts.uses(rows[0].worked).at(1) == 0 { fail PatternError.nothing_to_cast_on(rows[0].source) }

  filled = plain.fill_in(rows, charted, method) catch e { fail PatternError.unwritable(e) }

  setting = charted.repeat_from else return Pattern { method, rows: filled, repeat_from: none }
  first = row_repeat.first_row(setting.digits, filled, charted, method) catch e {
    fail PatternError.unrepeatable(setting, filled.size, e)
  }

  Pattern { method, rows: filled, repeat_from: first }
}
