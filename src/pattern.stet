// A chart that has been followed from row to row, and so can be knitted.
import ./chart { Chart, Line, RepeatFrom, RowNumber }
import ./counts
import ./mismatches { Mismatch, all_fit }
import ./pattern_rows { Method, PatternRow, Unworkable, is_reading_of, side_of }
import ./plain { PlainError }
import ./row_repeat { RepeatError }
import ./stitches { Times }

pub type Pattern {
  pub readonly method: Method,
  pub readonly rows: List<PatternRow>,
  pub readonly repeat_from: RowNumber?,  // The row that's worked again after the last.
}
  claim @rows.size > 0
  // A row's number is its place on the page.
  claim every i, row in @rows { row.number == i + 1 }
  // There's something to cast on, at any size.
  claim every repeats: Times { counts.uses_at(@rows[0].worked, repeats) > 0 }
  // No row runs out of stitches or has any left over, at any size.
  claim every i in 1..@rows.size { counts.follows(@rows[i - 1].worked, @rows[i].worked) }
  // The rows to repeat are on the page, and going back to the first runs out of no stitches and
  // leaves none over, at any size.
  claim if @repeat_from is some(first) {
    first <= @rows.size and counts.follows(@rows[@rows.size - 1].worked, @rows[first - 1].worked)
  }

pub type PatternError =
  | no_wrong_side(Unworkable)
  | mismatches(List<Mismatch>)
  | nothing_to_cast_on(source: Line)  // Row 1 uses no stitches.
  | unwritable(number: Int, below: Line, PlainError)
  | unrepeatable(RepeatFrom, last: Int, RepeatError)

// The chart leaves out the row above the drawn one at `index`, and the page is to have it.
pub spec fn is_below_plain(drawn: [PatternRow], index: Size, charted: Chart) -> Bool {
  index < drawn.size
    and charted.plain is not none
    and chart.is_plain_number(drawn[index].number + 1, charted.first_side)
    and if index + 1 < drawn.size {
      drawn[index + 1].number != drawn[index].number + 1
    } else {
      counts.makes_at(drawn[index].worked, 1) > 0
    }
}

// Why that plain row can't be written, if it can't.
pub spec fn obstacle_above(
  drawn: [PatternRow],
  index: Size,
  charted: Chart,
  method: Method,
) -> PlainError? {
  setting = try charted.plain
  if not is_below_plain(drawn, index, charted) { return none }

  // Only a drawn row can add to a double yo in the next, since a plain one has no yo.
  follows_drawn = index > 0 and drawn[index - 1].number + 1 == drawn[index].number
  previous = if follows_drawn { some(drawn[index - 1]) } else { none }
  plain.obstacle(drawn[index].worked, previous, method, setting.edge)
}

// `row` is the plain row above a right-side one, and is worked from the side that faces the
// knitter.
pub spec fn is_plain_row(
  row: PatternRow,
  below: PatternRow,
  charted: Chart,
  method: Method,
) -> Bool {
  charted.plain is some(setting)
    and row.is_plain
    and below.side == :right
    and row.side == side_of(row.number, method, charted.first_side)
    and plain.is_above(row.worked, below.worked, setting, row.side)
    and plain.keeps_count(row.worked, below.worked)
}

// The page has the drawn row at `index` under its number, and then any plain row that it's below.
pub spec fn has_in_place(
  rows: [PatternRow],
  drawn: [PatternRow],
  index: Size,
  charted: Chart,
  method: Method,
) -> Bool {
  if index >= drawn.size { return false }

  row = drawn[index]
  row.number <= rows.size
    and rows[row.number - 1] == row
    and if is_below_plain(drawn, index, charted) {
      row.number < rows.size and is_plain_row(rows[row.number], row, charted, method)
    }
}

// The page is the drawn rows and the plain ones, and each of those can be written.
pub spec fn is_filled_in(
  rows: [PatternRow],
  drawn: [PatternRow],
  charted: Chart,
  method: Method,
) -> Bool {
  drawn.size > 0
    and rows.size
      == drawn[drawn.size - 1].number
        + (if is_below_plain(drawn, drawn.size - 1, charted) { 1 } else { 0 })
    and (every i in 0..drawn.size { has_in_place(rows, drawn, i, charted, method) })
    and every i in 0..drawn.size { obstacle_above(drawn, i, charted, method) is none }
}

// This is the lowest plain row that can't be written, and the line of the row below it.
pub spec fn is_first_unwritable(
  number: Int,
  line: Line,
  reason: PlainError,
  drawn: [PatternRow],
  charted: Chart,
  method: Method,
) -> Bool {
  any index, below in drawn {
    number == below.number + 1
      and line == below.source
      and obstacle_above(drawn, index, charted, method) == some(reason)
      and every i in 0..index { obstacle_above(drawn, i, charted, method) is none }
  }
}

pub fn follow(charted: Chart, method: Method) -> Pattern {
  claim if succeeds { result.method == method }
  claim if succeeds and charted.plain is none { result.rows.size == charted.rows.size }

  // Every drawn row keeps its number.
  claim if succeeds {
    every i, row in charted.rows {
      row.number <= result.rows.size
        and is_reading_of(result.rows[row.number - 1], charted, i, method)
    }
  }

  claim if succeeds {
    pattern_rows.read_drawn(charted, method) returns readings
      and is_filled_in(result.rows, readings, charted, method)
  }

  claim if fails PatternError.unwritable(number, line, reason) {
    pattern_rows.read_drawn(charted, method) returns readings
      and is_first_unwritable(number, line, reason, readings, charted, method)
  }

  // The page repeats from the row that the chart gives, and only if nothing stands in the way.
  claim if succeeds {
    match charted.repeat_from {
      none => result.repeat_from is none
      some(given) => result.repeat_from is some(number)
        and given.digits.parse_digits(10) == some(number)
        and row_repeat.is_verdict(none, given.digits, result.rows, charted, method)
    }
  }

  // A repeat is only refused once all the plain rows have been written.
  claim if fails PatternError.unrepeatable(given, last, reason) {
    charted.repeat_from == some(given)
      and pattern_rows.read_drawn(charted, method) returns readings
      and all_fit(readings)
      and add_plain_rows(readings, charted, method) returns page_rows
      and is_filled_in(page_rows, readings, charted, method)
      and last == page_rows.size
      and row_repeat.is_verdict(reason, given.digits, page_rows, charted, method)
  }

  // `is_reading_of` would let a stitch with no wrong-side form be left out, like a placeholder.
  claim if succeeds {
    every i in 0..charted.rows.size { not pattern_rows.lacks_wrong_side(charted, i, method) }
  }

  // A chart whose rows can all be read is only refused if one of them doesn't fit, if row 1 uses
  // no stitches, or else if a plain row can't be written or the rows can't be repeated.
  claim if pattern_rows.read_drawn(charted, method) returns readings {
    (succeeds or fails PatternError.unwritable(_, _, _) or fails PatternError.unrepeatable(_, _, _))
      == (all_fit(readings) and counts.uses_at(readings[0].worked, 1) > 0)
  }

  // The chart's other faults are reported first, and no size would have given it a cast-on.
  claim if fails PatternError.nothing_to_cast_on(line) {
    pattern_rows.read_drawn(charted, method) returns readings
      and all_fit(readings)
      and line == charted.rows[0].source
      and every repeats: Times { counts.uses_at(readings[0].worked, repeats) == 0 }
  }

  claim if fails PatternError.mismatches(found) {
    not found.is_empty()
      and pattern_rows.read_drawn(charted, method) returns readings
      and mismatches.are_all_listed(found, readings)
  }

  claim if fails PatternError.no_wrong_side(refused) {
    pattern_rows.is_unworkable(refused, charted, method)
  }

  rows = pattern_rows.read_drawn(charted, method) catch e { fail PatternError.no_wrong_side(e) }
  misfits = mismatches.find(rows)
  if not misfits.is_empty() { fail PatternError.mismatches(misfits) }
  if counts.uses(rows[0].worked).at(1) == 0 { fail PatternError.nothing_to_cast_on(rows[0].source) }

  filled = add_plain_rows(rows, charted, method)
  setting = charted.repeat_from else return Pattern { method, rows: filled, repeat_from: none }
  first = row_repeat.first_row(setting.digits, filled, charted, method) catch e {
    fail PatternError.unrepeatable(setting, filled.size, e)
  }

  Pattern { method, rows: filled, repeat_from: first }
}

fn add_plain_rows(
  take drawn: List<PatternRow>,
  charted: Chart,
  method: Method,
) -> List<PatternRow> {
  proved require drawn.size == charted.rows.size and all_fit(drawn)
  proved require every i, row in drawn { is_reading_of(row, charted, i, method) }
  claim if succeeds { is_filled_in(result, drawn, charted, method) }
  claim if succeeds {
    all_fit(result) and every i, row in result { row.number == i + 1 }
  }

  claim if fails {
    fails PatternError.unwritable(number, line, reason)
      and is_first_unwritable(number, line, reason, drawn, charted, method)
  }

  // With no plain rows, no number is skipped.
  prove if charted.plain is none {
    every i, row in drawn { row.number == i + 1 }
  }

  setting = charted.plain else return drawn
  var rows = List<PatternRow>()
  for index, below in drawn {
    invariant rows.size
      == if index == 0 {
        0
      } else {
        drawn[index - 1].number + if is_below_plain(drawn, index - 1, charted) { 1 } else { 0 }
      }

    // A plain row leaves what it found, so the next drawn row fits it too.
    invariant all_fit(rows)
      and if 0 < index < drawn.size {
        counts.follows(rows[rows.size - 1].worked, drawn[index].worked)
      }

    // Each drawn row so far is under its own number, with any plain row above it.
    invariant every i in 0..index { has_in_place(rows, drawn, i, charted, method) }
    invariant every i in 0..index { obstacle_above(drawn, i, charted, method) is none }

    rows.push(below)
    if not has_plain_row_above(drawn, index, charted) { continue }

    number = below.number + 1
    side = side_of(number, method, charted.first_side)
    previous: read PatternRow? = rows.get(rows.size - 2)
    worked = plain.row_above(below.worked, previous, method, setting, side) catch e {
      fail PatternError.unwritable(number, below.source, e)
    }

    rows.push(PatternRow { number, side, worked, source: below.source, is_plain: true })
  }

  rows
}

fn has_plain_row_above(drawn: [PatternRow], index: Size, charted: Chart) -> Bool {
  row = drawn[index]
  if drawn.get(index + 1) is some(next) { return next.number > row.number + 1 }
  chart.would_be_plain(row.number + 1, charted.plain, charted.first_side)
    and counts.makes(row.worked).at(1) > 0
}
