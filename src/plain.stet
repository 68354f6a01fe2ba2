// Puts in the plain rows that a chart leaves out, or says why one can't be written.
part plain_stitches, plain_proofs

import ./chart { Chart, Line, PlainRows, Side, Style }
import ./counts
import ./double_yo
import ./lemmas
import ./mismatches { all_fit }
import ./pattern_rows { Method, PatternRow, is_reading_of, side_of }
import ./reading { WorkedRow }
import ./stitches { Face, Stitch, Times }

// Why a plain row can't be written.
pub table PlainError | problem: Str {
  no_stitches        | "has no stitches to work"
  double_yo          | "has to work into a double yo"
  edge_in_frame      | "has its garter edge in the frame"
}

// Plain row `number` can't be written. `below` is the line of the row below it.
pub data Unwritable { number: Int, below: Line, reason: PlainError }

// The chart leaves out the row above the drawn one at `index`, and the page is to have it.
spec fn is_below_plain(drawn: [PatternRow], index: Size, charted: Chart) -> Bool {
  index < drawn.size
    and charted.plain is not none
    and chart.is_plain_number(drawn[index].number + 1, charted.first_side)
    and if index + 1 < drawn.size {
      drawn[index + 1].number != drawn[index].number + 1
    } else {
      counts.makes_at(drawn[index].worked, 1) > 0
    }
}

// The first reason, if there is one, that no plain row can be worked above this row.
spec fn obstacle(
  below: WorkedRow,
  previous: PatternRow?,
  method: Method,
  edge: u16,
) -> PlainError? {
  if counts.makes_at(below, 1) == 0 { return :no_stitches }
  if double_yo.is_left_by(below, previous, method) { return :double_yo }
  if left_by(below.repeat) > 0 and (left_by(below.before) < edge or left_by(below.after) < edge) {
    return :edge_in_frame
  }

  none
}

// Why the plain row above the drawn one at `index` can't be written, if there's one and it can't.
spec fn obstacle_above(
  drawn: [PatternRow],
  index: Size,
  charted: Chart,
  method: Method,
) -> PlainError? {
  setting = try charted.plain
  if not is_below_plain(drawn, index, charted) { return none }

  // Only a drawn row can add to a double yo in the next, since a plain one has no yo.
  follows_drawn = index > 0 and drawn[index - 1].number + 1 == drawn[index].number
  previous = if follows_drawn { some(drawn[index - 1]) } else { none }
  obstacle(drawn[index].worked, previous, method, setting.edge)
}

// `row` is the plain row above a right-side one, and is worked from the side that faces the
// knitter.
spec fn is_plain_row(row: PatternRow, below: PatternRow, charted: Chart, method: Method) -> Bool {
  charted.plain is some(setting)
    and row.is_plain
    and below.side == :right
    and row.side == side_of(row.number, method, charted.first_side)
    and is_above(row.worked, below.worked, setting, row.side)
    and keeps_count(row.worked, below.worked)
}

// The page has the drawn row at `index` under its number, and then any plain row that it's below.
spec fn has_in_place(
  rows: [PatternRow],
  drawn: [PatternRow],
  index: Size,
  charted: Chart,
  method: Method,
) -> Bool {
  if index >= drawn.size { return false }

  row = drawn[index]
  row.number <= rows.size
    and rows[row.number - 1] == row
    and if is_below_plain(drawn, index, charted) {
      row.number < rows.size and is_plain_row(rows[row.number], row, charted, method)
    }
}

// The page is the drawn rows and the plain ones, and each of those can be written.
pub spec fn is_filled_in(
  rows: [PatternRow],
  drawn: [PatternRow],
  charted: Chart,
  method: Method,
) -> Bool {
  drawn.size > 0
    and rows.size
      == drawn[drawn.size - 1].number
        + (if is_below_plain(drawn, drawn.size - 1, charted) { 1 } else { 0 })
    and (every i in 0..drawn.size { has_in_place(rows, drawn, i, charted, method) })
    and every i in 0..drawn.size { obstacle_above(drawn, i, charted, method) is none }
}

// This is the lowest plain row that can't be written.
pub spec fn is_first_unwritable(
  refused: Unwritable,
  drawn: [PatternRow],
  charted: Chart,
  method: Method,
) -> Bool {
  any index, below in drawn {
    refused.number == below.number + 1
      and refused.below == below.source
      and obstacle_above(drawn, index, charted, method) == some(refused.reason)
      and every i in 0..index { obstacle_above(drawn, i, charted, method) is none }
  }
}

// Returns the page's rows: the drawn ones, with a plain row wherever the chart leaves one out.
pub fn fill_in(take drawn: List<PatternRow>, charted: Chart, method: Method) -> List<PatternRow> {
  proved require drawn.size == charted.rows.size and all_fit(drawn)
  proved require every i, row in drawn { is_reading_of(row, charted, i, method) }
  claim if succeeds { is_filled_in(result, drawn, charted, method) }
  claim if succeeds {
    all_fit(result) and every i, row in result { row.number == i + 1 }
  }

  claim if fails {
    fails Unwritable(refused) and is_first_unwritable(refused, drawn, charted, method)
  }

  // With no plain rows, no number is skipped.
  prove if charted.plain is none {
    every i, row in drawn { row.number == i + 1 }
  }

  setting = charted.plain else return drawn
  var rows = List<PatternRow>()
  for index, below in drawn {
    invariant rows.size
      == if index == 0 {
        0
      } else {
        drawn[index - 1].number + if is_below_plain(drawn, index - 1, charted) { 1 } else { 0 }
      }

    // A plain row leaves what it found, so the next drawn row fits it too.
    invariant all_fit(rows)
      and if 0 < index < drawn.size {
        counts.follows(rows[rows.size - 1].worked, drawn[index].worked)
      }

    // Each drawn row so far is under its own number, with any plain row above it.
    invariant every i in 0..index { has_in_place(rows, drawn, i, charted, method) }
    invariant every i in 0..index { obstacle_above(drawn, i, charted, method) is none }

    rows.push(below)
    if not has_plain_row_above(drawn, index, charted) { continue }

    number = below.number + 1
    side = side_of(number, method, charted.first_side)
    previous: read PatternRow? = rows.get(rows.size - 2)
    worked = row_above(below.worked, previous, method, setting, side) catch reason {
      fail Unwritable { number, below: below.source, reason }
    }

    rows.push(PatternRow { number, side, worked, source: below.source, is_plain: true })
  }

  rows
}

fn has_plain_row_above(drawn: [PatternRow], index: Size, charted: Chart) -> Bool {
  row = drawn[index]
  if drawn.get(index + 1) is some(next) { return next.number > row.number + 1 }
  chart.would_be_plain(row.number + 1, charted.plain, charted.first_side)
    and counts.makes(row.worked).at(1) > 0
}

// `previous` is the row that's worked before `below`.
fn row_above(
  below: WorkedRow,
  previous: read PatternRow?,
  method: Method,
  setting: PlainRows,
  side: Side,
) -> WorkedRow {
  claim if succeeds { is_above(result, below, setting, side) }
  claim if succeeds { keeps_count(result, below) }
  claim match obstacle(below, previous, method, setting.edge) {
    none => succeeds
    some(expected) => fails PlainError(reason) and reason == expected
  }

  if counts.makes(below).at(1) == 0 { fail PlainError.no_stitches }
  if double_yo.is_in(below, previous, method) { fail PlainError.double_yo }

  narrowest_side = min(counts.made_by(below.before), counts.made_by(below.after))
  if counts.made_by(below.repeat) > 0 and narrowest_side < setting.edge {
    fail PlainError.edge_in_frame
  }

  work_above(below, setting, side)
}
