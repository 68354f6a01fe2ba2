// A chart that has been followed from row to row, and so can be knitted.
import ./chart { Chart, Line, Side }
import ./counts { Count }
import ./reading { NoWrongSide, WorkedRow }

pub table Method | row: Str | short_row: Str {
  flat           | "row"    | "Row"
  circular       | "round"  | "Rnd"
}

pub data PatternRow { side: Side, worked: WorkedRow, source: Line }

pub type Pattern { pub readonly method: Method, pub readonly rows: List<PatternRow> }
  claim @rows.size > 0
  // No row runs out of stitches or has any left over, at any size.
  claim every i in 1..@rows.size { counts.follows(@rows[i - 1].worked, @rows[i].worked) }

// Row `number` doesn't use the stitches that the one before it leaves.
pub data Mismatch { number: Int, used: Count, left: Count, source: Line, previous: Line }

pub type PatternError =
  | irreversible(number: Int, source: Line, NoWrongSide)
  | mismatches(List<Mismatch>)

// The side that faces the knitter in a row. `index` is 0 for row 1.
pub fn side_of(index: Size, method: Method, first_side: Side) -> Side {
  if method == :circular { return :right }
  if (index % 2 == 0) == (first_side == :right) { :right } else { :wrong }
}

pub proof fn only_flat_work_is_turned(index: Size, next: Size, first_side: Side) {
  require next == index + 1
  claim side_of(0, :flat, first_side) == first_side
  claim side_of(next, :flat, first_side) != side_of(index, :flat, first_side)
  claim side_of(index, :circular, first_side) == :right
}

// `row` is the chart's row at `index`, read from the side that faces the knitter.
pub spec fn is_reading_of(row: PatternRow, charted: Chart, index: Size, method: Method) -> Bool {
  index < charted.rows.size
    and row.side == side_of(index, method, charted.first_side)
    and reading.shows(row.worked, charted.rows[index].drawn, row.side)
}

pub fn follow(charted: Chart, method: Method) -> Pattern {
  claim if succeeds {
    result.method == method and result.rows.size == charted.rows.size
  }

  claim if succeeds {
    every i, row in result.rows { is_reading_of(row, charted, i, method) }
  }

  // A chart whose rows can all be read is only refused if one of them doesn't fit.
  claim if read_rows(charted, method) returns readings {
    succeeds
      == every i in 1..readings.size { counts.follows(readings[i - 1].worked, readings[i].worked) }
  }

  rows = read_rows(charted, method)
  mismatches = find_mismatches(rows)
  if not mismatches.is_empty() { fail PatternError.mismatches(mismatches) }
  Pattern { method, rows }
}

fn read_rows(charted: Chart, method: Method) -> List<PatternRow> {
  claim if succeeds { result.size == charted.rows.size }
  claim if succeeds {
    every i, row in result { is_reading_of(row, charted, i, method) }
  }

  var rows = List<PatternRow>()
  for index, row in charted.rows {
    side = side_of(index, method, charted.first_side)
    worked = reading.read_row(row.drawn, side) catch e {
      fail PatternError.irreversible(index + 1, row.source, e)
    }

    rows.push(PatternRow { side, worked, source: row.source })
  }

  rows
}

fn find_mismatches(rows: [PatternRow]) -> List<Mismatch> {
  // Every row that doesn't fit is listed, and no other.
  claim every i in 1..rows.size {
    counts.follows(rows[i - 1].worked, rows[i].worked)
      or any mismatch in result { mismatch.number == i + 1 }
  }

  claim every mismatch in result {
    2 <= mismatch.number <= rows.size
      and not counts.follows(rows[mismatch.number - 2].worked, rows[mismatch.number - 1].worked)
  }

  var mismatches = List<Mismatch>()
  for index in 1..rows.size {
    previous = rows[index - 1]
    row = rows[index]
    if counts.can_follow(previous.worked, row.worked) { continue }
    mismatches.push(Mismatch {
      number: index + 1,
      used: counts.uses(row.worked),
      left: counts.makes(previous.worked),
      source: row.source,
      previous: previous.source,
    })
  }

  mismatches
}
