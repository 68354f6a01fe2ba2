// The rows of a pattern: each has its number, its side, and its stitches as they're worked.
import ./chart { Chart, Line, RowNumber, Side }
import ./reading { NoWrongSide, WorkedRow }

pub table Method | row: Str | short_row: Str {
  flat           | "row"    | "Row"
  circular       | "round"  | "Rnd"
}

// The source of a plain row is the line of the row below it.
pub data PatternRow {
  number: RowNumber,
  side: Side,
  worked: WorkedRow,
  source: Line,
  is_plain: Bool = false,
}

// Row `number` is worked from the wrong side, and has a stitch that can't be.
pub data Unworkable { number: Int, source: Line, stitch: NoWrongSide }

// The side that faces the knitter in a row.
pub fn side_of(number: RowNumber, method: Method, first_side: Side) -> Side {
  if method == :circular { return :right }
  if (number % 2 == 1) == (first_side == :right) { :right } else { :wrong }
}

pub proof fn only_flat_work_is_turned(number: RowNumber, next: RowNumber, first_side: Side) {
  require next == number + 1
  claim side_of(1, :flat, first_side) == first_side
  claim side_of(next, :flat, first_side) != side_of(number, :flat, first_side)
  claim side_of(number, :circular, first_side) == :right
}

// `row` is the chart's row at `index`, read from the side that faces the knitter.
pub spec fn is_reading_of(row: PatternRow, charted: Chart, index: Size, method: Method) -> Bool {
  index < charted.rows.size
    and not row.is_plain
    and row.number == charted.rows[index].number
    and row.source == charted.rows[index].source
    and row.side == side_of(row.number, method, charted.first_side)
    and reading.shows(row.worked, charted.rows[index].drawn, row.side)
}

// The chart's row at `index` is worked from the wrong side, and has a stitch that can't be.
pub spec fn lacks_wrong_side(charted: Chart, index: Int, method: Method) -> Bool {
  if not 0 <= index < charted.rows.size { return false }

  drawn = charted.rows[index].drawn
  side_of(charted.rows[index].number, method, charted.first_side) == :wrong
    and (drawn.left + drawn.frame + drawn.right).any(symbol => symbol.meaning is :stitch(_, none))
}

// The refusal has the number and the line of such a row.
pub spec fn is_unworkable(refused: Unworkable, charted: Chart, method: Method) -> Bool {
  any i, row in charted.rows {
    lacks_wrong_side(charted, i, method)
      and refused.number == row.number
      and refused.source == row.source
  }
}

// Reads each drawn row from the side that faces the knitter.
pub fn read_drawn(charted: Chart, method: Method) -> List<PatternRow> {
  claim if succeeds { result.size == charted.rows.size }
  claim if succeeds {
    every i, row in result { is_reading_of(row, charted, i, method) }
  }

  // A row can always be read, unless it has a stitch with no wrong-side form on the wrong side.
  claim if fails {
    fails Unworkable(refused) and is_unworkable(refused, charted, method)
  }

  claim if succeeds {
    every i in 0..charted.rows.size { not lacks_wrong_side(charted, i, method) }
  }

  var rows = List<PatternRow>()
  for row in charted.rows {
    side = side_of(row.number, method, charted.first_side)
    worked = reading.read_row(row.drawn, side) catch stitch {
      fail Unworkable { number: row.number, source: row.source, stitch }
    }

    rows.push(PatternRow { number: row.number, side, worked, source: row.source })
  }

  rows
}
