// Turns a row as it looks from the front into stitches in the order that they're worked.
import ./chart { Side }
import ./legend { Symbol }
import ./lemmas
import ./rows { DrawnRow }
import ./stitches { Stitch, Times }

pub data WorkedRow { before: List<Stitch>, repeat: List<Stitch> = [], after: List<Stitch> = [] }
pub data NoWrongSide { symbol: Text, name: Text }

pub spec fn WorkedRow.in_full(self, repeats: Times) -> [Stitch] {
  @before + @repeat.repeat(repeats) + @after
}

// Whether the two have the same stitches at every size, wherever their frames are.
pub fn WorkedRow.is_worked_like(self, other: WorkedRow) -> Bool {
  claim result == every repeats: Times { @in_full(repeats) == other.in_full(repeats) }

  proof rows_stay_alike(self, other)
  @copied_out(1) == other.copied_out(1) and @copied_out(2) == other.copied_out(2)
}

fn WorkedRow.copied_out(self, repeats: Times) -> List<Stitch> {
  claim result == @in_full(repeats)

  @before + @repeat.repeat(repeats) + @after
}

// The row as it would be drawn with its frame copied out.
pub spec fn drawn_in_full(row: DrawnRow, repeats: Times) -> [Symbol] {
  row.left + row.frame.repeat(repeats) + row.right
}

pub spec fn right_side_stitch(symbol: Symbol) -> Stitch? {
  if symbol.meaning is :stitch(front, _) { front } else { none }
}

pub spec fn wrong_side_stitch(symbol: Symbol) -> Stitch? {
  if symbol.meaning is :stitch(front, some(name)) { Stitch { ..front, name } } else { none }
}

// At any size, the right side is worked from right to left, and the wrong side from left to right
// with each stitch reversed in kind. Placeholders are left out.
pub spec fn shows(worked: WorkedRow, row: DrawnRow, side: Side) -> Bool {
  every repeats: Times {
    worked.in_full(repeats) == match side {
      :right => drawn_in_full(row, repeats).reversed().filter_map(right_side_stitch)
      :wrong => drawn_in_full(row, repeats).filter_map(wrong_side_stitch)
    }
  }
}

pub fn read_row(row: DrawnRow, side: Side) -> WorkedRow {
  claim if succeeds { shows(result, row, side) }

  // A stitch that can't be reversed is refused, and never skipped.
  claim fails
    == (side == :wrong
      and (row.left + row.frame + row.right).any(symbol => symbol.meaning is :stitch(_, none)))

  proof symbols_are_read_in_parts(row)
  match side {
    :right => WorkedRow {
      before: read_front(row.right),
      repeat: read_front(row.frame),
      after: read_front(row.left),
    }
    :wrong => WorkedRow {
      before: read_back(row.left),
      repeat: read_back(row.frame),
      after: read_back(row.right),
    }
  }
}

// The row is worked the same from both sides at every size, as some ribs are.
pub spec fn is_same_from_both_sides(row: DrawnRow) -> Bool {
  not (row.left + row.frame + row.right).any(symbol => symbol.meaning is :stitch(_, none))
    and every repeats: Times {
      drawn_in_full(row, repeats).reversed().filter_map(right_side_stitch)
        == drawn_in_full(row, repeats).filter_map(wrong_side_stitch)
    }
}

pub fn is_reversible(row: DrawnRow) -> Bool {
  claim result == is_same_from_both_sides(row)

  read_row(row, :right).is_worked_like(read_row(row, :wrong)) catch NoWrongSide(_) { false }
}

fn read_front(symbols: [Symbol]) -> List<Stitch> {
  claim result == symbols.reversed().filter_map(right_side_stitch)

  symbols.reversed().filter_map(symbol => match symbol.meaning {
    :placeholder => none
    :stitch(front, _) => some(front)
  })
}

fn read_back(symbols: [Symbol]) -> List<Stitch> {
  claim if succeeds { result == symbols.filter_map(wrong_side_stitch) }
  claim fails == symbols.any(symbol => symbol.meaning is :stitch(_, none))

  var worked = List<Stitch>()
  for symbol in symbols {
    match symbol.meaning {
      :placeholder => {}
      :stitch(front, some(name)) => worked.push(Stitch { ..front, name })
      :stitch(front, none) => fail NoWrongSide { symbol: symbol.drawing, name: front.name }
    }
  }

  worked
}

// Reading a row's three parts is the same as reading the whole row with its frame copied out.
proof fn symbols_are_read_in_parts(row: DrawnRow) {
  claim every repeats: Times {
    drawn_in_full(row, repeats).reversed().filter_map(right_side_stitch)
      == row.right.reversed().filter_map(right_side_stitch)
        + row.frame.reversed().filter_map(right_side_stitch).repeat(repeats)
        + row.left.reversed().filter_map(right_side_stitch)
  } by {
    // Read backward, the right edge comes first.
    reversed_join(row.left + row.frame.repeat(repeats), row.right)
    lemmas.reversed_repeats(row.frame, repeats)
    lemmas.filter_map_parts(
      row.right.reversed(),
      row.frame.reversed(),
      repeats,
      row.left.reversed(),
      right_side_stitch,
    )
  }

  claim every repeats: Times {
    drawn_in_full(row, repeats).filter_map(wrong_side_stitch)
      == row.left.filter_map(wrong_side_stitch)
        + row.frame.filter_map(wrong_side_stitch).repeat(repeats)
        + row.right.filter_map(wrong_side_stitch)
  } by {
    lemmas.filter_map_parts(row.left, row.frame, repeats, row.right, wrong_side_stitch)
  }
}

// Two rows that are worked alike at one repeat and at two are worked alike at every size.
proof fn rows_stay_alike(a: WorkedRow, b: WorkedRow) {
  claim every repeats: Times {
    if a.in_full(1) == b.in_full(1) and a.in_full(2) == b.in_full(2) {
      a.in_full(repeats) == b.in_full(repeats)
    }
  } by {
    if a.in_full(1) == b.in_full(1) and a.in_full(2) == b.in_full(2) {
      if a.before.size <= b.before.size {
        lemmas.repeated_lists_stay_equal(
          a.before, a.repeat, a.after, b.before, b.repeat, b.after, repeats,
        )
      } else {
        lemmas.repeated_lists_stay_equal(
          b.before, b.repeat, b.after, a.before, a.repeat, a.after, repeats,
        )
      }
    }
  }
}
