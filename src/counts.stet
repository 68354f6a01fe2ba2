// How many stitches a row uses and makes, and whether each row fits the one before it.
import ./lemmas
import ./reading { WorkedRow }
import ./stitches { Stitch, Times }

// A number of stitches that depends on how many times the frame is worked.
pub data Count { edges: Size, per_repeat: Size }

pub fn Count.at(self, repeats: Int) -> i128 {
  claim result == @edges + @per_repeat * repeats

  i128(@per_repeat) * repeats + @edges
}

pub spec fn uses_at(row: WorkedRow, repeats: Times) -> Int {
  row.in_full(repeats).sum(stitch => Int(stitch.uses))
}

pub spec fn makes_at(row: WorkedRow, repeats: Times) -> Int {
  row.in_full(repeats).sum(stitch => Int(stitch.makes))
}

// At every size, `row` uses exactly the stitches that `previous` leaves.
pub spec fn follows(previous: WorkedRow, row: WorkedRow) -> Bool {
  every repeats: Times { uses_at(row, repeats) == makes_at(previous, repeats) }
}

pub spec fn is_use_of(count: Count, row: WorkedRow) -> Bool {
  every repeats: Times {
    uses_at(row, repeats) == count.edges + count.per_repeat * repeats
  }
}

pub spec fn is_yield_of(count: Count, row: WorkedRow) -> Bool {
  every repeats: Times {
    makes_at(row, repeats) == count.edges + count.per_repeat * repeats
  }
}

pub fn used_by(stitches: [Stitch]) -> Int { stitches.sum(stitch => Int(stitch.uses)) }

pub fn made_by(stitches: [Stitch]) -> Int { stitches.sum(stitch => Int(stitch.makes)) }

pub fn uses(row: WorkedRow) -> Count {
  claim every repeats: Times {
    uses_at(row, repeats) == result.edges + result.per_repeat * repeats
  } by {
    lemmas.sum_parts(row.before, row.repeat, repeats, row.after, stitch => Int(stitch.uses))
  }

  Count { edges: used_by(row.before) + used_by(row.after), per_repeat: used_by(row.repeat) }
}

pub fn makes(row: WorkedRow) -> Count {
  claim every repeats: Times {
    makes_at(row, repeats) == result.edges + result.per_repeat * repeats
  } by {
    lemmas.sum_parts(row.before, row.repeat, repeats, row.after, stitch => Int(stitch.makes))
  }

  Count { edges: made_by(row.before) + made_by(row.after), per_repeat: made_by(row.repeat) }
}

pub fn can_follow(previous: WorkedRow, row: WorkedRow) -> Bool {
  claim result == follows(previous, row)

  used = uses(row)
  left = makes(previous)

  // Counts that agree at two sizes agree at all of them.
  prove if follows(previous, row) {
    uses_at(row, 1) == makes_at(previous, 1) and uses_at(row, 2) == makes_at(previous, 2)
  }

  used == left
}
