// Finds the rows that don't use the stitches that the row below them leaves.
import ./chart { Line }
import ./counts { Count }
import ./pattern_rows { PatternRow }

// Row `number` doesn't use the stitches that the one drawn below it leaves.
pub data Mismatch {
  number: Int,
  previous_number: Int,
  used: Count,
  left: Count,
  source: Line,
  previous: Line,
}

pub spec fn all_fit(rows: [PatternRow]) -> Bool {
  every i in 1..rows.size { counts.follows(rows[i - 1].worked, rows[i].worked) }
}

// The row doesn't fit the previous one. The mismatch has their numbers and lines, and its counts
// are what they use and leave at every size.
pub spec fn is_mismatch_of(mismatch: Mismatch, previous: PatternRow, row: PatternRow) -> Bool {
  not counts.follows(previous.worked, row.worked)
    and mismatch.number == row.number
    and mismatch.previous_number == previous.number
    and mismatch.source == row.source
    and mismatch.previous == previous.source
    and counts.is_use_of(mismatch.used, row.worked)
    and counts.is_yield_of(mismatch.left, previous.worked)
}

// Every row that doesn't fit is listed once, from the bottom up, and no other row is.
pub spec fn are_all_listed(found: [Mismatch], rows: [PatternRow]) -> Bool {
  (every mismatch in found {
    any i in 1..rows.size { is_mismatch_of(mismatch, rows[i - 1], rows[i]) }
  })
    and (every i in 1..found.size { found[i - 1].number < found[i].number })
    and every i in 1..rows.size {
      counts.follows(rows[i - 1].worked, rows[i].worked)
        or any mismatch in found { mismatch.number == rows[i].number }
    }
}

pub fn find(rows: [PatternRow]) -> List<Mismatch> {
  proved require every i in 1..rows.size { rows[i - 1].number < rows[i].number }
  claim are_all_listed(result, rows)

  var found = List<Mismatch>()
  for index in 1..rows.size {
    // Each row so far fits, or has been listed.
    invariant every i in 1..index {
      counts.follows(rows[i - 1].worked, rows[i].worked)
        or any mismatch in found { mismatch.number == rows[i].number }
    }

    invariant every mismatch in found { mismatch.number <= rows[index - 1].number }

    previous = rows[index - 1]
    row = rows[index]
    if counts.can_follow(previous.worked, row.worked) { continue }
    found.push(Mismatch {
      number: row.number,
      previous_number: previous.number,
      used: counts.uses(row.worked),
      left: counts.makes(previous.worked),
      source: row.source,
      previous: previous.source,
    })
  }

  found
}
