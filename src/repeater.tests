// A model for the tests, which calls none of the program's code. It draws a chart's repeated rows
// twice more, and asks whether the page's own rows, worked over again, would make that chart.
import ./copyist
import ./knitter { Row }

// A chart drawn in full, with the numbers of the rows that were plain.
pub data Piece {
  rows: List<Row>,
  plain_numbers: List<Int> = [],
  is_circular: Bool,
  starts_on_wrong_side: Bool,
}

pub fn closing_line(piece: Piece, first: Int) -> Text {
  word = if piece.is_circular { "round" } else { "row" }
  if first == piece.rows.size { return "Rep {word} {first} for pattern.\n" }
  "Rep {word}s {first}-{piece.rows.size} for pattern.\n"
}

// Words that the refusal has to have, if the rows from `first` on can't be repeated.
pub fn objection(piece: Piece, first: Int) -> Text? {
  word = if piece.is_circular { "round" } else { "row" }
  last = piece.rows.size
  if first > last {
    return "there's no {word} {first} to repeat from: the last is {word} {last}"
  }

  numbers = List.filled_by(last, index => index + 1)
  worked = numbers + numbers[first - 1..].repeat(2)
  rows = worked.map(number => piece.rows[number - 1])
  if not knitter.complaints(rows, rows.size, word).is_empty() {
    return ", but {word} {last} leaves "
  }

  for repeats in 1..=3 {
    fabric = knitter.charted_stitches(rows, repeats, piece.is_circular, piece.starts_on_wrong_side)
    for at, number in worked {
      if fabric[at].stitches != fabric[number - 1].stitches {
        return "wouldn't look like the chart"
      }
    }
  }

  for at in last..worked.size {
    if piece.plain_numbers.has(worked[at])
        and copyist.has_double_yo(rows[at - 2..at], piece.is_circular) {
      return "{word} {worked[at]} has to work into a double yo"
    }
  }

  none
}
