import ./legend { Legend }

// Returns the names in the three parts of the row as it's worked.
fn worked(line: Str, side: Side) -> Text {
  var key = Legend()
  for entry in [". = k", "- = p", "/ = k2tog", "O = yo", "x = no stitch", "<<>> = 2/2 RC"] {
    key.add(entry)
  }

  row = read_row(rows.parse(line, 1, key), side)
  [row.before, row.repeat, row.after]
    .map(part => part.map(stitch => stitch.name).join(", "))
    .join("|")
}

test worked {
  ". - | O / | -", :right => "p|k2tog, yo|p, k"
  ". - | O / | -", :wrong => "p, k|yo, p2tog|k"
  "x . | x - | x", :right => "|p|k"
  "x . | x - | x", :wrong => "p|k|"
  "- | <<>> . |", :right  => "|k, 2/2 RC|p"
}

test "a stitch with no wrong side is refused there" {
  expect worked("- | <<>> . |", :wrong) fails NoWrongSide { symbol: "<<>>", name: "2/2 RC" }
}
