// Reads row 3 of a chart, and returns the drawings in its three parts.
fn parts_of(line: Str) -> Text {
  var legend = Legend()
  for entry in [". = k", "○ = yo", "x = no stitch", "<<>> = 2/2 RC", "<> = 1/1 RC"] {
    legend.add(entry)
  }

  row = parse(line, 3, legend)
  [row.left, row.frame, row.right]
    .map(part => part.map(symbol => symbol.drawing).join(" "))
    .join("|")
}

test parts_of {
  ". ○ x"               => ". ○ x||"
  ".|○<<>>|x."          => ".|○ <<>>|x ."
  "| < < > > <> |"      => "|<<>> <>|"
  " 3 .\u{a0}| .\t| . " => ".|.|."
  ". | x | .  3"        => ".|x|."
  "\u{a0}3 . 3\u{a0}"   => ".||"
  "3.3"                 => ".||"
}

test "a frame can't cut through a wide symbol" {
  expect parts_of(each(". <|<>> .|", "|. <<|>>", "<<>|>|", "<|<|>>")) fails :frame_cuts("<<>>")
}

test "a frame has two sides" {
  expect parts_of(each(". | .", ". || .", "| . | . |")) fails :bad_frame
}

test "squares that aren't a symbol are named" {
  expect parts_of(each(". é .", "é | . |", "| é |", "| . | é")) fails :unknown_symbol("é")
  expect parts_of(each(". <<> .", "<< | . |", "| . | <<")) fails :unfinished_symbol("<<>>")
  expect parts_of(each(". 3 .", "3 3 .", ". 3 3", "<<3>>", ". |3 .|")) fails :unknown_symbol("3")
}

test "a row needs a stitch" {
  expect parts_of(each("x x", "| x |", "3")) fails :no_stitches
}

test "a number in either margin has to be the row's own" {
  expect parts_of(each(". . 5", "5 . .", "3 . . 5")) fails :misnumbered("5", 3)
  expect parts_of(each(". 13", "31 .", ". 33", ". 99999999999999999999")) fails :misnumbered(_, 3)
}
