// Reads row 3 of a chart, and returns the drawings in its three parts.
fn parts_of(line: Str) -> Text {
  var legend = Legend()
  for entry in [". = k", "○ = yo", "x = no stitch", "<<>> = 2/2 RC", "<> = 1/1 RC"] {
    legend.add(entry)
  }

  row = parse(line, 3, legend)
  [row.left, row.frame, row.right]
    .map(part => part.map(symbol => symbol.drawing).join(" "))
    .join("|")
}

test parts_of {
  ". ○ x"               => ". ○ x||"
  ".|○<<>>|x."          => ".|○ <<>>|x ."
  "| < < > > <> |"      => "|<<>> <>|"
  " 3 .\u{a0}| .\t| . " => ".|.|."
  ". | x | .  3"        => ".|x|."
  "\u{a0}3 . 3\u{a0}"   => ".||"
  "3.3"                 => ".||"
}

test "a frame can't cut through a wide symbol" {
  expect parts_of(each(". <|<>> .|", "|. <<|>>", "<<>|>|", "<|<|>>")) fails :frame_cuts("<<>>")
}

test "a frame has two sides" {
  expect parts_of(each(". | .", ". || .", "| . | . |")) fails :bad_frame
}

test "squares that aren't a symbol are named" {
  expect parts_of(each(". é .", "é | . |", "| é |", "| . | é")) fails :unknown_symbol("é")
  expect parts_of(each(". <<> .", "<< | . |", "| . | <<")) fails :unfinished_symbol("<<>>")
  expect parts_of(each(". 3 .", "3 3 .", ". 3 3", "<<3>>", ". |3 .|")) fails :unknown_symbol("3")
}

test "a row needs a stitch" {
  expect parts_of(each("x x", "| x |", "3")) fails :no_stitches
}

test "a number in either margin has to be the row's own" {
  expect parts_of(each(". . 5", "5 . .", "3 . . 5")) fails :misnumbered("5", 3)
  expect parts_of(each(". 13", "31 .", ". 33", ". 99999999999999999999")) fails :misnumbered(_, 3)
}

// The symbols of row 3, or the words that refuse it, if each of these marks is a knit stitch.
fn verdict_on(line: Str, marks: Str) -> Text {
  var legend = Legend()
  for mark in marks.chars { legend.add("{mark} = k") }

  row = parse(line, 3, legend) catch e { return e.message() }
  [row.left, row.frame, row.right]
    .map(part => part.map(symbol => symbol.drawing).join(""))
    .join("|")
}

test "a number changes nothing in its row, unless a mark after it could be punctuation" {
  mark = each(".", ":", ")", "-", "/", ",", ".)")
  marks = each("k", "k.:)-/,")
  for start in ["3", "\t3", "03", "3 ", "3\u{a0}"] {
    for gap in ["", " ", "\t", "\u{a0} "] {
      for rest in ["", "k", "kk 3", "| k |", "- k", "?"] {
        is_doubtful =
          start.ends_with("3") and mark is "." | ":" | ")" | "-" and gap != "" and rest != ""
        expect verdict_on(start + mark + gap + rest, marks)
          == if is_doubtful {
            "can't tell if the `{mark}` after 3 is a square: take it out, or put a space before it"
          } else {
            verdict_on((mark + gap + rest).replace(" 3", ""), marks)
          }
      }
    }
  }
}

test "a mark after a number is reported after a wrong number, and before any other mistake" {
  expect verdict_on(each("5. k", "3. k 5", "5. k 3"), "k.").starts_with("this is row 3, but")
  expect verdict_on(each("3. k 5 k", "3. k 3.", "3. | k", "3. 3"), "k.").starts_with("can't tell")
}
