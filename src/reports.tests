// The words that refuse a chart's text. Other refusals are tested with their own subjects.
import server/scenarios { run_command }
import ./command { lace, printed, refused, with_tool }

test "a mistake in a chart is shown with its line" with scenarios {
  with_tool(() => {
    expect run_command("", input: lace.replace("| < <", "< | <")) == refused("""
      stdin:13: the frame cuts through `<<>>`: move this row's `|` beside it
            - < | < > > - - | -  3
      """)
    expect run_command("", input: "legend:\n. = k\n<<>> = 2/2 RC\nchart:\n. <|<>> .|\n")
      == refused("""
        stdin:5: the frame cuts through `<<>>`: move this row's `|` beside it
          . <|<>> .|
        """)
    expect run_command("", input: "first row: wrong side\n{lace}") == refused("""
      stdin:14: row 3 is worked from the wrong side, but `<<>>` (2/2 RC) has no wrong-side form: add `, wrong side NAME` to it in the legend
            - | < < > > - - | -  3
      """)
    expect run_command("", input: "# \u{1b}[2J")
      == refused("stdin:1: this line has a control character")
    expect run_command("", input: "legend:\nchart:")
      == refused("stdin: there are no rows after `chart:`")
    expect run_command("", input: "chart:\n.") == refused(
      "stdin: there's no `legend:` line: a chart has `legend:` and its symbols, and then `chart:` and its rows"
    )
    expect run_command("", input: "size: 3\n{lace}") == refused("""
      stdin:1: only comments, one `title: TEXT`, one `first row: right side` or `first row: wrong side`, one `plain rows: stockinette`, `plain rows: garter` or `plain rows: as set`, one `garter edge: N` with N from 1 to 65535, and one `repeat from: N` with N from 1 up can come before `legend:`
        size: 3
      """)
    expect run_command("", input: "garter edge: 3\n{lace}") == refused("""
      stdin:1: `garter edge:` is only worked in plain rows, so it needs `plain rows:`
        garter edge: 3
      """)
    expect run_command("", input: [0xff]) == refused("stdin: a chart has to be UTF-8 text")
  })
}

test "the message for a bad setting mentions `repeat from:`" with scenarios {
  with_tool(() => {
    result = run_command("", input: "repeat: 1\nlegend:\n. = k\nchart:\n....\n....\n")
    expect result.exit_code == 1 and result.stdout == "" and result.stderr.contains("repeat from:")
  })
}

test "the dot after a row number isn't knitted" with scenarios {
  with_tool(() => {
    expect run_command("", input: "legend:\n. = k\n- = p\nchart:\n2. ..--\n1. ..--\n")
      == refused("""
        stdin:6: can't tell if the `.` after 1 is a square: take it out, or put a space before it
          1. ..--
        """)
  })
}

test "a number in the right margin is more of the row, after a mark" with scenarios {
  with_tool(() => {
    heading = "legend:\n. = k\n- = p\nchart:\n"
    expect run_command("", input: "{heading}1. 1\n") == refused("""
      stdin:5: can't tell if the `.` after 1 is a square: take it out, or put a space before it
        1. 1
      """)
    expect run_command("", input: "{heading}1.\n") == printed("Cast on 1 st.\nRow 1 (RS): k1.")
  })
}

test "a legend below the chart is to be put first" with scenarios {
  with_tool(() => {
    expect run_command("", input: "chart:\n....\nlegend:\n. = k\n")
      == refused("stdin:1: `chart:` is above `legend:`: put the legend first\n  chart:")
  })
}

test "a refusal says what's true of the headings, whatever their order" {
  kinds = ["legend:", "chart:", " Chart: ", ". = k", ""]
  lines = [each(kinds), each(kinds), each(kinds), each(kinds)]
  message = (chart.parse(lines.join("\n")).title else "") catch e { chart_error("f", e) }

  legend_at = lines.find("legend:")
  charts_at = [0, 1, 2, 3].filter(at => lines[at] is "chart:" | " Chart: ")
  expect message.starts_with("f: there's no `legend:` line") == (legend_at is none)
  expect message.starts_with("f: there's no `chart:` line")
    == (legend_at is not none and charts_at.is_empty())

  if legend_at is some(top) and charts_at.first() is some(first) and charts_at.all(at => at < top) {
    expect message
      == "f:{first + 1}: `chart:` is above `legend:`: put the legend first\n  {lines[first]}"
  } else {
    expect not message.contains("is above")
  }
}

// What the user is told about a chart with this legend and these rows.
fn complaint(entries: Str, rows: Str) -> Text {
  text = "first row: right side\nlegend:\n{entries}\nchart:\n{rows}"
  _ = chart.parse(text) catch e { return chart_error("f", e).lines()[0] }
  "nothing"
}

test complaint {
  ". k", "."                   => "f:3: expected a symbol, an equals sign and a stitch, as in `O = yo`"
  "1 = k", "."                 => "f:3: a symbol can't contain `|` or a digit, which mark frames and rows"
  ". = k\n. = p", "."          => "f:4: `.` is already in the legend"
  ". = k\n.. = p", "."         => "f:4: `..` can't be told from `.`, since one is the start of the other"
  ". = k, uses 2", "."         => "f:3: `k` already means a stitch that uses 1 and makes 1"
  ". = k, uses two", "."       => "f:3: `uses two` needs a whole number from 0 to 65535"
  ". = k1", "."                => "f:3: leave the number out of `k1`, since instructions add their own"
  ". = k4tog", "."             => "f:3: `k4tog` isn't a standard stitch, so give its counts, as in `k4tog, uses N, makes N`"
  ". = k to end", "."          => "f:3: `k to end` can't be a stitch's name, since instructions use those words for a repeat"
  "x = no stitch, uses 1", "x" => "f:3: `no stitch` is a placeholder, so it stands alone, as in `x = no stitch`"
  ". = k, twice", "."          => "f:3: didn't expect `twice`: a stitch may have one each of `uses N`, `makes N` and `wrong side NAME`"
  ". = k*", "."                => "f:3: `k*` can't be a stitch's name, since instructions use ( ) [ ] * and ;"
  "x = no stitch", "x"         => "f:5: this row has no stitches"
  ". = k", ". ?"               => "f:5: `?` isn't in the legend"
  "<> = k", "<"                => "f:5: this row has the start of `<>`, but not the rest"
  ". = k", ". | ."             => "f:5: a frame needs one `|` on each side, with at least one square between them"
  ". = k", ". 3\n. 1"          => "f:5: this is row 2, but it's numbered 3: draw every row, with row 1 at the bottom, unless `plain rows:` leaves it out"
  ". = k", ". 2\n. 1"          => "nothing"
}
