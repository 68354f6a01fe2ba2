// These tests run the real main on a simulated machine.
import server/scenarios { CommandResult, run_command, start_command }
import ./command { lace, printed, refused, with_tool }
import ./knitter { Row, Sketch, Square }
import ./model_checks { check_knitting }

test "flat work reverses every other row" with scenarios {
  with_tool(() => {
    expect run_command("lace -w 8") == printed("""
      Little lace

      Cast on 8 sts.
      Row 1 (RS): p1, k6, p1.
      Row 2 (WS): k1, p2, p2tog, yo, ssp, yo, k1.
      Row 3 (RS): p3, 2/2 RC, p1.
      """)
    expect run_command(each("", "-"), input: lace) == run_command("lace")
  })
}

test "circular work reverses nothing" with scenarios {
  with_tool(() => {
    expect run_command("lace -w 8 --circular") == printed("""
      Little lace

      Cast on 8 sts.
      Join to work in the round.
      Rnd 1: p1, k6, p1.
      Rnd 2: p1, yo, ssk, yo, k2tog, k2, p1.
      Rnd 3: p3, 2/2 RC, p1.
      """)
  })
}

test "a width repeats the frame" with scenarios {
  with_tool(() => {
    expect run_command(each("lace --width 32", "lace --repeats 5")) == printed("""
      Little lace

      Cast on 32 sts.
      Row 1 (RS): p1, k30, p1.
      Row 2 (WS): k1, [p2, p2tog, yo, ssp, yo] 5 times, k1.
      Row 3 (RS): p1, [p2, 2/2 RC] 5 times, p1.
      """)
  })
}

test "with no size, a framed chart is written for all of them" with scenarios {
  with_tool(() => {
    expect run_command("lace") == printed("""
      Little lace

      Cast on a multiple of 6 sts plus 2 (8, 14, 20, ...).
      Row 1 (RS): p1, k to last st, p1.
      Row 2 (WS): k1, *p2, p2tog, yo, ssp, yo; rep from * to last st, k1.
      Row 3 (RS): p1, *p2, 2/2 RC; rep from * to last st, p1.
      """)
    expect run_command("", input: lace.replace("|", "")) == run_command("lace -r 1")
    expect run_command("", input: "legend:\n. = k\n/ = k2tog\nV = kfb\nchart:\n.|/|\n/|V|")
      == printed("""
        Cast on 3 sts or more.
        Row 1 (RS): *kfb; rep from * to last 2 sts, k2tog. (a multiple of 2 sts plus 1)
        Row 2 (WS): p1, *p2tog; rep from * to end. (2 sts or more)
        """)
  })
}

const feather_and_fan: [u8] = embed "../examples/feather-and-fan.chart"
const hat_crown: [u8] = embed "../examples/hat-crown.chart"

test "the example charts are written as README.md shows" with scenarios {
  with_tool(() => {
    expect run_command("", input: feather_and_fan) == printed("""
      Feather and fan

      Cast on a multiple of 18 sts plus 2 (20, 38, 56, ...).
      Row 1 (RS): k to end.
      Row 2 (WS): k1, p to last st, k1.
      Row 3 (RS): k1, *(k2tog) 3 times, [yo, k1] 6 times, (k2tog) 3 times; rep from * to last st, k1.
      Row 4 (WS): k to end.
      """)
    expect run_command("--circular --width 96", input: hat_crown) == printed("""
      Cabled hat crown

      Cast on 96 sts.
      Join to work in the round.
      Rnd 1: [p2, k4, p2] 12 times.
      Rnd 2: [p2, 2/2 RC, p2] 12 times.
      Rnd 3: [p2tog, k4, p2tog] 12 times. (72 sts)
      Rnd 4: [p1, k4, p1] 12 times.
      Rnd 5: [p1, k2tog, ssk, p1] 12 times. (48 sts)
      Rnd 6: [p1, k2, p1] 12 times.
      Rnd 7: [k2tog, ssk] 12 times. (24 sts)
      Rnd 8: (k2tog) 12 times. (12 sts)
      """)
  })
}

test "a long row refers to the first one that's the same" with scenarios {
  with_tool(() => {
    rows = "-|./O|-\n-|...|-\n".repeat(3)
    expect run_command("-c", input: "legend:\n. = k\n- = p\nO = yo\n/ = k2tog\nchart:\n{rows}")
      == printed("""
        Cast on a multiple of 3 sts plus 2 (5, 8, 11, ...).
        Join to work in the round.
        Rnd 1: p1, k to last st, p1.
        Rnd 2: p1, *yo, k2tog, k1; rep from * to last st, p1.
        Rnd 3: p1, k to last st, p1.
        Rnd 4: rep round 2.
        Rnd 5: p1, k to last st, p1.
        Rnd 6: rep round 2.
        """)
  })
}

test "a flat row refers to an earlier one too" with scenarios {
  with_tool(() => {
    rows = ".|....|.\n.|O/..|.\n".repeat(2)
    expect run_command("", input: "legend:\n. = k\nO = yo\n/ = k2tog\nchart:\n{rows}")
      == printed("""
        Cast on a multiple of 4 sts plus 2 (6, 10, 14, ...).
        Row 1 (RS): k1, *k2, k2tog, yo; rep from * to last st, k1.
        Row 2 (WS): p to end.
        Row 3 (RS): rep row 1.
        Row 4 (WS): p to end.
        """)
  })
}

// How the second of two equal rounds is written, if each is one stitch with a name of this size.
fn second_round(name_size: Size) -> Text {
  text = "legend:\nB = {"B".repeat(name_size)}, uses 1, makes 1\nchart:\nB\nB"
  write_out(text, :circular, none).lines()[3]
}

test "only a row of more than 30 bytes refers to another" {
  expect second_round(30) == "Rnd 2: {"B".repeat(30)}."
  expect second_round(31) == "Rnd 2: rep round 1."
}

test "two repeats are worked twice" with scenarios {
  with_tool(() => {
    expect run_command("lace -r 2").stdout.contains("Row 3 (RS): p1, [p2, 2/2 RC] twice, p1.\n")
  })
}

test "a counted repeat that holds brackets has a star, on the wrong side too" with scenarios {
  with_tool(() => {
    bobbles = "first row: wrong side\n"
      + "legend:\n. = k\nO = yo\n/ = k2tog\nQ = k tbl\nB = MB, uses 1, makes 1, wrong side MBP\n"
      + "chart:\nQ | ///O.O.O.B | Q\n"
    expect run_command("--width 32", input: bobbles) == printed("""
      Cast on 32 sts.
      Row 1 (WS): p1 tbl, *(p2tog) 3 times, [yo, p1] 3 times, MBP; rep from * 2 more times, p1 tbl.
      """)
  })
}

const gathers = """
  legend:
    . = k
    O = yo
    / = k2tog
    x = no stitch
  chart:
    . | x x x x x x / / / | .
    . | / / / x x x . . . | .
    O | . O . O . O . . . | /
  """

test "a row that changes the count says what it leaves" with scenarios {
  with_tool(() => {
    expect run_command("-w 26", input: gathers) == printed("""
      Cast on 26 sts.
      Row 1 (RS): k2tog, *k3, [yo, k1] 3 times; rep from * 3 more times, yo. (38 sts)
      Row 2 (WS): p1, [(p2tog) 3 times, p3] 4 times, p1. (26 sts)
      Row 3 (RS): k1, (k2tog) 12 times, k1. (14 sts)
      """)
    expect run_command("-w 14", input: gathers).stdout.contains("; rep from * once more, yo.")
  })
}

const horseshoe: [u8] = embed "../examples/horseshoe.chart"

test "a lace chart with a garter edge is copied as it's printed" with scenarios {
  with_tool(() => {
    expect run_command("", input: horseshoe) == printed("""
      Horseshoe scarf

      Cast on a multiple of 10 sts plus 7 (17, 27, 37, ...).
      Row 1 (RS): k3, *k1, yo, k3, sk2p, k3, yo; rep from * to last 4 sts, k4.
      Row 2 (WS): k3, p to last 3 sts, k3.
      Row 3 (RS): k3, *k2, yo, k2, sk2p, k2, yo, k1; rep from * to last 4 sts, k4.
      Row 4 (WS): k3, p to last 3 sts, k3.
      Row 5 (RS): k3, *k3, yo, k1, sk2p, k1, yo, k2; rep from * to last 4 sts, k4.
      Row 6 (WS): k3, p to last 3 sts, k3.
      Row 7 (RS): k3, *k4, yo, sk2p, yo, k3; rep from * to last 4 sts, k4.
      Row 8 (WS): k3, p to last 3 sts, k3.
      """)
  })
}

test "the message for a bad setting mentions `repeat from:`" with scenarios {
  with_tool(() => {
    result = run_command("", input: "repeat: 1\nlegend:\n. = k\nchart:\n....\n....\n")
    expect result.exit_code == 1 and result.stdout == "" and result.stderr.contains("repeat from:")
  })
}

test "the largest width doesn't overflow" with scenarios {
  with_tool(() => {
    expect run_command("-w 9223372036854775807", input: "legend:\nV = kfb\nchart:\n|V|")
      == printed("""
        Cast on 9223372036854775807 sts.
        Row 1 (RS): (kfb) 9223372036854775807 times. (18446744073709551614 sts)
        """)
  })
}

test "a size that the chart can't make is refused" with scenarios {
  with_tool(() => {
    takes = "lace: the chart takes a multiple of 6 sts plus 2"
    expect run_command("lace -w 30")
      == refused("{takes}, so it can't be 30 wide: the nearest widths are 26 and 32")
    expect run_command("lace -w 2")
      == refused("{takes}, so it can't be 2 wide: the smallest width is 8")
    expect run_command("--width 21", input: "legend:\n. = k\n- = p\nchart:\n..|--..|\n") == refused(
      "stdin: the chart takes a multiple of 4 sts plus 2, so it can't be 21 wide: the nearest widths are 18 and 22"
    )
    expect run_command("-w 14", input: lace.replace("|", ""))
      == refused("stdin: the chart has no frame to repeat, so it's always 8 sts wide")
    expect run_command("-w 1", input: "legend:\n. = k\nO = yo\nchart:\n.|O|") == refused(
      "stdin: the frame uses none of the cast-on stitches, so give --repeats in place of --width"
    )
    expect run_command("", input: "legend:\n. = k\nO = yo\nchart:\n.|O|") == refused("""
      stdin:5: this row's frame uses no stitches, so it can't be repeated "to end": give --repeats
        .|O|
      """)
    expect run_command("", input: "legend:\n. = k\nO = yo\n_ = BO\nchart:\n.|O|\n.|_|")
      == refused("""
        stdin:6: this row's frame uses no stitches, so it can't be repeated "to end": give --width or --repeats
          .|O|
        """)
  })
}

test "a knitter who follows the instructions makes the chart" (
  sketch: Sketch,
  method: Method,
  repeats: knitter.Few,
) {
  check_knitting(knitter.draw(sketch), repeats, method, sketch.starts_on_wrong_side)
}

// Generated charts may miss a stitch, so each is tried alone, in a run, in a group and as the
// repeat.
test "a knitter can work every stitch from either side" {
  square = each(Square.all)
  row = Row {
    left: [square, :knit, square, square, :knit],
    frame: each([square].repeat(1), [square, :knit]),
    right: [Square.purl, square].repeat(3),
  }

  check_knitting([row], each(1, 3), :flat, starts_on_wrong_side: each(false, true))
}

test "a width that's refused comes with the nearest that can be knitted" (
  sketch: Sketch,
  asked: u8,
) {
  rows = knitter.draw(sketch)
  edges = (rows[0].left + rows[0].right).sum(square => square.uses)
  step = rows[0].frame.sum(square => square.uses)
  if step == 0 { return }

  width: Width = Int(asked) + 1
  widths = List.filled_by(width + 1, index => edges + step * (index + 1))
  page = write_out(knitter.chart_text(rows, false), :flat, :width(width)) catch SizeError(error) {
    above = widths.first_where(other => other > width) else panic("too few widths")
    advice = match widths.last_where(other => other < width) {
      some(below) => "the nearest widths are {below} and {above}"
      none => "the smallest width is {above}"
    }

    expect not widths.has(width)
    expect reports.size_error("f", error).ends_with(", so it can't be {width} wide: {advice}")
    return
  }

  expect widths.has(width) and knitter.used(knitter.knit(page)[0].stitches) == width
}

// The frames are of every kind: they may use stitches or none, and make stitches or none.
test "a refused size only suggests options that the chart takes" {
  kinds = [Square.knit, :over, :bind_off, :blank]
  rows = [each(kinds), each(kinds), each(kinds)].map(square => Row {
    left: [:knit],
    frame: [square],
    right: [],
  })

  text = knitter.chart_text(rows, false)
  knitted = pattern.follow(chart.parse(text), :flat) catch PatternError(_) { return }
  request: Request? = each(none, some(Request.width(1)), some(Request.repeats(2)))

  _ = sizes.choose(knitted, request) catch e {
    message = reports.size_error("f", e)
    (_, some(advice)) = message.cut_text(" give ") else return
    (options, _) = advice.cut_text(" in place of ")
    width = 1 + 2 * rows[0].frame[0].uses
    if options.contains("--width") { expect sizes.choose(knitted, :width(width)) succeeds }
    if options.contains("--repeats") { expect sizes.choose(knitted, :repeats(2)) succeeds }
    return
  }
}

// Each row comes round again, so the later ones refer to rows of one, two and three digits.
test "a knitter can follow a tall chart" {
  rows = List.filled_by(120, index => Row {
    left: List.filled(index, Square.slip) + List.filled(120 - index, Square.purl),
    frame: [:over, :right, :cable],
    right: [:knit],
  })

  check_knitting(rows + rows, 2, each(Method.all), starts_on_wrong_side: false)
}

test "a mistake in a chart is shown with its line" with scenarios {
  with_tool(() => {
    expect run_command("", input: lace.replace("| < <", "< | <")) == refused("""
      stdin:13: the frame cuts through `<<>>`: move this row's `|` beside it
            - < | < > > - - | -  3
      """)
    expect run_command("", input: "legend:\n. = k\n<<>> = 2/2 RC\nchart:\n. <|<>> .|\n")
      == refused("""
        stdin:5: the frame cuts through `<<>>`: move this row's `|` beside it
          . <|<>> .|
        """)
    expect run_command("", input: "first row: wrong side\n{lace}") == refused("""
      stdin:14: row 3 is worked from the wrong side, but `<<>>` (2/2 RC) has no wrong-side form: add `, wrong side NAME` to it in the legend
            - | < < > > - - | -  3
      """)
    expect run_command("", input: "# \u{1b}[2J")
      == refused("stdin:1: this line has a control character")
    expect run_command("", input: "legend:\nchart:")
      == refused("stdin: there are no rows after `chart:`")
    expect run_command("", input: "chart:\n.") == refused(
      "stdin: there's no `legend:` line: a chart has `legend:` and its symbols, and then `chart:` and its rows"
    )
    expect run_command("", input: "size: 3\n{lace}") == refused("""
      stdin:1: only comments, one `title: TEXT`, one `first row: right side` or `first row: wrong side`, one `plain rows: stockinette`, `plain rows: garter` or `plain rows: as set`, one `garter edge: N` with N from 1 to 65535, and one `repeat from: N` with N from 1 up can come before `legend:`
        size: 3
      """)
    expect run_command("", input: "garter edge: 3\n{lace}") == refused("""
      stdin:1: `garter edge:` is only worked in plain rows, so it needs `plain rows:`
        garter edge: 3
      """)
    expect run_command("", input: [0xff]) == refused("stdin: a chart has to be UTF-8 text")
  })
}

test "the dot after a row number isn't knitted" with scenarios {
  with_tool(() => {
    expect run_command("", input: "legend:\n. = k\n- = p\nchart:\n2. ..--\n1. ..--\n")
      == refused("""
        stdin:6: can't tell if the `.` after 1 is a square: take it out, or put a space before it
          1. ..--
        """)
  })
}

test "a number in the right margin is more of the row, after a mark" with scenarios {
  with_tool(() => {
    heading = "legend:\n. = k\n- = p\nchart:\n"
    expect run_command("", input: "{heading}1. 1\n") == refused("""
      stdin:5: can't tell if the `.` after 1 is a square: take it out, or put a space before it
        1. 1
      """)
    expect run_command("", input: "{heading}1.\n") == printed("Cast on 1 st.\nRow 1 (RS): k1.")
  })
}

test "a legend below the chart is to be put first" with scenarios {
  with_tool(() => {
    expect run_command("", input: "chart:\n....\nlegend:\n. = k\n")
      == refused("stdin:1: `chart:` is above `legend:`: put the legend first\n  chart:")
  })
}

test "a refusal says what's true of the headings, whatever their order" {
  kinds = ["legend:", "chart:", " Chart: ", ". = k", ""]
  lines = [each(kinds), each(kinds), each(kinds), each(kinds)]
  message = (chart.parse(lines.join("\n")).title else "") catch e { reports.chart_error("f", e) }

  legend_at = lines.find("legend:")
  charts_at = [0, 1, 2, 3].filter(at => lines[at] is "chart:" | " Chart: ")
  expect message.starts_with("f: there's no `legend:` line") == (legend_at is none)
  expect message.starts_with("f: there's no `chart:` line")
    == (legend_at is not none and charts_at.is_empty())

  if legend_at is some(top) and charts_at.first() is some(first) and charts_at.all(at => at < top) {
    expect message
      == "f:{first + 1}: `chart:` is above `legend:`: put the legend first\n  {lines[first]}"
  } else {
    expect not message.contains("is above")
  }
}

// What the user is told about a chart with this legend and these rows.
fn complaint(entries: Str, rows: Str) -> Text {
  text = "first row: right side\nlegend:\n{entries}\nchart:\n{rows}"
  _ = chart.parse(text) catch e { return reports.chart_error("f", e).lines()[0] }
  "nothing"
}

test complaint {
  ". k", "."                   => "f:3: expected a symbol, an equals sign and a stitch, as in `O = yo`"
  "1 = k", "."                 => "f:3: a symbol can't contain `|` or a digit, which mark frames and rows"
  ". = k\n. = p", "."          => "f:4: `.` is already in the legend"
  ". = k\n.. = p", "."         => "f:4: `..` can't be told from `.`, since one is the start of the other"
  ". = k, uses 2", "."         => "f:3: `k` already means a stitch that uses 1 and makes 1"
  ". = k, uses two", "."       => "f:3: `uses two` needs a whole number from 0 to 65535"
  ". = k1", "."                => "f:3: leave the number out of `k1`, since instructions add their own"
  ". = k4tog", "."             => "f:3: `k4tog` isn't a standard stitch, so give its counts, as in `k4tog, uses N, makes N`"
  ". = k to end", "."          => "f:3: `k to end` can't be a stitch's name, since instructions use those words for a repeat"
  "x = no stitch, uses 1", "x" => "f:3: `no stitch` is a placeholder, so it stands alone, as in `x = no stitch`"
  ". = k, twice", "."          => "f:3: didn't expect `twice`: a stitch may have one each of `uses N`, `makes N` and `wrong side NAME`"
  ". = k*", "."                => "f:3: `k*` can't be a stitch's name, since instructions use ( ) [ ] * and ;"
  "x = no stitch", "x"         => "f:5: this row has no stitches"
  ". = k", ". ?"               => "f:5: `?` isn't in the legend"
  "<> = k", "<"                => "f:5: this row has the start of `<>`, but not the rest"
  ". = k", ". | ."             => "f:5: a frame needs one `|` on each side, with at least one square between them"
  ". = k", ". 3\n. 1"          => "f:5: this is row 2, but it's numbered 3: draw every row, with row 1 at the bottom, unless `plain rows:` leaves it out"
  ". = k", ". 2\n. 1"          => "nothing"
}

test "a missing file or a wrong option exits with 2" with scenarios {
  with_tool(() => {
    expect run_command("x")
      == CommandResult { exit_code: 2, stderr: "knit: \"x\": no such file or folder\n" }
    expect run_command(
      each("lace --sideways", "lace -w 0", "lace -r -1", "lace -w 8 -r 1")
    ).exit_code == 2
    expect run_command("--help").stdout.contains("--circular")
  })
}

test "a reader that goes away ends the tool with 141" with scenarios {
  with_tool(() => {
    process = start_command("lace")
    process.close_output()
    expect process.wait_for_exit(1m) == 141
  })
}
