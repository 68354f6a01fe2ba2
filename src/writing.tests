import server/scenarios { run_command }
import ./command { lace, printed, with_tool }
import ./knitter { Row, Sketch, Square }
import ./main { write_out }
import ./model_checks { check_knitting }

test "a width repeats the frame" with scenarios {
  with_tool(() => {
    expect run_command(each("lace --width 32", "lace --repeats 5")) == printed("""
      Little lace

      Cast on 32 sts.
      Row 1 (RS): p1, k30, p1.
      Row 2 (WS): k1, [p2, p2tog, yo, ssp, yo] 5 times, k1.
      Row 3 (RS): p1, [p2, 2/2 RC] 5 times, p1.
      """)
  })
}

test "with no size, a framed chart is written for all of them" with scenarios {
  with_tool(() => {
    expect run_command("lace") == printed("""
      Little lace

      Cast on a multiple of 6 sts plus 2 (8, 14, 20, ...).
      Row 1 (RS): p1, k to last st, p1.
      Row 2 (WS): k1, *p2, p2tog, yo, ssp, yo; rep from * to last st, k1.
      Row 3 (RS): p1, *p2, 2/2 RC; rep from * to last st, p1.
      """)
    expect run_command("", input: lace.replace("|", "")) == run_command("lace -r 1")
    expect run_command("", input: "legend:\n. = k\n/ = k2tog\nV = kfb\nchart:\n.|/|\n/|V|")
      == printed("""
        Cast on 3 sts or more.
        Row 1 (RS): *kfb; rep from * to last 2 sts, k2tog. (a multiple of 2 sts plus 1)
        Row 2 (WS): p1, *p2tog; rep from * to end. (2 sts or more)
        """)
  })
}

test "two repeats are worked twice" with scenarios {
  with_tool(() => {
    expect run_command("lace -r 2").stdout.contains("Row 3 (RS): p1, [p2, 2/2 RC] twice, p1.\n")
  })
}

test "a counted repeat that holds brackets has a star, on the wrong side too" with scenarios {
  with_tool(() => {
    bobbles = "first row: wrong side\n"
      + "legend:\n. = k\nO = yo\n/ = k2tog\nQ = k tbl\nB = MB, uses 1, makes 1, wrong side MBP\n"
      + "chart:\nQ | ///O.O.O.B | Q\n"
    expect run_command("--width 32", input: bobbles) == printed("""
      Cast on 32 sts.
      Row 1 (WS): p1 tbl, *(p2tog) 3 times, [yo, p1] 3 times, MBP; rep from * 2 more times, p1 tbl.
      """)
  })
}

const gathers = """
  legend:
    . = k
    O = yo
    / = k2tog
    x = no stitch
  chart:
    . | x x x x x x / / / | .
    . | / / / x x x . . . | .
    O | . O . O . O . . . | /
  """

test "a row that changes the count says what it leaves" with scenarios {
  with_tool(() => {
    expect run_command("-w 26", input: gathers) == printed("""
      Cast on 26 sts.
      Row 1 (RS): k2tog, *k3, [yo, k1] 3 times; rep from * 3 more times, yo. (38 sts)
      Row 2 (WS): p1, [(p2tog) 3 times, p3] 4 times, p1. (26 sts)
      Row 3 (RS): k1, (k2tog) 12 times, k1. (14 sts)
      """)
    expect run_command("-w 14", input: gathers).stdout.contains("; rep from * once more, yo.")
  })
}

test "the largest width doesn't overflow" with scenarios {
  with_tool(() => {
    expect run_command("-w 9223372036854775807", input: "legend:\nV = kfb\nchart:\n|V|")
      == printed("""
        Cast on 9223372036854775807 sts.
        Row 1 (RS): (kfb) 9223372036854775807 times. (18446744073709551614 sts)
        """)
  })
}

test "a long row refers to the first one that's the same" with scenarios {
  with_tool(() => {
    rows = "-|./O|-\n-|...|-\n".repeat(3)
    expect run_command("-c", input: "legend:\n. = k\n- = p\nO = yo\n/ = k2tog\nchart:\n{rows}")
      == printed("""
        Cast on a multiple of 3 sts plus 2 (5, 8, 11, ...).
        Join to work in the round.
        Rnd 1: p1, k to last st, p1.
        Rnd 2: p1, *yo, k2tog, k1; rep from * to last st, p1.
        Rnd 3: p1, k to last st, p1.
        Rnd 4: rep round 2.
        Rnd 5: p1, k to last st, p1.
        Rnd 6: rep round 2.
        """)
  })
}

test "a flat row refers to an earlier one too" with scenarios {
  with_tool(() => {
    rows = ".|....|.\n.|O/..|.\n".repeat(2)
    expect run_command("", input: "legend:\n. = k\nO = yo\n/ = k2tog\nchart:\n{rows}")
      == printed("""
        Cast on a multiple of 4 sts plus 2 (6, 10, 14, ...).
        Row 1 (RS): k1, *k2, k2tog, yo; rep from * to last st, k1.
        Row 2 (WS): p to end.
        Row 3 (RS): rep row 1.
        Row 4 (WS): p to end.
        """)
  })
}

// How the second of two equal rounds is written, if each is one stitch with a name of this size.
fn second_round(name_size: Size) -> Text {
  text = "legend:\nB = {"B".repeat(name_size)}, uses 1, makes 1\nchart:\nB\nB"
  write_out(text, :circular, none).lines()[3]
}

test "only a row of more than 30 bytes refers to another" {
  expect second_round(30) == "Rnd 2: {"B".repeat(30)}."
  expect second_round(31) == "Rnd 2: rep round 1."
}

test "a knitter who follows the instructions makes the chart" (
  sketch: Sketch,
  method: Method,
  repeats: knitter.Few,
) {
  check_knitting(knitter.draw(sketch), repeats, method, sketch.starts_on_wrong_side)
}

// Generated charts may miss a stitch, so each is tried alone, in a run, in a group and as the
// repeat.
test "a knitter can work every stitch from either side" {
  square = each(Square.all)
  row = Row {
    left: [square, :knit, square, square, :knit],
    frame: each([square].repeat(1), [square, :knit]),
    right: [Square.purl, square].repeat(3),
  }

  check_knitting([row], each(1, 3), :flat, starts_on_wrong_side: each(false, true))
}

// Each row comes round again, so the later ones refer to rows of one, two and three digits.
test "a knitter can follow a tall chart" {
  rows = List.filled_by(120, index => Row {
    left: List.filled(index, Square.slip) + List.filled(120 - index, Square.purl),
    frame: [:over, :right, :cable],
    right: [:knit],
  })

  check_knitting(rows + rows, 2, each(Method.all), starts_on_wrong_side: false)
}
