import server/scenarios { run_command }
import ./command { printed, refused, with_tool }
import ./copyist { Plan }
import ./knitter { Row, Sketch }
import ./model_checks { check_repeats_of }
import ./samples { ending, key, stockinette }

test "the first row to repeat has to use what the last one leaves" {
  expect ending(1, ["..O.", "...."])
    == "can't repeat from row 1: row 1 uses 3 sts, but row 2 leaves 4 sts"
  expect ending(2, ["..O.", "./."], :flat, stockinette)
    == "can't repeat from row 2: row 2 uses 4 sts, but row 4 leaves 3 sts"
  expect ending(2, ["..", "bb"], :circular)
    == "can't repeat from round 2: round 2 uses 2 sts, but round 2 leaves 0 sts"
}

test "the count may change before the repeat, or within it if it comes back" {
  expect ending(2, ["..O.", "...."], :circular) == "Rep round 2 for pattern."
  expect ending(1, ["..O.", "./."], :flat, stockinette) == "Rep rows 1-4 for pattern."
  expect ending(2, [".b", "b", "c"], :circular) == "Rep rounds 2-3 for pattern."
}

test "the frame may step sideways where the repeat starts again, but not change its width" {
  expect ending(1, [".|..|.", "|..|.."]) == "Rep rows 1-2 for pattern."
  expect ending(1, ["|..|.", "|/|.O"])
    == "can't repeat from row 1: row 1 uses 2 sts in the frame and 1 outside it, "
      + "but row 2 leaves 1 st in the frame and 2 outside it"
}

fn changes_sides(first: Int, last: Int) -> Text {
  "can't repeat from row {first}: it would be worked from the other side after row {last}, so the "
    + "fabric wouldn't look like the chart: repeat an even number of rows"
}

test "an odd number of flat rows would change sides, but rounds never do" {
  expect ending(1, ["..", "..", ".."]) == changes_sides(1, 3)
  expect ending(2, [".."], :flat, stockinette) == changes_sides(2, 2)
  expect ending(2, ["..", ".."], :flat, "first row: wrong side") == changes_sides(2, 2)
  expect ending(1, ["<>"]) == changes_sides(1, 1)
  expect ending(1, ["..", "..", ".."], :circular) == "Rep rounds 1-3 for pattern."
}

test "rows that are the same from both sides can be repeated, however many there are" {
  rib = each("..--", "|..--|", ".|.-|-", ".|-.|-", "|.-|.x-", ".|.--.|.--")
  expect ending(1, [rib]) == "Rep row 1 for pattern."
  expect ending(2, [rib.replace("-", "."), rib]) == "Rep row 2 for pattern."
  expect ending(2, [rib, rib], :flat, "plain rows: as set") == "Rep rows 2-4 for pattern."
}

test "every repeated row has to be the same from both sides, at every size" {
  expect ending(1, [".-.-."]) == changes_sides(1, 1)
  expect ending(1, ["|.|-"]) == changes_sides(1, 1)
  expect ending(1, [".-", "..", ".-"]) == changes_sides(1, 3)
  expect ending(2, [".-", ".-"], :flat, stockinette) == changes_sides(2, 4)
}

test "the page ends by saying which rows to repeat" with scenarios {
  with_tool(() => {
    scarf = "title: Eyelet scarf\nplain rows: stockinette\ngarter edge: 2\nrepeat from: 1\n"
      + "legend:\n. = k\nO = yo\n/ = k2tog\n"
      + "chart:\n.. | O/.. | .. 3\n.. | ..O/ | .. 1\n"
    expect run_command("", input: scarf) == printed("""
      Eyelet scarf

      Cast on a multiple of 4 sts plus 4 (8, 12, 16, ...).
      Row 1 (RS): k2, *k2tog, yo, k2; rep from * to last 2 sts, k2.
      Row 2 (WS): k2, p to last 2 sts, k2.
      Row 3 (RS): k2, *k2, k2tog, yo; rep from * to last 2 sts, k2.
      Row 4 (WS): k2, p to last 2 sts, k2.
      Rep rows 1-4 for pattern.
      """)

    cable = "Repeat From: 3\nplain rows: as set\n"
      + "legend:\n. = k\n- = p\nm = M1\nx = no stitch\n<<>> = 2/2 RC\n"
      + "chart:\n-- | .... -- | 5\n-- | <<>> -- | 3\n-- | ..m. -- | 1\n"
    expect run_command("--width 17", input: cable) == printed("""
      Cast on 17 sts.
      Row 1 (RS): [p2, k1, M1, k2] 3 times, p2. (20 sts)
      Row 2 (WS): k2, [p4, k2] 3 times.
      Row 3 (RS): [p2, 2/2 RC] 3 times, p2.
      Row 4 (WS): k2, [p4, k2] 3 times.
      Row 5 (RS): [p2, k4] 3 times, p2.
      Row 6 (WS): k2, [p4, k2] 3 times.
      Rep rows 3-6 for pattern.
      """)

    moss = "first row: wrong side\nrepeat from: 2\n"
      + "legend:\n. = k\n- = p\n"
      + "chart:\n3 .-.-.\n-.-.- 2\n1 -----\n"
    expect run_command("", input: moss) == printed("""
      Cast on 5 sts.
      Row 1 (WS): k5.
      Row 2 (RS): [p1, k1] twice, p1.
      Row 3 (WS): [p1, k1] twice, p1.
      Rep rows 2-3 for pattern.
      """)
  })
}

test "rounds are repeated, from a plain one or just the last" with scenarios {
  with_tool(() => {
    eyelets = "plain rows: stockinette\nrepeat from: 2\n"
      + "legend:\n. = k\n- = p\nO = yo\n/ = k2tog\n"
      + "chart:\n| .O/. | 3\n| ---- | 1\n"
    expect run_command("--circular --width 24", input: eyelets) == printed("""
      Cast on 24 sts.
      Join to work in the round.
      Rnd 1: p24.
      Rnd 2: k24.
      Rnd 3: [k1, k2tog, yo, k1] 6 times.
      Rnd 4: k24.
      Rep rounds 2-4 for pattern.
      """)

    rib = "repeat from: 2\nlegend:\n. = k\n- = p\nchart:\n| --.. |\n| .... |\n"
    expect run_command("--circular --repeats 20", input: rib) == printed("""
      Cast on 80 sts.
      Join to work in the round.
      Rnd 1: k80.
      Rnd 2: [k2, p2] 20 times.
      Rep round 2 for pattern.
      """)
  })
}

test "one flat row is repeated only if it's the same from both sides" with scenarios {
  with_tool(() => {
    heading = "repeat from: 1\nlegend:\n. = k\n- = p\nchart:\n"
    expect run_command("", input: "{heading}|..--|\n") == printed("""
      Cast on a multiple of 4 sts (4, 8, 12, ...).
      Row 1 (RS): *p2, k2; rep from * to end.
      Rep row 1 for pattern.
      """)
    expect run_command("", input: "{heading}.-.-.\n") == refused("""
      stdin:1: can't repeat from row 1: it would be worked from the other side after row 1, so the fabric wouldn't look like the chart: repeat an even number of rows
        repeat from: 1
      """)
  })
}

test "a row to repeat from has to be on the page, whatever the size" with scenarios {
  with_tool(() => {
    garter = "plain rows: garter\nrepeat from: 5\nlegend:\n. = k\nchart:\n.... 3\n.... 1\n"
    expect run_command("", input: garter)
      == refused("stdin:2: there's no row 5 to repeat from: the last is row 4\n  repeat from: 5")

    first = each("3", "99999999999999999999")
    rib = "repeat from: {first}\nlegend:\n. = k\n- = p\nchart:\n| --.. |\n| .... |\n"
    expect run_command("--circular --width 7", input: rib) == refused("""
      stdin:1: there's no round {first} to repeat from: the last is round 2
        repeat from: {first}
      """)
  })
}

test "a repeat that would leave stitches over is refused, whatever the size" with scenarios {
  with_tool(() => {
    size = each("", "--repeats 1", "--width 6", "--width 5")
    expect run_command(size, input: "repeat from: 1\nplain rows: garter\n{key}.O|..|O.\n")
      == refused("""
        stdin:1: can't repeat from row 1: row 1 uses 2 sts in the frame and 2 outside it, but row 2 leaves 2 sts in the frame and 4 outside it
          repeat from: 1
        """)
  })
}

test "rows are repeated exactly when working them again would make the chart" (
  sketch: Sketch,
  plan: Plan,
) {
  check_repeats_of(knitter.draw(Sketch { ..sketch, height: 1 + sketch.height % 6 }), plan)
}

// Generated rows seldom come back to their first count, or read the same from both sides. These all
// keep the count, and have a yo in each place that matters. The top one is drawn as row 4.
test "a repeat is refused exactly when it changes sides or meets a double yo" {
  kinds = [
    Row { left: [:knit], frame: [:knit, :purl], right: [:purl] },
    Row { left: [:over], frame: [:knit, :purl], right: [:right] },
    Row { left: [:right], frame: [:knit, :purl], right: [:over] },
    Row { left: [:knit], frame: [:bind_off, :over, :over, :bind_off], right: [:purl] },
  ]

  check_repeats_of([each(kinds), each(kinds), each(kinds)], Plan {
    kind: :as_set,
    edge: 0,
    is_circular: each(false, true),
    drawn_anyway: [2],
  })
}
