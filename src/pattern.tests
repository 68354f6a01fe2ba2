import server/scenarios { run_command }
import ./command { printed, refused, with_tool }
import ./samples { key, stockinette, top_line, written }

const no_cast_on = "uses no stitches: leave the cast-on out of the chart, and start with the first "
  + "row that's worked"

test "a chart that draws its own cast-on is refused, whatever the size" with scenarios {
  with_tool(() => {
    size = each("", "--repeats 1", "--repeats 3", "--width 4")
    expect run_command("--circular {size}", input: "{key}....\ncccc\n")
      == refused("stdin:{top_line + 1}: round 1 {no_cast_on}\n  cccc")
    expect run_command(size, input: "{key}.|..|.\nO|OO|O\n")
      == refused("stdin:{top_line + 1}: row 1 {no_cast_on}\n  O|OO|O")
  })
}

test "one stitch is enough for row 1, and a later row needs none" with scenarios {
  with_tool(() => {
    expect run_command("--repeats 3", input: "{key}.|..|.\n.|cc|.\n") == printed("""
      Cast on 2 sts.
      Row 1 (RS): k1, CO6, k1. (8 sts)
      Row 2 (WS): p8.
      """)
    expect run_command("", input: "{key}cc\nb\n") == printed("""
      Cast on 1 st.
      Row 1 (RS): BO1. (0 sts)
      Row 2 (WS): CO2. (2 sts)
      """)
  })
}

test "a chart's other faults are reported before its cast-on" with scenarios {
  with_tool(() => {
    expect run_command("", input: "{key}.?\ncc\n")
      == refused("stdin:{top_line}: `?` isn't in the legend\n  .?")
    expect run_command("", input: "legend:\nc = CO\n^ = sk2p\nchart:\n^\nccc\n").stderr
      .starts_with("stdin:5: row 2 is worked from the wrong side")
    expect run_command("", input: "{key}...\ncc\n")
      == refused("stdin:{top_line}: row 2 uses 3 sts, but row 1 leaves 2 sts\n  ...\n  cc")
  })
}

test "the drawn rows' faults are reported before a plain row's" {
  expect written(stockinette, ["bb", "c", ".."])
    == "row 5 uses 2 sts, but row 3 leaves 1 st\n  ..\n  c"
  expect written(stockinette, ["c", "b", "c"]).starts_with("row 1 uses no stitches")
}

test "a plain row that can't be written is reported before the row to repeat from" with scenarios {
  with_tool(() => {
    expect run_command("", input: "repeat from: 9\nplain rows: garter\n{key}.OO.\n") == refused(
      "stdin:{top_line + 2}: row 2 has to work into a double yo: draw it, with its number\n  .OO."
    )
  })
}
