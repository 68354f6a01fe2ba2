// The command as a whole: its input, its options, its exit codes and the charts in examples/.
import server/scenarios { CommandResult, run_command, start_command }
import ./command { lace, printed, with_tool }

test "flat work reverses every other row" with scenarios {
  with_tool(() => {
    expect run_command("lace -w 8") == printed("""
      Little lace

      Cast on 8 sts.
      Row 1 (RS): p1, k6, p1.
      Row 2 (WS): k1, p2, p2tog, yo, ssp, yo, k1.
      Row 3 (RS): p3, 2/2 RC, p1.
      """)
    expect run_command(each("", "-"), input: lace) == run_command("lace")
  })
}

test "circular work reverses nothing" with scenarios {
  with_tool(() => {
    expect run_command("lace -w 8 --circular") == printed("""
      Little lace

      Cast on 8 sts.
      Join to work in the round.
      Rnd 1: p1, k6, p1.
      Rnd 2: p1, yo, ssk, yo, k2tog, k2, p1.
      Rnd 3: p3, 2/2 RC, p1.
      """)
  })
}

const feather_and_fan: [u8] = embed "../examples/feather-and-fan.chart"
const hat_crown: [u8] = embed "../examples/hat-crown.chart"
const horseshoe: [u8] = embed "../examples/horseshoe.chart"

test "the example charts are written as README.md shows" with scenarios {
  with_tool(() => {
    expect run_command("", input: feather_and_fan) == printed("""
      Feather and fan

      Cast on a multiple of 18 sts plus 2 (20, 38, 56, ...).
      Row 1 (RS): k to end.
      Row 2 (WS): k1, p to last st, k1.
      Row 3 (RS): k1, *(k2tog) 3 times, [yo, k1] 6 times, (k2tog) 3 times; rep from * to last st, k1.
      Row 4 (WS): k to end.
      """)
    expect run_command("--circular --width 96", input: hat_crown) == printed("""
      Cabled hat crown

      Cast on 96 sts.
      Join to work in the round.
      Rnd 1: [p2, k4, p2] 12 times.
      Rnd 2: [p2, 2/2 RC, p2] 12 times.
      Rnd 3: [p2tog, k4, p2tog] 12 times. (72 sts)
      Rnd 4: [p1, k4, p1] 12 times.
      Rnd 5: [p1, k2tog, ssk, p1] 12 times. (48 sts)
      Rnd 6: [p1, k2, p1] 12 times.
      Rnd 7: [k2tog, ssk] 12 times. (24 sts)
      Rnd 8: (k2tog) 12 times. (12 sts)
      """)
  })
}

test "a lace chart with a garter edge is copied as it's printed" with scenarios {
  with_tool(() => {
    expect run_command("", input: horseshoe) == printed("""
      Horseshoe scarf

      Cast on a multiple of 10 sts plus 7 (17, 27, 37, ...).
      Row 1 (RS): k3, *k1, yo, k3, sk2p, k3, yo; rep from * to last 4 sts, k4.
      Row 2 (WS): k3, p to last 3 sts, k3.
      Row 3 (RS): k3, *k2, yo, k2, sk2p, k2, yo, k1; rep from * to last 4 sts, k4.
      Row 4 (WS): k3, p to last 3 sts, k3.
      Row 5 (RS): k3, *k3, yo, k1, sk2p, k1, yo, k2; rep from * to last 4 sts, k4.
      Row 6 (WS): k3, p to last 3 sts, k3.
      Row 7 (RS): k3, *k4, yo, sk2p, yo, k3; rep from * to last 4 sts, k4.
      Row 8 (WS): k3, p to last 3 sts, k3.
      """)
  })
}

test "a missing file or a wrong option exits with 2" with scenarios {
  with_tool(() => {
    expect run_command("x")
      == CommandResult { exit_code: 2, stderr: "knit: \"x\": no such file or folder\n" }
    expect run_command(
      each("lace --sideways", "lace -w 0", "lace -r -1", "lace -w 8 -r 1")
    ).exit_code == 2
    expect run_command("--help").stdout.contains("--circular")
  })
}

test "a reader that goes away ends the tool with 141" with scenarios {
  with_tool(() => {
    process = start_command("lace")
    process.close_output()
    expect process.wait_for_exit(1m) == 141
  })
}
