import server/scenarios { run_command, write_file }
import ./command { printed, with_tool }
import ./knitter { Row, Square }
import ./model_checks { check_knitting }
import ./samples { key, stockinette }

test "a page says how to count a bind-off that a stitch follows" with scenarios {
  with_tool(() => {
    write_file("band.chart", "title: Buttonhole\n{key}......\n..cc..\n..bb..\n")
    expect run_command("band.chart") == printed("""
      Buttonhole

      Note: BO counts only the sts bound off. The st left on the right needle is counted in the sts that follow.
      Cast on 6 sts.
      Row 1 (RS): k2, BO2, k2. (4 sts)
      Row 2 (WS): p2, CO2, p2. (6 sts)
      Row 3 (RS): k6.
      """)
    expect run_command("", input: "{key}xx....\nbb....\n......\n") == printed("""
      Note: BO counts only the sts bound off. The st left on the right needle is counted in the sts that follow.
      Cast on 6 sts.
      Row 1 (RS): k6.
      Row 2 (WS): BO2, p4. (4 sts)
      Row 3 (RS): k4.
      """)
    expect run_command("--circular", input: "{key}|bb...|\n") == printed("""
      Note: BO counts only the sts bound off. The st left on the right needle is counted in the sts that follow.
      Cast on a multiple of 5 sts (5, 10, 15, ...).
      Join to work in the round.
      Rnd 1: *k3, BO2; rep from * to end. (a multiple of 3 sts)
      """)
  })
}

test "a row that only ends by binding off needs no note" with scenarios {
  with_tool(() => {
    expect run_command("", input: "{key}xxbbbb\nbb....\n") == printed("""
      Cast on 6 sts.
      Row 1 (RS): k4, BO2. (4 sts)
      Row 2 (WS): BO4. (0 sts)
      """)
  })
}

test "a round that binds off every stitch needs no note" with scenarios {
  with_tool(() => {
    expect run_command("--circular", input: "{key}|bb|b\n|..|.\n") == printed("""
      Cast on a multiple of 2 sts plus 1 (3, 5, 7, ...).
      Join to work in the round.
      Rnd 1: k to end.
      Rnd 2: BO to end. (0 sts)
      """)
  })
}

test "a round that ends by binding off needs the note, even if it's the last" with scenarios {
  with_tool(() => {
    expect run_command("--circular", input: "{stockinette}\n{key}bb......\n") == printed("""
      Note: BO counts only the sts bound off. The st left on the right needle is counted in the sts that follow.
      Cast on 8 sts.
      Join to work in the round.
      Rnd 1: k6, BO2. (6 sts)
      Rnd 2: k6.
      """)
    expect run_command("--circular --repeats 1", input: "{key}|bb...|\n") == printed("""
      Note: BO counts only the sts bound off. The st left on the right needle is counted in the sts that follow.
      Cast on 5 sts.
      Join to work in the round.
      Rnd 1: k3, BO2. (3 sts)
      """)
  })
}

test "a bind-off that's spelled out is a BO" with scenarios {
  with_tool(() => {
    cast_off = "legend:\n. = k\nz = Cast Off, uses 1, makes 0\nchart:\nz...\n..zz..\n"
    expect run_command("", input: cast_off) == printed("""
      Note: BO counts only the sts bound off. The st left on the right needle is counted in the sts that follow.
      Cast on 6 sts.
      Row 1 (RS): k2, BO2, k2. (4 sts)
      Row 2 (WS): BO1, p3. (3 sts)
      """)

    bind_off = "legend:\n. = k\n- = p\nz = bind-off\nchart:\n2zzzz\n1 - ...\n"
    expect run_command("--circular", input: bind_off) == printed("""
      Cast on 4 sts.
      Join to work in the round.
      Rnd 1: k3, p1.
      Rnd 2: BO4. (0 sts)
      """)
  })
}

// What follows a bind-off may be across a placeholder, a side of the frame, or the end of a repeat
// or of a round.
test "a page has the note exactly when a stitch or the next round follows a bind-off" {
  kinds = [Square.bind_off, :knit, :over, :blank]
  row = Row { left: [each(kinds)], frame: [each(kinds), each(kinds)], right: [each(kinds)] }
  if not knitter.has_stitch(row.left + row.frame + row.right) { return }

  for repeats in 1..=3 {
    for starts_on_wrong_side in [false, true] {
      check_knitting([row], repeats, :flat, starts_on_wrong_side)
    }

    check_knitting([row], repeats, :circular, starts_on_wrong_side: false)
  }
}
