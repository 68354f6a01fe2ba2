import server/scenarios { run_command }
import ./command { lace, refused, with_tool }
import ./knitter { Row, Sketch, Square }
import ./main { write_out }
import ./pattern { PatternError }
import ./reports
import ./samples { pattern_of }

test "a width is the edges and one or more repeats" {
  knitted = pattern_of([". x | . . O . . | . ."])
  expect repeats_for(knitted, :width(7)) == 1
  expect repeats_for(knitted, :width(43)) == 10
  expect repeats_for(knitted, :width(each(1, 3, 6, 8, 42))) fails :misfit(_, _)
  expect repeats_for(knitted, :repeats(5)) == 5
}

test "a chart with no frame has one size" {
  knitted = pattern_of([". . ."])
  expect repeats_for(knitted, each(Request.width(3), Request.repeats(1))) == 1
  expect repeats_for(knitted, each(Request.width(6), Request.repeats(2))) fails :no_frame(3)
}

test "a width can't size a frame that starts from nothing" {
  knitted = pattern_of([". | x | .", ". | O | ."])
  expect repeats_for(knitted, :width(2)) fails :needs_repeats
  expect repeats_for(knitted, :repeats(4)) == 4
}

test "a chart is written for every size if the needles show when each repeat ends" {
  expect choose(pattern_of([". | . O | ."]), none) == :every_size
  expect choose(pattern_of([". | x | ."]), none) == :repeats(1)
  expect choose(pattern_of([". | O | ."]), none) fails :needs_size(_, _)
}

test nearest_widths {
  1, Count { edges: 3, per_repeat: 4 }  => (none, 7)
  3, Count { edges: 3, per_repeat: 4 }  => (none, 7)
  8, Count { edges: 3, per_repeat: 4 }  => (7, 11)
  42, Count { edges: 3, per_repeat: 4 } => (39, 43)
}

test "a size that the chart can't make is refused" with scenarios {
  with_tool(() => {
    takes = "lace: the chart takes a multiple of 6 sts plus 2"
    expect run_command("lace -w 30")
      == refused("{takes}, so it can't be 30 wide: the nearest widths are 26 and 32")
    expect run_command("lace -w 2")
      == refused("{takes}, so it can't be 2 wide: the smallest width is 8")
    expect run_command("--width 21", input: "legend:\n. = k\n- = p\nchart:\n..|--..|\n") == refused(
      "stdin: the chart takes a multiple of 4 sts plus 2, so it can't be 21 wide: the nearest widths are 18 and 22"
    )
    expect run_command("-w 14", input: lace.replace("|", ""))
      == refused("stdin: the chart has no frame to repeat, so it's always 8 sts wide")
    expect run_command("-w 1", input: "legend:\n. = k\nO = yo\nchart:\n.|O|") == refused(
      "stdin: the frame uses none of the cast-on stitches, so give --repeats in place of --width"
    )
    expect run_command("", input: "legend:\n. = k\nO = yo\nchart:\n.|O|") == refused("""
      stdin:5: this row's frame uses no stitches, so it can't be repeated "to end": give --repeats
        .|O|
      """)
    expect run_command("", input: "legend:\n. = k\nO = yo\n_ = BO\nchart:\n.|O|\n.|_|")
      == refused("""
        stdin:6: this row's frame uses no stitches, so it can't be repeated "to end": give --width or --repeats
          .|O|
        """)
  })
}

test "a width that's refused comes with the nearest that can be knitted" (
  sketch: Sketch,
  asked: u8,
) {
  rows = knitter.draw(sketch)
  edges = (rows[0].left + rows[0].right).sum(square => square.uses)
  step = rows[0].frame.sum(square => square.uses)
  if step == 0 { return }

  width: Width = Int(asked) + 1
  widths = List.filled_by(width + 1, index => edges + step * (index + 1))
  page = write_out(knitter.chart_text(rows, false), :flat, :width(width)) catch SizeError(error) {
    above = widths.first_where(other => other > width) else panic("too few widths")
    advice = match widths.last_where(other => other < width) {
      some(below) => "the nearest widths are {below} and {above}"
      none => "the smallest width is {above}"
    }

    expect not widths.has(width)
    expect reports.size_error("f", error).ends_with(", so it can't be {width} wide: {advice}")
    return
  }

  expect widths.has(width) and knitter.used(knitter.knit(page)[0].stitches) == width
}

// The frames are of every kind: they may use stitches or none, and make stitches or none.
test "a refused size only suggests options that the chart takes" {
  kinds = [Square.knit, :over, :bind_off, :blank]
  rows = [each(kinds), each(kinds), each(kinds)].map(square => Row {
    left: [:knit],
    frame: [square],
    right: [],
  })

  text = knitter.chart_text(rows, false)
  knitted = pattern.follow(chart.parse(text), :flat) catch PatternError(_) { return }
  request: Request? = each(none, some(Request.width(1)), some(Request.repeats(2)))

  _ = choose(knitted, request) catch e {
    message = reports.size_error("f", e)
    (_, some(advice)) = message.cut_text(" give ") else return
    (options, _) = advice.cut_text(" in place of ")
    width = 1 + 2 * rows[0].frame[0].uses
    if options.contains("--width") { expect choose(knitted, :width(width)) succeeds }
    if options.contains("--repeats") { expect choose(knitted, :repeats(2)) succeeds }
    return
  }
}
