// Compares the program with its three models: the knitter, the copyist and the repeater. The tests
// of each subject choose the charts.
import ./chart { ChartError }
import ./copyist { Plan }
import ./knitter { Row }
import ./main { write_out }
import ./pattern { PatternError }
import ./pattern_rows { Method }
import ./repeater { Piece }
import ./reports
import ./sizes { Request, SizeError }
import ./stitches { Times }

// Has the model knitter follow the printed words, which the proofs stop short of. Each way to ask
// for a size has to make the chart, or else be refused for the reason that the docs give.
pub fn check_knitting(rows: [Row], repeats: Times, method: Method, starts_on_wrong_side: Bool) {
  text = knitter.chart_text(rows, starts_on_wrong_side)
  has_frame = rows.any(row => knitter.has_stitch(row.frame))
  size: Times = if has_frame { repeats } else { 1 }
  charted = knitter.charted_stitches(rows, size, method == :circular, starts_on_wrong_side)
  width = knitter.used(charted[0].stitches)
  if width == 0 {
    requests: List<Request?> = [none, some(:width(repeats)), some(:repeats(repeats))]
    for request in requests {
      expect write_out(text, method, request) fails :nothing_to_cast_on(_)
    }

    return
  }

  sized_page = write_out(text, method, :repeats(size))
  expect knitter.knit(sized_page) == charted
  expect knitter.has_note(sized_page) == knitter.needs_note(charted)
  if not has_frame {
    expect write_out(text, method, :repeats(repeats + 1)) fails :no_frame(_)
  }

  if has_frame and rows[0].frame.all(square => square.uses == 0) {
    expect write_out(text, method, :width(width)) fails :needs_repeats
  } else {
    expect write_out(text, method, :width(width)) == sized_page
  }

  if rows.any(row => knitter.has_stitch(row.frame) and row.frame.all(square => square.uses == 0)) {
    expect write_out(text, method, none) fails :needs_size(_, _)
  } else {
    // A count that's right at two sizes has the right step and the right edges.
    page = write_out(text, method, none)
    expect knitter.knit(page, if has_frame { size } else { none }) == charted
    larger = knitter.charted_stitches(rows, size + 1, method == :circular, starts_on_wrong_side)
    if has_frame { expect knitter.knit(page, size + 1) == larger }

    // With two repeats or more, each stitch has had every neighbor that it has at any size.
    expect knitter.has_note(page) == knitter.needs_note(larger)
  }
}

// The page, or the refusal. The line of an endless frame is left out, as it moves if rows are
// added.
fn outcome(text: Str, method: Method, request: Request?) -> Text {
  write_out(text, method, request) catch e {
    match e {
      ChartError(error) => panic("{reports.chart_error("f", error)}")
      PatternError(error) => reports.pattern_error("f", method, error)
      SizeError(:needs_size(_, takes_width)) => "needs a size, and takes a width: {takes_width}"
      SizeError(error) => reports.size_error("f", error)
    }
  }
}

// The short chart has to give the words that the full one does, or the model's refusal.
pub fn check_plain_rows(drawn: [Row], plan: Plan) {
  if knitter.uses_no_stitches(drawn[0]) { return }

  short = copyist.copy_out(drawn, plan)
  full = knitter.chart_text(short.rows, plan.starts_on_wrong_side)
  method: Method = if plan.is_circular { :circular } else { :flat }
  requests: List<Request?> = [none, some(:repeats(1)), some(:repeats(3)), some(:width(12))]
  for request in requests {
    expect outcome(short.text, method, request)
      == (short.refusal else outcome(full, method, request))
  }
}

// From any row, and from one too many, the setting has to add its line to the page and change
// nothing else, or bring the model's refusal.
fn check_repeats(text: Str, piece: Piece) {
  method: Method = if piece.is_circular { :circular } else { :flat }
  requests: List<Request?> = [none, some(:repeats(2)), some(:width(12))]
  without = requests.map(request => outcome(text, method, request))
  for first in 1..=piece.rows.size + 1 {
    objection = repeater.objection(piece, first)
    for index, request in requests {
      found = outcome("repeat from: {first}\n{text}", method, request)
      if objection is some(words) {
        expect found.starts_with("f:1: ") and found.ends_with("\n  repeat from: {first}")
        expect found.contains(words)
      } else if without[index].contains("Cast on ") {
        expect found == without[index] + repeater.closing_line(piece, first)
      } else {
        expect found == without[index]
      }
    }
  }
}

// The rows are tried as a whole chart, and with plain rows between them.
pub fn check_repeats_of(rows: [Row], plan: Plan) {
  if knitter.uses_no_stitches(rows[0]) { return }

  piece = Piece {
    rows,
    is_circular: plan.is_circular,
    starts_on_wrong_side: plan.starts_on_wrong_side,
  }

  check_repeats(knitter.chart_text(rows, plan.starts_on_wrong_side), piece)

  short = copyist.copy_out(rows, plan)
  if short.refusal is not none { return }
  check_repeats(short.text, Piece { ..piece, rows: short.rows, plain_numbers: short.plain_numbers })
}
