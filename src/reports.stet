// Tells the user what's wrong with a chart, and shows where. `file` is the chart's name.
import ./chart { ChartError, Line }
import ./counts { Count }
import ./mismatches { Mismatch }
import ./pattern { PatternError }
import ./pattern_rows { Method, Unworkable }
import ./plain { PlainError, Unwritable }
import ./row_repeat { RepeatError }
import ./sizes { SizeError }
import ./writing { multiple_text, stitch_count }

pub fn chart_error(file: Str, error: ChartError) -> Text {
  match error {
    :missing_heading(heading) =>
      "{file}: there's no `{heading}` line: a chart has `legend:` and its symbols, and then "
        + "`chart:` and its rows"
    :no_rows => "{file}: there are no rows after `chart:`"

    // This line isn't safe to show.
    :in_line(line, :control_character) =>
      "{file}:{line.number}: {chart.LineError.control_character.message()}"
    :in_line(line, problem) => at_line(file, line, problem.message())
  }
}

pub fn pattern_error(file: Str, method: Method, error: PatternError) -> Text {
  match error {
    :no_wrong_side(Unworkable { number, source, stitch }) => at_line(
      file,
      source,
      "row {number} is worked from the wrong side, but `{stitch.symbol}` ({stitch.name}) has no "
        + "wrong-side form: add `, wrong side NAME` to it in the legend",
    )
    :mismatches(found) => found.map(mismatch => mismatch_text(file, method, mismatch)).join("\n")
    :nothing_to_cast_on(line) => at_line(
      file,
      line,
      "{method.row} 1 uses no stitches: leave the cast-on out of the chart, and start with the "
        + "first row that's worked",
    )
    :unwritable(Unwritable { number, below, reason }) =>
      at_line(file, below, unwritable_text(method, number, reason))
    :unrepeatable(setting, last, reason) =>
      at_line(file, setting.source, repeat_text(method, setting.digits, last, reason))
  }
}

pub fn size_error(file: Str, error: SizeError) -> Text {
  match error {
    :no_frame(width) =>
      "{file}: the chart has no frame to repeat, so it's always {stitch_count(width)} wide"
    :misfit(width, cast_on) => {
      advice = match sizes.nearest_widths(width, cast_on) {
        (some(below), above) => "the nearest widths are {below} and {above}"
        (none, smallest) => "the smallest width is {smallest}"
      }

      "{file}: the chart takes {multiple_text(cast_on)}, so it can't be {width} wide: {advice}"
    }
    :needs_repeats =>
      "{file}: the frame uses none of the cast-on stitches, so give --repeats in place of --width"
    :needs_size(line, takes_width) => at_line(
      file,
      line,
      "this row's frame uses no stitches, so it can't be repeated \"to end\": give "
        + if takes_width { "--width or --repeats" } else { "--repeats" },
    )
  }
}

fn at_line(file: Str, line: Line, message: Str) -> Text {
  "{file}:{line.number}: {message}\n  {line.text}"
}

fn unwritable_text(method: Method, number: Int, reason: PlainError) -> Text {
  "{method.row} {number} {reason.problem}: draw it, with its number"
}

fn repeat_text(method: Method, first: Str, last: Int, reason: RepeatError) -> Text {
  refusal = "can't repeat from {method.row} {first}"
  match reason {
    :no_such_row =>
      "there's no {method.row} {first} to repeat from: the last is {method.row} {last}"
    :mismatch(used, left) => "{refusal}: {comparison_text(method, first, used, last, left)}"
    :changes_sides =>
      "{refusal}: it would be worked from the other side after row {last}, so the fabric wouldn't "
        + "look like the chart: repeat an even number of rows"
    :double_yo(number) => "{refusal}: {unwritable_text(method, number, :double_yo)}"
  }
}

// The two rows are shown as they are in the chart, with the later one above.
fn mismatch_text(file: Str, method: Method, mismatch: Mismatch) -> Text {
  message = comparison_text(
    method,
    "{mismatch.number}",
    mismatch.used,
    mismatch.previous_number,
    mismatch.left,
  )
  "{at_line(file, mismatch.source, message)}\n  {mismatch.previous.text}"
}

fn comparison_text(method: Method, number: Str, used: Count, previous: Int, left: Count) -> Text {
  is_framed = used.per_repeat > 0 or left.per_repeat > 0
  "{method.row} {number} uses {itemized_count_text(used, is_framed)}, "
    + "but {method.row} {previous} leaves {itemized_count_text(left, is_framed)}"
}

fn itemized_count_text(count: Count, is_framed: Bool) -> Text {
  if not is_framed { return stitch_count(count.edges) }
  "{stitch_count(count.per_repeat)} in the frame and {count.edges} outside it"
}
