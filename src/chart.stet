// A chart file: its settings, then its legend, then its rows as they're drawn.
import unicode
import ./legend { Legend, LegendError }
import ./rows { DrawnRow, RowError }
import ./stitches { parse_count }

pub table Side | abbreviation: Str {
  right        | "RS"
  wrong        | "WS"
}

// A line of the file, which is kept so that a problem can be shown.
pub data Line { number: Int, text: Text }

pub type RowNumber = Int where it >= 1
pub data ChartRow { number: RowNumber, drawn: DrawnRow, source: Line }

// What to work in the rows that a chart leaves out.
pub type Style = stockinette | garter | as_set
pub data PlainRows { style: Style, edge: u16 = 0 }  // `edge` stitches at each end are garter.

// The row to go back to after the last. Its number is kept as digits, since it may be too large for
// an Int, and is then refused like any other that the page doesn't have.
pub data RepeatFrom { digits: Text, source: Line }

// `rows` has the rows that are drawn. It starts with row 1, which is the last in the file.
pub type Chart {
  pub readonly title: Text?,
  pub readonly first_side: Side,
  pub readonly plain: PlainRows?,
  pub readonly repeat_from: RepeatFrom?,
  pub readonly rows: List<ChartRow>,
}
  claim @rows.size > 0 and is_numbered_upward(@rows, @plain, @first_side)

// The rows start from 1, and only a plain row's number is ever skipped.
pub spec fn is_numbered_upward(drawn: [ChartRow], plain: PlainRows?, first_side: Side) -> Bool {
  (drawn.is_empty() or drawn[0].number == 1) and every i in 1..drawn.size {
    next = drawn[i - 1].number + 1
    drawn[i].number == next
      or drawn[i].number == next + 1 and plain is not none and is_plain_number(next, first_side)
  }
}

pub spec fn is_plain_number(number: Int, first_side: Side) -> Bool {
  match first_side {
    :right => number % 2 == 0
    :wrong => number % 2 == 1 and number >= 3
  }
}

// Whether the row with this number is plain, unless it's drawn.
pub fn would_be_plain(number: RowNumber, plain: PlainRows?, first_side: Side) -> Bool {
  claim result == (plain is not none and is_plain_number(number, first_side))

  plain is not none and number > 1 and (number % 2 == 0) == (first_side == :right)
}

pub type ChartError = missing_heading(Text) | no_rows | in_line(Line, LineError)

pub type LineError =
  | control_character
  | chart_above_legend
  | bad_setting
  | lone_edge
  | in_legend(LegendError)
  | in_row(RowError)

pub fn LineError.message(self) -> Text {
  match self {
    :control_character => "this line has a control character"
    :chart_above_legend => "`chart:` is above `legend:`: put the legend first"
    :bad_setting => "only comments, one `title: TEXT`, one `first row: right side` or "
      + "`first row: wrong side`, one `plain rows: stockinette`, `plain rows: garter` or "
      + "`plain rows: as set`, one `garter edge: N` with N from 1 to {u16.max_value()}, and one "
      + "`repeat from: N` with N from 1 up can come before `legend:`"
    :lone_edge => "`garter edge:` is only worked in plain rows, so it needs `plain rows:`"
    :in_legend(error) => error.message()
    :in_row(error) => error.message()
  }
}

pub spec fn is_line_of(line: Line, text: Str) -> Bool {
  1 <= line.number <= text.lines().size and line.text == text.lines()[line.number - 1]
}

pub fn parse(text: Str) -> Chart {
  // Each row is what its own line of the file shows.
  claim if succeeds {
    every row in result.rows {
      is_line_of(row.source, text) and row.drawn.is_drawn_as(rows.squares_of(row.source.text))
    }
  }

  // The rows are all the lines below `chart:` that aren't blank, from the bottom up.
  claim if succeeds {
    filled_lines(text) returns lines
      and result.rows.size < lines.size
      and is_heading(lines[lines.size - 1 - result.rows.size], "chart:")
      and every i, row in result.rows { row.source == lines[lines.size - 1 - i] }
  }

  // A heading is only said to be missing if no line has it.
  claim if fails ChartError.missing_heading(heading) {
    filled_lines(text) returns lines and every line in lines { not is_heading(line, heading) }
  }

  lines = filled_lines(text)
  sections = split_sections(lines)
  settings = read_settings(sections.settings)
  plain = settings.plain_rows()
  key = read_legend(sections.legend)
  Chart {
    title: settings.title,
    first_side: settings.first_side,
    plain,
    repeat_from: settings.repeat_from,
    rows: read_rows(sections.rows, key, plain, settings.first_side),
  }
}

// Returns the lines that aren't blank. Their text may be printed, so it has to be safe to print.
fn filled_lines(text: Str) -> List<Line> {
  claim if succeeds {
    (every line in result { is_line_of(line, text) })
      and (every i in 1..result.size { result[i - 1].number < result[i].number })
      and every index, content in text.lines() {
        unicode.trim(content).is_empty() or any line in result { line.number == index + 1 }
      }
  }

  var lines = List<Line>()
  for index, content in text.lines() {
    if unicode.trim(content).is_empty() { continue }
    line = Line { number: index + 1, text: content }
    if content.char_list().any(c => c != '\t' and c.is_unsafe_to_print()) {
      fail ChartError.in_line(line, :control_character)
    }

    lines.push(line)
  }

  lines
}

// The lines above `legend:`, those between the two headings, and those below `chart:`.
data Sections { settings: [Line], legend: [Line], rows: [Line] }

fn split_sections(lines: [Line]) -> Sections {
  (above, below) =
    split_at_heading(lines, "legend:") else fail ChartError.missing_heading("legend:")
  (entries, drawing) = split_at_heading(below, "chart:") else fail why_no_chart_below_legend(above)
  if drawing.is_empty() { fail ChartError.no_rows }

  Sections { settings: above, legend: entries, rows: drawing }
}

fn why_no_chart_below_legend(above_legend: [Line]) -> ChartError {
  match above_legend.first_where(line => is_heading(line, "chart:")) {
    some(misplaced) => :in_line(misplaced, :chart_above_legend)
    none => :missing_heading("chart:")
  }
}

fn split_at_heading(lines: [Line], heading: Str) -> ([Line], [Line])? {
  at = try lines.find_where(line => is_heading(line, heading))
  (lines[..at], lines[at + 1..])
}

fn is_heading(line: Line, heading: Str) -> Bool {
  unicode.trim(line.text).equals_no_case_ascii(heading)
}

fn read_legend(lines: [Line]) -> Legend {
  var key = Legend()
  for line in lines {
    key.add(line.text) catch e { fail ChartError.in_line(line, :in_legend(e)) }
  }

  key
}

// Numbers the rows from the bottom up. A plain row's number is skipped, unless a line has it.
fn read_rows(lines: [Line], key: Legend, plain: PlainRows?, first_side: Side) -> List<ChartRow> {
  var chart_rows = List<ChartRow>()
  for line in reverse lines {
    // Only a plain row's number has been skipped so far.
    invariant is_numbered_upward(chart_rows, plain, first_side)

    next = (chart_rows.last()?.number else 0) + 1
    is_left_out = would_be_plain(next, plain, first_side) and not rows.is_numbered(line.text, next)
    number = if is_left_out { next + 1 } else { next }
    drawn = rows.parse(line.text, number, key) catch e { fail ChartError.in_line(line, :in_row(e)) }
    chart_rows.push(ChartRow { number, drawn, source: line })
  }

  chart_rows
}

data Settings {
  title: Text? = none,
  first_side: Side = :right,
  style: Style? = none,
  edge: Edge? = none,
  repeat_from: RepeatFrom? = none,
}

data Edge { width: u16, source: Line }

fn Settings.plain_rows(self) -> PlainRows? {
  PlainRows { style: try @style, edge: @edge?.width else 0 }
}

// Each setting is given only once. Comments are only allowed here, since further down `#` may be a
// symbol.
fn read_settings(lines: [Line]) -> Settings {
  var settings = Settings {}, given = List<Text>()
  for line in lines {
    text = unicode.trim(line.text)
    if text.starts_with("#") { continue }

    (name, some(value)) = text.cut(':') else fail ChartError.in_line(line, :bad_setting)
    if given.has(name.lower_ascii()) or not settings.set(name, unicode.trim(value), line) {
      fail ChartError.in_line(line, :bad_setting)
    }

    given.push(name.lower_ascii())
  }

  if settings.style is none and settings.edge is some(edge) {
    fail ChartError.in_line(edge.source, :lone_edge)
  }

  settings
}

// Returns false if there's no such setting, or if it can't have this value.
fn Settings.set(edit self, name: Str, value: Str, source: Line) -> Bool {
  match name.lower_ascii() {
    "title" if not value.is_empty() => @title = value
    "first row" if side_named(value.lower_ascii()) is some(side) => @first_side = side
    "plain rows" if style_named(value.lower_ascii()) is some(style) => @style = style
    "garter edge" if parse_count(value) is some(width) and width > 0 => @edge = Edge {
      width,
      source,
    }
    "repeat from" if row_digits(value) is some(digits) => @repeat_from = RepeatFrom {
      digits,
      source,
    }
    else => return false
  }

  true
}

table side_named(words: Str) -> Side? {
  "right side" => :right
  "wrong side" => :wrong
  _            => none
}

table style_named(words: Str) -> Style? {
  "stockinette" => :stockinette
  "garter"      => :garter
  "as set"      => :as_set
  _             => none
}

// The digits of a whole number from 1 up, without any zeros before them.
fn row_digits(text: Str) -> Str? {
  digits = text.trim_start_chars("0")
  if digits.is_empty() or not digits.bytes.all(byte => byte.is_digit()) { none } else { digits }
}
