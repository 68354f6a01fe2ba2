// What the tests share for building small charts: one legend, and ways to follow its rows.
import ./chart
import ./pattern { Pattern, PatternError }
import ./pattern_rows { Method }
import ./reports
import ./writing

// The legend, between its two headings. Settings go above it, and rows below.
pub const key = """
  legend:
    .  = k
    -  = p
    O  = yo
    /  = k2tog
    \\  = ssk
    A  = sk2p
    V  = kfb
    b  = BO
    c  = CO
    C  = cast on
    x  = no stitch
    <> = 1/1 RC
    W  = yfwd, uses 0, makes 1
    D  = yo twice, uses 0, makes 2
    m  = pm, uses 0, makes 0
  chart:

  """

// The line that the top row is on, if there are no settings.
pub const top_line = key.lines().size + 1

pub const stockinette = "plain rows: stockinette"

// Here and below, the rows are listed from row 1 up.
pub fn pattern_of(rows: [Text], method: Method = :flat, settings: Str = "") -> Pattern {
  heading = if settings.is_empty() { "{key}" } else { "{settings}\n{key}" }
  pattern.follow(chart.parse(heading + rows.reversed().join("\n")), method)
}

// The page for two repeats, or the refusal of a file called "f".
fn page_of(rows: [Text], method: Method, settings: Str) -> Text {
  knitted = pattern_of(rows, method, settings) catch PatternError(error) {
    return reports.pattern_error("f", method, error)
  }

  writing.write(none, knitted, :repeats(2))
}

// The page's rows, or the refusal without its place.
pub fn written(settings: Str, rows: [Text], method: Method = :flat) -> Text {
  page = page_of(rows, method, settings)
  if page.starts_with("f:") and page.cut(' ') is (_, some(message)) { return message }
  page.lines().filter(line => line.starts_with("R")).join("\n")
}

// With `repeat from:` on line 1, the page's last line, or the words that refuse that setting.
pub fn ending(first: Int, rows: [Text], method: Method = :flat, settings: Str = "") -> Text {
  lines = page_of(rows, method, "repeat from: {first}\n{settings}").lines()
  if lines[0].starts_with("f:") { lines[0].trim_prefix("f:1: ") } else { lines[lines.size - 1] }
}
