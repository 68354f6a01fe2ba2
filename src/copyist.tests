// A model for the tests, which calls none of the program's code. It copies out a chart that leaves
// out its plain rows, and draws each of them square by square.
import ./knitter { Row, Square }

pub table Kind | words: Str {
  stockinette  | "stockinette"
  garter       | "garter"
  as_set       | "as set"
}

pub data Plan {
  kind: Kind,
  edge: Int where 0 <= it <= 4,
  is_circular: Bool = false,
  starts_on_wrong_side: Bool = false,
  is_numbered: Bool = false,
  drawn_anyway: List<u8> = [],  // Which of the chart's lines stand where a plain row would.
}

// `text` is the short chart, and `rows` are those of the full one. They stop at a `refusal`.
pub data Copied { text: Text, rows: List<Row>, plain_numbers: List<Int>, refusal: Text? }

pub fn copy_out(drawn: [Row], plan: Plan) -> Copied {
  var heading = "plain rows: {plan.kind.words}\n"
  if plan.edge > 0 { heading += "garter edge: {plan.edge}\n" }
  heading += knitter.chart_text([], plan.starts_on_wrong_side)

  var lines = List<Text>(), rows = List<Row>(), refusals = List<Text>()
  var plain_numbers = List<Int>()
  for index, row in drawn {
    rows.push(row)
    numbered = knitter.row_line(row, rows.size)
    needs_number = plan.is_numbered or is_plain(rows.size, plan)
    line: Text = if needs_number { numbered } else { numbered.trim_suffix("{rows.size}") }
    lines.push(line)

    is_top = index + 1 == drawn.size
    if not is_plain(rows.size + 1, plan)
        or is_top and left_by(row.left + row.frame + row.right).is_empty() {
      continue
    }

    if not is_top and plan.drawn_anyway.any(place => place % drawn.size == index + 1) { continue }
    if problem_above(rows, plan) is some(problem) {
      word = if plan.is_circular { "round" } else { "row" }
      refusals.push(
        "f:{heading.lines().size + drawn.size - index}: {word} {rows.size + 1} {problem}: "
          + "draw it, with its number\n  {line}"
      )
    }

    rows.push(draw_above(row, plan))
    plain_numbers.push(rows.size)
  }

  Copied {
    text: heading + lines.reversed().join("\n"),
    rows,
    plain_numbers,
    refusal: refusals.first(),
  }
}

fn is_plain(number: Int, plan: Plan) -> Bool {
  if plan.starts_on_wrong_side { number >= 3 and number % 2 == 1 } else { number % 2 == 0 }
}

fn problem_above(rows: [Row], plan: Plan) -> Text? {
  top = rows[rows.size - 1]
  if left_by(top.left + top.frame + top.right).is_empty() { return "has no stitches to work" }
  if has_double_yo(rows, plan.is_circular) { return "has to work into a double yo" }

  is_narrow = left_by(top.left).size < plan.edge or left_by(top.right).size < plan.edge
  if is_narrow and not left_by(top.frame).is_empty() { return "has its garter edge in the frame" }
  none
}

// Whether the top row ever leaves a loop of yarn on the needle straight after another. Which side
// it's worked from makes no difference.
pub fn has_double_yo(rows: [Row], is_circular: Bool) -> Bool {
  for repeats in 1..=3 {
    fabric = knitter.charted_stitches(rows, repeats, is_circular, starts_on_wrong_side: false)
    worked = fabric.flat_map(row => row.stitches + if is_circular { [] } else { ["turn"] })
    start = worked.size - fabric[rows.size - 1].stitches.size - if is_circular { 0 } else { 1 }
    var loops = 0
    for at, name in worked {
      if name == "pm" { continue }
      loops = if loops_of(name) == 0 { 0 } else { loops + loops_of(name) }
      if at >= start and loops >= 2 { return true }
    }
  }

  false
}

table loops_of(name: Str) -> Int {
  "yo" or "yfwd" or "yrn" => 1
  "yo twice" or "yy"      => 2
  _                       => 0
}

fn draw_above(row: Row, plan: Plan) -> Row {
  var squares = left_by(row.left + row.frame + row.right).map(below => match plan.kind {
    :stockinette => Square.knit
    :garter => Square.purl
    :as_set => below
  })

  for at in 0..min(plan.edge, squares.size) {
    squares[at] = :purl
    squares[squares.size - 1 - at] = :purl
  }

  right = squares.split_off(squares.size - left_by(row.right).size)
  frame = squares.split_off(left_by(row.left).size)
  Row { left: squares, frame, right }
}

const purl_names: List<Text> = [
  "p", "p tbl", "M1P", "M1LP", "M1RP", "pfb", "p2tog", "p2tog tbl", "ssp", "p3tog", "sssp", "s2pp",
]

// The knit and purl stitches that these squares leave, from left to right.
fn left_by(squares: [Square]) -> List<Square> { squares.flat_map(left_by_one) }

fn left_by_one(square: Square) -> List<Square> {
  match square.front {
    "2/1 RPC" => [:purl, :knit, :knit]
    "2/1 LPC" => [:knit, :knit, :purl]
    "1/2/3 LPC" => [:knit, :knit, :knit, :purl, :purl, :knit]
    else => List.filled(
      square.makes,
      if purl_names.has(square.front) { Square.purl } else { Square.knit },
    )
  }
}
