// A model for the tests, which calls none of the program's code. It draws charts, works out their
// stitches square by square, and follows written instructions as a knitter would.

pub table Square    | drawing: Str | entry: Str                                 | front: Str  | back: Str   | uses: Int | makes: Int {
  knit              | "."          | "k"                                        | "k"         | "p"         | 1         | 1
  purl              | "•"          | "p"                                        | "p"         | "k"         | 1         | 1
  twisted           | "Q"          | "k tbl"                                    | "k tbl"     | "p tbl"     | 1         | 1
  over              | "O"          | "yo"                                       | "yo"        | "yo"        | 0         | 1
  right             | "/"          | "k2tog"                                    | "k2tog"     | "p2tog"     | 2         | 1
  left              | "\\"         | "ssk"                                      | "ssk"       | "ssp"       | 2         | 1
  double            | "V"          | "kfb"                                      | "kfb"       | "pfb"       | 1         | 2
  blank             | "#"          | "no stitch"                                | ""          | ""          | 0         | 0
  cable             | "<<>>"       | "2/2 RC, wrong side C4P"                   | "2/2 RC"    | "C4P"       | 4         | 4
  knot              | "(=)"        | "knot, uses 3, makes 2, wrong side p knot" | "knot"      | "p knot"    | 3         | 2
  twisted_purl      | "q"          | "p tbl"                                    | "p tbl"     | "k tbl"     | 1         | 1
  slip              | "v"          | "sl wyib"                                  | "sl wyib"   | "sl wyif"   | 1         | 1
  slip_front        | "y"          | "sl wyif"                                  | "sl wyif"   | "sl wyib"   | 1         | 1
  bind_off          | "_"          | "BO"                                       | "BO"        | "BO"        | 1         | 0
  cast_on           | "+"          | "CO"                                       | "CO"        | "CO"        | 0         | 1
  make              | "M"          | "M1"                                       | "M1"        | "M1P"       | 0         | 1
  make_purl         | "m"          | "M1P"                                      | "M1P"       | "M1"        | 0         | 1
  make_left         | "L"          | "M1L"                                      | "M1L"       | "M1LP"      | 0         | 1
  make_left_purl    | "l"          | "M1LP"                                     | "M1LP"      | "M1L"       | 0         | 1
  make_right        | "R"          | "M1R"                                      | "M1R"       | "M1RP"      | 0         | 1
  make_right_purl   | "r"          | "M1RP"                                     | "M1RP"      | "M1R"       | 0         | 1
  double_purl       | "W"          | "pfb"                                      | "pfb"       | "kfb"       | 1         | 2
  right_purl        | "%"          | "p2tog"                                    | "p2tog"     | "k2tog"     | 2         | 1
  left_purl         | "&"          | "ssp"                                      | "ssp"       | "ssk"       | 2         | 1
  twisted_pair      | "T"          | "k2tog tbl"                                | "k2tog tbl" | "p2tog tbl" | 2         | 1
  twisted_pair_purl | "t"          | "p2tog tbl"                                | "p2tog tbl" | "k2tog tbl" | 2         | 1
  right_three       | "K"          | "k3tog"                                    | "k3tog"     | "p3tog"     | 3         | 1
  right_three_purl  | "P"          | "p3tog"                                    | "p3tog"     | "k3tog"     | 3         | 1
  left_three        | "S"          | "sssk"                                     | "sssk"      | "sssp"      | 3         | 1
  left_three_purl   | "s"          | "sssp"                                     | "sssp"      | "sssk"      | 3         | 1
  centered          | "A"          | "s2kp"                                     | "s2kp"      | "s2pp"      | 3         | 1
  centered_purl     | "a"          | "s2pp"                                     | "s2pp"      | "s2kp"      | 3         | 1
  passed_over       | "^"          | "sk2p, wrong side sp2p"                    | "sk2p"      | "sp2p"      | 3         | 1
  cross_right       | "[>]"        | "2/1 RPC, wrong side T3R"                  | "2/1 RPC"   | "T3R"       | 3         | 3
  cross_left        | "[<]"        | "2/1 LPC, wrong side T3L"                  | "2/1 LPC"   | "T3L"       | 3         | 3
  cross_three       | "[=]"        | "1/2/3 LPC, wrong side T6L"                | "1/2/3 LPC" | "T6L"       | 6         | 6
  forward           | "F"          | "yfwd, uses 0, makes 1, wrong side yrn"    | "yfwd"      | "yrn"       | 0         | 1
  over_twice        | "D"          | "yo twice, uses 0, makes 2, wrong side yy" | "yo twice"  | "yy"        | 0         | 2
  marker            | "!"          | "pm, uses 0, makes 0, wrong side pm"       | "pm"        | "pm"        | 0         | 0
}

pub type Few = Int where 1 <= it <= 5

// Knits, purls and placeholders are common, so that runs meet and motifs spill out of the frame.
type Pick = knit | purl | blank | other(Square)

table square_for(pick: Pick) -> Square {
  :knit          => :knit
  :purl          => :purl
  :blank         => :blank
  :other(square) => square
}

type Motif = List<Pick> where it.size <= 5
type RowSketches = List<RowSketch> where 1 <= it.size <= 5

data RowSketch { left_share: u8, left: Motif, frame: Motif, right: Motif }

pub data Sketch {
  edge_width: Int where 0 <= it <= 12,
  frame_width: Int where 0 <= it <= 16,
  rows: RowSketches,
  height: Int where 1 <= it <= 24,  // The rows' sketches are used over and over.
  is_framed: Bool,
  starts_on_wrong_side: Bool,
}

// A row whose frame is empty is drawn without one.
pub data Row { left: List<Square>, frame: List<Square>, right: List<Square> }

// Draws rows that each use what the last one left, with a frame that may step sideways.
pub fn draw(sketch: Sketch) -> List<Row> {
  var rows = List<Row>(), edge_width = Int(sketch.edge_width), frame_width = Int(sketch.frame_width)
  for index in 0..sketch.height {
    plan = sketch.rows[index % sketch.rows.size]
    left_width = plan.left_share % (edge_width + 1)
    var row = Row {
      left: fill(plan.left, left_width),
      frame: fill(plan.frame, frame_width),
      right: fill(plan.right, edge_width - left_width),
    }

    // Once stitches are bound off, a frame still needs a square, and a row still needs a stitch.
    if row.frame.is_empty() { row.frame.push(Square.blank) }
    if not has_stitch(row.left + row.frame + row.right) { row.left.push(Square.cast_on) }

    edge_width = (row.left + row.right).sum(square => square.makes)
    frame_width = row.frame.sum(square => square.makes)
    rows.push(row)
  }

  if sketch.is_framed { rows } else { rows.map(without_frame) }
}

fn without_frame(row: Row) -> Row {
  Row { left: row.left + row.frame + row.right, frame: [], right: [] }
}

pub fn has_stitch(squares: [Square]) -> Bool { squares.any(square => square != :blank) }

pub fn uses_no_stitches(row: Row) -> Bool {
  (row.left + row.frame + row.right).all(square => square.uses == 0)
}

// Draws up to four copies of the motif, as far as they fit, and then knits the stitches left over.
fn fill(motif: [Pick], width: Int) -> List<Square> {
  var squares = List<Square>(), left = width
  for square in motif.map(square_for).repeat(4) {
    if square.uses > left { break }
    squares.push(square)
    left -= square.uses
  }

  squares + List.filled(left, Square.knit)
}

pub fn chart_text(rows: [Row], starts_on_wrong_side: Bool) -> Text {
  var text = if starts_on_wrong_side { "first row: wrong side\nlegend:\n" } else { "legend:\n" }
  for square in Square.all { text += "{square.drawing} = {square.entry}\n" }
  text += "chart:\n"
  for index, row in reverse rows { text += "{row_line(row, index + 1)}\n" }

  text
}

pub fn row_line(row: Row, number: Int) -> Text {
  frame = if row.frame.is_empty() { "" } else { "| {drawn(row.frame)} |" }
  "{drawn(row.left)} {frame} {drawn(row.right)} {number}"
}

fn drawn(squares: [Square]) -> Text { squares.map(square => square.drawing).join(" ") }

// A row's label, such as "Row 2 (WS)", and the names of its stitches in the order they're worked.
pub data KnittedRow { label: Text, stitches: List<Text> }

pub fn charted_stitches(
  rows: [Row],
  repeats: Int,
  is_circular: Bool,
  starts_on_wrong_side: Bool,
) -> List<KnittedRow> {
  var fabric = List<KnittedRow>(), is_turned = starts_on_wrong_side and not is_circular
  for index, row in rows {
    squares = (row.left + row.frame.repeat(repeats) + row.right).filter(square => square != :blank)
    side = if is_turned { "WS" } else { "RS" }
    fabric.push(KnittedRow {
      label: if is_circular { "Rnd {index + 1}" } else { "Row {index + 1} ({side})" },
      stitches: if is_turned {
        squares.map(square => "{square.back}")
      } else {
        squares.reversed().map(square => "{square.front}")
      },
    })

    if not is_circular { is_turned = not is_turned }
  }

  fabric
}

// What a knitter has to be told about each row that doesn't use what the last one left, or else
// about a first row that uses nothing.
pub fn complaints(rows: [Row], last_line: Int, word: Str) -> List<Text> {
  var found = List<Text>()
  for index in 1..rows.size {
    (row, below) = (rows[index], rows[index - 1])
    uses = [row.frame, row.left + row.right].map(part => part.sum(square => square.uses))
    leaves = [below.frame, below.left + below.right].map(part => part.sum(square => square.makes))
    if uses == leaves { continue }

    counts = [uses, leaves].map(count => {
      if uses[0] + leaves[0] == 0 {
        sts(count[1])
      } else {
        "{sts(count[0])} in the frame and {count[1]} outside it"
      }
    })

    found.push(
      "f:{last_line - index}: {word} {index + 1} uses {counts[0]}, "
        + "but {word} {index} leaves {counts[1]}\n"
        + "  {row_line(row, index + 1)}\n  {row_line(below, index)}"
    )
  }

  first = rows[0]
  if found.is_empty() and uses_no_stitches(first) {
    found.push(
      "f:{last_line}: {word} 1 uses no stitches: leave the cast-on out of the chart, "
        + "and start with the first row that's worked\n  {row_line(first, 1)}"
    )
  }

  found
}

fn sts(count: Int) -> Text {
  if count == 1 { "1 st" } else { "{count} sts" }
}

fn square_named(name: Str) -> Square {
  Square.all.first_where(square => square.front == name or square.back == name)
    else panic("no such stitch: {name}")
}

pub fn used(names: [Text]) -> Int { names.sum(name => square_named(name).uses) }

fn made(names: [Text]) -> Int { names.sum(name => square_named(name).makes) }

const note_line = "Note: BO counts only the sts bound off. The st left on the right needle is "
  + "counted in the sts that follow.\n"

pub fn has_note(page: Str) -> Bool { page.starts_with(note_line) }

// Whether the knitter ever goes on from binding off to another stitch, with no turn between. A
// round runs on into any stitches that it leaves.
pub fn needs_note(fabric: [KnittedRow]) -> Bool {
  for row in fabric {
    runs_on = row.label.starts_with("Rnd") and made(row.stitches) > 0
    worked = row.stitches + if runs_on { ["the next round"] } else { [] }
    for at in 1..worked.size {
      if worked[at - 1] == "BO" and worked[at] != "BO" { return true }
    }
  }

  false
}

// Casts on what the page says, and returns the stitches that each row has the knitter work. On a
// page for every size, `size` chooses one, and 1 is the smallest. It panics if a row doesn't use up
// the stitches on the needle, if a count in the instructions is wrong, or if the knitter has to
// guess how to count a bind-off.
pub fn knit(page: Str, size: Int? = none) -> List<KnittedRow> {
  lines = page.trim_prefix(note_line).lines()
  var fabric = List<KnittedRow>(), texts = List<Text>(), on_needle = cast_on(lines[0], size)
  is_joined = lines[1] == "Join to work in the round."
  for line in lines {
    (label, some(rest)) = line.cut_text(": ") else continue
    if label.starts_with("Rnd") != is_joined {
      panic("{label} needs the work joined, or left flat")
    }

    (written, note) = rest.cut('.')
    text = match written.words().list() {
      ["rep", "row" | "round", earlier] => copy texts[number(earlier) - 1]
      else => "{written}"
    }

    worked = work(text, on_needle)
    if used(worked) != on_needle { panic("{line} doesn't use {on_needle} stitches") }

    left = made(worked)
    if note?.strip_prefix(" (") is some(count) {
      if count_at(count.trim_suffix(")"), size) != left { panic("{line} makes {left} stitches") }
    } else if left != on_needle {
      panic("{line} doesn't say that the count changes")
    }

    on_needle = left
    texts.push(text)
    fabric.push(KnittedRow { label, stitches: worked })
  }

  if needs_note(fabric) and not has_note(page) { panic("the page doesn't say how to count BO") }

  fabric
}

// A multiple comes with its three smallest widths, since it doesn't say where they start.
fn cast_on(line: Str, size: Int?) -> Int {
  text = line.strip_prefix("Cast on ")?.strip_suffix(".") else panic("can't cast on from {line}")
  (count, examples) = text.cut_text(" (")
  if count.starts_with("a multiple") or examples is not none {
    widths = [1, 2, 3].map(smallest => "{count_at(count, smallest)}").join(", ")
    if examples != "{widths}, ...)" { panic("{line} should list {widths}") }
  }

  width = count_at(count, size)
  if width == 0 { panic("{line} leaves nothing to knit") }
  width
}

// The one number that a count stands for at this size.
fn count_at(text: Str, size: Int?) -> Int {
  match (text.words().list(), size) {
    (["a", "multiple", "of", step, "sts", "plus", edges], some(nth)) =>
      number(step) * nth + number(edges)
    (["a", "multiple", "of", step, "sts"], some(nth)) => number(step) * nth
    ([least, "st" | "sts", "or", "more"], some(nth)) => number(least) + nth - 1
    ([exact, "st" | "sts"], _) => number(exact)
    else => panic("can't count {text}")
  }
}

fn number(digits: Str) -> Int { digits.to_int() else panic("not a number: {digits}") }

fn work(text: Str, on_needle: Int) -> List<Text> {
  var worked = List<Text>(), star = 0
  for step in steps_in(text) {
    if step.starts_with("*") { star = worked.size }
    plain = step.trim_prefix("*")
    if plain.strip_prefix("rep from * ") is some(how) {
      body = copy worked[star..]
      match how.words().list() {
        ["once", "more"] => worked += body
        [more, "more", "times"] => worked += body.repeat(number(more))
        else => work_until(edit worked, body, on_needle, how.trim_prefix("to "))
      }
    } else if plain.cut_text(" to ") is (name, some(end)) {
      work_until(edit worked, ["{name}"], on_needle, end)
    } else {
      worked += work_step(plain)
    }
  }

  worked
}

fn work_until(edit worked: List<Text>, body: [Text], on_needle: Int, end: Str) {
  last = match end.words().list() {
    ["end"] => 0
    ["last", "st"] => 1
    ["last", count, "sts"] => number(count)
    else => panic("can't work to {end}")
  }

  step = used(body)
  if step == 0 { panic("{body} never gets to {end}") }

  var left = on_needle - used(worked)
  while left > last {
    worked.extend(body)
    left -= step
  }
}

// Works a step such as "[k1, yo] twice", "(ssk) 3 times", "k3 tbl" or "yo".
fn work_step(step: Str) -> List<Text> {
  if step.starts_with("[") or step.starts_with("(") {
    (inside, some(how)) = step[1..].cut(if step[0] == '[' { ']' } else { ')' }) else panic("{step}")
    times = if how == " twice" { 2 } else { number(how.trim_suffix(" times").trim()) }
    return steps_in(inside).flat_map(work_step).repeat(times)
  }

  (word, _) = step.cut(' ')
  for verb in ["k", "p", "sl", "BO", "CO"] {
    if word.strip_prefix(verb)?.to_int() is some(count) {
      return List.filled(count, verb + step[word.size..])
    }
  }

  ["{step}"]
}

// Splits at the commas and semicolons that aren't in brackets.
fn steps_in(text: Str) -> List<Str> {
  var steps = List<Str>(), start = 0, depth = 0
  for at, byte in text.bytes {
    if byte == '[' { depth += 1 }
    if byte == ']' { depth -= 1 }
    if byte is ',' | ';' and depth == 0 {
      steps.push(text[start..at])
      start = at + 2
    }
  }

  steps + [text[start..]]
}
