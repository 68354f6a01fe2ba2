// One row of a chart, as it's drawn: its squares, divided into symbols, and its part of the frame.
import unicode
import ./legend { Legend, Symbol }

// Each part runs from left to right. A row that has no frame is all in `left`.
pub data DrawnRow { left: List<Symbol>, frame: List<Symbol> = [], right: List<Symbol> = [] }

pub type RowError =
  | unknown_symbol(square: Text)
  | unfinished_symbol(drawing: Text)
  | frame_cuts(drawing: Text)
  | bad_frame
  | no_stitches
  | misnumbered(written: Text, expected: Int)
  | mark_after_number(mark: Text, number: Int)

pub fn RowError.message(self) -> Text {
  match self {
    :unknown_symbol(square) => "`{square}` isn't in the legend"
    :unfinished_symbol(drawing) => "this row has the start of `{drawing}`, but not the rest"
    :frame_cuts(drawing) => "the frame cuts through `{drawing}`: move this row's `|` beside it"
    :bad_frame => "a frame needs one `|` on each side, with at least one square between them"
    :no_stitches => "this row has no stitches"
    :misnumbered(written, expected) =>
      "this is row {expected}, but it's numbered {written}: draw every row, with row 1 at the "
        + "bottom, unless `plain rows:` leaves it out"
    :mark_after_number(mark, number) =>
      "can't tell if the `{mark}` after {number} is a square: take it out, or put a space before it"
  }
}

pub spec fn drawing_of(symbols: [Symbol]) -> [u8] {
  symbols.flat_map(symbol => symbol.drawing.bytes)
}

// Squares can be divided into a legend's symbols in only one way. So where `divide` puts a bar
// between two symbols, there's no other reading in which it stands inside one.
pub proof fn has_one_reading(legend: Legend, a: [Symbol], b: [Symbol]) {
  require every symbol in a { legend.symbols.has(symbol) }
  require every symbol in b { legend.symbols.has(symbol) }
  require drawing_of(a) == drawing_of(b)
  decreases a.size
  claim a == b

  if a.size > 0 {
    prove drawing_of(a) == a[0].drawing.bytes + drawing_of(a[1..])
  }

  if b.size > 0 {
    prove drawing_of(b) == b[0].drawing.bytes + drawing_of(b[1..])
  }

  if a.size > 0 and b.size > 0 { has_one_reading(legend, a[1..], b[1..]) }
}

spec fn is_reading(symbols: [Symbol], squares: [u8], legend: Legend) -> Bool {
  drawing_of(symbols) == squares and every symbol in symbols { legend.symbols.has(symbol) }
}

// If squares have a reading, then taking symbols from their start can only stop at their end.
proof fn reads_to_end(legend: Legend, taken: [Symbol], rest: [u8], meant: [Symbol]) {
  require every symbol in taken { legend.symbols.has(symbol) }
  require every symbol in legend.symbols { not rest.starts_with(symbol.drawing) }
  decreases taken.size
  claim if is_reading(meant, drawing_of(taken) + rest, legend) { taken == meant and rest.size == 0 }

  if taken.size > 0 {
    prove drawing_of(taken) == taken[0].drawing.bytes + drawing_of(taken[1..])
  }

  if meant.size > 0 {
    prove drawing_of(meant) == meant[0].drawing.bytes + drawing_of(meant[1..])
  }

  if taken.size > 0 and meant.size > 0 { reads_to_end(legend, taken[1..], rest, meant[1..]) }
}

proof fn has_no_bar(legend: Legend, symbols: [Symbol]) {
  claim if every symbol in symbols { legend.symbols.has(symbol) } {
    not drawing_of(symbols).has('|')
  }
}

// A line's squares and bars, which are all of it but its spaces and its row numbers.
pub spec fn squares_of(line: Str) -> [u8] {
  line.char_list().filter(c => not c.is_space() and not c.is_digit()).flat_map(c => "{c}".bytes)
}

// Every square is in one of the row's symbols, and each bar stands between two whole ones.
pub spec fn DrawnRow.is_drawn_as(self, squares: [u8]) -> Bool {
  if @frame.is_empty() {
    squares == drawing_of(@left) and @right.is_empty()
  } else {
    squares == drawing_of(@left) + "|" + drawing_of(@frame) + "|" + drawing_of(@right)
  }
}

pub spec fn DrawnRow.is_from(self, legend: Legend) -> Bool {
  every symbol in @left + @frame + @right { legend.symbols.has(symbol) }
}

pub spec fn DrawnRow.has_stitch(self) -> Bool {
  any symbol in @left + @frame + @right { symbol.meaning is not :placeholder }
}

// Reads a line such as `. | O / . | .  3`, where the number may be in either margin, or left out.
pub fn parse(line: Str, number: Int, legend: Legend) -> DrawnRow {
  claim if succeeds {
    result.is_drawn_as(squares_of(line)) and result.is_from(legend) and result.has_stitch()
  }

  // A row is accepted if its squares can be read as one at all, so long as it has no wrong number,
  // no doubtful mark after its number, and no digit among its squares.
  claim every meant: DrawnRow {
    if split_margins(line).wrong_number(number) is none
        and split_margins(line).doubtful_mark() is none
        and split_margins(line).stray_digit() is none
        and meant.is_drawn_as(squares_of(line))
        and meant.is_from(legend)
        and meant.has_stitch() {
      succeeds and result == meant
    }
  }

  margins = split_margins(line)
  if margins.wrong_number(number) is some(written) { fail RowError.misnumbered(written, number) }
  if margins.doubtful_mark() is some(mark) { fail RowError.mark_after_number(mark, number) }
  if margins.stray_digit() is some(digit) { fail RowError.unknown_symbol("{Char(digit)}") }

  row = divide(squares_in(line), legend)
  if (row.left + row.frame + row.right).all(symbol => symbol.meaning is :placeholder) {
    fail RowError.no_stitches
  }

  row
}

// Whether either margin has this number.
pub fn is_numbered(line: Str, number: Int) -> Bool {
  margins = split_margins(line)
  margins.left.parse_digits(10) == number or margins.right.parse_digits(10) == number
}

// The digits at the start of a line, what's between, and the digits at its end.
data Margins { left: Str, between: Str, right: Str }

fn split_margins(line: Str) -> Margins {
  (left, rest) = unicode.split_prefix_where(unicode.trim(line), c => c.is_digit())
  (between, right) = unicode.split_suffix_where(rest, c => c.is_digit())
  Margins { left, between, right }
}

// The first margin that has a number other than the row's own.
fn Margins.wrong_number(self, number: Int) -> Str? {
  for margin in [@left, @right] {
    if not margin.is_empty() and margin.parse_digits(10) != number { return margin }
  }

  none
}

// A mark that may be the left number's punctuation and not a square, as in `1. ..--`.
fn Margins.doubtful_mark(self) -> Str? {
  (mark, rest) = unicode.split_prefix_where(@between, c => not c.is_space())
  is_doubtful = not @left.is_empty() and mark is "." | ":" | ")" | "-" and not rest.is_empty()
  if is_doubtful { mark } else { none }
}

fn Margins.stray_digit(self) -> u8? { @between.bytes.first_where(byte => byte.is_digit()) }

fn squares_in(line: Str) -> Text {
  claim result == squares_of(line)

  var squares = ""
  for c in line.chars {
    if not c.is_space() and not c.is_digit() { squares.push_char(c) }
  }

  squares
}

fn divide(squares: Str, legend: Legend) -> DrawnRow {
  claim if succeeds { result.is_drawn_as(squares) and result.is_from(legend) }
  claim every meant: DrawnRow {
    if meant.is_drawn_as(squares) and meant.is_from(legend) { succeeds and result == meant }
  } by {
    has_no_bar(legend, meant.left)
    has_no_bar(legend, meant.frame)
    has_no_bar(legend, meant.right)
  }

  (left, some(rest)) = squares.cut('|') else return DrawnRow { left: symbols_in(squares, legend) }
  (frame, some(right)) = rest.cut('|') else fail RowError.bad_frame
  if frame.is_empty() or right.has('|') { fail RowError.bad_frame }

  DrawnRow {
    left: symbols_before_bar(left, frame + right, legend),
    frame: symbols_before_bar(frame, right, legend),
    right: symbols_in(right, legend),
  }
}

// `beyond` is the rest of the row, which shows whether a symbol goes on past the bar.
fn symbols_before_bar(squares: Str, beyond: Str, legend: Legend) -> List<Symbol> {
  (symbols, rest) = leading_symbols(squares, legend)
  if rest.is_empty() { return symbols }
  if legend.symbol_at_start(rest + beyond) is some(symbol) {
    fail RowError.frame_cuts(symbol.drawing)
  }

  fail unreadable(rest, legend)
}

fn symbols_in(squares: Str, legend: Legend) -> List<Symbol> {
  (symbols, rest) = leading_symbols(squares, legend)
  if not rest.is_empty() { fail unreadable(rest, legend) }
  symbols
}

// Reads symbols for as long as it can, and also returns the squares that are left.
fn leading_symbols(squares: Str, legend: Legend) -> (List<Symbol>, Str) {
  claim drawing_of(result.0) + result.1 == squares
  claim every symbol in result.0 { legend.symbols.has(symbol) }
  claim every symbol in legend.symbols { not result.1.starts_with(symbol.drawing) }
  claim every meant: List<Symbol> {
    if is_reading(meant, squares, legend) { result.0 == meant and result.1.is_empty() }
  } by {
    reads_to_end(legend, result.0, result.1, meant)
  }

  var symbols = List<Symbol>(), rest = squares
  while legend.symbol_at_start(rest) is some(symbol) {
    symbols.push(symbol)
    rest = rest[symbol.drawing.size..]
  }

  (symbols, rest)
}

// Says why these squares don't start with a symbol.
fn unreadable(squares: Str, legend: Legend) -> RowError {
  square = unicode.first_graphemes(squares, 1)
  candidates = legend.symbols.filter(symbol => symbol.drawing.starts_with(square))
  match candidates.max_by(symbol => symbol.drawing.common_prefix(squares).size) {
    some(closest) => :unfinished_symbol(closest.drawing)
    none => :unknown_symbol(square)
  }
}
