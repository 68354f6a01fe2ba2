const sample = """
  # A comment.
  Title: Dots: a sampler
  first row: wrong side

  legend:
    . = k
    # = p

  chart:
    # . .  2

  1 . # #
  """

test "a chart's rows are read from the bottom up" {
  chart = parse(each(sample, "\u{feff}" + sample.replace("\n", "\r\n")))
  expect chart.title == "Dots: a sampler"
  expect chart.first_side == :wrong
  expect chart.rows.map(row => row.number) == [1, 2]
  expect chart.rows.map(row => row.source.number) == [12, 10]
  expect chart.rows.map(row => row.drawn.left[0].drawing) == [".", "#"]
}

test "the settings are optional" {
  chart = parse("legend:\n. = k\nchart:\n.")
  expect chart.title is none and chart.first_side == :right
}

fn first_side_in(settings: Str) -> Side {
  parse("{settings}\nlegend:\n. = k\nchart:\n.").first_side
}

test first_side_in {
  "first row: right side"   => :right
  "first row: wrong side"   => :wrong
  "  First Row:Wrong Side " => :wrong
  "# first row: wrong side" => :right
}

test "the first row has one side" {
  sides = ["right", "wrong"]
  expect first_side_in(
    "first row: {each(sides)} side\nfirst row: {each(sides)} side"
  ) fails :in_line(Line { number: 2, .. }, :bad_setting)
}

test "a title can't be blank" {
  expect first_side_in("title: ") fails :in_line(_, :bad_setting)
}

test "headings may be indented or capitalized, and tabs are spaces" {
  chart = parse(" Legend: \n\t.\t=\tk\n\tCHART:\n\t.\t.\t1")
  expect chart.rows.map(row => row.drawn.left.size) == [2]
}

test "a chart needs both headings, and a row" {
  expect parse("") fails :missing_heading("legend:")
  expect parse("legend:\n. = k") fails :missing_heading("chart:")
  expect parse("legend:\n. = k\nchart:\n\n") fails :no_rows
}

test "an unknown or repeated setting is refused" {
  line = each("hello", "size: 3", "title: again", "first row: right side", "first row: left")
  expect parse(sample.replace("side\n", "side\n{line}\n")) fails :in_line(
    Line { number: 4, .. },
    :bad_setting,
  )
}

test "a mistake comes with its line" {
  expect parse(sample.replace("# = p", "# p")) fails :in_line(
    Line { number: 7, .. },
    :in_legend(:bad_entry),
  )
  expect parse(sample.replace(".  2", ".  3")) fails :in_line(
    Line { number: 10, .. },
    :in_row(:misnumbered("3", 2)),
  )
  expect parse(sample.replace("Dots", "\u{1b}[2J")) fails :in_line(
    Line { number: 2, .. },
    :control_character,
  )
}

fn plain_in(settings: Str) -> PlainRows? { parse("{settings}\nlegend:\n. = k\nchart:\n.").plain }

test plain_in {
  "plain rows: stockinette" => PlainRows { style: :stockinette, edge: 0 }
  " Plain Rows:GARTER "     => PlainRows { style: :garter, edge: 0 }
  "plain rows: As Set"      => PlainRows { style: :as_set, edge: 0 }
  "# plain rows: garter"    => none
}

test "the plain rows have one style, which is a known one" {
  styles = ["stockinette", "garter", "as set"]
  expect plain_in("plain rows: {each(styles)}\nplain rows: {each(styles)}") fails :in_line(
    Line { number: 2, .. },
    :bad_setting,
  )
  expect plain_in(each("plain rows:", "plain rows: moss")) fails :in_line(_, :bad_setting)
}

test "a garter edge is 1 to 65,535 stitches, and is given once" {
  expect plain_in("plain rows: garter\ngarter edge: 1")?.edge == 1
  expect plain_in("Garter Edge:65535 \nplain rows: garter")?.edge == 65_535

  bad = each(
    "",
    "0",
    "65536",
    "-1",
    "+1",
    "three",
    "3 sts",
    "99999999999999999999",
    "1\ngarter edge: 1",
  )
  expect plain_in("plain rows: garter\ngarter edge: {bad}") fails :in_line(_, :bad_setting)
}

test "a garter edge needs plain rows" {
  expect plain_in("garter edge: 2\ntitle: Scarf") fails :in_line(Line { number: 1, .. }, :lone_edge)
}

fn repeat_in(settings: Str) -> Text? {
  parse("{settings}\nlegend:\n. = k\nchart:\n.").repeat_from?.digits
}

test repeat_in {
  "repeat from: 1"                    => "1"
  " Repeat FROM:30 "                  => "30"
  "repeat from: 007"                  => "7"
  "repeat from: 99999999999999999999" => "99999999999999999999"
  "# repeat from: 1"                  => none
}

test "the row to repeat from is a whole number from 1 up, and is given once" {
  bad = each("", "0", "00", "-1", "+1", "1.5", "two", "row 3", "3-10", "0 1", "1\nrepeat from: 1")
  expect repeat_in("repeat from: {bad}") fails :in_line(_, :bad_setting)
}

// The numbers of a chart's rows, if it has plain ones. Its lines are listed from row 1 up.
fn numbers_of(first_side: Str, lines: [Text]) -> List<Int> {
  heading = "first row: {first_side} side\nplain rows: garter\nlegend:\n. = k\nchart:\n"
  parse(heading + lines.reversed().join("\n")).rows.map(row => Int(row.number))
}

test numbers_of {
  "right", [".", ".", "."]               => [1, 3, 5]
  "right", [". 1", "3 .", "5 . 5"]       => [1, 3, 5]
  "right", [".", "2 .", ".", ".", ". 6"] => [1, 2, 3, 5, 6]
  "wrong", [".", ".", ".", "."]          => [1, 2, 4, 6]
  "wrong", [".", ".", "3 . 3", "."]      => [1, 2, 3, 4]
}

test "only a plain row's number can be skipped" {
  expect numbers_of("right", [". 2"]) fails :in_line(_, :in_row(:misnumbered("2", 1)))
  expect numbers_of("wrong", [". 2"]) fails :in_line(_, :in_row(:misnumbered("2", 1)))
  expect numbers_of("wrong", [".", ". 3"]) fails :in_line(_, :in_row(:misnumbered("3", 2)))
  expect numbers_of("right", [".", ". {each(1, 4, 5)}"]) fails :in_line(
    _,
    :in_row(:misnumbered(_, 3)),
  )
  expect numbers_of("right", [".", ". 2", ". {each(2, 4)}"]) fails :in_line(
    _,
    :in_row(:misnumbered(_, 3)),
  )
  expect numbers_of("right", [".", each("2 . 3", "3 . 2")]) fails :in_line(
    _,
    :in_row(:misnumbered("3", 2)),
  )
}
