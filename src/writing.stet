// Puts a pattern into the words that knitters use.
import ./counts
import ./groups { Group }
import ./pattern { Method, Pattern, PatternRow }
import ./stitches { Stitch }

pub fn write(title: Text?, knitted: Pattern) -> Text {
  var page = if title is some(text) { "{text}\n\n" } else { "" }
  first = counts.uses(knitted.rows[0].worked)
  page += "Cast on {stitch_count(first.edges + first.per_repeat)}.\n"
  if knitted.method == :circular { page += "Join to work in the round.\n" }

  for index, row in knitted.rows {
    page += "{label(index + 1, row, knitted.method)}: {row_text(row)}.\n"
  }

  page
}

pub fn stitch_count(count: i128) -> Text {
  if count == 1 { "1 st" } else { "{count} sts" }
}

fn label(number: Int, row: PatternRow, method: Method) -> Text {
  match method {
    :flat => "{method.short_row} {number} ({row.side.abbreviation})"
    :circular => "{method.short_row} {number}"
  }
}

fn row_text(row: PatternRow) -> Text {
  shortened = groups.shorten(row.worked.before + row.worked.repeat + row.worked.after)
  shortened.map(group_text).join(", ")
}

fn group_text(group: Group) -> Text {
  runs = group.runs.map(run => run_text(run.stitch, run.count)).join(", ")
  if group.times == 1 { runs } else { "[{runs}] {times_text(group.times)}" }
}

fn run_text(stitch: Stitch, count: i128) -> Text {
  if stitches.is_counted(stitch.name) {
    (verb, _) = stitch.name.cut(' ')
    "{verb}{count}{stitch.name[verb.size..]}"
  } else if count == 1 {
    stitch.name
  } else {
    "({stitch.name}) {times_text(count)}"
  }
}

fn times_text(times: i128) -> Text {
  if times == 2 { "twice" } else { "{times} times" }
}
