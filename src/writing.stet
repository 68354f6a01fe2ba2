// Puts a pattern into the words that knitters use.
import ./bind_offs
import ./counts { Count }
import ./groups { Group, Run }
import ./instructions
import ./pattern { Pattern }
import ./pattern_rows { Method, PatternRow }
import ./reading { WorkedRow }
import ./sizes { Sizing }
import ./stitches { Stitch }

const longest_restated_row = 30

const bind_off_note = "Note: BO counts only the sts bound off. "
  + "The st left on the right needle is counted in the sts that follow.\n"

pub fn write(title: Text?, knitted: Pattern, sizing: Sizing) -> Text {
  var page = if title is some(text) { "{text}\n\n" } else { "" }
  if bind_offs.needs_note(knitted, sizing) { page += bind_off_note }
  page += "Cast on {cast_on_text(counts.uses(knitted.rows[0].worked), sizing)}.\n"
  if knitted.method == :circular { page += "Join to work in the round.\n" }

  var first_with_text = Map<Text, Int>()
  for index, row in knitted.rows {
    text = row_text(row.worked, sizing)
    first = first_with_text.get_or_insert(text, index)
    reference = "rep {knitted.method.row} {first + 1}"

    // A short row is quicker to read again than to look up.
    is_referred = first < index and text.size > longest_restated_row
    page += "{label(index + 1, row, knitted.method)}: {if is_referred { reference } else { text }}."
    made = sized_count_text(counts.makes(row.worked), sizing)
    if made != sized_count_text(counts.uses(row.worked), sizing) { page += " ({made})" }
    page += "\n"
  }

  if knitted.repeat_from is some(first) {
    page += closing_line(first, knitted.rows.size, knitted.method)
  }

  page
}

fn closing_line(first: Int, last: Int, method: Method) -> Text {
  span = if first == last { "{method.row} {last}" } else { "{method.row}s {first}-{last}" }
  "Rep {span} for pattern.\n"
}

fn cast_on_text(count: Count, sizing: Sizing) -> Text {
  text = sized_count_text(count, sizing)
  if sizing is not :every_size or count.per_repeat <= 1 { return text }
  "{text} ({count.at(1)}, {count.at(2)}, {count.at(3)}, ...)"
}

fn sized_count_text(count: Count, sizing: Sizing) -> Text {
  match sizing {
    :every_size => multiple_text(count)
    :repeats(repeats) => stitch_count(count.at(repeats))
  }
}

pub fn stitch_count(count: i128) -> Text {
  if count == 1 { "1 st" } else { "{count} sts" }
}

pub fn multiple_text(count: Count) -> Text {
  if count.per_repeat == 0 { return stitch_count(count.edges) }
  if count.per_repeat == 1 { return "{stitch_count(count.at(1))} or more" }

  multiple = "a multiple of {stitch_count(count.per_repeat)}"
  if count.edges == 0 { multiple } else { "{multiple} plus {count.edges}" }
}

fn label(number: Int, row: PatternRow, method: Method) -> Text {
  match method {
    :flat => "{method.short_row} {number} ({row.side.abbreviation})"
    :circular => "{method.short_row} {number}"
  }
}

fn row_text(row: WorkedRow, sizing: Sizing) -> Text {
  if sizing is :repeats(1) { return groups_text(instructions.shorten_as_drawn(row)) }

  instruction = instructions.shorten(row)
  var parts = instruction.before.map(group_text)
  if not instruction.repeat.is_empty() {
    parts.push(match sizing {
      :every_size => open_repeat(instruction.repeat, instruction.used_after)
      :repeats(repeats) => counted_repeat(instruction.repeat, instruction.times(repeats))
    })
  }

  (parts + instruction.after.map(group_text)).join(", ")
}

// Says where the repeat stops, and not how often it's worked.
fn open_repeat(repeat: [Group], used_after: Size) -> Text {
  end = match used_after {
    0 => "to end"
    1 => "to last st"
    else => "to last {used_after} sts"
  }

  if only_stitch(repeat) is some(stitch) and stitches.is_counted(stitch.name) {
    return "{stitch.name} {end}"
  }

  "*{groups_text(repeat)}; rep from * {end}"
}

// Brackets are hard to follow inside other brackets, so a repeat that holds any has a star instead.
fn counted_repeat(repeat: [Group], times: i128) -> Text {
  if only_stitch(repeat) is some(stitch) { return run_text(stitch, times) }

  body = groups_text(repeat)
  if repeat.all(group => group.times == 1) { return "[{body}] {times_text(times)}" }
  "*{body}; rep from * {if times == 2 { "once more" } else { "{times - 1} more times" }}"
}

fn only_stitch(repeat: [Group]) -> Stitch? {
  [Group { runs: [Run { stitch, count: 1 }], times: 1 }] = repeat else return none
  stitch
}

fn groups_text(shortened: [Group]) -> Text { shortened.map(group_text).join(", ") }

fn group_text(group: Group) -> Text {
  runs = group.runs.map(run => run_text(run.stitch, run.count)).join(", ")
  if group.times == 1 { runs } else { "[{runs}] {times_text(group.times)}" }
}

fn run_text(stitch: Stitch, count: i128) -> Text {
  if stitches.is_counted(stitch.name) {
    (verb, _) = stitch.name.cut(' ')
    "{verb}{count}{stitch.name[verb.size..]}"
  } else if count == 1 {
    stitch.name
  } else {
    "({stitch.name}) {times_text(count)}"
  }
}

fn times_text(times: i128) -> Text {
  if times == 2 { "twice" } else { "{times} times" }
}
