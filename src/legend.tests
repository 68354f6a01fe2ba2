fn legend_of(entries: [Str]) -> Legend {
  var legend = Legend()
  for entry in entries { legend.add(entry) }
  legend
}

fn meaning_of(entry: Str) -> Meaning { legend_of([entry]).symbols[0].meaning }

const bobble = Stitch { name: "MB", uses: 1, makes: 1 }
const k2tog = Stitch { name: "k2tog", uses: 2, makes: 1 }
const cable = Stitch { name: "2/2 RC", uses: 4, makes: 4 }

test meaning_of {
  "x = no stitch"                           => :placeholder
  "  ▒\t=  No  Stitch "                     => :placeholder
  "/ = K2tog"                               => :stitch(k2tog, "p2tog")
  "= = k2tog, uses 2"                       => :stitch(k2tog, "p2tog")
  "/ = k2tog, wrong side SSP"               => :stitch(k2tog, "ssp")
  ">>>> = 2/2 RC"                           => :stitch(cable, none)
  ">>>> = 2/2 RC, wrong side 2/2 RC purled" => :stitch(cable, "2/2 RC purled")
  "B = MB, uses 1, makes 1"                 => :stitch(bobble, none)
  "B = MB, wrong side MBP, makes 1, uses 1" => :stitch(bobble, "MBP")
}

// What an entry means, or the words that refuse it.
fn verdict_on(entry: Str) -> (Meaning?, Text) {
  (some(meaning_of(entry)), "") catch e { (none, e.message()) }
}

// The bits of `capitals` say which letters are in upper case.
test "a stitch that's spelled out is read as its short name is, wherever it stands" (capitals: u8) {
  (words, short) = each(("cast off", "BO"), ("bind off", "BO"), ("cast on", "CO"))
  var spelled = ""
  for at, letter in words.char_list() {
    spelled += if (capitals >> at) % 2 == 1 { "{letter}".upper_ascii() } else { "{letter}" }
  }

  entries = [
    "z = #",
    "z = #, uses 1, makes 0",
    "z = #, uses 0, makes 1",
    "z = #, makes 3",
    "z = #, wrong side #",
    "z = #, wrong side other",
    "z = other, uses 1, makes 0, wrong side #",
    "z = yo, wrong side #",
    "z = k, wrong side #",
  ]

  for gap in [" ", "-", " \t "] {
    for entry in entries {
      expect verdict_on(entry.replace("#", spelled.replace(" ", gap)))
        == verdict_on(entry.replace("#", short))
    }
  }
}

test "a name that's only like one of those is a name of its own" {
  name = each("castoff", "cast - off", "cast-off2", "cast off loosely", "bind on", "k-tbl")
  expect meaning_of("z = {name}, uses 2, makes 0")
    == :stitch(Stitch { name, uses: 2, makes: 0 }, none)
}

test "a malformed entry is refused" {
  expect meaning_of(each("", "O", "O =", "O yo", "O=yo", "O = , uses 1")) fails :bad_entry
  expect meaning_of(each("| = k", "<2> = k")) fails :reserved_character
  expect meaning_of("O = yo, twice") fails :bad_detail("twice")
  expect meaning_of("B = MB, uses 1, uses 2") fails :bad_detail("uses 2")
  expect meaning_of("B = MB, makes 1, makes 2") fails :bad_detail("makes 2")
  expect meaning_of("B = k, wrong side p, wrong side k") fails :bad_detail("wrong side k")
  expect meaning_of("B = MB, uses -1, makes 1") fails :bad_count("uses -1")
  expect meaning_of("B = MB, uses 1, makes 65536") fails :bad_count("makes 65536")
  expect meaning_of(each("B = MB", "B = MB, uses 1")) fails :unknown_stitch("MB")
}

// Only the chart's author knows what an unknown stitch does, and what a message quotes gets pasted.
test "no message offers an entry with counts that weren't given" {
  name = each("k4tog", "no-stitch", "k2", "k to end", "C4(F)")
  details = each("", ", uses 4", ", makes 0", ", uses four", ", wrong side p4tog", ", twice")
  _ = meaning_of("B = {name}{details}") catch e {
    message = e.message()
    for quoted in message.split('`') {
      if quoted.starts_with(name) { expect meaning_of("B = {quoted}") fails }
    }

    return
  }

  panic("the entry was accepted")
}

test "a name that instructions would garble is refused" {
  expect meaning_of("B = MB; k, uses 1, makes 1") fails :bad_name("MB; k")
  expect meaning_of("B = k2, uses 1, makes 1") fails :named_like_a_run("k2")
  expect meaning_of("B = k, wrong side P1 tbl") fails :named_like_a_run("P1 tbl")
}

test "no name has any of the instructions' punctuation" {
  mark = each("(", ")", "[", "]", "*", ";")
  expect meaning_of("B = M{mark}B, uses 1, makes 1") fails :bad_name(_)
}

test "no name is a run of any length" {
  name = each("k#", "p# tbl", "sl# wyif", "BO#", "co#").replace("#", "{each(0..=12)}")
  expect meaning_of("B = {name}, uses 1, makes 1") fails :named_like_a_run(_)
}

test "a name that reads as a repeat is refused" {
  name = each("k to end", "P tbl to last st", "BO to last 2 sts", "rep row 1", "Rep round 2")
  expect meaning_of("B = {name}, uses 1, makes 1") fails :named_like_an_instruction(_)
  expect meaning_of("B = k, wrong side {name}") fails :named_like_an_instruction(_)
}

test "a repeat is refused as a name in a knitter's words too" {
  name = each("k to end of row", "knit to end", "k2tog to last st", "p to end.", "rep rnd 1")
  expect meaning_of("B = {name}, uses 1, makes 1") fails :named_like_an_instruction(_)
}

// How far a repeat goes depends on the row, so no counts in the legend could be true of it.
test "no name says to work a repeat, whatever else it says" {
  start = each("", "k ", "knit ", "k1 tbl ", "2/2 RC ", "MB ", "yarn to front and ")
  repeat = each(
    "to end",
    "To Last 3 sts",
    "rep row 1",
    "REP ROUND 2",
    "rep rnds 1-2",
    "repeat rows 3 and 4",
    "rep from marker",
  )
  name = start + repeat + each("", ".", " of row", " then turn")
  entry = each("B = {name}, uses 1, makes 1", "B = k, wrong side {name}")
  expect meaning_of(entry) fails :named_like_an_instruction(_)
}

test "other names may have the same words" {
  name = each(
    "yarn to back",
    "k to front",
    "replace marker",
    "repeat marker",
    "pass last st over",
    "k into end st",
  )
  expect meaning_of("B = {name}, uses 1, makes 1") succeeds
}

test "a placeholder can't be made into a stitch" {
  expect meaning_of(
    each(
      "x = no stitch, uses 1, makes 1",
      "x = No  Stitch, uses 0, makes 0",
      "x = no stitch, wrong side no stitch",
      "x = k, wrong side no stitch",
    )
  ) fails :placeholder_as_stitch
}

test "one name can't have two counts" {
  expect meaning_of("/ = k2tog, uses 1") fails :two_counts(k2tog)
  expect meaning_of(each("/ = k2tog, makes 2", "/ = kfb, wrong side k2tog")) fails :two_counts(
    k2tog
  )
  expect meaning_of("/ = BO, wrong side k") fails :two_counts(_)
  expect meaning_of("/ = k, wrong side k2tog") fails :two_counts(k2tog)
  expect legend_of(["B = MB, uses 1, makes 1", "b = MB, uses 1, makes 5"]) fails :two_counts(bobble)
  expect legend_of(["B = k, wrong side MB", "b = yo, wrong side MB"]) fails :two_counts(bobble)
  expect legend_of(["B = MB, uses 1, makes 1", "b = MB, uses 1, makes 1"]) succeeds
}

test "no symbol may be the start of another" {
  expect legend_of(["/ = k2tog", "/ = k"]) fails :defined_twice("/")
  expect legend_of(["/ = k2tog", "/==/ = 2/2 RC"]) fails :ambiguous("/==/", "/")
  expect legend_of(["/==/ = 2/2 RC", "/ = k2tog"]) fails :ambiguous("/", "/==/")
  expect legend_of(["/ = k2tog", "[//] = 2/2 RC"]) succeeds
}
