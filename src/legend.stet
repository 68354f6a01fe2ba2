// What each symbol of a chart stands for.
import unicode
import ./stitches { Stitch, parse_count }

// A symbol spans a column for each character of its drawing.
pub data Symbol { drawing: Text, meaning: Meaning }

// Only the name differs on the wrong side, so the counts are the same from either side.
pub type Meaning = placeholder | stitch(front: Stitch, back_name: Text?)

const placeholder_name = "no stitch"

pub spec fn Meaning.has_placeholder_name(self) -> Bool {
  self is :stitch(front, back_name)
    and (front.name.equals_no_case_ascii(placeholder_name)
      or back_name is some(name) and name.equals_no_case_ascii(placeholder_name))
}

// If the two have a name in common, on either side of the work, they have the same counts.
pub spec fn Meaning.agrees_with(self, other: Meaning) -> Bool {
  :stitch(a, a_back) = self else return true
  :stitch(b, b_back) = other else return true
  shares_a_name = a.name == b.name
    or a_back == some(b.name)
    or b_back == some(a.name)
    or a_back is not none and a_back == b_back
  not shares_a_name or a.uses == b.uses and a.makes == b.makes
}

pub type Legend { pub readonly symbols: List<Symbol> = [] }
  // No symbol is the start of another, so a row can't be divided into symbols in two ways.
  claim every i, a in @symbols {
    not a.drawing.is_empty()
      and every j, b in @symbols { i == j or not a.drawing.starts_with(b.drawing) }
  }
  // Every bar in a row is a side of its frame.
  claim every symbol in @symbols { not symbol.drawing.has('|') }
  // Nobody is told to work a "no stitch".
  claim every symbol in @symbols { not symbol.meaning.has_placeholder_name() }
  // The knitter sees only names, so one name never stands for two different counts.
  claim every a in @symbols {
    every b in @symbols { a.meaning.agrees_with(b.meaning) }
  }

pub type LegendError =
  | bad_entry
  | reserved_character
  | defined_twice(drawing: Text)
  | ambiguous(drawing: Text, earlier: Text)
  | bad_detail(detail: Text)
  | bad_count(detail: Text)
  | unknown_stitch(name: Text)
  | bad_name(name: Text)
  | named_like_a_run(name: Text)
  | named_like_an_instruction(name: Text)
  | placeholder_as_stitch
  | two_counts(earlier: Stitch)

pub fn LegendError.message(self) -> Text {
  match self {
    :bad_entry => "expected a symbol, an equals sign and a stitch, as in `O = yo`"
    :reserved_character => "a symbol can't contain `|` or a digit, which mark frames and rows"
    :defined_twice(drawing) => "`{drawing}` is already in the legend"
    :ambiguous(drawing, earlier) =>
      "`{drawing}` can't be told from `{earlier}`, since one is the start of the other"
    :bad_detail(detail) =>
      "didn't expect `{detail}`: a stitch may have one each of `uses N`, `makes N` and "
        + "`wrong side NAME`"
    :bad_count(detail) => "`{detail}` needs a whole number from 0 to {u16.max_value()}"
    :unknown_stitch(name) =>
      "`{name}` isn't a standard stitch, so give its counts, as in `{name}, uses N, makes N`"
    :bad_name(name) => "`{name}` can't be a stitch's name, since instructions use ( ) [ ] * and ;"
    :named_like_a_run(name) => "leave the number out of `{name}`, since instructions add their own"
    :named_like_an_instruction(name) =>
      "`{name}` can't be a stitch's name, since instructions use those words for a repeat"
    :placeholder_as_stitch =>
      "`no stitch` is a placeholder, so it stands alone, as in `x = no stitch`"
    :two_counts(earlier) =>
      "`{earlier.name}` already means a stitch that uses {earlier.uses} and makes {earlier.makes}"
  }
}

pub fn Legend.new() -> Legend { Legend {} }

// Adds a line such as `O = yo`, `x = no stitch` or `B = MB, uses 1, makes 1, wrong side MBP`.
pub fn Legend.add(edit self, entry: Str) {
  symbol = parse_symbol(entry)
  for earlier in @symbols {
    if earlier.drawing == symbol.drawing { fail LegendError.defined_twice(symbol.drawing) }
    if earlier.drawing.starts_with(symbol.drawing) or symbol.drawing.starts_with(earlier.drawing) {
      fail LegendError.ambiguous(symbol.drawing, earlier.drawing)
    }

    check_names_agree(earlier.meaning, symbol.meaning)
  }

  @symbols.push(symbol)
}

pub fn Legend.symbol_at_start(self, squares: Str) -> read Symbol? {
  @symbols.first_where(symbol => squares.starts_with(symbol.drawing))
}

fn check_names_agree(earlier: Meaning, later: Meaning) {
  claim succeeds == earlier.agrees_with(later)

  for first in earlier.both_sides() {
    if later.both_sides().any(second => second.name == first.name and second != first) {
      fail LegendError.two_counts(first)
    }
  }
}

fn Meaning.both_sides(self) -> List<Stitch> {
  match self {
    :placeholder => []
    :stitch(front, none) => [front]
    :stitch(front, some(name)) => [front, Stitch { ..front, name }]
  }
}

fn parse_symbol(entry: Str) -> Symbol {
  words = unicode.words(entry)
  [drawing, "=", _, ..] = words else fail LegendError.bad_entry
  if drawing.bytes.any(byte => byte == '|' or byte.is_digit()) {
    fail LegendError.reserved_character
  }

  Symbol { drawing, meaning: parse_meaning(words[2..].join(" ")) }
}

// What an entry says after the stitch's name.
data Details { uses: u16? = none, makes: u16? = none, back_name: Text? = none }

fn parse_meaning(text: Str) -> Meaning {
  claim if succeeds { not result.has_placeholder_name() }

  if text.equals_no_case_ascii(placeholder_name) { return :placeholder }

  parts = text.split(',').map(part => part.trim())
  details = parse_details(parts[1..])
  front = name_stitch(parts[0], details.uses, details.makes)
  if details.back_name is some(name) {
    return :stitch(front, name_stitch(name, front.uses, front.makes).name)
  }

  :stitch(front, stitches.find_standard(front.name)?.reverse.map(back => back.stitch().name))
}

fn parse_details(parts: [Str]) -> Details {
  var details = Details {}
  for part in parts {
    if part.strip_prefix("uses ") is some(digits) and details.uses is none {
      details.uses = parse_count(digits) else fail LegendError.bad_count(part)
    } else if part.strip_prefix("makes ") is some(digits) and details.makes is none {
      details.makes = parse_count(digits) else fail LegendError.bad_count(part)
    } else if part.strip_prefix("wrong side ") is some(name) and details.back_name is none {
      details.back_name = name
    } else {
      fail LegendError.bad_detail(part)
    }
  }

  details
}

// A stitch that's known needs no counts, but any that are given have to be its own.
fn name_stitch(name: Str, uses: u16?, makes: u16?) -> Stitch {
  claim if succeeds { not result.name.equals_no_case_ascii(placeholder_name) }

  if stitches.find_known(name) is some(known) {
    if (uses else known.uses) != known.uses or (makes else known.makes) != known.makes {
      fail LegendError.two_counts(known)
    }

    return known
  }

  if name.is_empty() { fail LegendError.bad_entry }
  if name.equals_no_case_ascii(placeholder_name) { fail LegendError.placeholder_as_stitch }
  if name.find_in(punctuation) is not none { fail LegendError.bad_name(name) }
  if is_named_like_a_run(name) { fail LegendError.named_like_a_run(name) }
  if is_named_like_an_instruction(name) { fail LegendError.named_like_an_instruction(name) }
  (some(used), some(made)) = (uses, makes) else fail LegendError.unknown_stitch(name)
  Stitch { name, uses: used, makes: made }
}

const punctuation = ascii_set("()[]*;")
const digit_set = ascii_set("0123456789")
const non_letters = ascii_set_where(byte => not byte.is_letter())

// A stitch called "k2" or "p1 tbl" couldn't be told from a run of standard stitches.
fn is_named_like_a_run(name: Str) -> Bool {
  (first_word, _) = name.cut(' ')
  stitches.is_counted(first_word.trim_end_chars(digit_set) + name[first_word.size..])
}

// A stitch called "k to end of row" or "rep row 1" would be worked as what it says.
fn is_named_like_an_instruction(name: Str) -> Bool {
  lowered = name.lower_ascii()
  words = lowered.split_in(non_letters).filter(word => not word.is_empty())
  for at in 1..words.size {
    if starts_a_repeat(words[at - 1], words[at]) { return true }
  }

  false
}

table starts_a_repeat(word: Str, next: Str) -> Bool {
  "to"              | "end" or "last" => true
  "rep" or "repeat" | "row" or "rows" or "round" or "rounds" or "rnd" or "rnds" => true
  "rep" or "repeat" | "from"          => true
  _                 | _               => false
}
