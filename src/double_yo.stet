// A double yo is two loops of yarn side by side on the needle. Knitting or purling both would make
// only one stitch, so no plain row may be worked above a row that leaves one.
import ./pattern_rows { Method, PatternRow }
import ./reading { WorkedRow }
import ./stitches { Standard, Stitch, Times }

// A yo, or a stitch with a name of its own that uses no stitches and makes some.
spec fn counts_as_yo(stitch: Stitch) -> Bool {
  stitch.name == "yo"
    or stitch.uses == 0
      and stitch.makes > 0
      and every standard: Standard { not standard.written.equals_no_case_ascii(stitch.name) }
}

// A stitch that uses and makes nothing, like a marker, doesn't part the two on either side of it.
spec fn without_markers(worked: [Stitch]) -> [Stitch] {
  worked.filter(stitch => stitch.uses > 0 or stitch.makes > 0)
}

// Whether the latest stitch is a yo, once these have been worked. Here and below, `follows_yo` says
// whether it was before them.
spec fn ends_in_yo(worked: [Stitch], follows_yo: Bool) -> Bool {
  if worked.size > 0 { counts_as_yo(worked[worked.size - 1]) } else { follows_yo }
}

// One of these stitches is a yo that makes two or more, or that's worked straight after another.
spec fn has_two_loops(worked: [Stitch], follows_yo: Bool) -> Bool {
  any at, stitch in worked {
    counts_as_yo(stitch)
      and (stitch.makes >= 2 or if at == 0 { follows_yo } else { counts_as_yo(worked[at - 1]) })
  }
}

// A round runs straight on into the next, so a yo that ends it is beside whatever starts that one.
// In flat work, the turn comes between them.
spec fn runs_on_from_yo(previous: PatternRow?, method: Method) -> Bool {
  method == :circular
    and previous is some(round)
    and ends_in_yo(without_markers(round.worked.in_full(1)), false)
}

// At some size, `row` leaves a double yo when it's worked straight after `previous`.
pub spec fn is_left_by(row: WorkedRow, previous: PatternRow?, method: Method) -> Bool {
  any repeats: Times {
    has_two_loops(without_markers(row.in_full(repeats)), runs_on_from_yo(previous, method))
  }
}

// `previous` is the row that's worked just before this one, if there is one.
pub fn is_in(row: WorkedRow, previous: read PatternRow?, method: Method) -> Bool {
  claim result == is_left_by(row, previous, method)

  follows_yo = method == :circular and previous is some(round) and has_yo_at_end(round.worked)

  // A second repeat puts the start of the frame after its end, and a third adds nothing new.
  proof double_yo_shows_in_two_repeats(row, follows_yo)
  var worked = row.before + row.repeat.repeat(2) + row.after
  worked.retain(stitch => not is_marker(stitch))

  var is_after_yo = follows_yo
  for at, stitch in worked {
    invariant not has_two_loops(worked[..at], follows_yo)
    invariant is_after_yo == ends_in_yo(worked[..at], follows_yo)

    if is_yo(stitch) and (is_after_yo or stitch.makes >= 2) { return true }
    is_after_yo = is_yo(stitch)
  }

  false
}

fn has_yo_at_end(row: WorkedRow) -> Bool {
  claim every repeats: Times {
    result == ends_in_yo(without_markers(row.in_full(repeats)), false)
  } by {
    drops_markers_in_parts(row, repeats)
  }

  last =
    last_non_marker(row.after) else last_non_marker(row.repeat) else last_non_marker(row.before)
  last is some(stitch) and is_yo(stitch)
}

fn last_non_marker(worked: [Stitch]) -> Stitch? {
  claim result == without_markers(worked).last()

  worked.last_where(stitch => not is_marker(stitch))
}

fn is_yo(stitch: Stitch) -> Bool {
  claim result == counts_as_yo(stitch)

  stitch.name == Standard.yo.written
    or stitch.uses == 0 and stitch.makes > 0 and stitches.find_standard(stitch.name) is none
}

fn is_marker(stitch: Stitch) -> Bool { stitch.uses == 0 and stitch.makes == 0 }

// If any size has a double yo, two repeats do.
proof fn double_yo_shows_in_two_repeats(row: WorkedRow, follows_yo: Bool) {
  claim every repeats: Times {
    if has_two_loops(without_markers(row.in_full(repeats)), follows_yo) {
      has_two_loops(without_markers(row.in_full(2)), follows_yo)
    }
  } by {
    drops_markers_in_parts(row, repeats)
    (before, repeat, after) =
      (without_markers(row.before), without_markers(row.repeat), without_markers(row.after))
    has_two_loops_in_parts(before, repeat, after, follows_yo, repeats)
    has_two_loops_in_parts(before, repeat, after, follows_yo, 2)
  }
}

// A double yo ends in one of the row's three parts, or where one repeat meets the next.
proof fn has_two_loops_in_parts(
  before: [Stitch],
  repeat: [Stitch],
  after: [Stitch],
  follows_yo: Bool,
  repeats: Times,
) {
  claim has_two_loops(before + repeat.repeat(repeats) + after, follows_yo)
    == (has_two_loops(before, follows_yo)
      or has_two_loops(repeat, ends_in_yo(before, follows_yo))
      or repeats > 1 and has_two_loops(repeat, ends_in_yo(repeat, ends_in_yo(before, follows_yo)))
      or has_two_loops(after, ends_in_yo(repeat, ends_in_yo(before, follows_yo))))
}

proof fn drops_markers_in_parts(row: WorkedRow, repeats: Times) {
  claim without_markers(row.in_full(repeats))
    == without_markers(row.before)
      + without_markers(row.repeat).repeat(repeats)
      + without_markers(row.after)
}
