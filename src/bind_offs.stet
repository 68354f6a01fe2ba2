// Binding off leaves a stitch on the right needle. If the work goes on without a turn, the knitter
// has to be told how that one is counted.
import ./counts
import ./lemmas
import ./pattern { Pattern }
import ./pattern_rows { Method }
import ./reading { WorkedRow }
import ./sizes { Sizing }
import ./stitches { Standard, Stitch, Times }

// A BO has a stitch other than BO somewhere after it.
spec fn goes_on(worked: [Stitch]) -> Bool {
  any i, stitch in worked {
    stitch.name == "BO" and any j, later in worked { j > i and later.name != "BO" }
  }
}

spec fn has_bind_off_and_leaves_stitches(worked: [Stitch]) -> Bool {
  worked.any(stitch => stitch.name == "BO") and worked.sum(stitch => Int(stitch.makes)) > 0
}

spec fn needs_note_at(row: WorkedRow, method: Method, repeats: Times) -> Bool {
  goes_on(row.in_full(repeats))
    or method == :circular and has_bind_off_and_leaves_stitches(row.in_full(repeats))
}

pub fn needs_note(knitted: Pattern, sizing: Sizing) -> Bool {
  claim result == match sizing {
    :repeats(repeats) => any row in knitted.rows {
      needs_note_at(row.worked, knitted.method, repeats)
    }
    :every_size => any repeats: Times {
      any row in knitted.rows { needs_note_at(row.worked, knitted.method, repeats) }
    }
  }

  proof note_shows_in_two_repeats(knitted)
  repeats: Times = match sizing {
    :repeats(times) => times
    :every_size => 2
  }

  knitted.rows.any(row => row_needs_note(row.worked, knitted.method, repeats))
}

// A flat row is turned at its end, so only its own stitches can follow a bind-off. A round isn't
// turned, so even one that ends by binding off goes on into any stitches that it leaves.
fn row_needs_note(row: WorkedRow, method: Method, repeats: Times) -> Bool {
  claim result == needs_note_at(row, method, repeats)

  // A second repeat puts the start of the frame after its end, and a third adds nothing new.
  frames = row.repeat.map(is_bind_off).repeat(min(repeats, 2))
  bound_off = row.before.map(is_bind_off) + frames + row.after.map(is_bind_off)

  proof going_on_shows_in_two_repeats(row, repeats)
  prove bound_off == row.in_full(min(repeats, 2)).map(is_bind_off)

  first = bound_off.find(true) else return false
  has_stitch_after = bound_off[first..].has(false)
  has_stitch_after or method == :circular and counts.makes(row).at(1) > 0
}

fn is_bind_off(stitch: Stitch) -> Bool { stitch.name == Standard.bind_off.written }

// Working the first and then the second puts a stitch other than BO after a BO.
spec fn goes_on_across(first: [Stitch], second: [Stitch]) -> Bool {
  first.any(stitch => stitch.name == "BO") and second.any(stitch => stitch.name != "BO")
}

// If any size needs the note, two repeats do.
proof fn note_shows_in_two_repeats(knitted: Pattern) {
  claim every repeats: Times {
    every row in knitted.rows {
      if needs_note_at(row.worked, knitted.method, repeats) {
        needs_note_at(row.worked, knitted.method, 2)
      }
    }
  } by {
    going_on_shows_in_two_repeats(row.worked, repeats)
    leaving_stitches_ignores_size(row.worked, repeats)
  }
}

proof fn leaving_stitches_ignores_size(row: WorkedRow, repeats: Times) {
  claim has_bind_off_and_leaves_stitches(row.in_full(repeats))
    == has_bind_off_and_leaves_stitches(row.in_full(2))

  lemmas.sum_parts(row.before, row.repeat, repeats, row.after, stitch => Int(stitch.makes))
  lemmas.sum_parts(row.before, row.repeat, 2, row.after, stitch => Int(stitch.makes))
}

proof fn going_on_shows_in_two_repeats(row: WorkedRow, repeats: Times) {
  claim if repeats > 1 { goes_on(row.in_full(repeats)) == goes_on(row.in_full(2)) }
  claim if goes_on(row.in_full(repeats)) { goes_on(row.in_full(2)) }

  goes_on_when_repeated(row.repeat, repeats)

  // Two repeats have the same parts, and the same pairs of them.
  goes_on_when_repeated(row.repeat, 2)
}

proof fn goes_on_when_repeated(frame: [Stitch], times: Int) {
  require times >= 1
  decreases times
  claim goes_on(frame.repeat(times))
    == (goes_on(frame) or times > 1 and goes_on_across(frame, frame))

  if times > 1 { goes_on_when_repeated(frame, times - 1) }
}
