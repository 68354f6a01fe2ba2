// Binding off leaves a stitch on the right needle. If the work goes on without a turn, the knitter
// has to be told how that one is counted.
import ./counts
import ./lemmas
import ./pattern { Pattern }
import ./reading { WorkedRow }
import ./sizes { Sizing }
import ./stitches { Standard, Stitch, Times }

// A BO has a stitch other than BO somewhere after it.
pub spec fn goes_on(worked: [Stitch]) -> Bool {
  any i, stitch in worked {
    stitch.name == "BO" and any j, later in worked { j > i and later.name != "BO" }
  }
}

// The row has a BO, and leaves stitches.
pub spec fn binds_off_part(worked: [Stitch]) -> Bool {
  worked.any(stitch => stitch.name == "BO") and worked.sum(stitch => Int(stitch.makes)) > 0
}

pub spec fn needs_note_at(knitted: Pattern, repeats: Times) -> Bool {
  any row in knitted.rows {
    worked = row.worked.in_full(repeats)
    goes_on(worked) or knitted.method == :circular and binds_off_part(worked)
  }
}

pub fn needs_note(knitted: Pattern, sizing: Sizing) -> Bool {
  claim result == match sizing {
    :repeats(repeats) => needs_note_at(knitted, repeats)
    :every_size => any repeats: Times { needs_note_at(knitted, repeats) }
  }

  proof two_repeats_cover_all(knitted)
  repeats: Times = match sizing {
    :repeats(times) => times
    :every_size => 2
  }

  knitted.rows.any(row => row_goes_on(row.worked, repeats))
    or knitted.method == :circular and knitted.rows.any(row => row_binds_off_part(row.worked))
}

fn row_binds_off_part(row: WorkedRow) -> Bool {
  claim every repeats: Times { result == binds_off_part(row.in_full(repeats)) }

  (row.before.any(is_bind_off) or row.repeat.any(is_bind_off) or row.after.any(is_bind_off))
    and counts.makes(row).at(1) > 0
}

fn row_goes_on(row: WorkedRow, repeats: Times) -> Bool {
  claim result == goes_on(row.in_full(repeats))

  // A second repeat puts the start of the frame after its end, and a third adds nothing new.
  frames = row.repeat.map(is_bind_off).repeat(min(repeats, 2))
  bound_off = row.before.map(is_bind_off) + frames + row.after.map(is_bind_off)

  proof two_repeats_decide(row, repeats)
  prove bound_off == row.in_full(min(repeats, 2)).map(is_bind_off)

  // In a sorted row, the bind-offs come last.
  not bound_off.is_sorted()
}

fn is_bind_off(stitch: Stitch) -> Bool { stitch.name == Standard.bind_off.written }

// Working the first and then the second puts a stitch other than BO after a BO.
spec fn goes_on_across(first: [Stitch], second: [Stitch]) -> Bool {
  first.any(stitch => stitch.name == "BO") and second.any(stitch => stitch.name != "BO")
}

// If any size needs the note, two repeats do.
proof fn two_repeats_cover_all(knitted: Pattern) {
  claim every repeats: Times {
    if needs_note_at(knitted, repeats) { needs_note_at(knitted, 2) }
  } by {
    prove every row in knitted.rows {
      if goes_on(row.worked.in_full(repeats)) { goes_on(row.worked.in_full(2)) }
    } by {
      two_repeats_decide(row.worked, repeats)
    }

    prove every row in knitted.rows {
      binds_off_part(row.worked.in_full(repeats)) == binds_off_part(row.worked.in_full(2))
    } by {
      binds_off_part_at_any_size(row.worked, repeats)
    }
  }
}

proof fn binds_off_part_at_any_size(row: WorkedRow, repeats: Times) {
  claim binds_off_part(row.in_full(repeats)) == binds_off_part(row.in_full(2))

  lemmas.sum_parts(row.before, row.repeat, repeats, row.after, stitch => Int(stitch.makes))
  lemmas.sum_parts(row.before, row.repeat, 2, row.after, stitch => Int(stitch.makes))
}

proof fn two_repeats_decide(row: WorkedRow, repeats: Times) {
  claim if repeats > 1 { goes_on(row.in_full(repeats)) == goes_on(row.in_full(2)) }
  claim if goes_on(row.in_full(repeats)) { goes_on(row.in_full(2)) }

  goes_on_when_repeated(row.repeat, repeats)
  goes_on_when_joined(row.before + row.repeat.repeat(repeats), row.after)

  // Two repeats have the same parts, and the same pairs of them.
  goes_on_when_repeated(row.repeat, 2)
}

proof fn goes_on_when_joined(first: [Stitch], second: [Stitch]) {
  claim goes_on(first + second)
    == (goes_on(first) or goes_on(second) or goes_on_across(first, second))
}

proof fn goes_on_when_repeated(frame: [Stitch], times: Int) {
  require times >= 1
  decreases times
  claim goes_on(frame.repeat(times))
    == (goes_on(frame) or times > 1 and goes_on_across(frame, frame))

  if times > 1 { goes_on_when_repeated(frame, times - 1) }
}
