// Shortens a whole row without copying out its frame, so that one instruction serves every size.
import ./counts
import ./groups { Group }
import ./lemmas
import ./reading { WorkedRow }
import ./stitches { Stitch, Times }

// `repeat` is worked `per_frame` times for each repeat of the frame, and `extra` times more.
pub data Instruction {
  before: List<Group>,
  repeat: List<Group> = [],
  after: List<Group> = [],
  per_frame: Times = 1,
  extra: Size = 0,
  used_after: Size = 0,  // The stitches that `repeat` has to leave on the needle.
}

pub fn Instruction.times(self, repeats: Times) -> i128 {
  claim result == @per_frame * repeats + @extra

  i128(@per_frame) * repeats + @extra
}

pub spec fn Instruction.expand(self, repeats: Times) -> [Stitch] {
  groups.expand(@before)
    + groups.expand(@repeat).repeat(@per_frame * repeats + @extra)
    + groups.expand(@after)
}

pub spec fn taken_by(shortened: [Group]) -> Int {
  groups.expand(shortened).sum(stitch => Int(stitch.uses))
}

// A knitter who repeats "to last N sts" watches the needle, and doesn't count. Exactly N stitches
// are left after the right number of repeats, and more than N after any fewer.
pub spec fn Instruction.stops_in_place(self, row: WorkedRow) -> Bool {
  every repeats: Times {
    times = @per_frame * repeats + @extra
    at_start = counts.uses_at(row, repeats) - taken_by(@before)
    at_start - times * taken_by(@repeat) == @used_after
      and every done in 0..times { at_start - done * taken_by(@repeat) > @used_after }
  }
}

// With only one repeat the frame says nothing, and groups may cross it.
pub fn shorten_as_drawn(row: WorkedRow) -> List<Group> {
  claim groups.expand(result) == row.in_full(1)

  groups.shorten(row.before + row.repeat + row.after)
}

// Cuts the frame down to its shortest motif, and joins to it any copies of that on either side. So
// a row that's all knit is one run, wherever its frame is.
pub fn shorten(row: WorkedRow) -> Instruction {
  claim every repeats: Times { result.expand(repeats) == row.in_full(repeats) }
  claim result.used_after == groups.expand(result.after).sum(stitch => Int(stitch.uses))
  claim if any stitch in row.repeat { stitch.uses > 0 } { result.stops_in_place(row) } by {
    needle_shows_the_end(row, result)
  }

  if row.repeat.is_empty() {
    return Instruction { before: groups.shorten(row.before + row.after) }
  }

  (motif, per_frame) = shortest_motif(row.repeat)
  leading = copies_at_end(motif, row.before)
  trailing = groups.copies_at_start(motif, row.after)
  before = row.before[..row.before.size - motif.size * leading]
  after = row.after[motif.size * trailing..]

  prove every repeats: Times {
    before + motif.repeat(per_frame * repeats + leading + trailing) + after == row.in_full(repeats)
  } by {
    lemmas.repeats_multiply(motif, per_frame, repeats)
    lemmas.repeats_add(motif, leading, per_frame * repeats)
    lemmas.repeats_add(motif, leading + per_frame * repeats, trailing)
  }

  Instruction {
    before: groups.shorten(before),
    repeat: groups.shorten(motif),
    after: groups.shorten(after),
    per_frame,
    extra: leading + trailing,
    used_after: counts.used_by(after),
  }
}

proof fn needle_shows_the_end(row: WorkedRow, written: Instruction) {
  require any stitch in row.repeat { stitch.uses > 0 }
  require every repeats: Times { written.expand(repeats) == row.in_full(repeats) }
  require written.used_after == taken_by(written.after)
  claim written.stops_in_place(row)

  repeat_takes_stitches(row, written)
  prove every repeats: Times {
    counts.uses_at(row, repeats)
      == taken_by(written.before)
        + taken_by(written.after)
        + taken_by(written.repeat) * (written.per_frame * repeats + written.extra)
  } by {
    takes_in_parts(row, written, repeats)
  }
}

proof fn repeat_takes_stitches(row: WorkedRow, written: Instruction) {
  require any stitch in row.repeat { stitch.uses > 0 }
  require written.expand(1) == row.in_full(1), written.expand(2) == row.in_full(2)
  claim taken_by(written.repeat) > 0

  // A second repeat of the frame takes more stitches, and only `repeat` can be taking them.
  takes_in_parts(row, written, 1)
  takes_in_parts(row, written, 2)
  lemmas.sum_parts(row.before, row.repeat, 1, row.after, stitch => Int(stitch.uses))
  lemmas.sum_parts(row.before, row.repeat, 2, row.after, stitch => Int(stitch.uses))
}

proof fn takes_in_parts(row: WorkedRow, written: Instruction, repeats: Times) {
  require written.expand(repeats) == row.in_full(repeats)
  claim counts.uses_at(row, repeats)
    == taken_by(written.before)
      + taken_by(written.after)
      + taken_by(written.repeat) * (written.per_frame * repeats + written.extra)

  lemmas.sum_parts(
    groups.expand(written.before),
    groups.expand(written.repeat),
    written.per_frame * repeats + written.extra,
    groups.expand(written.after),
    stitch => Int(stitch.uses),
  )
}

// Returns the shortest stitches that the frame is made of, and how many copies of them it has.
fn shortest_motif(frame: [Stitch]) -> ([Stitch], Times) {
  require frame.size > 0
  claim result.0.size > 0 and result.0.repeat(result.1) == frame

  for length in 1..frame.size {
    if frame.size % length != 0 { continue }
    copies = groups.copies_at_start(frame[..length], frame)
    if length * copies == frame.size { return (frame[..length], copies) }
  }

  (frame, 1)
}

fn copies_at_end(motif: [Stitch], row: [Stitch]) -> Size {
  require motif.size > 0
  claim motif.size * result <= row.size
  claim row[row.size - motif.size * result..] == motif.repeat(result)

  var copies = 0, at = row.size
  while row[..at].ends_with(motif) {
    invariant row[at..] == motif.repeat(copies)

    proof lemmas.repeats_add(motif, 1, copies)
    copies += 1
    at -= motif.size
  }

  copies
}
