// Shortens a whole row without copying out its frame, so that one instruction serves every size.
import ./counts
import ./groups { Group }
import ./lemmas
import ./reading { WorkedRow }
import ./stitches { Stitch, Times }

// `repeat` is worked `per_frame` times for each repeat of the frame, and `extra` times more.
pub data Instruction {
  before: List<Group>,
  repeat: List<Group> = [],
  after: List<Group> = [],
  per_frame: Times = 1,
  extra: Size = 0,
  used_after: Size = 0,  // The stitches that `repeat` has to leave on the needle.
}

pub fn Instruction.times(self, repeats: Times) -> i128 {
  claim result == @per_frame * repeats + @extra

  i128(@per_frame) * repeats + @extra
}

pub spec fn Instruction.expand(self, repeats: Times) -> [Stitch] {
  groups.expand(@before)
    + groups.expand(@repeat).repeat(@per_frame * repeats + @extra)
    + groups.expand(@after)
}

// With only one repeat the frame says nothing, and groups may cross it.
pub fn shorten_as_drawn(row: WorkedRow) -> List<Group> {
  claim groups.expand(result) == row.in_full(1)

  groups.shorten(row.before + row.repeat + row.after)
}

// Cuts the frame down to its shortest motif, and joins to it any copies of that on either side. So
// a row that's all knit is one run, wherever its frame is.
pub fn shorten(row: WorkedRow) -> Instruction {
  claim every repeats: Times { result.expand(repeats) == row.in_full(repeats) }
  claim result.used_after == groups.expand(result.after).sum(stitch => Int(stitch.uses))

  if row.repeat.is_empty() {
    return Instruction { before: groups.shorten(row.before + row.after) }
  }

  (motif, per_frame) = shortest_motif(row.repeat)
  leading = copies_at_end(motif, row.before)
  trailing = groups.copies_at_start(motif, row.after)
  before = row.before[..row.before.size - motif.size * leading]
  after = row.after[motif.size * trailing..]

  prove every repeats: Times {
    before + motif.repeat(per_frame * repeats + leading + trailing) + after == row.in_full(repeats)
  } by {
    lemmas.repeats_multiply(motif, per_frame, repeats)
    lemmas.repeats_add(motif, leading, per_frame * repeats)
    lemmas.repeats_add(motif, leading + per_frame * repeats, trailing)
  }

  Instruction {
    before: groups.shorten(before),
    repeat: groups.shorten(motif),
    after: groups.shorten(after),
    per_frame,
    extra: leading + trailing,
    used_after: counts.used_by(after),
  }
}

// Returns the shortest stitches that the frame is made of, and how many copies of them it has.
fn shortest_motif(frame: [Stitch]) -> ([Stitch], Times) {
  require frame.size > 0
  claim result.0.size > 0 and result.0.repeat(result.1) == frame

  for length in 1..frame.size {
    if frame.size % length != 0 { continue }
    copies = groups.copies_at_start(frame[..length], frame)
    if length * copies == frame.size { return (frame[..length], copies) }
  }

  (frame, 1)
}

fn copies_at_end(motif: [Stitch], row: [Stitch]) -> Size {
  require motif.size > 0
  claim motif.size * result <= row.size
  claim row[row.size - motif.size * result..] == motif.repeat(result)

  var copies = 0, at = row.size
  while row[..at].ends_with(motif) {
    invariant row[at..] == motif.repeat(copies)

    proof lemmas.repeats_add(motif, 1, copies)
    copies += 1
    at -= motif.size
  }

  copies
}
