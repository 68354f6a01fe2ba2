// Works out the stitches of one plain row, from the row below it.
part of plain

spec fn left_by(worked: [Stitch]) -> Int { worked.sum(stitch => Int(stitch.makes)) }

spec fn on_needle(worked: [Stitch]) -> [Face] { worked.flat_map(stitch => stitch.faces()) }

// Each stitch that a right-side row leaves has one k or p above it, which looks from the front as
// the settings say.
spec fn is_worked_above(worked: [Stitch], below: [Stitch], setting: PlainRows, side: Side) -> Bool {
  worked.size == on_needle(below).size and every at, stitch in worked {
    is_purl = at < setting.edge or worked.size - at <= setting.edge or match setting.style {
      :stockinette => false
      :garter => true
      :as_set => on_needle(below)[if side == :right { at } else { worked.size - 1 - at }] == :purl
    }

    stitch.name == if is_purl == (side == :right) { "p" } else { "k" }
  }
}

spec fn is_above(row: WorkedRow, below: WorkedRow, setting: PlainRows, side: Side) -> Bool {
  row.repeat.size == left_by(below.repeat) and every repeats: Times {
    is_worked_above(row.in_full(repeats), below.in_full(repeats), setting, side)
  }
}

// At every size, the row uses what the one below leaves, and leaves just as many.
spec fn keeps_count(row: WorkedRow, below: WorkedRow) -> Bool {
  counts.follows(below, row) and every repeats: Times {
    counts.makes_at(row, repeats) == counts.makes_at(below, repeats)
  }
}

// `below` is a right-side row, as every row below a plain one is.
fn work_above(below: WorkedRow, setting: PlainRows, side: Side) -> WorkedRow {
  proved require left_by(below.repeat) == 0
    or setting.edge <= left_by(below.before) and setting.edge <= left_by(below.after)
  claim is_above(result, below, setting, side)
  claim keeps_count(result, below)

  // The garter edge stays out of the frame, so one repeat shows them all.
  faces = faces_above(faces_left_by(below.before + below.repeat + below.after), setting)
  start = counts.made_by(below.before)
  end = start + counts.made_by(below.repeat)
  (before, repeat, after) = (faces[..start], faces[start..end], faces[end..])
  row = work_faces(before, repeat, after, side)

  prove faces == before + repeat + after
  prove every repeats: Times {
    is_worked_above(row.in_full(repeats), below.in_full(repeats), setting, side)
      and is_as_wide(row.in_full(repeats), below.in_full(repeats))
  } by {
    looks_plain_at_any_size(before, repeat, after, below, setting, repeats)
    is_worked_as_it_looks(
      row.in_full(repeats),
      before + repeat.repeat(repeats) + after,
      below.in_full(repeats),
      setting,
      side,
    )
  }

  row
}

fn faces_left_by(worked: [Stitch]) -> List<Face> {
  claim result == on_needle(worked)
  claim every stitch in worked { stitch.faces() returns _ }

  worked.flat_map(stitch => stitch.faces())
}

// How the plain row looks from the front, above stitches that look like these.
fn faces_above(below: [Face], setting: PlainRows) -> List<Face> {
  claim looks_plain(result, below, setting)

  List.filled_by(below.size, at => {
    is_in_edge = at < setting.edge or at >= below.size - setting.edge
    if is_in_edge { Face.purl } else { face_above(setting.style, below[at]) }
  })
}

table face_above(style: Style, below: Face) -> Face {
  :stockinette | _ => :knit
  :garter      | _ => :purl
  :as_set      | _ => below
}

// The faces run from right to left, as the right side is worked.
fn work_faces(before: [Face], repeat: [Face], after: [Face], side: Side) -> WorkedRow {
  claim result.repeat.size == repeat.size
  claim every repeats: Times {
    result.in_full(repeats) == worked_from(before + repeat.repeat(repeats) + after, side)
  } by {
    faces_are_worked_in_parts(before, repeat, after, repeats, side)
  }

  match side {
    :right => WorkedRow {
      before: work_right_side(before),
      repeat: work_right_side(repeat),
      after: work_right_side(after),
    }
    :wrong => WorkedRow {
      before: work_wrong_side(after),
      repeat: work_wrong_side(repeat),
      after: work_wrong_side(before),
    }
  }
}

fn work_right_side(faces: [Face]) -> List<Stitch> {
  claim result == worked_from(faces, :right)

  faces.map(face => face.front.stitch())
}

fn work_wrong_side(faces: [Face]) -> List<Stitch> {
  claim result == worked_from(faces, :wrong)

  faces.reversed().map(face => face.back.stitch())
}

// At every size, a plain row is the same when it's read backward with k and p exchanged.
pub spec fn is_same_from_both_sides(row: WorkedRow) -> Bool {
  every repeats: Times {
    row.in_full(repeats) == worked_from(on_needle(row.in_full(repeats)), :wrong)
  }
}

pub fn is_reversible(row: WorkedRow) -> Bool {
  claim result == is_same_from_both_sides(row)

  turned = work_faces(
    faces_left_by(row.before),
    faces_left_by(row.repeat),
    faces_left_by(row.after),
    :wrong,
  )

  prove every repeats: Times {
    turned.in_full(repeats) == worked_from(on_needle(row.in_full(repeats)), :wrong)
  } by {
    lemmas.flat_map_parts(row.before, row.repeat, repeats, row.after, stitch => stitch.faces())
  }

  row.is_worked_like(turned)
}
