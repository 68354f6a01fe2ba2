// Works out a plain row that a chart leaves out, from the row below it.
import ./chart { PlainRows, Side, Style }
import ./counts
import ./reading { WorkedRow }
import ./stitches { Face, Standard, Stitch }

// Why a plain row can't be written.
pub table PlainError | problem: Str {
  no_stitches        | "has no stitches to work"
  double_yo          | "has to work into a double yo"
  edge_in_frame      | "has its garter edge in the frame"
}

// `below` is a right-side row, as every row below a plain one is. `lead` is the stitch that's
// worked straight before it, with no turn between.
pub fn row_above(below: WorkedRow, lead: Stitch?, setting: PlainRows, side: Side) -> WorkedRow {
  if counts.makes(below).at(1) == 0 { fail PlainError.no_stitches }
  if has_double_yo(below, lead) { fail PlainError.double_yo }

  first = counts.made_by(below.before)
  in_frame = counts.made_by(below.repeat)
  if in_frame > 0 and min(first, counts.made_by(below.after)) < setting.edge {
    fail PlainError.edge_in_frame
  }

  faces =
    with_edges(faces_above(below.before + below.repeat + below.after, setting.style), setting.edge)
  (before, repeat, after) =
    (faces[..first], faces[first..first + in_frame], faces[first + in_frame..])
  match side {
    :right => WorkedRow {
      before: from_front(before),
      repeat: from_front(repeat),
      after: from_front(after),
    }
    :wrong => WorkedRow {
      before: from_back(after),
      repeat: from_back(repeat),
      after: from_back(before),
    }
  }
}

fn has_double_yo(row: WorkedRow, lead: Stitch?) -> Bool {
  // A second repeat puts the start of the frame after its end, and a third adds nothing new.
  overs = row.before.map(is_yo) + row.repeat.map(is_yo).repeat(2) + row.after.map(is_yo)
  var is_after_yo = lead is some(stitch) and is_yo(stitch)
  for is_over in overs {
    if is_over and is_after_yo { return true }
    is_after_yo = is_over
  }

  false
}

fn is_yo(stitch: Stitch) -> Bool { stitch.name == Standard.yo.written }

// How the plain row looks from the front, from right to left, above these stitches.
fn faces_above(below: [Stitch], style: Style) -> List<Face> {
  match style {
    :stockinette => List.filled(counts.made_by(below), Face.knit)
    :garter => List.filled(counts.made_by(below), Face.purl)
    :as_set => below.flat_map(stitch => stitch.faces())
  }
}

fn with_edges(faces: [Face], edge: u16) -> List<Face> {
  List.filled_by(faces.size, at => if edge <= at < faces.size - edge {
    faces[at]
  } else {
    Face.purl
  })
}

fn from_front(faces: [Face]) -> List<Stitch> { faces.map(face => face.front.stitch()) }

fn from_back(faces: [Face]) -> List<Stitch> { faces.reversed().map(face => face.back.stitch()) }
