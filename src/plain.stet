// Works out a plain row that a chart leaves out, from the row below it.
import ./chart { PlainRows, Side, Style }
import ./counts
import ./reading { WorkedRow }
import ./stitches { Face, Stitch }

// Why a plain row can't be written.
pub table PlainError | problem: Str {
  no_stitches        | "has no stitches to work"
}

// `below` is a right-side row, as every row below a plain one is.
pub fn row_above(below: WorkedRow, setting: PlainRows, side: Side) -> WorkedRow {
  if counts.makes(below).at(1) == 0 { fail PlainError.no_stitches }

  before = faces_above(below.before, setting.style)
  repeat = faces_above(below.repeat, setting.style)
  after = faces_above(below.after, setting.style)
  match side {
    :right => WorkedRow {
      before: from_front(before),
      repeat: from_front(repeat),
      after: from_front(after),
    }
    :wrong => WorkedRow {
      before: from_back(after),
      repeat: from_back(repeat),
      after: from_back(before),
    }
  }
}

// How the plain row looks from the front, from right to left, above these stitches.
fn faces_above(below: [Stitch], style: Style) -> List<Face> {
  match style {
    :stockinette => List.filled(counts.made_by(below), Face.knit)
    :garter => List.filled(counts.made_by(below), Face.purl)
  }
}

fn from_front(faces: [Face]) -> List<Stitch> { faces.map(face => face.front.stitch()) }

fn from_back(faces: [Face]) -> List<Stitch> { faces.reversed().map(face => face.back.stitch()) }
