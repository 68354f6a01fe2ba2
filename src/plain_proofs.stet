// Why what's worked out for one repeat of the frame holds at every size.
part of plain

proof fn has_a_face_for_each(worked: [Stitch]) {
  require every stitch in worked { stitch.faces() returns _ }
  decreases worked.size
  claim on_needle(worked).size == left_by(worked)

  if worked.size > 0 { has_a_face_for_each(worked[..worked.size - 1]) }
}

spec fn looks_plain(faces: [Face], below: [Face], setting: PlainRows) -> Bool {
  faces.size == below.size and every at, face in faces {
    face
      == if setting.edge <= at < faces.size - setting.edge {
        face_above(setting.style, below[at])
      } else {
        Face.purl
      }
  }
}

// A garter edge that's outside the frame doesn't move when the frame is repeated.
proof fn looks_plain_at_any_size(
  before: [Face],
  repeat: [Face],
  after: [Face],
  below: WorkedRow,
  setting: PlainRows,
  repeats: Times,
) {
  require every stitch in below.before + below.repeat + below.after { stitch.faces() returns _ }
  require before.size == left_by(below.before), repeat.size == left_by(below.repeat)
  require repeat.size == 0 or setting.edge <= before.size and setting.edge <= left_by(below.after)
  require looks_plain(
    before + repeat + after,
    on_needle(below.before + below.repeat + below.after),
    setting,
  )
  claim looks_plain(
    before + repeat.repeat(repeats) + after,
    on_needle(below.in_full(repeats)),
    setting,
  )

  claim on_needle(below.in_full(repeats)).size == left_by(below.in_full(repeats))

  lemmas.sum_parts(below.before, below.repeat, repeats, below.after, stitch => Int(stitch.makes))
  has_a_face_for_each(below.before)
  has_a_face_for_each(below.repeat)
  has_a_face_for_each(below.after)
  lemmas.flat_map_parts(below.before, below.repeat, repeats, below.after, stitch => stitch.faces())
}

spec fn worked_from(faces: [Face], side: Side) -> [Stitch] {
  match side {
    :right => faces.map(face => face.front.stitch())
    :wrong => faces.reversed().map(face => face.back.stitch())
  }
}

proof fn faces_are_worked_in_parts(
  before: [Face],
  repeat: [Face],
  after: [Face],
  repeats: Times,
  side: Side,
) {
  claim worked_from(before + repeat.repeat(repeats) + after, side) == match side {
    :right => worked_from(before, side)
      + worked_from(repeat, side).repeat(repeats)
      + worked_from(after, side)
    :wrong => worked_from(after, side)
      + worked_from(repeat, side).repeat(repeats)
      + worked_from(before, side)
  }

  lemmas.map_repeats(repeat, repeats, face => face.front.stitch())
  lemmas.map_repeats(repeat.reversed(), repeats, face => face.back.stitch())
  lemmas.reversed_repeats(repeat, repeats)
  reversed_join(before + repeat.repeat(repeats), after)
  reversed_join(before, repeat.repeat(repeats))
}

spec fn is_as_wide(worked: [Stitch], below: [Stitch]) -> Bool {
  worked.sum(stitch => Int(stitch.uses)) == left_by(below) and left_by(worked) == left_by(below)
}

proof fn is_worked_as_it_looks(
  worked: [Stitch],
  faces: [Face],
  below: [Stitch],
  setting: PlainRows,
  side: Side,
) {
  require worked == worked_from(faces, side), looks_plain(faces, on_needle(below), setting)
  require faces.size == left_by(below)
  claim is_worked_above(worked, below, setting, side)
  claim is_as_wide(worked, below)

  prove every stitch in worked { stitch.uses == 1 and stitch.makes == 1 }
}
