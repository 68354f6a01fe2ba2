// Works out how many times to repeat the frame, for the size that the knitter asks for.
import ./chart { Line }
import ./counts { Count }
import ./pattern { Pattern }
import ./reading { WorkedRow }
import ./stitches { Times }

pub type Width = Int where it >= 1
pub type Request = width(Width) | repeats(Times)

pub type SizeError =
  | no_frame(Size)  // The chart always has this width.
  | misfit(Width, cast_on: Count)
  | needs_repeats  // Row 1's frame uses no stitches.
  // This row's frame uses no stitches, so "to end" would never end.
  | needs_size(Line, takes_width: Bool)

// With no request, a chart that has a frame is written for all its sizes at once.
pub type Sizing = every_size | repeats(Times)

// The stitches to cast on, which are those that row 1 uses.
pub spec fn width_at(knitted: Pattern, repeats: Times) -> Int {
  counts.uses_at(knitted.rows[0].worked, repeats)
}

// No frame has a stitch in it.
pub spec fn has_one_size(knitted: Pattern) -> Bool {
  every row in knitted.rows { row.worked.repeat.is_empty() }
}

// Working the row's frame takes nothing off the needle, so the needle can't show when to stop.
pub spec fn is_endless(row: WorkedRow) -> Bool {
  not row.repeat.is_empty() and every stitch in row.repeat { stitch.uses == 0 }
}

pub fn choose(knitted: Pattern, request: Request?) -> Sizing {
  // The knitter gets exactly the width that was asked for.
  claim if succeeds and request is some(:width(width)) {
    result is :repeats(repeats) and width_at(knitted, repeats) == width
  }

  // A width is only refused if no size has it, or if all sizes start from the same stitches.
  claim if fails and request is some(:width(width)) and not fails SizeError.needs_repeats {
    every repeats: Times { width_at(knitted, repeats) != width }
  }

  claim if fails SizeError.needs_repeats {
    request is some(:width(_))
      and not has_one_size(knitted)
      and every repeats: Times { width_at(knitted, repeats) == width_at(knitted, 1) }
  }

  // A refusal gives the chart's own widths, and the one that was asked for.
  claim if fails SizeError.misfit(width, cast_on) {
    request == some(:width(width)) and cast_on.per_repeat > 0 and every repeats: Times {
      width_at(knitted, repeats) == cast_on.edges + cast_on.per_repeat * repeats
    }
  }

  claim if fails SizeError.no_frame(width) {
    has_one_size(knitted) and every repeats: Times { width_at(knitted, repeats) == width }
  }

  // A number of repeats is only refused if there's nothing to repeat.
  claim if request is some(:repeats(repeats)) {
    if has_one_size(knitted) and repeats > 1 {
      fails
    } else {
      succeeds and result == :repeats(repeats)
    }
  }

  // With no request, the knitter gets every size that there is, unless a repeat would never end.
  claim if request is none {
    if any row in knitted.rows { is_endless(row.worked) } {
      fails
    } else {
      succeeds and result == if has_one_size(knitted) { :repeats(1) } else { :every_size }
    }
  }

  claim if fails SizeError.needs_size(line, _) {
    request is none and any row in knitted.rows { row.source == line and is_endless(row.worked) }
  }

  // A width is only suggested if it would tell one size from another.
  claim if fails SizeError.needs_size(_, takes_width) {
    takes_width == (width_at(knitted, 1) != width_at(knitted, 2))
  }

  if request is some(size) { return :repeats(repeats_for(knitted, size)) }
  if not has_frame(knitted) { return :repeats(1) }

  for row in knitted.rows {
    if not row.worked.repeat.is_empty() and counts.used_by(row.worked.repeat) == 0 {
      takes_width = counts.uses(knitted.rows[0].worked).per_repeat > 0
      fail SizeError.needs_size(row.source, takes_width)
    }
  }

  :every_size
}

fn repeats_for(knitted: Pattern, request: Request) -> Times {
  // Row 1 uses exactly the stitches that were asked for.
  claim if succeeds and request is :width(width) {
    counts.uses_at(knitted.rows[0].worked, result) == width
  }

  claim if succeeds and request is :repeats(repeats) { result == repeats }

  // A width is only refused if no size has it, or if all sizes start from the same stitches.
  claim if fails and request is :width(width) and not fails SizeError.needs_repeats {
    every repeats: Times { counts.uses_at(knitted.rows[0].worked, repeats) != width }
  }

  claim if fails SizeError.needs_repeats {
    counts.uses_at(knitted.rows[0].worked, 1) == counts.uses_at(knitted.rows[0].worked, 2)
  }

  cast_on = counts.uses(knitted.rows[0].worked)
  if not has_frame(knitted) {
    is_as_drawn = match request {
      :width(width) => width == cast_on.edges
      :repeats(repeats) => repeats == 1
    }

    if not is_as_drawn { fail SizeError.no_frame(cast_on.edges) }
    return 1
  }

  match request {
    :repeats(repeats) => repeats
    :width(width) => {
      if cast_on.per_repeat == 0 { fail SizeError.needs_repeats }
      in_frames = width - cast_on.edges
      if in_frames <= 0 or in_frames % cast_on.per_repeat != 0 {
        fail SizeError.misfit(width, cast_on)
      }

      in_frames / cast_on.per_repeat
    }
  }
}

fn has_frame(knitted: Pattern) -> Bool { knitted.rows.any(row => not row.worked.repeat.is_empty()) }

// The width is the edges and one or more whole repeats.
pub spec fn is_width_of(cast_on: Count, width: Int) -> Bool {
  in_frames = width - cast_on.edges
  0 < cast_on.per_repeat <= in_frames and in_frames % cast_on.per_repeat == 0
}

// The widths that the chart can make on either side of one that it can't. There may be none below.
pub fn nearest_widths(width: Width, cast_on: Count) -> (i128?, i128) {
  require cast_on.per_repeat > 0

  // The chart can make both, and they're on either side of the width.
  claim is_width_of(cast_on, result.1) and result.1 > width
  claim if result.0 is some(below) { is_width_of(cast_on, below) and below <= width }

  // It can make no width that's nearer.
  claim every repeats: Times {
    other = cast_on.edges + cast_on.per_repeat * repeats
    other >= result.1 or result.0 is some(below) and other <= below
  }

  repeats = (width - cast_on.edges).floor_div(cast_on.per_repeat)
  if repeats < 1 { return (none, cast_on.at(1)) }
  (cast_on.at(repeats), cast_on.at(repeats) + cast_on.per_repeat)
}
