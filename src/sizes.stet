// Works out how many times to repeat the frame, for the size that the knitter asks for.
import ./chart { Line }
import ./counts { Count }
import ./pattern { Pattern }
import ./stitches { Times }

pub type Width = Int where it >= 1
pub type Request = width(Width) | repeats(Times)

pub type SizeError =
  | no_frame(Size)  // The chart always has this width.
  | misfit(Width, cast_on: Count)
  | needs_repeats     // Row 1's frame uses no stitches.
  | needs_size(Line)  // This row's frame uses no stitches, so "to end" would never end.

// With no request, a chart that has a frame is written for all its sizes at once.
pub type Sizing = every_size | repeats(Times)

pub fn choose(knitted: Pattern, request: Request?) -> Sizing {
  if request is some(size) { return :repeats(repeats_for(knitted, size)) }
  if not has_frame(knitted) { return :repeats(1) }

  for row in knitted.rows {
    if not row.worked.repeat.is_empty() and counts.used_by(row.worked.repeat) == 0 {
      fail SizeError.needs_size(row.source)
    }
  }

  :every_size
}

fn repeats_for(knitted: Pattern, request: Request) -> Times {
  // Row 1 uses exactly the stitches that were asked for.
  claim if succeeds and request is :width(width) {
    counts.uses_at(knitted.rows[0].worked, result) == width
  }

  claim if succeeds and request is :repeats(repeats) { result == repeats }

  // A width is only refused if no size has it, or if all sizes start from the same stitches.
  claim if fails and request is :width(width) and not fails SizeError.needs_repeats {
    every repeats: Times { counts.uses_at(knitted.rows[0].worked, repeats) != width }
  }

  claim if fails SizeError.needs_repeats {
    counts.uses_at(knitted.rows[0].worked, 1) == counts.uses_at(knitted.rows[0].worked, 2)
  }

  cast_on = counts.uses(knitted.rows[0].worked)
  if not has_frame(knitted) {
    is_as_drawn = match request {
      :width(width) => width == cast_on.edges
      :repeats(repeats) => repeats == 1
    }

    if not is_as_drawn { fail SizeError.no_frame(cast_on.edges) }
    return 1
  }

  match request {
    :repeats(repeats) => repeats
    :width(width) => {
      if cast_on.per_repeat == 0 { fail SizeError.needs_repeats }
      in_frames = width - cast_on.edges
      if in_frames <= 0 or in_frames % cast_on.per_repeat != 0 {
        fail SizeError.misfit(width, cast_on)
      }

      in_frames / cast_on.per_repeat
    }
  }
}

fn has_frame(knitted: Pattern) -> Bool { knitted.rows.any(row => not row.worked.repeat.is_empty()) }

// The widths that the chart can make on either side of one that it can't. There may be none below.
pub fn nearest_widths(width: Width, cast_on: Count) -> (i128?, i128) {
  require cast_on.per_repeat > 0

  repeats = (width - cast_on.edges).floor_div(cast_on.per_repeat)
  if repeats < 1 { return (none, cast_on.at(1)) }
  (cast_on.at(repeats), cast_on.at(repeats) + cast_on.per_repeat)
}
