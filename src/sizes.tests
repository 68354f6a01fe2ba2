import ./samples { pattern_of }

test "a width is the edges and one or more repeats" {
  knitted = pattern_of([". x | . . O . . | . ."])
  expect repeats_for(knitted, :width(7)) == 1
  expect repeats_for(knitted, :width(43)) == 10
  expect repeats_for(knitted, :width(each(1, 3, 6, 8, 42))) fails :misfit(_, _)
  expect repeats_for(knitted, :repeats(5)) == 5
}

test "a chart with no frame has one size" {
  knitted = pattern_of([". . ."])
  expect repeats_for(knitted, each(Request.width(3), Request.repeats(1))) == 1
  expect repeats_for(knitted, each(Request.width(6), Request.repeats(2))) fails :no_frame(3)
}

test "a width can't size a frame that starts from nothing" {
  knitted = pattern_of([". | x | .", ". | O | ."])
  expect repeats_for(knitted, :width(2)) fails :needs_repeats
  expect repeats_for(knitted, :repeats(4)) == 4
}

test "a chart is written for every size if the needles show when each repeat ends" {
  expect choose(pattern_of([". | . O | ."]), none) == :every_size
  expect choose(pattern_of([". | x | ."]), none) == :repeats(1)
  expect choose(pattern_of([". | O | ."]), none) fails :needs_size(_, _)
}

test nearest_widths {
  1, Count { edges: 3, per_repeat: 4 }  => (none, 7)
  3, Count { edges: 3, per_repeat: 4 }  => (none, 7)
  8, Count { edges: 3, per_repeat: 4 }  => (7, 11)
  42, Count { edges: 3, per_repeat: 4 } => (39, 43)
}
