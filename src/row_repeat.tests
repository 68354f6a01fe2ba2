import ./samples { ending, stockinette }

test "the first row to repeat has to use what the last one leaves" {
  expect ending(1, ["..O.", "...."])
    == "can't repeat from row 1: row 1 uses 3 sts, but row 2 leaves 4 sts"
  expect ending(2, ["..O.", "./."], :flat, stockinette)
    == "can't repeat from row 2: row 2 uses 4 sts, but row 4 leaves 3 sts"
  expect ending(2, ["..", "bb"], :circular)
    == "can't repeat from round 2: round 2 uses 2 sts, but round 2 leaves 0 sts"
}

test "the count may change before the repeat, or within it if it comes back" {
  expect ending(2, ["..O.", "...."], :circular) == "Rep round 2 for pattern."
  expect ending(1, ["..O.", "./."], :flat, stockinette) == "Rep rows 1-4 for pattern."
  expect ending(2, [".b", "b", "c"], :circular) == "Rep rounds 2-3 for pattern."
}

test "the frame may step sideways where the repeat starts again, but not change its width" {
  expect ending(1, [".|..|.", "|..|.."]) == "Rep rows 1-2 for pattern."
  expect ending(1, ["|..|.", "|/|.O"])
    == "can't repeat from row 1: row 1 uses 2 sts in the frame and 1 outside it, "
      + "but row 2 leaves 1 st in the frame and 2 outside it"
}

fn changes_sides(first: Int, last: Int) -> Text {
  "can't repeat from row {first}: it would be worked from the other side after row {last}, so the "
    + "fabric wouldn't look like the chart: repeat an even number of rows"
}

test "an odd number of flat rows would change sides, but rounds never do" {
  expect ending(1, ["..", "..", ".."]) == changes_sides(1, 3)
  expect ending(2, [".."], :flat, stockinette) == changes_sides(2, 2)
  expect ending(2, ["..", ".."], :flat, "first row: wrong side") == changes_sides(2, 2)
  expect ending(1, ["<>"]) == changes_sides(1, 1)
  expect ending(1, ["..", "..", ".."], :circular) == "Rep rounds 1-3 for pattern."
}

test "rows that are the same from both sides can be repeated, however many there are" {
  rib = each("..--", "|..--|", ".|.-|-", ".|-.|-", "|.-|.x-", ".|.--.|.--")
  expect ending(1, [rib]) == "Rep row 1 for pattern."
  expect ending(2, [rib.replace("-", "."), rib]) == "Rep row 2 for pattern."
  expect ending(2, [rib, rib], :flat, "plain rows: as set") == "Rep rows 2-4 for pattern."
}

test "every repeated row has to be the same from both sides, at every size" {
  expect ending(1, [".-.-."]) == changes_sides(1, 1)
  expect ending(1, ["|.|-"]) == changes_sides(1, 1)
  expect ending(1, [".-", "..", ".-"]) == changes_sides(1, 3)
  expect ending(2, [".-", ".-"], :flat, stockinette) == changes_sides(2, 4)
}
