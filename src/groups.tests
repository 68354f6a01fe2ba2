// Shortens a row that has a letter for each stitch. "2[k1 p3]" is a group that's worked twice.
fn shortened(letters: Str) -> Text {
  row = letters.char_list().map(letter => Stitch { name: "{letter}", uses: 1, makes: 1 })
  shorten(row)
    .map(group => {
      runs = group.runs.map(run => "{run.stitch.name}{run.count}").join(" ")
      if group.times == 1 { runs } else { "{group.times}[{runs}]" }
    })
    .join(" ")
}

test shortened {
  ""             => ""
  "k"            => "k1"
  "kkkkkk"       => "k6"
  "kkpk"         => "k2 p1 k1"
  "kpkp"         => "2[k1 p1]"
  "kpkpkpkpk"    => "4[k1 p1] k1"
  "kkppkkppkkpp" => "3[k2 p2]"
  "kaokkaok"     => "2[k1 a1 o1 k1]"
  "kkkkkpkkpkkp" => "k3 3[k2 p1]"
  "aaaokokokbbb" => "a3 3[o1 k1] b3"
  "kpkpkpaoaoao" => "3[k1 p1] 3[a1 o1]"
}

test "a long row is shortened" {
  expect shortened("k".repeat(5_000)) == "k5000"
  expect shortened(("k".repeat(255) + "p").repeat(9)) == "9[k255 p1]"
  expect shortened(("k".repeat(256) + "p").repeat(9)) == "k256 p1 ".repeat(9).trim()
}
