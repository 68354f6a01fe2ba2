test find_known {
  "k"          => Stitch { name: "k", uses: 1, makes: 1 }
  "YO"         => Stitch { name: "yo", uses: 0, makes: 1 }
  "m1l"        => Stitch { name: "M1L", uses: 0, makes: 1 }
  "kfb"        => Stitch { name: "kfb", uses: 1, makes: 2 }
  "ssk"        => Stitch { name: "ssk", uses: 2, makes: 1 }
  "sk2p"       => Stitch { name: "sk2p", uses: 3, makes: 1 }
  "bobble"     => none
  ""           => none
  "2/2 RC"     => Stitch { name: "2/2 RC", uses: 4, makes: 4 }
  "2/1/2 lpc"  => Stitch { name: "2/1/2 LPC", uses: 5, makes: 5 }
  "1/2 LC"     => Stitch { name: "1/2 LC", uses: 3, makes: 3 }
  "2/1 RPC"    => Stitch { name: "2/1 RPC", uses: 3, makes: 3 }
  "2 RC"       => none
  "2/0 RC"     => none
  "2/ RC"      => none
  "2/2 XC"     => none
  "1/1/1/1 RC" => none
  "65535/1 RC" => none
}

test "a decrease leans the same way from either side" {
  expect Standard.k2tog.reverse == :p2tog
  expect Standard.ssk.reverse == :ssp
}

test "each standard stitch is found by its own name" {
  standard = each(Standard.all)
  expect find_standard(standard.written) == standard
}

// The table in README.md: a stitch's name, what it uses and makes, and its wrong-side form.
const conventions: List<(Text, u16, u16, Text?)> = [
  ("k", 1, 1, "p"),
  ("p", 1, 1, "k"),
  ("k tbl", 1, 1, "p tbl"),
  ("p tbl", 1, 1, "k tbl"),
  ("sl wyib", 1, 1, "sl wyif"),
  ("sl wyif", 1, 1, "sl wyib"),
  ("BO", 1, 0, "BO"),
  ("CO", 0, 1, "CO"),
  ("yo", 0, 1, "yo"),
  ("M1", 0, 1, "M1P"),
  ("M1P", 0, 1, "M1"),
  ("M1L", 0, 1, "M1LP"),
  ("M1LP", 0, 1, "M1L"),
  ("M1R", 0, 1, "M1RP"),
  ("M1RP", 0, 1, "M1R"),
  ("kfb", 1, 2, "pfb"),
  ("pfb", 1, 2, "kfb"),
  ("k2tog", 2, 1, "p2tog"),
  ("p2tog", 2, 1, "k2tog"),
  ("ssk", 2, 1, "ssp"),
  ("ssp", 2, 1, "ssk"),
  ("k2tog tbl", 2, 1, "p2tog tbl"),
  ("p2tog tbl", 2, 1, "k2tog tbl"),
  ("k3tog", 3, 1, "p3tog"),
  ("p3tog", 3, 1, "k3tog"),
  ("sssk", 3, 1, "sssp"),
  ("sssp", 3, 1, "sssk"),
  ("s2kp", 3, 1, "s2pp"),
  ("s2pp", 3, 1, "s2kp"),
  ("sk2p", 3, 1, none),
]

test "each standard stitch has its conventional counts and wrong-side form" {
  (name, uses, makes, back_name) = each(conventions)
  standard = find_standard(name) else panic("{name} isn't a standard stitch")
  expect standard.stitch() == Stitch { name, uses, makes }
  expect standard.reverse.map(back => back.stitch().name) == back_name
}

test "no standard stitch is missing from the conventions" {
  name = each(Standard.all).written
  expect conventions.any(convention => convention.0 == name)
}

test "a run has its number in its name only for plain stitches, slips, BO and CO" {
  expect Standard.all.map(standard => standard.written).filter(name => is_counted(name))
    == ["k", "p", "k tbl", "p tbl", "sl wyib", "sl wyif", "BO", "CO"]
}

// What a stitch leaves, from left to right. One that isn't known makes three stitches.
fn faces_of(name: Str) -> Text {
  stitch = find_known(name) else Stitch { name, uses: 3, makes: 3 }
  stitch.faces().reversed().map(face => face.front.written).join(" ")
}

test faces_of {
  "2/1 RPC"     => "p k k"
  "2/1 LPC"     => "k k p"
  "1/2 rpc"     => "p p k"
  "1/2 lpc"     => "k p p"
  "1/2/3 RPC"   => "k k k p p k"
  "1/2/3 LPC"   => "k k k p p k"
  "2/1 RC"      => "k k k"
  "1/1/1 LC"    => "k k k"
  "pfb"         => "p p"
  "kfb"         => "k k"
  "BO"          => ""
  "purl bobble" => "k k k"
  "0/3 RPC"     => "k k k"
}

test "twelve standard stitches make purl stitches" {
  purls = "p, p tbl, M1P, M1LP, M1RP, pfb, p2tog, p2tog tbl, ssp, p3tog, sssp, s2pp"
  expect Standard.all
      .map(standard => standard.written)
      .filter(name => faces_of(name).has('p'))
      .join(", ")
    == purls
}
