test find_known {
  "k"          => Stitch { name: "k", uses: 1, makes: 1 }
  "YO"         => Stitch { name: "yo", uses: 0, makes: 1 }
  "m1l"        => Stitch { name: "M1L", uses: 0, makes: 1 }
  "kfb"        => Stitch { name: "kfb", uses: 1, makes: 2 }
  "ssk"        => Stitch { name: "ssk", uses: 2, makes: 1 }
  "sk2p"       => Stitch { name: "sk2p", uses: 3, makes: 1 }
  "bobble"     => none
  ""           => none
  "2/2 RC"     => Stitch { name: "2/2 RC", uses: 4, makes: 4 }
  "2/1/2 lpc"  => Stitch { name: "2/1/2 LPC", uses: 5, makes: 5 }
  "2 RC"       => none
  "2/0 RC"     => none
  "2/ RC"      => none
  "2/2 XC"     => none
  "1/1/1/1 RC" => none
  "65535/1 RC" => none
}

test "a decrease leans the same way from either side" {
  expect Standard.k2tog.reverse == :p2tog
  expect Standard.ssk.reverse == :ssp
}

test "each standard stitch is found by its own name" {
  standard = each(Standard.all)
  expect find_standard(standard.written) == standard
}
