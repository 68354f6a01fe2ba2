// What a knitter does with the needles, and the stitches that a legend needn't explain.

// One thing to do. It takes `uses` stitches off the left needle, and puts `makes` on the right one.
pub data Stitch { name: Text, uses: u16, makes: u16 }

// Reads a number of stitches, which is digits alone.
pub fn parse_count(digits: Str) -> u16? { u16.of(try digits.parse_digits(10)) }

// How often something is worked.
pub type Times = Int where it >= 1

// `reverse` is what to work on the wrong side, so that the front shows this stitch.
// A run of a stitch that `is_counted` is written with a number in its name, as in "k3 tbl".
pub table Standard | written: Str | uses: u16 | makes: u16 | reverse: Standard?
    | is_counted: Bool = false {
  k         | "k"         | 1 | 1 | :p        | true
  p         | "p"         | 1 | 1 | :k        | true
  k_tbl     | "k tbl"     | 1 | 1 | :p_tbl    | true
  p_tbl     | "p tbl"     | 1 | 1 | :k_tbl    | true
  sl_wyib   | "sl wyib"   | 1 | 1 | :sl_wyif  | true
  sl_wyif   | "sl wyif"   | 1 | 1 | :sl_wyib  | true
  bind_off  | "BO"        | 1 | 0 | :bind_off | true
  cast_on   | "CO"        | 0 | 1 | :cast_on  | true
  yo        | "yo"        | 0 | 1 | :yo
  m1        | "M1"        | 0 | 1 | :m1p
  m1p       | "M1P"       | 0 | 1 | :m1
  m1l       | "M1L"       | 0 | 1 | :m1lp
  m1lp      | "M1LP"      | 0 | 1 | :m1l
  m1r       | "M1R"       | 0 | 1 | :m1rp
  m1rp      | "M1RP"      | 0 | 1 | :m1r
  kfb       | "kfb"       | 1 | 2 | :pfb
  pfb       | "pfb"       | 1 | 2 | :kfb
  k2tog     | "k2tog"     | 2 | 1 | :p2tog
  p2tog     | "p2tog"     | 2 | 1 | :k2tog
  k2tog_tbl | "k2tog tbl" | 2 | 1 | :p2tog_tbl
  p2tog_tbl | "p2tog tbl" | 2 | 1 | :k2tog_tbl
  ssk       | "ssk"       | 2 | 1 | :ssp
  ssp       | "ssp"       | 2 | 1 | :ssk
  k3tog     | "k3tog"     | 3 | 1 | :p3tog
  p3tog     | "p3tog"     | 3 | 1 | :k3tog
  sssk      | "sssk"      | 3 | 1 | :sssp
  sssp      | "sssp"      | 3 | 1 | :sssk
  s2kp      | "s2kp"      | 3 | 1 | :s2pp
  s2pp      | "s2pp"      | 3 | 1 | :s2kp
  sk2p      | "sk2p"      | 3 | 1 | none
}

// Turning the work over twice changes nothing, and turning it once doesn't change the counts.
claim every front: Standard {
  if front.reverse is some(back) {
    back.reverse == front and back.uses == front.uses and back.makes == front.makes
  }
}

// A stitch that has a knit side and a purl side, or yarn on one side, is never its own reverse.
claim every front: Standard {
  (front.reverse == front) == (front is :yo | :cast_on | :bind_off)
}

// Binding off is the only way to take a stitch off the needle and leave none in its place.
claim every stitch: Standard { (stitch.makes == 0) == (stitch == :bind_off) }

// How a stitch looks from the front, and what's worked on each side to make it look so.
pub table Face | front: Standard | back: Standard {
  knit         | :k              | :p
  purl         | :p              | :k
}

pub fn Standard.stitch(self) -> Stitch { Stitch { name: @written, uses: @uses, makes: @makes } }

pub fn find_standard(name: Str) -> Standard? {
  Standard.all.first_where(standard => standard.written.equals_no_case_ascii(name))
}

pub fn is_counted(name: Str) -> Bool {
  find_standard(name) is some(standard) and standard.is_counted
}

// Finds a standard stitch or a cable, whatever the case of the name's letters.
pub fn find_known(name: Str) -> Stitch? {
  standard = find_standard(name) else spelled_out(name.lower_ascii())
  if standard is some(found) { found.stitch() } else { find_cable(name)?.stitch }
}

// A legend may use these names, but the page never does.
table spelled_out(name: Str) -> Standard? {
  "cast off" or "cast-off" or "bind off" or "bind-off" => :bind_off
  "cast on" or "cast-on" => :cast_on
  _                      => none
}

// How each stitch that this one makes looks from the front, from right to left.
pub fn Stitch.faces(self) -> List<Face> {
  claim result.size == @makes

  if find_standard(@name) is some(standard) {
    return List.filled(@makes, if makes_purls(standard) { Face.purl } else { Face.knit })
  }

  cable = find_cable(@name) else return List.filled(@makes, Face.knit)
  List.filled_by(@makes, at => if 0 <= at - cable.first_purl < cable.purls {
    Face.purl
  } else {
    Face.knit
  })
}

table makes_purls(standard: Standard) -> Bool {
  :p or :p_tbl or :m1p or :m1lp or :m1rp or :pfb => true
  :p2tog or :p2tog_tbl or :ssp or :p3tog or :sssp or :s2pp => true
  _ => false
}

// A cable's purl stitches lie together, with `first_purl` knit stitches to their right.
data Cable { stitch: Stitch, first_purl: u16, purls: u16 }

// Reads a name such as "2/2 RC" or "2/1/2 LPC", whose numbers are the stitches in each strand.
fn find_cable(name: Str) -> Cable? {
  // A cable only reorders stitches.
  claim if result is some(cable) {
    cable.stitch.uses == cable.stitch.makes and cable.stitch.name.has('/')
  }

  (strands, some(cross)) = name.cut(' ') else return none
  kind = cross.upper_ascii()
  if kind is not "RC" | "LC" | "RPC" | "LPC" or not 1 <= strands.count("/") <= 2 { return none }

  var width: u16 = 0, numbers = List<u16>()
  for strand in strands.split('/') {
    stitches = try parse_count(strand)
    if stitches == 0 { return none }
    width = try width.checked_add(stitches)
    numbers.push(stitches)
  }

  Cable {
    stitch: Stitch { name: "{strands} {kind}", uses: width, makes: width },
    first_purl: if kind == "LPC" and numbers.size == 2 { 0 } else { numbers[0] },
    purls: if kind is "RPC" | "LPC" { numbers[1] } else { 0 },
  }
}
