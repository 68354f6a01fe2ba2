fn stitches_of(letters: Str) -> List<Stitch> {
  letters.char_list().map(letter => Stitch { name: "{letter}", uses: 1, makes: 1 })
}

fn letters_of(shortened: [Group]) -> Text {
  shortened
    .map(group => {
      group.runs.map(run => run.stitch.name.repeat(run.count)).join("").repeat(group.times)
    })
    .join("")
}

// Returns the instruction's three parts, and how often the middle one is worked in 10 repeats.
fn folded(before: Str, frame: Str, after: Str) -> (Text, i128) {
  instruction = shorten(WorkedRow {
    before: stitches_of(before),
    repeat: stitches_of(frame),
    after: stitches_of(after),
  })

  parts = [instruction.before, instruction.repeat, instruction.after]
  (parts.map(part => letters_of(part)).join("|"), instruction.times(10))
}

test folded {
  "a", "kpp", "b"      => ("a|kpp|b", 10)
  "", "kpkpkp", ""     => ("|kp|", 30)
  "", "kpkpkkpkpk", "" => ("|kpkpk|", 20)
  "", "kpkpk", ""      => ("|kpkpk|", 10)
  "kk", "kkk", "k"     => ("|k|", 33)
  "pkk", "kkk", "kp"   => ("p|k|p", 33)
  "pkp", "kpkp", "kpk" => ("p|kp|k", 22)
  "kk", "", "kp"       => ("kkkp||", 10)
}
