// Each letter is one side of the die, from low to high, for no scent, a faint one and a strong one.
test "each pig has her own sides of the die, with the low ones bored and the high ones excited" {
  sides_of = Pig.all.map(pig => Scent.all.map(scent => {
    List.filled_by(die_sides, roll => pig.react(scent, roll).name[..1]).join("")
  }))

  expect sides_of == [
    ["bbbbbbbbbbbbbbbbbcce", "bbbccccccccccccceeee", "bccceeeeeeeeeeeeeeee"],
    ["bbbbbbbbbbbbbbccccee", "bbbcccccccccccceeeee", "bcccceeeeeeeeeeeeeee"],
    ["bbbbbbbbbbbbbbbbbbce", "bcccccccccccccccccce", "bceeeeeeeeeeeeeeeeee"],
  ]
}
