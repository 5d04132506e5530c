import ./grid { at }

// A wood that's simple enough to work out by hand. It's loam, but for clay in row 7 and stones in
// row 8, and the wind goes from north to east to south.
pub fn plain_wood(take trees: List<Tree>) -> Wood {
  soils = grid.all_squares().map(square => match grid.row(square) {
    6 => Soil.clay
    7 => Soil.stony
    else => Soil.loam
  })

  Wood { trees, soils, winds: [:north, :east, :south] }
}

test "trees enrich the ground around them, each by its species" {
  wood = plain_wood([
    Tree { species: :oak, square: at("C3") },
    Tree { species: :hazel, square: at("F3") },
    Tree { species: :pine, square: at("J7") },
  ])
  expect ["B2", "D3", "E3", "H3", "I3", "J6", "C3"].map(label => wood.richness(at(label)))
    == [13, 15, 10, 3, 1, 1, 0]
}

test "the wind shifts every forty minutes" {
  expect [0, 39, 40, 79, 80, 120].map(minute => plain_wood([]).wind_at(minute))
    == [:north, :north, :east, :east, :south, :south]
}

test "every wood has all its species and soils, and a wind that shifts" (seed: u32) {
  var rng = random.new(seed)
  wood = grow(edit rng)
  expect Species.all.all(species => wood.trees.any(tree => tree.species == species))
  expect Soil.all.all(soil => wood.soils.has(soil))
  expect wood.winds[0] != wood.winds[1] and wood.winds[1] != wood.winds[2]
  expect wood.tree_at(gate) is none
}
