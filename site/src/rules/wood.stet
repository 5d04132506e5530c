// All that a hunter can see on arriving: the trees, the soils and the morning's forecast. A wood
// holds neither the truffles nor the seed that they could be worked out from.
import random { Rng }
import ./grid { Square, square_count }
import ./soil { Soil }
import ./wind { Wind }

// `beside` and `beyond` are what a tree adds to the richness of squares one and two steps away.
pub table Species | label: Str | beside: Size | beyond: Size {
  oak             | "Oak"      | 12           | 3
  hazel           | "Hazel"    | 6            | 2
  birch           | "Birch"    | 2            | 1
  pine            | "Pine"     | 0            | 0
}

// Oak beats hazel, hazel beats birch, and pine is no help.
claim Species.oak.beside > Species.hazel.beside > Species.birch.beside > Species.pine.beside == 0
claim Species.oak.beyond > Species.hazel.beyond > Species.birch.beyond > Species.pine.beyond == 0

pub data Tree { species: Species, square: Square }

pub const morning_minutes = 120

// The wind holds for a spell, and then shifts.
pub const spell_count = 3
pub const spell_minutes = morning_minutes / spell_count

// Both hunters start here, in the middle of the southern edge.
pub const gate: Square = square_count - 1 - grid.columns / 2

// No tree blocks the gate, so there's always room for the truffles.
pub data Wood { trees: List<Tree>, soils: List<Soil>, winds: List<Wind> }
  where trees.size <= planting.size
    and trees.all(tree => grid.steps_between(tree.square, gate) > 1)
    and soils.size == square_count
    and winds.size == spell_count

pub fn Wood.tree_at(self, square: Square) -> Species? {
  @trees.first_where(tree => tree.square == square)?.species
}

pub fn spell_at(minute: Size) -> Int { min(minute / spell_minutes, spell_count - 1) }

pub fn Wood.wind_at(self, minute: Size) -> Wind { @winds[spell_at(minute)] }

pub type Richness = Int where 0 <= it <= 1 + planting.size * Species.oak.beside

// How strongly a square attracts truffles, compared with open ground. None grow in a trunk.
pub fn Wood.richness(self, square: Square) -> Richness {
  claim never panics
  claim (result == 0) == any tree in @trees { tree.square == square }

  // Each tree enriches the ground near it, and no other.
  claim every tree in @trees {
    steps = grid.steps_between(tree.square, square)
    if result > 0 and steps == 1 { result > tree.species.beside }
  }

  claim every tree in @trees {
    steps = grid.steps_between(tree.square, square)
    if result > 0 and steps == 2 { result > tree.species.beyond }
  }

  claim if every tree in @trees { grid.steps_between(tree.square, square) > 2 } { result == 1 }

  if @tree_at(square) is not none { return 0 }
  1 + @trees.sum(tree => match grid.steps_between(tree.square, square) {
    1 => tree.species.beside
    2 => tree.species.beyond
    else => 0
  })
}

const planting: List<Species> = [
  :oak, :oak, :oak, :hazel, :hazel, :hazel, :birch, :birch, :pine, :pine,
]

const patches: List<Soil> = [:loam, :loam, :loam, :clay, :clay, :clay, :stony, :stony]

pub fn grow(edit rng: Rng) -> Wood {
  Wood { trees: plant_trees(edit rng), soils: spread_soils(edit rng), winds: forecast(edit rng) }
}

// No two trees touch, and none blocks the gate. Each tree and the gate take at most nine squares
// out of the running, so a wood that's very unlucky may be one tree short.
fn plant_trees(edit rng: Rng) -> List<Tree> {
  claim result.size <= planting.size
  claim result.all(tree => grid.steps_between(tree.square, gate) > 1)

  var trees = List<Tree>()
  var free = grid.all_squares().filter(square => grid.steps_between(square, gate) > 1)
  for species in planting {
    invariant every other in free { grid.steps_between(other, gate) > 1 }

    square = rng.choice(free) else break
    trees.push(Tree { species, square })
    free.retain(other => grid.steps_between(other, square) > 1)
  }

  trees
}

// Each square takes the soil of the patch whose center is nearest.
fn spread_soils(edit rng: Rng) -> List<Soil> {
  claim result.size == square_count

  centers = rng.sample(grid.all_squares(), patches.size)
  grid.all_squares().map(square => {
    distances = centers.map(center => grid.distance_squared(center, square))
    nearest = distances.find(distances.min() else 0) else panic("there are no patches")
    patches[nearest]
  })
}

// The wind keeps turning one way, by enough to give a fresh bearing on the same ground.
fn forecast(edit rng: Rng) -> List<Wind> {
  claim result.size == spell_count

  turn = if rng.chance(0.5) { 1 } else { -1 }
  var wind = Wind.north.veered(rng.between(-2, 2))
  var winds = List<Wind>()
  for _ in 0..spell_count {
    winds.push(wind)
    wind = wind.veered(turn * rng.between(2, 3))
  }

  winds
}
