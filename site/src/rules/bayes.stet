// Bayes' rule in whole numbers of any size, with no rounding. None of this is built into the page.
// It's what the odds are proved against, so it mustn't be merged with them.
import ./clue { Clue, Layout }
import ./wood { Wood }
import ./grid { Square, square_count }

// Before any clue, a layout is as likely as the product of its squares' richness.
pub spec fn starting_weight(wood: Wood, layout: Layout) -> Int {
  wood.richness(layout.first) * wood.richness(layout.second) * wood.richness(layout.third)
}

pub spec fn weight(wood: Wood, clues: [Clue], layout: Layout) -> Int {
  claim result >= 0

  last = clues.last() else return starting_weight(wood, layout)
  weight(wood, clues[..clues.size - 1], layout) * last.likelihood(layout)
}

pub spec fn total(wood: Wood, clues: [Clue], layouts: [Layout]) -> Int {
  layouts.sum(layout => weight(wood, clues, layout))
}

pub spec fn total_on(wood: Wood, clues: [Clue], layouts: [Layout], square: Square) -> Int {
  layouts.sum(layout => if layout.has(square) { weight(wood, clues, layout) } else { 0 })
}

// Whether this many millionths is within two of the square's share of the weight.
pub spec fn is_share(
  wood: Wood,
  clues: [Clue],
  layouts: [Layout],
  square: Square,
  millionths: Int,
) -> Bool {
  whole = total(wood, clues, layouts)
  whole > 0
    and (millionths * whole - total_on(wood, clues, layouts, square) * 1_000_000).abs() <= 2 * whole
}

pub spec fn agrees(wood: Wood, clues: [Clue], layouts: [Layout], chances: [Size]) -> Bool {
  opaque

  chances.size == square_count
    and every square: Square { is_share(wood, clues, layouts, square, chances[square]) }
}
