// Bayes' rule in whole numbers of any size, with no rounding. None of this is built into the page.
// It's what the odds are proved against, so it mustn't be merged with them.
import ./clue { Clue, Layout }
import ./wood { Wood }

// Before any clue, a layout is as likely as the product of its squares' richness.
pub spec fn starting_weight(wood: Wood, layout: Layout) -> Int {
  wood.richness(layout.first) * wood.richness(layout.second) * wood.richness(layout.third)
}

pub spec fn weight(wood: Wood, clues: [Clue], layout: Layout) -> Int {
  claim result >= 0

  last = clues.last() else return starting_weight(wood, layout)
  weight(wood, clues[..clues.size - 1], layout) * last.likelihood(layout)
}
