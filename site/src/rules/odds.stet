// Bayes' rule, over every way that the truffles could lie. There are some 76,000 of those, which is
// few enough to weigh them all, so a scent in one place rightly lowers the odds everywhere else.
import ./bayes
import ./clue { Clue, Layout }
import ./grid { Square, square_count }
import ./weight { Weight, least_kept }
import ./wood { Wood, gate }

part odds_proofs

// A chance is a whole number of millionths.
pub const certain = 1_000_000

// Rounding is only bounded for this many clues, which is far more than a morning has room for.
const most_clues = 1000

data Guess { layout: Layout, weight: Weight }

// This is how many ways there are to choose three squares.
const layout_count = square_count * (square_count - 1) * (square_count - 2) / 6

pub type Odds {
  guesses: List<Guess>,
  // To be added up, the weights are all counted in the unit of the heaviest.
  unit_bits: Size = 0,
  // What these odds were worked out from.
  pub readonly wood: ProofOnly<Wood>,
  pub readonly clues: ProofOnly<List<Clue>> = proof_only([]),
}
  // Each layout that the trees allow is weighed once.
  claim every layout: Layout {
    @guesses.count(guess => guess.layout == layout) == min(bayes.starting_weight(@wood, layout), 1)
  }
  claim @guesses.size <= layout_count and @clues.size <= most_clues

  // Its weight is the one that Bayes' rule gives, but for one rounding for each clue.
  claim every guess in @guesses {
    guess.weight.is_near(bayes.weight(@wood, @clues, guess.layout), @clues.size)
  }

  claim every guess in @guesses { guess.weight.dropped_bits <= @unit_bits }
  claim @unit_bits <= 10 * @clues.size
  claim @unit_bits == 0 or any guess in @guesses { guess.weight.dropped_bits == @unit_bits }

pub fn Odds.new(wood: Wood) -> Odds {
  claim identical(result.wood, wood) and result.clues.is_empty()
  claim every layout: Layout {
    result.allows(layout) == (bayes.starting_weight(wood, layout) > 0)
  }

  claim result.total() > 0

  richness = grid.all_squares().map(square => wood.richness(square))
  var guesses = List<Guess>()
  for first in 0..square_count {
    invariant is_started(wood, guesses, first, 0, 0)
    invariant has_room(guesses.size, first, first + 1, first + 2)

    for second in first + 1..square_count {
      invariant is_started(wood, guesses, first, second, 0)
      invariant has_room(guesses.size, first, second, second + 1)

      for third in second + 1..square_count {
        invariant is_started(wood, guesses, first, second, third)
        invariant has_room(guesses.size, first, second, third)

        weight = richness[first] * richness[second] * richness[third]
        if weight > 0 {
          guesses.push(Guess { layout: Layout { first, second, third }, weight: Weight(weight) })
        }
      }
    }
  }

  // Some layout is possible, since no tree stands by the gate.
  prove bayes.starting_weight(wood, Layout { first: gate - 1, second: gate, third: gate + 1 }) > 0
  Odds { guesses, wood: proof_only(wood) }
}

pub spec fn Odds.layouts(self) -> [Layout] { @guesses.map(guess => guess.layout) }

pub fn Odds.total(self) -> Int { @guesses.sum(guess => guess.weight.in_units(@unit_bits)) }

pub fn Odds.allows(self, layout: Layout) -> Bool {
  @guesses.any(guess => guess.layout == layout and guess.weight.kept > 0)
}

// Whether the square has a truffle in any layout that's still possible.
pub spec fn Odds.allows_square(self, square: Square) -> Bool {
  any guess in @guesses { guess.weight.kept > 0 and guess.layout.has(square) }
}

pub spec fn Odds.holder_of(self, ticket: Int) -> Layout? { holder(@guesses, ticket) }

// Picks a layout from the starting odds, by a ticket that's below `total()`.
pub fn Odds.draw(self, ticket: Int) -> Layout {
  proved require @clues.is_empty() and 0 <= ticket < @total()
  claim @allows(result) and result == @holder_of(ticket)

  var left = ticket
  for done, guess in @guesses {
    invariant 0 <= left == ticket - tickets_in(@guesses[..done])

    if left < guess.weight.kept {
      proof holder_is_at(@guesses, done, ticket)
      return guess.layout
    }

    left -= guess.weight.kept
  }

  panic("the ticket isn't below the total")
}

// Each layout is drawn by just as many of the tickets as the trees give it weight.
pub proof fn draws_follow_the_trees(odds: Odds, layout: Layout) {
  require odds.clues.is_empty()
  claim range_list(0, odds.total()).count(ticket => odds.holder_of(ticket) == layout)
    == bayes.starting_weight(odds.wood, layout)

  prove every guess in odds.guesses { guess.weight.in_units(odds.unit_bits) == guess.weight.kept }
  prove odds.total() == tickets_in(odds.guesses)

  tickets_held(odds.guesses, layout)
  equal_weights(odds.guesses, layout, bayes.starting_weight(odds.wood, layout))
}

pub fn Odds.learn(edit self, clue: Clue) {
  proved require @clues.size < most_clues
  claim identical(@wood, old @wood) and identical(@clues, old @clues + [clue])

  // Every weight is multiplied by the clue's likelihood, and rounded up by a hair at most.
  claim identical(@layouts(), old @layouts())
  claim every i, guess in old @guesses {
    @guesses[i].layout == guess.layout
      and @guesses[i].weight.is_near(guess.weight.amount() * clue.likelihood(guess.layout), 1)
  }

  // However unlikely a layout gets, only a clue that contradicts it rules it out.
  claim every layout: Layout {
    @allows(layout) == (old @allows(layout) and clue.likelihood(layout) > 0)
  }

  // So a clue that contradicts nothing rules out no square.
  claim if every layout: Layout { clue.likelihood(layout) > 0 } {
    every square: Square { @allows_square(square) == old @allows_square(square) }
  }

  var unit_bits: Size = 0
  for edit guess in @guesses {
    guess.weight.multiply(clue.likelihood(guess.layout))
    unit_bits = max(unit_bits, guess.weight.dropped_bits)
  }

  prove every i, guess in old @guesses {
    @guesses[i].weight.is_near(bayes.weight(@wood, @clues + [clue], guess.layout), @clues.size + 1)
  } by {
    spec exact = bayes.weight(@wood, @clues, guess.layout)
    weight.roundings_add_up(
      guess.weight,
      @guesses[i].weight,
      exact,
      clue.likelihood(guess.layout),
      @clues.size,
    )
  }

  @unit_bits = unit_bits
  @clues = proof_only(@clues + [clue])
}

// For each square, the chance that a truffle grew there.
pub fn Odds.chances(self) -> List<Size> {
  proved require any layout: Layout { @allows(layout) }
  claim never panics
  claim result.size == square_count
  claim every square: Square { (result[square] > 0) == @allows_square(square) }

  // A square is certain only if every layout that's still possible has it.
  claim every square: Square {
    result[square] < certain or every layout: Layout { layout.has(square) or not @allows(layout) }
  }

  // Each is within two millionths of what Bayes' rule gives, however many roundings led to it.
  claim bayes.agrees(@wood, @clues, @layouts(), result)

  // Each is within a millionth of that square's share of the weights as they're kept.
  claim every square: Square {
    (result[square] * @total() - units_on(@guesses, @unit_bits, square) * certain).abs() <= @total()
  }

  var weights = List.filled(square_count, 0), total = 0
  for done, guess in @guesses {
    invariant total == @guesses[..done].sum(guess => guess.weight.in_units(@unit_bits))
    invariant every square: Square {
      weights[square] == units_on(@guesses[..done], @unit_bits, square)
    }

    invariant every square: Square {
      weights[square] <= total and every earlier in @guesses[..done] {
        weights[square] < total or earlier.layout.has(square) or earlier.weight.kept == 0
      }
    }

    units = guess.weight.in_units(@unit_bits)
    weights[guess.layout.first] += units
    weights[guess.layout.second] += units
    weights[guess.layout.third] += units
    total += units
  }

  prove total == @total() and total > 0
  chances = weights.map(weight => millionths(weight, total))
  prove every square: Square {
    chances[square] <= certain
      and (chances[square] * total - weights[square] * certain).abs() <= total
  }

  prove every square: Square { weights[square] == units_on(@guesses, @unit_bits, square) }
  prove every square: Square {
    bayes.is_share(@wood, @clues, @layouts(), square, chances[square])
  } by {
    rounding_is_small(self, square, chances[square])
  }

  chances
}

// Rounding never makes a doubtful thing impossible or certain.
fn millionths(part: Int, whole: Int) -> Size {
  require 0 <= part <= whole and whole > 0
  claim (result == 0) == (part == 0)
  claim result <= certain and (result == certain) == (part == whole)
  claim (result * whole - part * certain).abs() <= whole

  rounded_up = Size((i128(part) * certain + whole - 1) / whole)
  if part < whole { min(rounded_up, certain - 1) } else { rounded_up }
}
