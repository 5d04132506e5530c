// Bayes' rule, over every way that the truffles could lie. There are some 76,000 of those, which is
// few enough to weigh them all, so a scent in one place rightly lowers the odds everywhere else.
import ./clue { Clue, Layout }
import ./grid { Square, square_count }
import ./weight { Weight }
import ./wood { Wood }

// A chance is a whole number of millionths.
pub const certain = 1_000_000

data Guess { layout: Layout, weight: Weight }

// To be added up, the weights are all counted in the unit of the heaviest.
pub type Odds { guesses: List<Guess>, unit_bits: Size = 0 }
  claim every guess in @guesses { guess.weight.dropped_bits <= @unit_bits }

// Before any clue, a layout is as likely as the product of its squares' richness.
pub fn Odds.new(wood: Wood) -> Odds {
  richness = grid.all_squares().map(square => wood.richness(square))
  var guesses = List<Guess>()
  for first in 0..square_count {
    for second in first + 1..square_count {
      for third in second + 1..square_count {
        weight = richness[first] * richness[second] * richness[third]
        if weight > 0 {
          guesses.push(Guess { layout: Layout { first, second, third }, weight: Weight(weight) })
        }
      }
    }
  }

  Odds { guesses }
}

pub fn Odds.total(self) -> Int { @guesses.sum(guess => guess.weight.in_units(@unit_bits)) }

pub fn Odds.allows(self, layout: Layout) -> Bool {
  @guesses.any(guess => guess.layout == layout and guess.weight.kept > 0)
}

// Whether the square has a truffle in any layout that's still possible.
pub spec fn Odds.allows_square(self, square: Square) -> Bool {
  any guess in @guesses { guess.weight.kept > 0 and guess.layout.has(square) }
}

// Each layout is drawn by as many of the tickets below `total()` as it has weight.
pub fn Odds.draw(self, ticket: Int) -> Layout {
  require ticket >= 0
  claim @allows(result)

  var left = ticket
  for guess in @guesses {
    tickets = guess.weight.in_units(@unit_bits)
    if left < tickets { return guess.layout }
    left -= tickets
  }

  panic("the ticket isn't below the total")
}

pub fn Odds.learn(edit self, clue: Clue) {
  // Every weight is multiplied by the clue's likelihood, and rounded up by a hair at most.
  claim @guesses.size == old @guesses.size
  claim every i, guess in old @guesses {
    @guesses[i].layout == guess.layout
      and @guesses[i].weight.is_near(guess.weight.amount() * clue.likelihood(guess.layout), 1)
  }

  // However unlikely a layout gets, only a clue that contradicts it rules it out.
  claim every layout: Layout {
    @allows(layout) == (old @allows(layout) and clue.likelihood(layout) > 0)
  }

  var unit_bits: Size = 0
  for edit guess in @guesses {
    guess.weight.multiply(clue.likelihood(guess.layout))
    unit_bits = max(unit_bits, guess.weight.dropped_bits)
  }

  @unit_bits = unit_bits
}

// For each square, the chance that a truffle grew there.
pub fn Odds.chances(self) -> List<Size> {
  claim result.size == square_count
  claim every square: Square { (result[square] > 0) == @allows_square(square) }

  // Each is within a millionth of that square's share of the weight.
  claim every square: Square {
    (result[square] * @total() - units_on(@guesses, @unit_bits, square) * certain).abs() <= @total()
  }

  var weights = List.filled(square_count, 0), total = 0
  for done, guess in @guesses {
    invariant total == @guesses[..done].sum(guess => guess.weight.in_units(@unit_bits))
    invariant every square: Square {
      weights[square] == units_on(@guesses[..done], @unit_bits, square)
    }

    units = guess.weight.in_units(@unit_bits)
    weights[guess.layout.first] += units
    weights[guess.layout.second] += units
    weights[guess.layout.third] += units
    total += units
  }

  weights.map(weight => millionths(weight, total))
}

spec fn units_on(guesses: [Guess], unit_bits: Size, square: Square) -> Int {
  guesses.sum(guess => if guess.layout.has(square) { guess.weight.in_units(unit_bits) } else { 0 })
}

// Rounding never makes a doubtful thing impossible or certain.
fn millionths(part: Int, whole: Int) -> Size {
  require 0 <= part <= whole and whole > 0
  claim (result == 0) == (part == 0)
  claim (result >= certain) == (part >= whole)
  claim (result * whole - part * certain).abs() <= whole

  rounded_up = Size((i128(part) * certain + whole - 1) / whole)
  if part < whole { min(rounded_up, certain - 1) } else { rounded_up }
}
