// Bayes' rule, over every way that the truffles could lie. There are some 76,000 of those, which is
// few enough to weigh them all, so a scent in one place rightly lowers the odds everywhere else.
import ./clue { Clue, Layout }
import ./grid { Square, square_count }
import ./wood { Wood }

// After each clue, the weights are scaled to less than about twice this total. That keeps twelve
// digits, and leaves room to multiply by a likelihood or by `certain`.
const usual_total = 1 << 40

// A chance is a whole number of millionths.
pub const certain = 1_000_000

data Guess { layout: Layout, weight: Size }

pub type Odds { guesses: List<Guess> }

// Before any clue, a layout is as likely as the product of its squares' richness.
pub fn Odds.new(wood: Wood) -> Odds {
  richness = grid.all_squares().map(square => wood.richness(square))
  var guesses = List<Guess>()
  for first in 0..square_count {
    for second in first + 1..square_count {
      for third in second + 1..square_count {
        weight = richness[first] * richness[second] * richness[third]
        if weight > 0 {
          guesses.push(Guess { layout: Layout { first, second, third }, weight })
        }
      }
    }
  }

  Odds { guesses }
}

pub fn Odds.total(self) -> Size { @guesses.sum(guess => guess.weight) }

pub fn Odds.allows(self, layout: Layout) -> Bool {
  @guesses.any(guess => guess.layout == layout and guess.weight > 0)
}

// Whether the square has a truffle in any layout that's still possible.
pub spec fn Odds.allows_square(self, square: Square) -> Bool {
  any guess in @guesses { guess.weight > 0 and guess.layout.has(square) }
}

// Each layout is drawn by as many of the tickets below `total()` as it has weight.
pub fn Odds.draw(self, ticket: Size) -> Layout {
  claim @allows(result)

  var left = ticket
  for guess in @guesses {
    if left < guess.weight { return guess.layout }
    left -= guess.weight
  }

  panic("the ticket isn't below the total")
}

pub fn Odds.learn(edit self, clue: Clue) {
  // Every weight is multiplied by the clue's likelihood, and all are scaled down alike.
  spec evidence = (old @guesses).sum(guess => guess.weight * clue.likelihood(guess.layout))
  spec scale = max(1, evidence / usual_total)
  claim @guesses.size == old @guesses.size
  claim every i, guess in old @guesses {
    @guesses[i].layout == guess.layout
      and @guesses[i].weight == (guess.weight * clue.likelihood(guess.layout) + scale - 1) / scale
  }

  // However unlikely a layout gets, only a clue that contradicts it rules it out.
  claim every layout: Layout {
    @allows(layout) == (old @allows(layout) and clue.likelihood(layout) > 0)
  }

  new_total = @guesses.sum(guess => guess.weight * clue.likelihood(guess.layout))
  divisor = max(1, new_total / usual_total)
  for edit guess in @guesses {
    guess.weight = (guess.weight * clue.likelihood(guess.layout)).ceil_div(divisor)
  }
}

// For each square, the chance that a truffle grew there.
pub fn Odds.chances(self) -> List<Size> {
  claim result.size == square_count
  claim every square: Square { (result[square] > 0) == @allows_square(square) }

  // Each is within a millionth of that square's share of the weight.
  claim every square: Square {
    (result[square] * @total() - weight_on(@guesses, square) * certain).abs() <= @total()
  }

  var weights = List.filled(square_count, Size(0))
  for done, guess in @guesses {
    invariant every square: Square { weights[square] == weight_on(@guesses[..done], square) }

    weights[guess.layout.first] += guess.weight
    weights[guess.layout.second] += guess.weight
    weights[guess.layout.third] += guess.weight
  }

  total = @total()
  weights.map(weight => millionths(weight, total))
}

spec fn weight_on(guesses: [Guess], square: Square) -> Int {
  guesses.sum(guess => if guess.layout.has(square) { guess.weight } else { 0 })
}

// Rounding never makes a doubtful thing impossible or certain.
fn millionths(part: Size, whole: Size) -> Size {
  require whole > 0
  claim (result == 0) == (part == 0)
  claim (result >= certain) == (part >= whole)
  claim (result * whole - part * certain).abs() <= whole

  rounded_up = (part * certain).ceil_div(whole)
  if part < whole { min(rounded_up, certain - 1) } else { rounded_up }
}
