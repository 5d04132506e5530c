// What nobody knows until the morning is over: where the truffles lie, and how the dice will fall.
import random { Rng }
import ./clue { Clue, Fan, Layout }
import ./grid { Square, square_count }
import ./odds { Odds }
import ./pig { Pig, Reaction, Roll, die_sides, reacts_at_the_stated_rates }
import ./soil { Depth, TruffleDepth }

// Each square has the depth that a truffle would lie at, whether or not it has one.
pub data Secret { layout: Layout, depths: List<TruffleDepth>, dice_seed: u32 }
  where depths.size == square_count

// The truffles are drawn from the very odds that the hunters start with.
pub fn bury(odds: Odds, edit rng: Rng) -> Secret {
  proved require odds.clues.is_empty() and odds.total() > 0
  claim odds.allows(result.layout) and result.is_drawn_from(odds, old rng)

  Secret {
    layout: odds.draw(rng.below(odds.total())),
    depths: List.filled_by(square_count, _ => soil.depth_for(rng.below(soil.lot_count))),
    dice_seed: u32.wrap(rng.next()),
  }
}

// The layout holds a ticket that the generator picked evenly from all of them.
pub spec fn Secret.is_drawn_from(self, odds: Odds, rng: Rng) -> Bool {
  odds.total() > 0 and @layout == odds.holder_of(next_below(rng, odds.total()))
}

// What the generator would give next. Only claims use this.
fn next_below(rng: Rng, limit: Int) -> Int {
  require limit > 0

  var spare = copy rng
  spare.below(limit)
}

// Each square has its own run of rolls, so two hunters who sniff in the same places are equally
// lucky, and reloading the page changes nothing.
pub fn Secret.roll(self, square: Square, earlier_sniffs: Size) -> Roll {
  var rng = random.stream(@dice_seed, earlier_sniffs * square_count + square)
  rng.below(die_sides)
}

pub fn Secret.reaction(self, pig: Pig, fan: Fan, roll: Roll) -> Reaction {
  pig.react(@layout.scent_in(fan), roll)
}

pub fn Secret.is_struck(self, square: Square, depth: Depth) -> Bool {
  @layout.has(square) and @depths[square] <= depth
}

// Wherever the truffles lie, the odds weigh a reaction by just the number of rolls that cause it.
pub proof fn odds_use_the_pigs_own_rates(secret: Secret, pig: Pig, fan: Fan, reaction: Reaction) {
  claim Clue.sniff(pig, fan, reaction).likelihood(secret.layout)
    == range_list(0, die_sides).count(roll => secret.reaction(pig, fan, roll) == reaction)

  reacts_at_the_stated_rates(pig, secret.layout.scent_in(fan), reaction)
}
