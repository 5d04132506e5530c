// One hunter's morning. Only this file's methods can spend its minutes or change its odds.
import random
import ./bayes
import ./clue { Layout }
import ./grid { Square }
import ./odds { Odds, certain }
import ./pig { Pig, Scent }
import ./secret { Secret }
import ./situation { Move, Outcome, Situation }
import ./soil
import ./wood { Wood, morning_minutes }

part hunt_spec

// A move that's been made.
pub data Turn { before: Situation, move: Move, outcome: Outcome } where before.admits(move, outcome)

pub fn Turn.minutes(self) -> Int { @before.minutes_taken(@move, @outcome) }

pub fn Turn.end_minute(self) -> Int { @before.minute + @minutes() }

pub type Hunt {
  secret: Secret,
  odds: Odds,
  pub readonly now: Situation,
  pub readonly turns: List<Turn> = [],
  pub readonly has_gone_home: Bool = false,
}
  // Every move costs whole minutes, which all come out of the one morning.
  claim every turn in @turns { turn.minutes() >= 1 }
  claim @now.minute == @turns.sum(turn => turn.minutes()) and @now.minute <= morning_minutes
  claim @turns.size <= @now.minute

  // The turns are an unbroken record from the start of the morning. Each was open to the hunter,
  // and had the outcome that the truffles and the dice gave it.
  claim is_dawn(known_after(@turns, @now, 0))
  claim every i, turn in @turns { turn.leads_to(known_after(@turns, @now, i + 1)) }
  claim every turn in @turns { turn.before.allows(turn.move) }
  claim every i, turn in @turns { turn.is_honest(@secret, @turns[..i]) }

  // One pig does the whole morning.
  claim every turn in @turns { turn.before.pig == @now.pig }

  // The odds have this wood's trees and one clue for each turn, which says just what that turn did.
  claim identical(@odds.wood, @now.wood) and @odds.clues.size == @turns.size
  claim every i, turn in @turns {
    every layout: Layout { @odds.clues[i].likelihood(layout) == turn.likelihood(layout) }
  }

  // At each point of the morning, the chances are what Bayes' rule makes of the clues until then.
  claim bayes.agrees(@now.wood, @odds.clues, @odds.layouts(), @now.chances)
  claim every i, turn in @turns {
    bayes.agrees(@now.wood, @odds.clues[..i], @odds.layouts(), turn.before.chances)
  }

  // The map shows what the odds allow, and they always allow the truth.
  claim every square: Square { (@now.chances[square] > 0) == @odds.allows_square(square) }
  claim @odds.allows(@secret.layout)

  // The map never promises a truffle that isn't there.
  claim every square: Square { @now.chances[square] < certain or @secret.layout.has(square) }

  // No hole goes past a truffle without finding it.
  claim every square: Square {
    @secret.is_struck(square, @now.holes[square]) == @now.found.has(square)
  }

  // The basket holds only real truffles, and none of them twice.
  claim every square in @now.found { @secret.layout.has(square) }
  claim every later in 0..@now.found.size {
    every earlier in 0..later { @now.found[earlier] != @now.found[later] }
  }

pub fn Hunt.new(take wood: Wood, take secret: Secret, pig: Pig) -> Hunt {
  odds = Odds(wood)
  if not odds.allows(secret.layout) { panic("a truffle can't grow there") }
  Hunt { now: Situation { wood, pig, chances: odds.chances() }, secret, odds }
}

// The same number always gives the same wood, truffles and dice.
pub fn Hunt.in_wood(number: Int, pig: Pig) -> Hunt {
  claim never panics
  claim terminates
  claim result.turns.is_empty() and not result.has_gone_home and result.now.pig == pig
  claim result.secret.is_drawn_from(result.odds, generator_after_growing(number))

  var rng = random.new(number)
  grown = wood.grow(edit rng)
  Hunt(grown, secret.bury(Odds(grown), edit rng), pig)
}

// Only the claim above uses this.
fn generator_after_growing(number: Int) -> random.Rng {
  var rng = random.new(number)
  _ = wood.grow(edit rng)
  rng
}

// The same wood, truffles, dice and pig, for someone who knows nothing of this hunt.
pub fn Hunt.afresh(self) -> Hunt {
  claim never panics
  claim result.has_the_truffles_of(self) and result.turns.is_empty() and not result.has_gone_home
  claim result.now.minute == 0 and result.now.pig == @now.pig

  // Nothing that this hunter did or learned is carried over.
  claim identical(result, Hunt(@now.wood, @secret, @now.pig))

  Hunt(@now.wood, @secret, @now.pig)
}

// Whether two hunts have the same wood, truffles and dice.
pub spec fn Hunt.has_the_truffles_of(self, other: Hunt) -> Bool {
  identical(@now.wood, other.now.wood) and identical(@secret, other.secret)
}

pub fn Hunt.is_over(self) -> Bool { @has_gone_home or not @now.has_a_move() }

pub fn Hunt.go_home(edit self) {
  claim identical(self, Hunt { ..old self, has_gone_home: true })

  @has_gone_home = true
}

// Gives none until the morning is over.
pub fn Hunt.truffles(self) -> Layout? {
  claim (result is none) == not @is_over()
  claim if result is some(layout) { layout == @secret.layout }

  if @is_over() { @secret.layout } else { none }
}

// Returns none, and changes nothing, if the move can't be made.
pub fn Hunt.play(edit self, move: Move) -> Outcome? {
  claim never panics
  claim terminates
  claim (result is none) == (old @has_gone_home or not old @now.allows(move))
  claim if result is none { identical(self, old self) }
  claim identical(@secret, old @secret) and identical(@now.wood, old @now.wood)
  claim @has_gone_home == old @has_gone_home and @now.pig == old @now.pig
  claim if result is some(outcome) {
    identical(@turns, old @turns + [Turn { before: old @now, move, outcome }])
  }

  // A move takes its stated time, unless it ends early with a truffle.
  spec planned_end = old @now.minute + old @now.cost(move)
  claim if result is some(:reaction(_) | :empty(_)) { @now.minute == planned_end }
  claim if result is some(:truffle(_)) { old @now.minute < @now.minute <= planned_end }

  // A sniff, or a hole that stops short of the bottom, rules out no square at all.
  claim if result is some(outcome) and is_uncertain(outcome) {
    every square: Square { (@now.chances[square] > 0) == (old @now.chances[square] > 0) }
  }

  // An empty hole that reaches the bottom does rule its square out, for good.
  claim if result == :empty(soil.bottom) { @now.chances[move.square()] == 0 }
  claim every square: Square { old @now.chances[square] > 0 or @now.chances[square] == 0 }

  if @has_gone_home or not @now.allows(move) { return none }
  outcome = @outcome_of(move)
  @turns.push(Turn { before: @now, move, outcome })
  clue = @now.clue_from(move.square(), outcome)
  prove if is_uncertain(outcome) {
    every layout: Layout { clue.likelihood(layout) > 0 }
  }

  @odds.learn(clue)
  @now.advance(move, outcome, @odds.chances())
  outcome
}

// This is the only part of a move that looks at the secret.
fn Hunt.outcome_of(self, move: Move) -> Outcome {
  match move {
    :sniff(square) => {
      earlier_sniffs = @turns.count(turn => turn.move == move)
      :reaction(@secret.reaction(@now.pig, @now.fan(square), @secret.roll(square, earlier_sniffs)))
    }
    :dig(square, minutes) => {
      depth = @now.depth_after(square, minutes)
      if @secret.is_struck(square, depth) {
        :truffle(@secret.depths[square])
      } else {
        :empty(depth)
      }
    }
  }
}

spec fn is_uncertain(outcome: Outcome) -> Bool {
  match outcome {
    :reaction(_) => true
    :empty(depth) => depth < soil.bottom
    :truffle(_) => false
  }
}

// The harm that must never happen is a map that shows no hope where a truffle lies.
pub proof fn no_truffle_is_ever_ruled_out(hunt: Hunt, square: Square) {
  claim if hunt.secret.layout.has(square) { hunt.now.chances[square] > 0 }
}

// The choice of a pig changes nothing about the wood, and shows nothing of it.
pub proof fn every_pig_gets_the_same_wood(number: Int, one: Pig, other: Pig) {
  spec a = Hunt.in_wood(number, one)
  spec b = Hunt.in_wood(number, other)
  claim a.has_the_truffles_of(b) and identical(a.now, Situation { ..b.now, pig: one })
}

// What a hunter knows depends on the truffles only through the outcomes that they've seen. These
// two say so for the start of the morning, and for each move after it.
pub proof fn the_start_gives_nothing_away(wood: Wood, pig: Pig, one: Secret, other: Secret) {
  claim if Hunt(wood, one, pig) returns a {
    if Hunt(wood, other, pig) returns b { look_alike(a, b) }
  }
}

pub proof fn a_move_gives_away_only_its_outcome(one: Hunt, other: Hunt, move: Move) {
  require look_alike(one, other) and one.outcome_of(move) == other.outcome_of(move)
  claim if after(one, move) returns a {
    if after(other, move) returns b { look_alike(a, b) }
  }
}

// So a fresh hunt is the same however the first hunter spent their morning.
pub proof fn a_fresh_hunt_forgets(one: Hunt, other: Hunt) {
  require one.has_the_truffles_of(other) and one.now.pig == other.now.pig
  claim identical(one.afresh(), other.afresh())
}

spec fn look_alike(a: Hunt, b: Hunt) -> Bool {
  identical(a.now, b.now) and identical(a.odds, b.odds) and a.has_gone_home == b.has_gone_home
}

fn after(take hunt: Hunt, move: Move) -> Hunt {
  _ = hunt.play(move)
  hunt
}
