// One hunter's morning. Only this file's methods can spend its minutes or change its odds.
import random
import ./clue { Clue, Layout }
import ./grid { Square }
import ./odds { Odds }
import ./pig { Reaction }
import ./secret { Secret }
import ./situation { DigMinutes, Move, Situation }
import ./soil { Depth }
import ./wood { Wood, morning_minutes }

pub type Outcome = reaction(Reaction) | empty(depth: Depth) | truffle(depth: Depth)

// A move that's been made. Its minutes include the walk.
pub data Turn { before: Situation, move: Move, outcome: Outcome, minutes: Size }

pub type Hunt {
  secret: Secret,
  odds: Odds,
  pub readonly now: Situation,
  pub readonly turns: List<Turn> = [],
  pub readonly has_gone_home: Bool = false,
}
  // Every move costs whole minutes, which all come out of the one morning.
  claim every turn in @turns { turn.minutes >= 1 }
  claim @now.minute == @turns.sum(turn => turn.minutes) and @now.minute <= morning_minutes

  // The map shows what the odds allow, and they always allow the truth.
  claim every square: Square { (@now.chances[square] > 0) == @odds.allows_square(square) }
  claim @odds.allows(@secret.layout)

  // No hole goes past a truffle without finding it.
  claim every square: Square {
    @secret.is_struck(square, @now.holes[square]) == @now.found.has(square)
  }

  // The basket holds only real truffles, and none of them twice.
  claim every square in @now.found { @secret.layout.has(square) }
  claim every later in 0..@now.found.size {
    every earlier in 0..later { @now.found[earlier] != @now.found[later] }
  }

pub fn Hunt.new(take wood: Wood, take secret: Secret) -> Hunt {
  odds = Odds(wood)
  if not odds.allows(secret.layout) { panic("a truffle can't grow there") }
  Hunt { now: Situation { wood, chances: odds.chances() }, secret, odds }
}

// The same number always gives the same wood, truffles and dice.
pub fn Hunt.in_wood(number: Int) -> Hunt {
  var rng = random.new(number)
  grown = wood.grow(edit rng)
  Hunt(grown, secret.bury(Odds(grown), edit rng))
}

pub fn Hunt.is_over(self) -> Bool { @has_gone_home or not @now.has_a_move() }

pub fn Hunt.go_home(edit self) { @has_gone_home = true }

// Gives none until the morning is over.
pub fn Hunt.truffles(self) -> Layout? {
  claim (result is none) == not @is_over()

  if @is_over() { @secret.layout } else { none }
}

// Returns none, and changes nothing, if the move can't be made.
pub fn Hunt.play(edit self, move: Move) -> Outcome? {
  claim (result is none) == (old @has_gone_home or not old @now.allows(move))
  claim if result is none { identical(self, old self) }
  claim identical(@secret, old @secret)

  // A move takes its stated time, unless it ends early with a truffle.
  spec planned_end = old @now.minute + old @now.cost(move)
  claim if result is some(:reaction(_) | :empty(_)) { @now.minute == planned_end }
  claim if result is some(:truffle(_)) { old @now.minute < @now.minute <= planned_end }

  // A sniff, or a hole that stops short of the bottom, rules out no square at all.
  claim if result is some(outcome) and is_uncertain(outcome) {
    every square: Square { (@now.chances[square] > 0) == (old @now.chances[square] > 0) }
  }

  if @has_gone_home or not @now.allows(move) { return none }
  (outcome, clue, work_minutes) = match move {
    :sniff(square) => @sniff(square)
    :dig(square, minutes) => @dig(square, minutes)
  }

  square = move.square()
  minutes = grid.walk_minutes(@now.pig_at, square) + work_minutes
  @turns.push(Turn { before: @now, move, outcome, minutes })
  @now.minute += minutes
  @now.pig_at = square
  if outcome is :empty(depth) | :truffle(depth) { @now.holes[square] = depth }
  if outcome is :truffle(_) { @now.found.push(square) }
  @odds.learn(clue)
  @now.chances = @odds.chances()
  outcome
}

spec fn is_uncertain(outcome: Outcome) -> Bool {
  match outcome {
    :reaction(_) => true
    :empty(depth) => depth < soil.bottom
    :truffle(_) => false
  }
}

// This and `dig` give what happens, what it teaches, and how many minutes of work it takes.
fn Hunt.sniff(self, square: Square) -> (Outcome, Clue, Int) {
  fan = @now.fan(square)
  earlier_sniffs = @turns.count(turn => turn.move == :sniff(square))
  reaction = @secret.reaction(fan, @secret.roll(square, earlier_sniffs))
  (:reaction(reaction), :sniff(fan, reaction), pig.sniff_minutes)
}

fn Hunt.dig(self, square: Square, minutes: DigMinutes) -> (Outcome, Clue, Int) {
  from = @now.holes[square]
  to = @now.depth_after(square, minutes)
  if not @secret.is_struck(square, to) {
    return (:empty(to), :empty_hole(square, from, to), minutes)
  }

  depth = @secret.depths[square]
  (:truffle(depth), :truffle(square), @now.wood.soils[square].minutes_between(from, depth))
}

// The harm that must never happen is a map that shows no hope where a truffle lies.
pub proof fn no_truffle_is_ever_ruled_out(hunt: Hunt, square: Square) {
  claim if hunt.secret.layout.has(square) { hunt.now.chances[square] > 0 }
}
