// The calculating rival, whom the page calls the Reverend. He's given a Situation and nothing else,
// so he can't see the truffles. He makes whichever move is worth the most for each minute that it
// takes, but doesn't cut his last dig short.
import ./grid { Square, square_count }
import ./pig { Reaction, Scent }
import ./situation { DigMinutes, Move, Situation, tether_minutes }
import ./soil

// How much he values one bit of information, against one truffle. This and the next were tuned by
// playing 400 woods.
const truffles_a_bit = 1.2

// Information is no use without the time to act on it, so its worth fades over these last minutes.
const closing_minutes = 45.0

const shortest_dig_minutes = tether_minutes + 1

// Returns none only if no move can be made.
pub fn choose(now: Situation) -> Move? {
  claim (result is none) == not now.has_a_move()
  claim if result is some(move) { now.allows(move) }

  // If his favorite is a dig that leaves under 3 minutes, he digs that square until the bottom or
  // the end of the morning, whichever pig he has. Any other favorite he plays as it is.
  claim if favorite(now) is some(move) {
    if move is :dig(square, _) and now.minute + now.cost(move) > 117 {
      result is some(:dig(at, minutes))
        and at == square
        and (now.depth_after(at, minutes) == soil.bottom
          or now.minute + now.cost(:dig(at, minutes)) == 120)
    } else {
      result == move
    }
  }

  move = try favorite(now)
  if move is :dig(square, _) and is_last(now, move) {
    :dig(square, longest_dig(now, square))
  } else {
    move
  }
}

fn favorite(now: Situation) -> Move? {
  claim (result is none) == not now.has_a_move()
  claim if result is some(move) { now.allows(move) }

  // No open move is worth more to him.
  claim if result is some(move) {
    every other: Move {
      if now.allows(other) {
        worth(now, other).ordered_bits() <= worth(now, move).ordered_bits()
      }
    }
  }

  open_moves(now).max_by(move => worth(now, move).ordered_bits())
}

// Whether the move leaves no time for another dig, unless it ends early with a truffle. A quick pig
// might still fit in a sniff, but nothing could come of it.
fn is_last(now: Situation, move: Move) -> Bool {
  now.minutes_left() - now.cost(move) < shortest_dig_minutes
}

fn longest_dig(now: Situation, square: Square) -> DigMinutes {
  now.longest_dig(square) else panic("there's no digging there")
}

fn open_moves(now: Situation) -> List<Move> {
  claim every move: Move { result.has(move) == now.allows(move) }

  sniffs = List.filled_by(square_count, square => Move.sniff(square))
  var digs = List<Move>()
  for square in 0..square_count {
    invariant every move: Move {
      if move is :dig(at, minutes) and at < square and minutes <= now.minutes_to_bottom(at) {
        digs.has(move)
      }
    }

    for minutes in 1..=now.minutes_to_bottom(square) { digs.push(:dig(square, minutes)) }
  }

  prove every square: Square { sniffs[square] == :sniff(square) }
  prove every move: Move {
    if now.allows(move) { sniffs.has(move) or digs.has(move) }
  }

  (sniffs + digs).filter(move => now.allows(move))
}

// What he rates an open move by. That's its worth, except that the minutes which a last dig saves
// are no use. So a square's longest last dig gets the worth of its best, and a shorter one gets a
// share of that, by the truffles that it would reach.
pub fn merit(now: Situation, move: Move) -> F64 {
  :dig(square, minutes) = move else return worth(now, move)
  if not is_last(now, move) { return worth(now, move) }
  longest = longest_dig(now, square)
  var best = 0.0
  for length in 1..=longest {
    dig = Move.dig(square, length)
    if is_last(now, dig) { best = max(best, worth(now, dig)) }
  }

  best * (now.chance_to_reach(square, minutes) / now.chance_to_reach(square, longest))
}

// This is in truffles a minute, and counts what the move would teach as well as what it would find.
fn worth(now: Situation, move: Move) -> F64 {
  minutes_after = F64(now.minutes_left() - now.cost(move))
  bit_worth = truffles_a_bit * min(minutes_after / closing_minutes, 1.0)
  match move {
    :sniff(_) if minutes_after < F64(shortest_dig_minutes) => 0.0
    :sniff(square) => bit_worth * bits_from_sniff(now, square) / F64(now.cost(move))
    :dig(square, minutes) => {
      chance = now.chance_to_find(square, minutes)
      bits = entropy([chance, 1.0 - chance])
      (chance + bit_worth * bits) / expected_minutes(now, square, minutes)
    }
  }
}

// Each minute of a dig is spent only if the ones before it found nothing.
fn expected_minutes(now: Situation, square: Square, minutes: DigMinutes) -> F64 {
  var total = F64(now.cost(:dig(square, 1)))
  for earlier in 1..minutes { total += 1.0 - now.chance_to_find(square, earlier) }
  total
}

// How much a sniff says about the scent, which is its surprise less what's due to the pig's errors.
// Adding up the squares' chances is an estimate, since a fan may hold two truffles.
fn bits_from_sniff(now: Situation, nose: Square) -> F64 {
  var sums = [0.0; 3]
  for square, scent in now.fan(nose) { sums[Int(scent)] += now.chance(square) }
  strong = min(sums[Int(Scent.strong)], 1.0)
  faint = min(sums[Int(Scent.faint)], 1.0 - strong)
  chances = [1.0 - strong - faint, faint, strong]

  surprise = entropy(Reaction.all.map(reaction => {
    Scent.all.sum(scent => chances[Int(scent)] * now.pig.chance_of(scent, reaction))
  }))

  noise = Scent.all.sum(scent => {
    chances[Int(scent)] * entropy(Reaction.all.map(reaction => now.pig.chance_of(scent, reaction)))
  })

  max(surprise - noise, 0.0)
}

fn entropy(chances: [F64]) -> F64 {
  chances.sum(chance => if chance > 0.0 { -chance * chance.log2() } else { 0.0 })
}
