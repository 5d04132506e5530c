// The reckoning at the end of the morning, when the rival has hunted the same wood.
import ./clue { Layout }
import ./grid { Square }
import ./hunt { Hunt, Turn }
import ./pig { Reaction, Scent }
import ./rival
import ./situation { Move, Situation }
import ./soil

// What one hunter did with their morning.
pub data Record { turns: List<Turn>, end: Situation }

pub fn Record.of(hunt: Hunt) -> Record {
  claim identical(result.turns, hunt.turns) and identical(result.end, hunt.now)

  Record { turns: hunt.turns, end: hunt.now }
}

// The turns that were complete by this minute, and what was known then.
pub fn Record.until(self, minute: Int) -> Record {
  count = @turns.count(turn => turn.end_minute() <= minute)
  Record { turns: @turns[..count], end: @turns.get(count)?.before else @end }
}

// Each sniff whose fan covered this square, with how a truffle there would have smelled.
pub fn Record.sniffs_over(self, square: Square) -> List<(Reaction, Scent)> {
  @turns.filter_map(turn => {
    :reaction(reaction) = turn.outcome else return none
    scent = turn.before.wind().carries(square, turn.move.square())
    if scent == :nothing { none } else { (reaction, scent) }
  })
}

pub data Score { truffles: Int, last_find: Int }

pub fn Record.score(self) -> Score {
  claim result.truffles == @end.found.size

  // A basket was filled when the last dig that found a truffle ended.
  claim if every turn in @turns { turn.outcome is not :truffle(_) } { result.last_find == 0 }
  claim every i, turn in @turns {
    is_last_find = turn.outcome is :truffle(_)
      and every later in i + 1..@turns.size { @turns[later].outcome is not :truffle(_) }
    if is_last_find { result.last_find == turn.end_minute() }
  }

  last_find = @turns.last_where(turn => turn.outcome is :truffle(_))?.end_minute() else 0
  Score { truffles: @end.found.size, last_find }
}

pub fn Record.sniff_count(self) -> Int { @turns.count(turn => turn.move is :sniff(_)) }

pub fn Record.empty_dig_count(self) -> Int { @turns.count(turn => turn.outcome is :empty(_)) }

pub fn Record.walking_minutes(self) -> Int {
  @turns.sum(turn => grid.walk_minutes(turn.before.pig_at, turn.move.square()))
}

// Adds up each dig's chance as it stood at the time. Over many mornings that matches the finds, so
// the difference is luck. It isn't a number of truffles, and a run of empty digs takes it past
// three.
pub fn Record.sum_of_chances(self) -> F64 {
  @turns.sum(turn => match turn.move {
    :dig(square, minutes) => turn.before.chance_to_find(square, minutes)
    :sniff(_) => 0.0
  })
}

pub type Slip = missed_scent | false_alarm

// Says whether the pig was wrong about there being any scent at all.
pub fn slip_in(turn: Turn, truffles: Layout) -> Slip? {
  :reaction(reaction) = turn.outcome else return none
  has_scent = truffles.scent_in(turn.before.fan(turn.move.square())) != :nothing
  if has_scent and reaction == :bored { return :missed_scent }
  if not has_scent and reaction != :bored { :false_alarm } else { none }
}

pub type Verdict = won | drawn | lost

// The fuller basket wins, and of two equal baskets, the one that was filled sooner.
pub fn verdict(mine: Score, theirs: Score) -> Verdict {
  claim if mine.truffles > theirs.truffles { result == :won }
  claim if mine.truffles < theirs.truffles { result == :lost }
  claim if mine.truffles == theirs.truffles {
    (result == :won) == (mine.last_find < theirs.last_find)
  }

  claim (result == :drawn) == (mine == theirs)

  if mine == theirs { return :drawn }
  if (mine.truffles, theirs.last_find) > (theirs.truffles, mine.last_find) { :won } else { :lost }
}

pub type Rating = Int where 0 <= it <= 100

// What the rival would have done in the player's boots, and the merit of the player's move, as a
// percentage of that one's.
pub data Opinion { turn: Turn, advice: Move, rating: Rating }

pub fn judge(turn: Turn) -> Opinion {
  claim identical(result.turn, turn) and result.advice == rival.choose(turn.before)

  advice = rival.choose(turn.before) else panic("a move was made where none was open")
  best = rival.merit(turn.before, advice)
  share = if best > 0.0 { rival.merit(turn.before, turn.move) / best } else { 1.0 }
  Opinion { turn, advice, rating: (share * 100.0).round().to_int_clamped(0, 100) }
}

pub data Review { truffles: Layout, player: Record, rival: Record, opinions: List<Opinion> }

// Returns none while the player's morning is still going.
pub fn Review.of(player: Hunt) -> Review? {
  claim never panics
  claim terminates
  claim (result is none) == not player.is_over()
  claim if result is some(review) {
    review.truffles == player.truffles()
      and identical(review.player, Record { turns: player.turns, end: player.now })
      and identical(review.rival, Record.of(rivals_hunt(player.afresh())))
      and review.rival.end.pig == player.now.pig
  }

  // Each of the player's moves is set beside what the rival would choose, knowing only as much.
  claim if result is some(review) {
    review.opinions.size == player.turns.size and every i, opinion in review.opinions {
      identical(opinion.turn, player.turns[i])
        and opinion.advice == rival.choose(player.turns[i].before)
    }
  }

  truffles = try player.truffles()
  his = rivals_hunt(player.afresh())
  opinions = player.turns.map(turn => judge(turn))
  Review { truffles, player: Record.of(player), rival: Record.of(his), opinions }
}

// The rival's whole morning. A Hunt's own claims say that each turn's `before` is what he knew
// then, with the chances that his own clues gave him.
fn rivals_hunt(take his: Hunt) -> Hunt {
  proved require his.turns.is_empty() and not his.has_gone_home
  claim result.has_the_truffles_of(old his) and not result.now.has_a_move()
  claim result.now.pig == old his.now.pig
  claim every turn in result.turns { turn.move == rival.choose(turn.before) }

  // He never goes home from an empty hole that he had both the soil and the time to deepen.
  claim if result.turns.last()?.outcome is some(:empty(depth)) {
    depth == soil.bottom or result.now.minutes_left() == 0
  }

  while rival.choose(his.now) is some(move) {
    decreases his.now.minutes_left()
    invariant if his.turns.last()?.outcome is some(:empty(depth)) {
      depth == soil.bottom or his.now.minutes_left() == 0 or his.now.allows(:dig(his.now.pig_at, 1))
    }

    _ = his.play(move)
  }

  his
}

// Whatever two players did in one wood with one pig, the rival's morning there is the same.
pub proof fn the_rival_learns_nothing_from_the_player(one: Hunt, other: Hunt) {
  require one.has_the_truffles_of(other) and one.now.pig == other.now.pig
  claim if Review.of(one) is some(a) and Review.of(other) is some(b) { identical(a.rival, b.rival) }
}

pub fn Review.verdict(self) -> Verdict {
  claim if @player.end.found.size > @rival.end.found.size { result == :won }
  claim if @player.end.found.size < @rival.end.found.size { result == :lost }
  claim if @player.end.found.size == @rival.end.found.size {
    (result == :won) == (@player.score().last_find < @rival.score().last_find)
      and (result == :lost) == (@player.score().last_find > @rival.score().last_find)
  }

  verdict(@player.score(), @rival.score())
}

// The average rating of the player's moves, or none if they made none.
pub fn Review.instinct(self) -> Int? {
  if @opinions.is_empty() { return none }
  (@opinions.sum(opinion => opinion.rating) + @opinions.size / 2) / @opinions.size
}

pub fn Review.slip_count(self, slip: Slip) -> Size {
  @player.turns.count(turn => slip_in(turn, @truffles) == slip)
}
