// What's kept between visits to the page. A morning is saved as its wood's number, its pig and its
// moves, and is played through again when it's opened, so nothing that's saved can break the rules.
import json { Json }
import ./hunt { Hunt }
import ./pig { Pig }
import ./review { Verdict }
import ./situation { Move }

pub const wood_count = 99_999
pub type WoodNumber = Int where 1 <= it <= wood_count

// The verdict is none until the morning is over. One that was saved with no pig is Clover's.
pub data Visit {
  wood: WoodNumber,
  pig: Pig = :clover,
  moves: List<Move> = [],
  saw_odds: Bool = false,
  verdict: Verdict? = none,
}

pub fn Visit.replay(self) -> Hunt {
  claim never panics
  claim terminates
  claim result.has_the_truffles_of(Hunt.in_wood(@wood, @pig)) and result.now.pig == @pig
  claim result.has_gone_home == (@verdict is not none)

  var hunt = Hunt.in_wood(@wood, @pig)
  for move in @moves { _ = hunt.play(move) }

  if @verdict is not none { hunt.go_home() }
  hunt
}

// The same moves with another pig are another morning.
fn Visit.carries_on(self, saved: Visit) -> Bool {
  @pig == saved.pig and @moves.starts_with(saved.moves)
}

// Whether this has gone further than the saved visit, or knows of a look at the odds that it lacks.
pub fn Visit.adds_to(self, saved: Visit) -> Bool {
  is_further = @carries_on(saved) and (@moves != saved.moves or @verdict is not none)
  saved.verdict is none and (is_further or (@saw_odds and not saved.saw_odds))
}

// The visit that was written last comes last. A wood that's here has its pig, even with no moves.
pub data Diary { visits: List<Visit> = [] }
pub Diary is Json

pub fn Diary.find(self, wood: WoodNumber) -> Visit? {
  claim (result is none) == every visit in @visits { visit.wood != wood }
  claim if result is some(visit) { visit.wood == wood and @visits.has(visit) }

  @visits.last_where(visit => visit.wood == wood)
}

// The wood's one morning, which only takes the pig that's offered if it hasn't begun.
pub fn Diary.visit_to(self, wood: WoodNumber, offered: Pig = :clover) -> Visit {
  claim if @find(wood) is some(saved) {
    result == saved
  } else {
    result == Visit { wood, pig: offered }
  }

  @find(wood) else Visit { wood, pig: offered }
}

// A morning only goes forward. So this returns false for a visit from a tab that has missed some of
// it or has another pig, and takes nothing from that but a look at the odds.
pub fn Diary.write(edit self, take visit: Visit) -> Bool {
  spec earlier = (old self).visit_to(old visit.wood, old visit.pig)
  claim result
    == (earlier.verdict is none
      and old visit.pig == earlier.pig
      and (old visit.moves).starts_with(earlier.moves))
  claim if earlier.verdict is not none { identical(self, old self) }
  spec taken = if result { old visit } else { earlier }
  claim @visit_to(old visit.wood).moves == taken.moves
  claim @visit_to(old visit.wood).verdict == taken.verdict
  claim @find(old visit.wood)?.pig == taken.pig
  claim every other in old @visits { other.wood == old visit.wood or @visits.has(other) }

  claim every wood: WoodNumber {
    wood == old visit.wood or @find(wood) == (old self).find(wood)
  }

  // Whatever is written, no wood's verdict changes, and none of its moves is taken back.
  claim every wood: WoodNumber {
    (was, now) = ((old self).visit_to(wood), @visit_to(wood))
    now.moves.starts_with(was.moves) and (was.verdict is none or now == was)
  }

  // Nor does any wood that has a pig get another, or lose her.
  claim every wood: WoodNumber {
    if (old self).find(wood) is some(was) { @find(wood)?.pig == was.pig }
  }

  // An unfinished morning has seen the odds just when some tab has said so, however far behind.
  claim if earlier.verdict is none {
    @visit_to(old visit.wood).saw_odds == (earlier.saw_odds or old visit.saw_odds)
  }

  saved = @visit_to(visit.wood, visit.pig)
  if saved.verdict is not none { return false }
  carries_on = visit.carries_on(saved)
  further = if carries_on { visit } else { saved }
  kept = Visit { ..further, saw_odds: saved.saw_odds or visit.saw_odds }
  @visits.retain(other => other.wood != visit.wood)
  @visits.push(kept)
  carries_on
}

// The wood that the player was last in, unless its morning is over.
pub fn Diary.unfinished_wood(self) -> WoodNumber? {
  last = try @visits.last()
  if last.verdict is none { last.wood } else { none }
}

pub fn Diary.ended_woods(self) -> Set<WoodNumber> {
  claim every wood: WoodNumber {
    result.has(wood) == any visit in @visits { visit.wood == wood and visit.verdict is not none }
  }

  var ended = Set<WoodNumber>()
  for visit in @visits {
    if visit.verdict is not none { ended.add(visit.wood) }
  }

  ended
}
