// What's kept between visits to the page. A morning is saved as its wood's number and its moves,
// and is played through again when it's opened, so nothing that's saved can break the rules.
import json { Json }
import ./hunt { Hunt }
import ./review { Verdict }
import ./situation { Move }

pub const wood_count = 99_999
pub type WoodNumber = Int where 1 <= it <= wood_count

// The verdict is none until the player has gone home.
pub data Visit {
  wood: WoodNumber,
  moves: List<Move> = [],
  saw_odds: Bool = false,
  verdict: Verdict? = none,
}

pub fn Visit.replay(self) -> Hunt {
  claim never panics
  claim terminates
  claim result.has_the_truffles_of(Hunt.in_wood(@wood))
  claim result.has_gone_home == (@verdict is not none)

  var hunt = Hunt.in_wood(@wood)
  for move in @moves { _ = hunt.play(move) }

  if @verdict is not none { hunt.go_home() }
  hunt
}

// Whether this has all of the other's morning, and more.
pub fn Visit.is_ahead_of(self, other: Visit) -> Bool {
  other.verdict is none
    and @moves.starts_with(other.moves)
    and (@moves != other.moves or @verdict is not none or (@saw_odds and not other.saw_odds))
}

// The visit that was written last comes last.
pub data Diary { visits: List<Visit> = [] }
pub Diary is Json

pub fn Diary.visit_to(self, wood: WoodNumber) -> Visit {
  @visits.last_where(visit => visit.wood == wood) else Visit { wood }
}

// A morning only goes forward. So this returns false, and changes nothing, for a visit from a tab
// that has missed some of it.
pub fn Diary.write(edit self, take visit: Visit) -> Bool {
  spec earlier = (old self).visit_to(old visit.wood)
  claim result == (earlier.verdict is none and (old visit.moves).starts_with(earlier.moves))
  claim if result { @visit_to(old visit.wood) == old visit } else { identical(self, old self) }
  claim every other in old @visits { other.wood == old visit.wood or @visits.has(other) }

  // Whatever is written, no wood's verdict changes, and none of its moves is taken back.
  claim every wood: WoodNumber {
    (was, now) = ((old self).visit_to(wood), @visit_to(wood))
    now.moves.starts_with(was.moves) and (was.verdict is none or now == was)
  }

  // An unfinished morning has seen the odds just when some tab has said so, however far behind.
  claim if earlier.verdict is none {
    @visit_to(old visit.wood).saw_odds == (earlier.saw_odds or old visit.saw_odds)
  }

  saved = @visit_to(visit.wood)
  if saved.verdict is not none or not visit.moves.starts_with(saved.moves) { return false }
  @visits.retain(other => other.wood != visit.wood)
  @visits.push(visit)
  true
}

// The wood that the player was last in, unless they've gone home from it.
pub fn Diary.unfinished_wood(self) -> WoodNumber? {
  last = try @visits.last()
  if last.verdict is none { last.wood } else { none }
}

pub fn Diary.count(self, verdict: Verdict) -> Int {
  @visits.count(visit => visit.verdict == verdict)
}
