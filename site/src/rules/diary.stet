// What's kept between visits to the page. A morning is saved as its wood's number and its moves,
// and is played through again when it's opened, so nothing that's saved can break the rules.
import json { Json }
import ./hunt { Hunt }
import ./review { Verdict }
import ./situation { Move }

pub const wood_count = 99_999
pub type WoodNumber = Int where 1 <= it <= wood_count

// The verdict is none until the player has gone home.
pub data Visit {
  wood: WoodNumber,
  moves: List<Move> = [],
  saw_odds: Bool = false,
  verdict: Verdict? = none,
}

pub fn Visit.replay(self) -> Hunt {
  claim never panics
  claim terminates

  var hunt = Hunt.in_wood(@wood)
  for move in @moves { _ = hunt.play(move) }
  if @verdict is not none { hunt.go_home() }
  hunt
}

// The visit that was written last comes last.
pub data Diary { visits: List<Visit> = [] }
pub Diary is Json

pub fn Diary.visit_to(self, wood: WoodNumber) -> Visit {
  @visits.last_where(visit => visit.wood == wood) else Visit { wood }
}

pub fn Diary.write(edit self, take visit: Visit) {
  claim every other in old @visits { other.wood == old visit.wood or @visits.has(other) }

  @visits.retain(other => other.wood != visit.wood)
  @visits.push(visit)
}

// The wood that the player was last in, unless they've gone home from it.
pub fn Diary.unfinished_wood(self) -> WoodNumber? {
  last = try @visits.last()
  if last.verdict is none { last.wood } else { none }
}

pub fn Diary.count(self, verdict: Verdict) -> Int {
  @visits.count(visit => visit.verdict == verdict)
}
