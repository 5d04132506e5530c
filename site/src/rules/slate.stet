// Which of the diary's mornings the tally leaves out. Clearing the tally takes nothing from the
// diary, so a finished wood stays finished.
import json { Json }
import ./diary { Diary, WoodNumber }

// The woods whose mornings had ended when the tally was last cleared.
pub type Slate { cleared: Set<WoodNumber> = Set() }
pub Slate is Json

pub fn Slate.new() -> Slate { Slate {} }

pub fn Slate.clearing(diary: Diary) -> Slate {
  claim every wood: WoodNumber {
    result.leaves_out(wood)
      == any visit in diary.visits { visit.wood == wood and visit.verdict is not none }
  }

  Slate { cleared: diary.ended_woods() }
}

pub fn Slate.leaves_out(self, wood: WoodNumber) -> Bool { @cleared.has(wood) }

pub fn Slate.woods(self) -> List<WoodNumber> { @cleared.keys() }

pub fn Slate.woods_not_on(self, other: Slate) -> List<WoodNumber> {
  claim every wood: WoodNumber {
    result.has(wood) == (@leaves_out(wood) and not other.leaves_out(wood))
  }

  @woods().filter(wood => not other.leaves_out(wood))
}

// Puts woods on the slate, which takes their mornings out of the tally.
pub fn Slate.plus(take self, woods: [WoodNumber]) -> Slate {
  claim every wood: WoodNumber {
    result.leaves_out(wood) == ((old self).leaves_out(wood) or woods.has(wood))
  }

  @cleared.extend(woods)
  self
}

// Takes woods off the slate, so that their mornings count.
pub fn Slate.minus(take self, woods: [WoodNumber]) -> Slate {
  claim every wood: WoodNumber {
    result.leaves_out(wood) == ((old self).leaves_out(wood) and not woods.has(wood))
  }

  @cleared.remove_all(Set.of(woods))
  self
}
