// Which of the diary's mornings the tally leaves out. Clearing the tally takes nothing from the
// diary, so a finished wood stays finished.
import json { Json }
import ./diary { Diary, WoodNumber }

// The woods whose mornings had ended when the tally was last cleared.
pub type Slate { cleared: Set<WoodNumber> = Set() }
pub Slate is Json

pub fn Slate.new() -> Slate { Slate {} }

pub fn Slate.clearing(diary: Diary) -> Slate {
  claim every wood: WoodNumber {
    result.leaves_out(wood)
      == any visit in diary.visits { visit.wood == wood and visit.verdict is not none }
  }

  var cleared = Set<WoodNumber>()
  for visit in diary.visits {
    if visit.verdict is not none { cleared.add(visit.wood) }
  }

  Slate { cleared }
}

pub fn Slate.leaves_out(self, wood: WoodNumber) -> Bool { @cleared.has(wood) }

// The part of the diary that the tally counts.
pub fn Slate.tally(self, diary: Diary) -> Diary {
  Diary { visits: diary.visits.filter(visit => not @leaves_out(visit.wood)) }
}
