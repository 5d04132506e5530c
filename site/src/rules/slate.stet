// Which of the diary's mornings the tally leaves out. Clearing the tally takes nothing from the
// diary, so a finished wood stays finished.
import json { Json }
import ./diary { Diary, WoodNumber }

// The woods whose mornings had ended when the tally was last cleared.
pub type Slate { cleared: Set<WoodNumber> = Set() }
pub Slate is Json

pub fn Slate.new() -> Slate { Slate {} }

pub fn Slate.clearing(diary: Diary) -> Slate {
  claim every wood: WoodNumber {
    result.leaves_out(wood)
      == any visit in diary.visits { visit.wood == wood and visit.verdict is not none }
  }

  var cleared = Set<WoodNumber>()
  for visit in diary.visits {
    if visit.verdict is not none { cleared.add(visit.wood) }
  }

  Slate { cleared }
}

pub fn Slate.leaves_out(self, wood: WoodNumber) -> Bool { @cleared.has(wood) }

pub fn Slate.joined_with(self, other: Slate) -> Slate {
  claim every wood: WoodNumber {
    result.leaves_out(wood) == (@leaves_out(wood) or other.leaves_out(wood))
  }

  Slate { cleared: @cleared.union(other.cleared) }
}

pub fn Slate.shared_with(self, other: Slate) -> Slate {
  claim every wood: WoodNumber {
    result.leaves_out(wood) == (@leaves_out(wood) and other.leaves_out(wood))
  }

  Slate { cleared: @cleared.intersection(other.cleared) }
}

pub fn Slate.without(self, other: Slate) -> Slate {
  Slate { cleared: @cleared.difference(other.cleared) }
}

// Just the woods whose finished mornings the diary has.
pub fn Slate.within(self, diary: Diary) -> Slate {
  claim every wood: WoodNumber {
    result.leaves_out(wood) == (@leaves_out(wood) and Slate.clearing(diary).leaves_out(wood))
  }

  ended = diary.visits.filter(visit => visit.verdict is not none).map(visit => visit.wood)
  Slate { cleared: @cleared.intersection(Set.of(ended)) }
}

pub fn Slate.leave_out(edit self, wood: WoodNumber) { @cleared.add(wood) }

// A wood can be hunted again if the diary was lost, and then its new morning counts.
pub fn Slate.note_ending(edit self, wood: WoodNumber) {
  claim every other: WoodNumber {
    @leaves_out(other) == (other != wood and (old self).leaves_out(other))
  }

  @cleared.swap_remove(wood)
}

// A morning that an earlier version saved as over, with no verdict, ended before any clearing.
pub fn Slate.note_old_ending(edit self, wood: WoodNumber) {
  spec was_cleared = any other: WoodNumber { (old self).leaves_out(other) }
  claim every other: WoodNumber {
    @leaves_out(other) == if other == wood { was_cleared } else { (old self).leaves_out(other) }
  }

  if not @cleared.is_empty() { @cleared.add(wood) }
}
