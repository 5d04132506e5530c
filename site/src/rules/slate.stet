// Which of the diary's mornings the tally leaves out. Clearing the tally takes nothing from the
// diary, so a finished wood stays finished.
import json { Json }
import ./diary { Diary, WoodNumber }
import ./review { Verdict }

// The woods whose mornings had ended when the tally was last cleared.
pub type Slate { cleared: Set<WoodNumber> = Set() }
pub Slate is Json

pub fn Slate.new() -> Slate { Slate {} }

pub fn Slate.clearing(diary: Diary) -> Slate {
  claim every wood: WoodNumber {
    result.leaves_out(wood)
      == any visit in diary.visits { visit.wood == wood and visit.verdict is not none }
  }

  var cleared = Set<WoodNumber>()
  for visit in diary.visits {
    if visit.verdict is not none { cleared.add(visit.wood) }
  }

  Slate { cleared }
}

pub fn Slate.leaves_out(self, wood: WoodNumber) -> Bool { @cleared.has(wood) }

pub fn Slate.joined_with(self, other: Slate) -> Slate {
  claim every wood: WoodNumber {
    result.leaves_out(wood) == (@leaves_out(wood) or other.leaves_out(wood))
  }

  Slate { cleared: @cleared.union(other.cleared) }
}

pub fn Slate.shared_with(self, other: Slate) -> Slate {
  claim every wood: WoodNumber {
    result.leaves_out(wood) == (@leaves_out(wood) and other.leaves_out(wood))
  }

  Slate { cleared: @cleared.intersection(other.cleared) }
}

pub fn Slate.without(self, other: Slate) -> Slate {
  Slate { cleared: @cleared.difference(other.cleared) }
}

// Just the woods whose finished mornings the diary has.
pub fn Slate.within(self, diary: Diary) -> Slate {
  claim every wood: WoodNumber {
    result.leaves_out(wood) == (@leaves_out(wood) and Slate.clearing(diary).leaves_out(wood))
  }

  ended = diary.visits.filter(visit => visit.verdict is not none).map(visit => visit.wood)
  Slate { cleared: @cleared.intersection(Set.of(ended)) }
}

pub fn Slate.leave_out(edit self, wood: WoodNumber) { @cleared.add(wood) }

// A wood can be hunted again if the diary was lost, and then its new morning counts.
pub fn Slate.note_ending(edit self, wood: WoodNumber) {
  claim every other: WoodNumber {
    @leaves_out(other) == (other != wood and (old self).leaves_out(other))
  }

  @cleared.swap_remove(wood)
}

// A morning that an earlier version saved as over, with no verdict, ended before any clearing.
pub fn Slate.note_old_ending(edit self, wood: WoodNumber) {
  spec was_cleared = any other: WoodNumber { (old self).leaves_out(other) }
  claim every other: WoodNumber {
    @leaves_out(other) == if other == wood { was_cleared } else { (old self).leaves_out(other) }
  }

  if not @cleared.is_empty() { @cleared.add(wood) }
}

// The part of the diary that the tally counts.
pub fn Slate.tally(self, diary: Diary) -> Diary {
  Diary { visits: diary.visits.filter(visit => not @leaves_out(visit.wood)) }
}

pub proof fn an_uncleared_tally_has_every_morning(diary: Diary) {
  claim Slate().tally(diary).visits == diary.visits
}

pub proof fn a_clearing_leaves_nothing(diary: Diary, verdict: Verdict) {
  claim Slate.clearing(diary).tally(diary).count(verdict) == 0
  claim Slate.clearing(diary).tally(diary).pigs_in_tally().is_empty()
}

// Whatever the diary has come to hold, its tally has just the mornings that had no verdict then.
pub proof fn the_tally_counts_what_has_ended_since(then: Diary, now: Diary, verdict: Verdict) {
  claim Slate.clearing(then).tally(now).count(verdict) == now.visits.count(
    visit => visit.verdict == verdict
      and every earlier in then.visits { earlier.wood != visit.wood or earlier.verdict is none }
  )
}
