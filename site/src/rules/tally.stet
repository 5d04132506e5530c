// The mornings that count. A tally can only be made with a slate, so it has none that was cleared.
import ./diary { Diary, Visit }
import ./pig { Pig }
import ./review { Verdict }
import ./slate { Slate }

pub type Tally { pub readonly visits: List<Visit> }

pub fn Tally.of(diary: Diary, slate: Slate) -> Tally {
  Tally { visits: diary.visits.filter(visit => not slate.leaves_out(visit.wood)) }
}

pub fn Tally.with_pig(self, pig: Pig) -> Tally {
  Tally { visits: @visits.filter(visit => visit.pig == pig) }
}

pub fn Tally.count(self, verdict: Verdict) -> Int {
  @visits.count(visit => visit.verdict == verdict)
}

pub fn Tally.pigs(self) -> List<Pig> {
  claim every pig: Pig {
    result.has(pig) == any visit in @visits { visit.pig == pig and visit.verdict is not none }
  }

  Pig.all.filter(pig => @visits.any(visit => visit.pig == pig and visit.verdict is not none))
}

// Each morning in the tally is counted for just one pig.
pub proof fn the_pigs_share_out_the_tally(tally: Tally, verdict: Verdict) {
  claim tally.count(verdict)
    == tally.with_pig(:clover).count(verdict)
      + tally.with_pig(:pip).count(verdict)
      + tally.with_pig(:duchess).count(verdict)
}

pub proof fn an_uncleared_tally_has_every_morning(diary: Diary) {
  claim Tally.of(diary, Slate()).visits == diary.visits
}

pub proof fn a_clearing_leaves_nothing(diary: Diary, verdict: Verdict) {
  claim Tally.of(diary, Slate.clearing(diary)).count(verdict) == 0
  claim Tally.of(diary, Slate.clearing(diary)).pigs().is_empty()
}

// Whatever the diary has come to hold, its tally has just the mornings that had no verdict then.
pub proof fn the_tally_counts_what_has_ended_since(then: Diary, now: Diary, verdict: Verdict) {
  claim Tally.of(now, Slate.clearing(then)).count(verdict) == now.visits.count(
    visit => visit.verdict == verdict
      and every earlier in then.visits { earlier.wood != visit.wood or earlier.verdict is none }
  )
}
