// What a tab hasn't yet saved. It's kept as changes, and not as a diary of the tab's own, so that
// it can be added to whatever other tabs have stored by the time that there's room.
import ./diary { Diary, Visit, WoodNumber }
import ./slate { Slate }

pub data Ledger { diary: Diary = Diary {}, slate: Slate = Slate() }

// Whether a save is the one that gives a morning its verdict. An old ending is one that an earlier
// version saved with none.
pub type Occasion = ordinary | ending | old_ending

data Kept { visit: Visit, occasion: Occasion, is_cleared: Bool = false }

// `clearing` has the stored mornings that a clearing took. A kept one has its own mark, so that the
// clearing spares another tab's morning if that comes to stand in its place.
pub type Backlog { mornings: List<Kept> = [], clearing: Slate = Slate() }
  claim every later in 0..@mornings.size {
    every earlier in 0..later { @mornings[earlier].visit.wood != @mornings[later].visit.wood }
  }

pub fn Backlog.new() -> Backlog { Backlog {} }

// What's stored once this is saved, which is also what its tab shows until then.
pub fn Backlog.added_to(self, stored: Ledger) -> Ledger {
  claim stored.stands_in(result.diary)
  claim stored.loses_only(@clearing, result.slate)
  claim stored.gains_only(@mornings, result.diary)
  claim every kept in @mornings { kept.is_honored(stored, result) }

  var diary = stored.diary, slate = stored.slate.plus(@clearing.woods())
  for at, kept in @mornings {
    invariant stored.stands_in(diary) and stored.loses_only(@clearing, slate)
    invariant stored.gains_only(@mornings[..at], diary)
    invariant every earlier in 0..at {
      @mornings[earlier].is_honored(stored, Ledger { diary, slate })
    }

    invariant every later in at..@mornings.size {
      diary.find(@mornings[later].visit.wood) == stored.diary.find(@mornings[later].visit.wood)
    }

    if diary.write(kept.visit) { slate = kept.settle_on(slate) }
  }

  Ledger { diary, slate }
}

// Puts this morning's wood on the slate or takes it off, once the diary has taken the morning.
fn Kept.settle_on(self, take slate: Slate) -> Slate {
  spec was_cleared = any wood: WoodNumber { (old slate).leaves_out(wood) }
  claim every wood: WoodNumber {
    wood == @visit.wood or result.leaves_out(wood) == (old slate).leaves_out(wood)
  }

  claim result.leaves_out(@visit.wood)
    == (@is_cleared or match @occasion {
      :ordinary => (old slate).leaves_out(@visit.wood)
      :ending => false
      :old_ending => was_cleared
    })

  // An old ending came before any clearing, so it only counts if there has been none.
  is_left_out = @is_cleared or (@occasion == :old_ending and slate != Slate())
  if is_left_out { return slate.plus([@visit.wood]) }

  // A cleared wood can be hunted again if the diary was lost, and then its new morning counts.
  if @occasion == :ending { slate.minus([@visit.wood]) } else { slate }
}

// Returns false if the diary doesn't take the visit, and then keeps only its look at the odds.
pub fn Backlog.keep(edit self, visit: Visit, occasion: Occasion, stored: Ledger) -> Bool {
  spec earlier = (old self).added_to(stored).diary.visit_to(visit.wood, visit.pig)
  claim result
    == (earlier.verdict is none
      and visit.pig == earlier.pig
      and visit.moves.starts_with(earlier.moves))

  // A morning that has just ended is in the diary and the tally, whatever was kept before.
  claim if @added_to(stored) returns due {
    if result and occasion == :ending {
      due.diary.visit_to(visit.wood).verdict == visit.verdict
        and not due.slate.leaves_out(visit.wood)
    }
  }

  // Nothing that was kept of another wood is dropped.
  claim every kept in old @mornings { kept.visit.wood == visit.wood or @mornings.has(kept) }
  claim identical(@clearing, old @clearing)

  var diary = @added_to(stored).diary
  if diary.visit_to(visit.wood).verdict is not none { return false }
  is_taken = diary.write(visit)
  @mornings.retain(kept => kept.visit.wood != visit.wood)
  @mornings.push(Kept {
    visit: diary.visit_to(visit.wood),
    occasion: if is_taken { occasion } else { :ordinary },
  })

  is_taken
}

pub fn Backlog.clear_tally(edit self, stored: Ledger) {
  // It leaves the tally empty, and names no stored morning that has yet to end.
  claim @clearing == Slate.clearing(stored.diary)
  claim every wood: WoodNumber {
    if @added_to(stored).has_ended(wood) { @added_to(stored).slate.leaves_out(wood) }
  }

  @clearing = Slate.clearing(stored.diary)
  for edit kept in @mornings { kept.is_cleared = kept.visit.verdict is not none }
}

// A wood can be hunted again if the diary was lost, and the clearing mustn't take its new morning.
pub fn Backlog.forget_lost_mornings(edit self, stored: Ledger) {
  claim every wood: WoodNumber {
    @clearing.leaves_out(wood)
      == ((old @clearing).leaves_out(wood) and Slate.clearing(stored.diary).leaves_out(wood))
  }

  ended = stored.diary.ended_woods()
  lost = @clearing.woods().filter(wood => not ended.has(wood))
  @clearing = @clearing.minus(lost)
}

// What's left of a backlog once its diary is stored, which is nothing if its slate is too.
pub fn Backlog.left_over(due: Slate, stored: Slate) -> Backlog {
  Backlog { clearing: Slate().plus(due.woods_not_on(stored)) }
}

spec fn Ledger.has_ended(self, wood: WoodNumber) -> Bool {
  @diary.visit_to(wood).verdict is not none
}

// A stored morning keeps its pig and its moves, and doesn't change at all if it's over.
spec fn Ledger.stands_in(self, later: Diary) -> Bool {
  every wood: WoodNumber {
    if @diary.find(wood) is some(was) {
      later.find(wood) is some(now)
        and now.pig == was.pig
        and now.moves.starts_with(was.moves)
        and (was.verdict is none or now == was)
    }
  }
}

// No cleared morning comes back, and no other leaves the tally unless the clearing took it.
spec fn Ledger.loses_only(self, clearing: Slate, later: Slate) -> Bool {
  every wood: WoodNumber {
    if @has_ended(wood) {
      later.leaves_out(wood) == (@slate.leaves_out(wood) or clearing.leaves_out(wood))
    }
  }
}

// No morning ends but a kept one.
spec fn Ledger.gains_only(self, mornings: [Kept], later: Diary) -> Bool {
  every wood: WoodNumber {
    if later.visit_to(wood).verdict is not none and not @has_ended(wood) {
      any kept in mornings {
        kept.visit.wood == wood and kept.visit.verdict is not none and kept.carries_on(self)
      }
    }
  }
}

spec fn Kept.carries_on(self, stored: Ledger) -> Bool {
  was = stored.diary.visit_to(@visit.wood, @visit.pig)
  was.verdict is none and was.pig == @visit.pig and @visit.moves.starts_with(was.moves)
}

// Unless another morning stands in its place, it's there, and counts if it hasn't been cleared.
spec fn Kept.is_honored(self, stored: Ledger, due: Ledger) -> Bool {
  (now, is_left_out) = (due.diary.visit_to(@visit.wood), due.slate.leaves_out(@visit.wood))
  if @carries_on(stored) {
    now.moves == @visit.moves
      and now.verdict == @visit.verdict
      and if @is_cleared { is_left_out } else { @occasion != :ending or not is_left_out }
  } else {
    true
  }
}
