// What a tab hasn't yet saved. It's kept as changes, and not as a diary of the tab's own, so that
// it can be added to whatever other tabs have stored by the time that there's room.
import ./diary { Diary, Visit }
import ./slate { Slate }

pub data Ledger { diary: Diary = Diary {}, slate: Slate = Slate() }

// Whether a save is the one that gives a morning its verdict. An old ending is one that an earlier
// version saved with none.
pub type Occasion = ordinary | ending | old_ending

data Kept { visit: Visit, occasion: Occasion, is_cleared: Bool = false }

// `clearing` has the stored mornings that a clearing took. A kept one has its own mark, so that the
// clearing spares another tab's morning if that comes to stand in its place.
pub type Backlog { mornings: List<Kept> = [], clearing: Slate = Slate() }

pub fn Backlog.new() -> Backlog { Backlog {} }

// What's stored once this is saved, which is also what its tab shows until then.
pub fn Backlog.added_to(self, stored: Ledger) -> Ledger {
  var diary = stored.diary, slate = stored.slate.joined_with(@clearing)
  for kept in @mornings {
    wood = kept.visit.wood
    if not diary.write(kept.visit) { continue }
    match kept.occasion {
      :ordinary => {}
      :ending => slate.note_ending(wood)
      :old_ending => slate.note_old_ending(wood)
    }

    if kept.is_cleared { slate.leave_out(wood) }
  }

  Ledger { diary, slate }
}

// Returns false if the diary doesn't take the visit, and then keeps only its look at the odds.
pub fn Backlog.keep(edit self, visit: Visit, occasion: Occasion, stored: Ledger) -> Bool {
  var diary = @added_to(stored).diary
  if diary.visit_to(visit.wood).verdict is not none { return false }
  is_taken = diary.write(visit)
  @mornings.retain(kept => kept.visit.wood != visit.wood)
  @mornings.push(Kept {
    visit: diary.visit_to(visit.wood),
    occasion: if is_taken { occasion } else { :ordinary },
  })

  is_taken
}

pub fn Backlog.clear_tally(edit self, stored: Ledger) {
  @clearing = Slate.clearing(stored.diary)
  for edit kept in @mornings { kept.is_cleared = kept.visit.verdict is not none }
}

// A wood can be hunted again if the diary was lost, and the clearing mustn't take its new morning.
pub fn Backlog.forget_lost_mornings(edit self, stored: Ledger) {
  @clearing = @clearing.within(stored.diary)
}

// What's left of a backlog once its diary is stored, which is nothing if its slate is too.
pub fn Backlog.left_over(due: Slate, stored: Slate) -> Backlog {
  Backlog { clearing: due.without(stored) }
}
