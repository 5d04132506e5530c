// The diary and the slate in the browser's storage, and what this tab has had no room to put there.
import storage
import ./rules/backlog { Backlog, Ledger, Occasion }
import ./rules/diary { Diary, Visit }
import ./rules/slate { Slate }
import ./writer { writer }

live diary = storage.slot("diary", Diary {})
live diary_writer = writer("diary", Diary {}, @diary)

// The slate is saved apart from the diary, so that no tab's save of a morning can undo a clearing.
live slate = storage.slot("slate", Slate())
live slate_writer = writer("slate", Slate(), @slate)

var backlog = Backlog()
pub live is_behind = @backlog != Backlog()

// Each ending or clearing brings back a warning of no room that has been dismissed. A move doesn't.
pub var reasons_to_warn_again = 0

live stored = Ledger { diary: @diary.value, slate: @slate.value }
pub live ledger = @backlog.added_to(@stored)
pub live has_stored_diary = @diary.found is not none

// A tab that was frozen may have missed a morning or a clearing.
pub fn read_again() {
  @diary.read_again()
  @slate.read_again()
  @backlog.forget_lost_mornings(@stored)
}

// Returns whether the diary takes the visit, now or once there's room.
pub fn write(visit: Visit, occasion: Occasion) -> Bool {
  read_again()
  is_taken = @backlog.keep(visit, occasion, @stored)
  if is_taken and occasion != :ordinary { @reasons_to_warn_again += 1 }
  save_backlog()
  is_taken
}

pub fn clear_tally() {
  read_again()
  @backlog.clear_tally(@stored)
  @reasons_to_warn_again += 1
  save_backlog()
}

fn save_backlog() {
  due = @ledger
  hunted_again = @slate.value.woods_not_on(due.slate)
  newly_cleared = due.slate.woods_not_on(@slate.value)
  is_diary_saved = @diary_writer.save(due.diary)

  // A cleared wood that's been hunted again counts once its new morning is stored. That's saved by
  // itself, since a shorter slate always fits.
  if is_diary_saved { save_slate(@slate.value.minus(hunted_again)) }

  // A clearing may fit where the diary didn't, or the other way round.
  save_slate(@slate.value.plus(newly_cleared))
  if is_diary_saved { @backlog = Backlog.left_over(due.slate, @slate.value) }
}

// The slate is only written if it has to be, since that could overwrite another tab's clearing.
fn save_slate(changed: Slate) {
  if changed != @slate.value { @slate_writer.save(changed) }
}
