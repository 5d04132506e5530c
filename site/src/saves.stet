// The diary and the slate in the browser's storage, and what this tab has had no room to put there.
import storage
import ./rules/backlog { Backlog, Ledger, Occasion }
import ./rules/diary { Diary, Visit }
import ./rules/slate { Slate }

// A slot stops following other tabs once a save of its own has failed. So each of these is read
// through a slot that never saves, and written through one that's never read.
live diary_reader = storage.slot("diary", Diary {})
live diary_writer = storage.slot("diary", Diary {}, shows_notice: false)

// The slate is saved apart from the diary, so that no tab's save of a morning can undo a clearing.
live slate_reader = storage.slot("slate", Slate())
live slate_writer = storage.slot("slate", Slate(), shows_notice: false)

var backlog = Backlog()
pub live is_behind = @backlog != Backlog()

// How many endings and clearings this tab has tried to save.
pub var milestones = 0

live stored = Ledger { diary: @diary_reader.value, slate: @slate_reader.value }
pub live ledger = @backlog.added_to(@stored)
pub live has_stored_diary = @diary_reader.found is not none

// A tab that was frozen may have missed a morning or a clearing.
pub fn read_again() {
  @diary_reader.read_again()
  @slate_reader.read_again()
  @backlog.forget_lost_mornings(@stored)
}

// Returns whether the diary takes the visit, now or once there's room.
pub fn write(visit: Visit, occasion: Occasion) -> Bool {
  read_again()
  is_taken = @backlog.keep(visit, occasion, @stored)
  if is_taken and occasion != :ordinary { @milestones += 1 }
  save_backlog()
  is_taken
}

pub fn clear_tally() {
  read_again()
  @backlog.clear_tally(@stored)
  @milestones += 1
  save_backlog()
}

fn save_backlog() {
  due = @ledger
  hunted_again = @stored.slate.woods_not_on(due.slate)
  newly_cleared = due.slate.woods_not_on(@stored.slate)

  @diary_writer.set(due.diary)
  @diary_reader.read_again()
  is_diary_saved = not @diary_writer.has_failed

  // A cleared wood that's been hunted again counts once its new morning is stored. That's saved by
  // itself, since a shorter slate always fits.
  if is_diary_saved { save_slate(@stored.slate.minus(hunted_again)) }

  // A clearing may fit where the diary didn't, or the other way round.
  save_slate(@stored.slate.plus(newly_cleared))
  if is_diary_saved { @backlog = Backlog.left_over(due.slate, @stored.slate) }
}

// The slate is only written if it has to be, since that could overwrite another tab's clearing.
fn save_slate(slate: Slate) {
  if slate == @stored.slate { return }
  @slate_writer.set(slate)
  @slate_reader.read_again()
}
