// The morning that's being played, which is saved after every move.
import storage
import ./address
import ./notices
import ./rules/backlog { Occasion }
import ./rules/diary { Visit, WoodNumber, wood_count }
import ./rules/grid
import ./rules/pig { Pig }
import ./rules/review { Record, Review }
import ./rules/situation { Move }
import ./rules/tally { Tally }
import ./saves
import ./settings
import ./sound

// How long the page takes to show a minute's walk, and a sniff or a dig.
const walking_pace = 250ms
const working_time = 650ms

live past = saves.ledger.diary
pub live tally = Tally.of(@past, saves.ledger.slate)
live other_tabs = storage.watch("diary", on.outside_change: follow_other_tab())

var visit = @past.visit_to(
  address.link.wood else @past.unfinished_wood() else unvisited_wood(),
  address.link.pig else @past.visits.last()?.pig else :clover,
)

var hunt = @visit.replay()

// This wood's morning as the diary has it, which another tab may have taken further.
live saved_visit = @past.find(@wood_number)

// The pig is fixed by the wood's first save, and stays so even if the diary is then erased.
pub var is_pig_fixed = false

// The move that the pig is busy with.
pub var doing: Move? = none

// There's a review once the morning is over, but it isn't shown until the player has gone home.
pub live review = Review.of(@hunt)
pub var shows_review = @hunt.has_gone_home

pub live wood_number = @visit.wood
pub live pig = @visit.pig
pub live saw_odds = @visit.saw_odds
pub live verdict = @visit.verdict
pub live record = Record.of(@hunt)
pub live now = @record.end
pub live is_over = @hunt.is_over()
live needs_verdict = @is_over and @verdict is none
pub live is_under_way = not @record.turns.is_empty() and not @is_over

// A page can be closed at any moment, so a morning has its verdict from the moment that it's over.
tested claim @is_over == (@verdict is not none)

// The pig that hunts is the one that's saved, and nothing happens until she's fixed.
tested claim @now.pig == @visit.pig
tested claim @is_pig_fixed or (@doing is none and @record.turns.is_empty() and not @is_over)

fn unvisited_wood() -> WoodNumber {
  loop {
    number = 1 + Random.below(wood_count)
    if @past.visits.all(visit => visit.wood != number) { return number }
  }
}

task explain_the_link { notices.explain(address.link, @visit) }

task keep_the_address {
  restart on @wood_number, @pig

  address.show(@wood_number, @pig)
}

task fix_the_pig {
  run while @saved_visit is not none

  @is_pig_fixed = true
}

// A morning counts as played by instinct unless the odds were on show at some point after its first
// move.
task note_a_look_at_the_odds {
  run while settings.shows_odds and @is_under_way and not @saw_odds

  @visit.saw_odds = true
  save()
}

// An earlier version of the page may have saved a morning that's over without its verdict.
task count_an_old_morning {
  restart on @visit

  if @needs_verdict { save(ending: :old_ending) }
}

pub fn choose_pig(chosen: Pig) {
  if not @is_pig_fixed { open(@past.visit_to(@wood_number, chosen)) }
}

// The outcome is only settled once the pig has walked there and done her work. A second press in
// the meantime is dropped, so a double click can't spend the minutes twice.
pub action make(move: Move) {
  skip if running

  if @is_over or not @now.allows(move) { return }
  @doing = move

  // The pig is saved as she sets off, so that a reload or another tab can't swap her on the way.
  if not @is_pig_fixed and not save() { return }
  await sleep(walking_pace * grid.walk_minutes(@now.pig_at, move.square()) + working_time)
  @doing = none
  outcome = @hunt.play(move) else return
  if save_move(move) { sound.play(outcome) }
}

// Returns false if the move was dropped. The claim about sounds in app.stet names this.
pub fn save_move(move: Move) -> Bool {
  @visit.moves.push(move)
  save()
}

fn call_off_move() {
  make.stop()
  @doing = none
}

// Ends the morning, if it isn't over already, and shows how the rival did in the same wood.
pub fn go_home() {
  call_off_move()
  @hunt.go_home()
  @shows_review = true
  save()
}

pub fn go_to_new_wood() {
  // Storage may have been full as the morning ended, so one that's left without its review is saved
  // again. Leaving from the review, by "Hunt another wood" or "New wood", saves nothing.
  if @is_over and not @shows_review { save() }
  notices.leave_wood()
  @is_pig_fixed = false
  open(Visit { wood: unvisited_wood(), pig: @pig })
}

// Saving first puts this morning back in a diary that has lost it, so that it's cleared too.
pub fn clear_tally() {
  save()
  saves.clear_tally()
}

// Of two tabs that save at the same moment, the later writes a diary that lacks the other's save.
// The tab that lost it then saves it again. A diary that's been erased or can't be read is left
// alone until the next move.
pub fn follow_other_tab() {
  saves.read_again()
  if not saves.has_stored_diary { return }
  is_ahead = if @saved_visit is some(theirs) { @visit.adds_to(theirs) } else { @is_pig_fixed }
  if is_ahead { save() } else { catch_up() }
}

fn catch_up() {
  theirs = @saved_visit else return
  if theirs.pig != @pig { notices.say_pig_was_taken(theirs.pig) }
  if theirs != @visit { open(theirs) }
}

fn open(take visit: Visit) {
  call_off_move()
  @hunt = visit.replay()
  @visit = visit

  // If another tab has played the morning to its end, this one also offers to see how he did.
  @shows_review = @hunt.has_gone_home and (@shows_review or @now.has_a_move())
}

// Returns false if this tab's morning was dropped. `ending` is the occasion of this save if it's
// the one that gives the verdict.
fn save(ending: Occasion = :ending) -> ignorable Bool {
  // A verdict is saved as the morning ends, and is never given again.
  occasion = if @needs_verdict { ending } else { Occasion.ordinary }
  if @needs_verdict { @visit.verdict = @review?.verdict() }
  is_taken = saves.write(@visit, occasion)
  settings.save()

  // A tab that was frozen may not have heard what another did in this wood, so it goes by what the
  // diary has now.
  catch_up()
  is_taken
}
