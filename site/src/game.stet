// The morning that's being played, and the move that the player is lining up.
import ./rules/grid { Square }
import ./rules/hunt { Hunt }
import ./rules/review { Record, Review }
import ./rules/situation { DigMinutes, Move }
import ./rules/wood

// How long the page takes to show a minute's walk, and a sniff or a dig.
const walking_pace = 250ms
const working_time = 650ms

var hunt = Hunt.in_wood(7)

pub live record = Record.of(@hunt)
pub live now = @record.end

pub live is_over = @hunt.is_over()

// It's none until the player asks how the rival did.
pub var debrief: Review? = none

pub var shows_odds = true

// The move that the pig is busy with.
pub var doing: Move? = none

// The square that the next move would be made at.
pub var aim: Square = wood.gate

// It's none until the player moves the slider for this square.
var chosen_minutes: Int? = none

// Unless the player says otherwise, a new hole goes three fifths of the way down, and an old one is
// finished.
live usual_minutes = if @now.holes[@aim] == 0 {
  @now.minutes_to_bottom(@aim) * 3 / 5
} else {
  @now.minutes_to_bottom(@aim)
}

pub live dig_minutes: DigMinutes =
  (@chosen_minutes else @usual_minutes).clamp(1, @now.longest_dig(@aim) else 1)

pub live sniff = Move.sniff(@aim)
pub live dig = Move.dig(@aim, @dig_minutes)

pub fn aim_at(square: Square) {
  if square != @aim { @chosen_minutes = none }
  @aim = square
}

pub fn show_odds(is_shown: Bool) { @shows_odds = is_shown }

pub fn choose_minutes(minutes: Int) { @chosen_minutes = minutes }

// The outcome is only settled once the pig has walked there and done her work. A second press in
// the meantime is dropped, so a double click can't spend the minutes twice.
pub action make(move: Move) {
  skip if running

  if not @now.allows(move) { return }
  @doing = move
  await sleep(walking_pace * grid.walk_minutes(@now.pig_at, move.square()) + working_time)
  @doing = none
  _ = @hunt.play(move)
  if move.square() == @aim { @chosen_minutes = none }
}

// Ends the morning, if it isn't over already, and sends the rival round the same wood.
pub fn go_home() {
  make.stop()
  @doing = none
  @hunt.go_home()
  @debrief = Review.of(@hunt)
}
