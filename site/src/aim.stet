// The move that the player is lining up.
import ./game
import ./rules/grid { Square }
import ./rules/situation { DigMinutes, Move }

pub var square: Square = game.now.pig_at

// It's none until the player chooses how long to dig here.
var chosen_minutes: Int? = none

live hole = game.now.holes[@square]
live minutes_to_bottom = game.now.minutes_to_bottom(@square)

// Unless the player says otherwise, a new hole goes three fifths of the way down, and an old one is
// finished.
live usual_minutes = if @hole == 0 { @minutes_to_bottom * 3 / 5 } else { @minutes_to_bottom }

pub live minutes: DigMinutes =
  (@chosen_minutes else @usual_minutes).clamp(1, game.now.longest_dig(@square) else 1)

pub live sniff = Move.sniff(@square)
pub live dig = Move.dig(@square, @minutes)

pub fn point_at(target: Square) { @square = target }

pub fn choose_minutes(minutes: Int) { @chosen_minutes = minutes }

task forget_minutes {
  restart on @square, @hole

  @chosen_minutes = none
}

task start_at_the_pig {
  restart on game.wood_number

  @square = game.now.pig_at
  @chosen_minutes = none
}
