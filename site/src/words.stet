// How the page puts times, chances and moves into words.
import ./rules/diary { WoodNumber, wood_count }
import ./rules/grid
import ./rules/hunt { Turn }
import ./rules/pig { Pig, Reaction }
import ./rules/review { Score, Verdict }
import ./rules/situation { Move, Refusal, Situation }
import ./rules/soil
import ./rules/tally { Tally }

const first_hour = 6

pub fn clock_time(minute: Int) -> Text { "{first_hour + minute / 60}:{(minute % 60).zero_pad(2)}" }

// Rounding never makes a doubtful thing look impossible or certain.
pub fn percent(chance: F64) -> Text {
  claim (result == "0%") == (chance <= 0.0)
  claim (result == "100%") == (chance >= 1.0)

  if chance <= 0.0 { return "0%" }
  if chance >= 1.0 { return "100%" }
  if chance < 0.01 { return "<1%" }
  if chance > 0.99 { return ">99%" }
  "{(chance * 100.0).round().to_int_clamped(1, 99)}%"
}

// Rounding never makes digs that had a chance look as if they had none.
pub fn sum_of_chances(sum: F64) -> Text {
  claim if sum > 0.0 { result != "0.0" }

  if would_round_to_zero(sum) { "<0.1" } else { sum.to_fixed(1) }
}

pub fn sum_in_a_sentence(sum: F64) -> Text {
  claim if sum > 0.0 { result != "0.0" }

  if would_round_to_zero(sum) { "less than 0.1" } else { sum.to_fixed(1) }
}

fn would_round_to_zero(sum: F64) -> Bool { sum > 0.0 and sum.to_fixed(1) == "0.0" }

// How often she's wrong depends on the scent, so this goes from her best to her worst.
pub fn error_range(pig: Pig) -> Text {
  (a, b, c) =
    (pig.chance_of_error(:nothing), pig.chance_of_error(:faint), pig.chance_of_error(:strong))
  (least, most) = (percent(min(a, min(b, c))), percent(max(a, max(b, c))))
  if least == most { most } else { "{least.replace("%", "")}–{most}" }
}

pub fn move_text(move: Move) -> Text {
  match move {
    :sniff(square) => "Sniff at {grid.name(square)}"
    :dig(square, minutes) => "Dig {minutes} min at {grid.name(square)}"
  }
}

pub table reaction_text(reaction: Reaction) -> Str {
  :bored   => "Bored"
  :curious => "Curious"
  :excited => "Excited"
}

pub fn outcome_text(turn: Turn) -> Text {
  match turn.outcome {
    :reaction(reaction) => reaction_text(reaction)
    :empty(depth) => "Empty to {depth} cm"
    :truffle(_) => "Truffle!"
  }
}

// A headline, and what can fairly be concluded from it.
pub fn report(turn: Turn) -> (Text, Text) {
  place = grid.name(turn.move.square())
  match turn.outcome {
    :reaction(:bored) =>
      ("She’s bored at {place}.", "There’s probably nothing in that fan, though she can miss one.")
    :reaction(:curious) =>
      ("She’s curious at {place}.", "It may be a faint scent, from the far part of the fan.")
    :reaction(:excited) =>
      ("She’s excited at {place}!", "A truffle may be very close, unless it’s a false alarm.")
    :empty(depth) if depth == soil.bottom =>
      ("Nothing at {place}.", "You dug to the bottom, so that square is ruled out.")
    :empty(depth) =>
      ("Nothing yet at {place}.", "The hole is {depth} cm deep. A truffle could still lie below.")
    :truffle(depth) => ("A truffle at {place}!", "It lay {depth} cm down, and it’s in your basket.")
  }
}

pub table refusal_text(refusal: Refusal) -> Str {
  :basket_full   => "You have all the truffles."
  :tree_trunk    => "You can’t dig through a tree."
  :already_found => "You already have this square’s truffle."
  :dug_out       => "This hole is dug to the bottom."
  :too_deep      => "No truffle lies that deep."
  :too_late      => "There isn’t enough of the morning left."
}

pub fn no_such_wood(opened: WoodNumber) -> Text {
  "There’s no such wood. Woods run from 1 to {wood_count.with_commas()}, and this is wood {opened}."
}

pub const no_such_pig = "There’s no such pig. The pigs are Clover, Pip and Duchess."

pub const no_room = "Your changes couldn't be saved on this device."

pub fn pig_taken(pig: Pig) -> Text { "You took {pig.label} here, and a wood keeps its pig." }

pub fn figures(tally: Tally) -> Text {
  "won {tally.count(:won)}, drawn {tally.count(:drawn)} and lost {tally.count(:lost)}"
}

// A headline and its reason. The verdict was given when the morning ended, and the rival's score is
// from his play today, so the two can differ.
pub fn verdict(given: Verdict, mine: Score, theirs: Score) -> (Text, Text) {
  headline = match given {
    :won => "You beat the Reverend!"
    :drawn => "It’s a dead heat."
    :lost => "The Reverend takes the morning."
  }

  if review.verdict(mine, theirs) != given {
    return (
      headline,
      "He has changed his play since. The replay and figures show how he plays now.",
    )
  }

  basket = mine.truffles.with_noun("truffle", "truffles")
  if mine.truffles != theirs.truffles {
    return (headline, "You found {basket}, and he found {theirs.truffles}.")
  }

  if mine.truffles == 0 { return (headline, "Neither of you found a truffle.") }
  (my_time, his_time) = (clock_time(mine.last_find), clock_time(theirs.last_find))
  (headline, "You each found {basket}. You had yours by {my_time}, and he had his by {his_time}.")
}

// A dig is given with its chance of finding a truffle, as that stood beforehand.
pub fn move_with_odds(before: Situation, move: Move) -> Text {
  match move {
    :sniff(_) => move_text(move)
    :dig(square, minutes) => "{move_text(move)} ({percent(before.chance_to_find(square, minutes))})"
  }
}

// Describes how many more truffles were found than the odds promised.
pub fn luck(surplus: F64) -> Str {
  if surplus > 1.25 { return "Charmed" }
  if surplus > 0.5 { return "Good" }
  if surplus < -1.25 { return "Rotten" }
  if surplus < -0.5 { "Poor" } else { "About fair" }
}
