import ./rules/grid { at }
import ./rules/situation { Outcome, plain_situation }

expect [0, 5, 59, 60, 120].map(clock_time) == ["6:00", "6:05", "6:59", "7:00", "8:00"]

expect [0.0, 0.000001, 0.0099, 0.014, 0.456, 0.996, 1.0].map(percent)
  == ["0%", "<1%", "<1%", "1%", "46%", ">99%", "100%"]

expect [0.0, 0.000001, 0.049, 0.05, 0.14, 3.79].map(sum_of_chances)
  == ["0.0", "<0.1", "<0.1", "0.1", "0.1", "3.8"]

expect [0.0, 0.049, 0.05, 3.79].map(sum_in_a_sentence) == ["0.0", "less than 0.1", "0.1", "3.8"]

test "a verdict says what settled it" {
  none_found = Score { truffles: 0, last_find: 0 }
  (early, late) = (Score { truffles: 1, last_find: 9 }, Score { truffles: 1, last_find: 70 })
  expect verdict(:won, late, none_found)
    == ("You beat the Reverend!", "You found 1 truffle, and he found 0.")
  expect verdict(:drawn, none_found, none_found)
    == ("It’s a dead heat.", "Neither of you found a truffle.")
  expect verdict(:lost, late, early)
    == (
      "The Reverend takes the morning.",
      "You each found 1 truffle. You had yours by 7:10, and he had his by 6:09.",
    )
  expect verdict(:won, late, early)
    == (
      "You beat the Reverend!",
      "He has changed his play since. The replay and figures show how he plays now.",
    )
}

expect [-2.0, -0.6, 0.0, 0.6, 2.0].map(luck) == ["Rotten", "Poor", "About fair", "Good", "Charmed"]

test "each outcome has its own words, and only a finished hole is said to be ruled out" {
  before = plain_situation()
  sniffs = Reaction.all.map(it => Turn { before, move: :sniff(at("B5")), outcome: :reaction(it) })
  expect sniffs.map(outcome_text) == ["Bored", "Curious", "Excited"]
  expect sniffs.map(turn => report(turn).0)
    == ["She’s bored at B5.", "She’s curious at B5.", "She’s excited at B5!"]

  digs = [(14, Outcome.empty(28)), (15, :empty(30)), (15, :truffle(17))].map(
    ((minutes, outcome)) => Turn { before, move: :dig(at("B8"), minutes), outcome }
  )
  expect digs.map(turn => report(turn).1) == [
    "The hole is 28 cm deep. A truffle could still lie below.",
    "You dug to the bottom, so that square is ruled out.",
    "It lay 17 cm down, and it’s in your basket.",
  ]
}

test "a dig's odds allow for how deep it goes" {
  // Five minutes in clay reach 15 cm, and so three truffles in four.
  var before = plain_situation()
  before.chances[at("F7")] = 400_000
  expect move_with_odds(before, :dig(at("F7"), 5)) == "Dig 5 min at F7 (30%)"
}
