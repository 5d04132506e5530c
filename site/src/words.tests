expect [0, 5, 59, 60, 120].map(clock_time) == ["6:00", "6:05", "6:59", "7:00", "8:00"]

expect [0.0, 0.000001, 0.0099, 0.014, 0.456, 0.996, 1.0].map(percent)
  == ["0%", "<1%", "<1%", "1%", "46%", ">99%", "100%"]

test "a verdict says what settled it" {
  none_found = Score { truffles: 0, last_find: 0 }
  (early, late) = (Score { truffles: 1, last_find: 9 }, Score { truffles: 1, last_find: 70 })
  expect verdict(late, none_found)
    == ("You beat the Reverend!", "You found 1 truffle, and he found 0.")
  expect verdict(none_found, none_found) == ("It’s a dead heat.", "Neither of you found a truffle.")
  expect verdict(late, early)
    == (
      "The Reverend takes the morning.",
      "You each found 1 truffle. You had yours by 7:10, and he had his by 6:09.",
    )
}

expect [-2.0, -0.6, 0.0, 0.6, 2.0].map(luck) == ["Rotten", "Poor", "About fair", "Good", "Charmed"]
