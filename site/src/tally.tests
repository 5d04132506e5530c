// Page tests of the tally, of each pig's, and of clearing them.
import test_tabs { css, wait }
import ./player {
  clear, dig, give_up, go_home, hear_a_save, is_asking_about, is_warned, miss_a_save, new_tab,
  open_wood, pick, play, saved_diary, tallies, tally, text, winning_digs, won_morning,
}
import ./rules/diary { Visit, WoodNumber }

with test_tabs

test "each pig that has a finished morning has her own tally, and keeps her wood" {
  set_time_limit(240s)
  tab = open_wood()
  tab.click("Pip")
  play(tab, winning_digs)
  tab.visit("/?wood=7&pig=duchess")
  expect text(tab, ".verdict h2, .pig-name") == "You beat the Reverend! | You both hunted with Pip."
  tab.click("Copy this wood’s link")
  expect (tab.copied() else "").ends_with("/?wood=7&pig=pip")
  tab.click("Hunt another wood")
  expect tab.is_checked("Pip")
  tab.visit("/")
  expect tab.is_checked("Pip")

  give_up(tab, "/?wood=8&pig=duchess")
  tab.visit("/?wood=8")
  expect text(tab, ".pig-name, .tally, .pig-tally")
    == [
      "You both hunted with Duchess.",
      tally(1, 0, 1),
      "With Pip: won 1, drawn 0 and lost 0.",
      "With Duchess: won 0, drawn 0 and lost 1.",
    ].join(" | ")
}

test "mornings that were saved before there was a choice are Clover's" {
  set_time_limit(120s)
  tab = open_wood()
  tab.store(
    :local,
    "diary",
    `{"visits":[{"wood":18,"moves":[{"dig":[16,10]},{"dig":[15,6]}],"saw_odds":true,"verdict":"won"},{"wood":4242,"moves":[{"sniff":60}],"saw_odds":true}]}`,
  )
  tab.visit("/?wood=4242&pig=pip")
  expect text(tab, ".clock b, .report h2, .taken b") == "6:04 | She’s curious at F6. | Clover"
  expect tab.is_visible("You took Clover here, and a wood keeps its pig.")
  expect tab.address().ends_with("?wood=4242")
  tab.visit("/?wood=18")
  expect text(tab, ".verdict h2, .pig-tally")
    == "You beat the Reverend! | With Clover: won 1, drawn 0 and lost 0."
}

test "the tally is cleared only by a yes, starts again from zero, and can be cleared again" {
  set_time_limit(240s)
  tab = open_wood()
  play(tab, winning_digs)
  give_up(tab, "/?wood=21")
  give_up(tab, "/?wood=8&pig=duchess")
  for presses_escape in [false, true] {
    tab.click("Clear the tally")
    expect is_asking_about(tab, "won 1, drawn 1 and lost 1.")
    if presses_escape { tab.press("escape") } else { tab.click("Keep it") }
    expect not tab.is_visible("Clear the tally?") and tab.stored(:local, "slate") is none
    expect tallies(tab) == [
      tally(1, 1, 1),
      "With Clover: won 1, drawn 1 and lost 0.",
      "With Duchess: won 0, drawn 0 and lost 1.",
    ]
  }

  clear(tab)
  expect tallies(tab) == [tally(0, 0, 0)] and not tab.is_visible("Clear the tally")
  expect text(tab, ".verdict h2") == "The Reverend takes the morning."
  tab.click("Replay")
  wait(1100ms)
  expect text(tab, ".transport time") == "6:05"

  give_up(tab, "/?wood=4242&pig=pip")
  for _ in 0..2 {
    expect tallies(tab) == [tally(0, 0, 1), "With Pip: won 0, drawn 0 and lost 1."]
    expect tab.is_visible("Clear the tally")
    tab.reload()
  }

  // The review opens with the focus on its headline, and the question with it on "Keep it".
  for key in ["tab", "enter"] { tab.press(key) }
  expect is_asking_about(tab, "won 0, drawn 0 and lost 1.") and tab.is_focused("Keep it")
  for key in ["tab", "enter"] { tab.press(key) }
  expect tallies(tab) == [tally(0, 0, 0)] and tab.is_focused(css(".overall"))
  give_up(tab, "/?wood=18")
  expect tallies(tab) == [tally(0, 0, 1), "With Clover: won 0, drawn 0 and lost 1."]
}

test "a diary from before there was a button keeps its figures, until they're cleared" {
  set_time_limit(120s)
  tab = open_wood()
  tab.store(
    :local,
    "diary",
    `{"visits":[{"wood":7,"pig":"clover","moves":[{"dig":[76,1]},{"dig":[67,7]},{"dig":[13,1]}],"saw_odds":true,"verdict":"won"},{"wood":8,"pig":"duchess","moves":[],"saw_odds":false,"verdict":"lost"}]}`,
  )
  give_up(tab, "/?wood=21")
  expect text(tab, ".tally") == tally(1, 1, 1)
  clear(tab)
  give_up(tab, "/?wood=4242")
  expect text(tab, ".tally") == tally(0, 0, 1)
}

test "a clearing leaves the review as it was, and its wood finished and out of the tally" {
  set_time_limit(120s)
  tab = open_wood("/?wood=7&pig=pip")
  dig(tab, "K7", 1)
  go_home(tab)
  tab.type("Time of the morning", "45")
  parts = ".verdict h2, .reason, .pig-name, dd, td"
  (review, diary) = (text(tab, parts), saved_diary(tab))
  clear(tab)
  expect text(tab, parts) == review and text(tab, ".transport time") == "6:45"
  tab.visit("/?wood=7&pig=duchess")
  expect text(tab, parts) == review and saved_diary(tab) == diary
  expect tallies(tab) == [tally(0, 0, 0)] and not tab.is_visible("Clear the tally")
}

test "a morning that was unfinished at the clearing counts when it ends" {
  set_time_limit(120s)
  tab = open_wood()
  dig(tab, "K7", 1)
  give_up(tab, "/?wood=21")
  clear(tab)
  give_up(tab, "/?wood=7")
  expect text(tab, ".reason, .tally") == "You found 1 truffle, and he found 3. | {tally(0, 0, 1)}"
}

test "a clearing holds in other tabs, whether their mornings are over or under way" {
  set_time_limit(120s)
  (one, finished, hunting) = (open_wood("/?wood=21"), open_wood("/?wood=8"), open_wood())
  dig(hunting, "K7", 1)
  for tab in [one, finished] { go_home(tab) }
  pick(hunting, "B7")
  hunting.click("Sniff")
  clear(one)
  wait(3s)
  expect tallies(finished) == [tally(0, 0, 0)] and not finished.is_visible("Clear the tally")
  expect hunting.count(css(".notebook b")) == 2
  go_home(hunting)
  for tab in [one, finished, hunting] { expect text(tab, ".tally") == tally(0, 0, 1) }
}

test "the question follows a morning that ends in another tab, and goes if that tab clears" {
  set_time_limit(120s)
  (one, other) = (open_wood("/?wood=21"), open_wood("/?wood=8"))
  go_home(one)
  one.click("Clear the tally")
  go_home(other)
  expect is_asking_about(one, "won 0, drawn 1 and lost 1.")
  if each(true, false) { one.click("Clear it") } else { clear(other) }
  for tab in [one, other] { expect tallies(tab) == [tally(0, 0, 0)] }
  give_up(other, "/?wood=18")
  expect text(one, ".tally") == tally(0, 0, 1) and not one.is_visible("Clear the tally?")
}

test "a tab that has fallen behind asks about the mornings that it missed, and clears them" {
  set_time_limit(120s)
  tab = open_wood()
  go_home(tab)
  missed = saved_diary(tab).visits + [Visit { wood: 21, verdict: :drawn }]
  miss_a_save(tab, missed)
  tab.click("Clear the tally")
  expect is_asking_about(tab, "won 0, drawn 1 and lost 1.")
  tab.click("Clear it")
  tab.reload()
  expect tallies(tab) == [tally(0, 0, 0)] and saved_diary(tab).visits == missed
}

test "a tab that saves at the same moment as a clearing doesn't bring the old figures back" {
  set_time_limit(120s)
  tab = open_wood("/?wood=21")
  go_home(tab)
  earlier = saved_diary(tab)
  give_up(tab, "/?wood=7")
  clear(tab)
  hear_a_save(tab, earlier.visits + [Visit { wood: 8, moves: [:sniff(82)] }])
  tab.reload()
  expect tallies(tab) == [tally(0, 0, 0)] and saved_diary(tab).visit_to(7).verdict == :lost
}

test "a double click on the button, or a second Enter, isn't a yes" {
  set_time_limit(120s)
  tab = open_wood()
  go_home(tab)
  tab.double_click("Clear the tally")
  expect is_asking_about(tab, "won 0, drawn 0 and lost 1.")
  tab.press("enter")
  expect text(tab, ".tally") == tally(0, 0, 1) and tab.is_focused("Clear the tally")
}

test "a morning that was saved as over, with no verdict, doesn't count if it's opened afterward" {
  set_time_limit(120s)
  tab = open_wood("/?wood=21")
  hear_a_save(tab, [Visit { ..won_morning, verdict: none }])
  go_home(tab)
  is_cleared = each(true, false)
  if is_cleared { clear(tab) }
  tab.visit("/?wood=7")
  tab.click("See how he did")
  tab.reload()
  expect text(tab, ".verdict h2") == "You beat the Reverend!"
  expect text(tab, ".tally") == if is_cleared { tally(0, 0, 0) } else { tally(1, 1, 0) }
}

test "a cleared wood that's hunted again after the diary was lost is counted" {
  set_time_limit(120s)
  tab = open_wood()
  go_home(tab)
  clear(tab)
  tab.store(:local, "diary", each(none, some("scribble")))
  give_up(tab, "/?wood=7")
  expect text(tab, ".tally") == tally(0, 0, 1)
}

test "a damaged slate brings the old figures back without a word, and they can be cleared again" {
  set_time_limit(120s)
  tab = give_up(new_tab(), "/?wood=21")
  clear(tab)
  tab.store(:local, "slate", "scribble")
  tab.reload()
  expect text(tab, ".tally") == tally(0, 1, 0) and not is_warned(tab)
  clear(tab)
  tab.reload()
  expect text(tab, ".tally") == tally(0, 0, 0)
}

test "a tab that has missed a clearing doesn't undo it, whichever wood it goes home from" {
  set_time_limit(120s)
  wood: WoodNumber = each(7, 8)
  tab = open_wood("/?wood={wood}")
  miss_a_save(tab, [Visit { wood: 21, verdict: :drawn }, Visit { wood: 7, verdict: :lost }])
  tab.store(:local, "slate", `{"cleared":[21,7]}`, is_heard: false)
  go_home(tab)
  for _ in 0..2 {
    expect text(tab, ".tally") == if wood == 7 { tally(0, 0, 0) } else { tally(0, 0, 1) }
    tab.reload()
  }
}
