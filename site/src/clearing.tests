// Page tests of clearing the tally.
import test_tabs { BrowserTab, css, wait }
import ./player {
  clear, dig, give_up, go_home, hear_a_save, is_warned, miss_a_save, open_on_phone, open_wood, pick,
  play, saved_diary, sniff, tally, text, winning_digs,
}
import ./rules/diary { Visit, WoodNumber }

with test_tabs

fn tallies(tab: BrowserTab) -> List<Text> { tab.texts(css(".tally, .pig-tally")) }

fn is_asking_about(tab: BrowserTab, figures: Str) -> Bool {
  tab.is_visible("Clear the tally?") and text(tab, "dialog").contains(figures)
}

test "the tally is cleared only by a yes, starts again from zero, and can be cleared again" {
  set_time_limit(240s)
  tab = open_wood()
  play(tab, winning_digs)
  give_up(tab, "/?wood=21")
  give_up(tab, "/?wood=8&pig=duchess")
  for presses_escape in [false, true] {
    tab.click("Clear the tally")
    expect is_asking_about(tab, "won 1, drawn 1 and lost 1.")
    if presses_escape { tab.press("escape") } else { tab.click("Keep it") }
    expect not tab.is_visible("Clear the tally?") and tab.stored(:local, "slate") is none
    expect tallies(tab) == [
      tally(1, 1, 1),
      "With Clover: won 1, drawn 1 and lost 0.",
      "With Duchess: won 0, drawn 0 and lost 1.",
    ]
  }

  clear(tab)
  expect tallies(tab) == [tally(0, 0, 0)] and not tab.is_visible("Clear the tally")
  expect text(tab, ".verdict h2") == "The Reverend takes the morning."
  tab.click("Replay")
  wait(1100ms)
  expect text(tab, ".transport time") == "6:05"

  give_up(tab, "/?wood=4242&pig=pip")
  for _ in 0..2 {
    expect tallies(tab) == [tally(0, 0, 1), "With Pip: won 0, drawn 0 and lost 1."]
    expect tab.is_visible("Clear the tally")
    tab.reload()
  }

  // The review opens with the focus on its headline, and the question with it on "Keep it".
  for key in ["tab", "enter"] { tab.press(key) }
  expect is_asking_about(tab, "won 0, drawn 0 and lost 1.") and tab.is_focused("Keep it")
  for key in ["tab", "enter"] { tab.press(key) }
  expect tallies(tab) == [tally(0, 0, 0)] and tab.is_focused(css(".overall"))
  give_up(tab, "/?wood=18")
  expect tallies(tab) == [tally(0, 0, 1), "With Clover: won 0, drawn 0 and lost 1."]
}

test "a diary from before there was a button keeps its figures, until they're cleared" {
  set_time_limit(120s)
  tab = open_wood()
  tab.store(
    :local,
    "diary",
    `{"visits":[{"wood":7,"pig":"clover","moves":[{"dig":[76,1]},{"dig":[67,7]},{"dig":[13,1]}],"saw_odds":true,"verdict":"won"},{"wood":8,"pig":"duchess","moves":[],"saw_odds":false,"verdict":"lost"}]}`,
  )
  give_up(tab, "/?wood=21")
  expect text(tab, ".tally") == tally(1, 1, 1)
  clear(tab)
  give_up(tab, "/?wood=4242")
  expect text(tab, ".tally") == tally(0, 0, 1)
}

test "on a phone, the button shows without scrolling, and leaves the sound and the odds as set" {
  set_time_limit(120s)
  tab = open_on_phone(360, 640, address: "/?wood=4242")
  for label in ["Mute", "Show the odds", "Head home", "Go home"] { tab.tap(label) }
  button = tab.bounding_box("Clear the tally")
  expect button.y >= 0.0 and button.y + button.height <= 640.0 and button.height >= 44.0
  expect not tab.overflows_horizontally(css("html"))
  for label in ["Clear the tally", "Clear it"] { tab.tap(label) }
  expect tallies(tab) == [tally(0, 0, 0)]
  tab.tap("Hunt another wood")
  expect tab.is_visible("Unmute") and not tab.is_checked("Show the odds")
}

test "a clearing leaves the review as it was, and its wood finished and out of the tally" {
  set_time_limit(120s)
  tab = open_wood("/?wood=7&pig=pip")
  dig(tab, "K7", 1)
  go_home(tab)
  tab.type("Time of the morning", "45")
  parts = ".verdict h2, .reason, .pig-name, dd, td"
  (review, diary) = (text(tab, parts), saved_diary(tab))
  clear(tab)
  expect text(tab, parts) == review and text(tab, ".transport time") == "6:45"
  tab.visit("/?wood=7&pig=duchess")
  expect text(tab, parts) == review and saved_diary(tab) == diary
  expect tallies(tab) == [tally(0, 0, 0)] and not tab.is_visible("Clear the tally")
}

test "a morning that was unfinished at the clearing counts when it ends" {
  set_time_limit(120s)
  tab = open_wood()
  dig(tab, "K7", 1)
  give_up(tab, "/?wood=21")
  clear(tab)
  give_up(tab, "/?wood=7")
  expect text(tab, ".reason, .tally") == "You found 1 truffle, and he found 3. | {tally(0, 0, 1)}"
}

test "a clearing holds in other tabs, whether their mornings are over or under way" {
  set_time_limit(120s)
  (one, finished, hunting) = (open_wood("/?wood=21"), open_wood("/?wood=8"), open_wood())
  dig(hunting, "K7", 1)
  for tab in [one, finished] { go_home(tab) }
  pick(hunting, "B7")
  hunting.click("Sniff")
  clear(one)
  wait(3s)
  expect tallies(finished) == [tally(0, 0, 0)] and not finished.is_visible("Clear the tally")
  expect hunting.count(css(".notebook b")) == 2
  go_home(hunting)
  for tab in [one, finished, hunting] { expect text(tab, ".tally") == tally(0, 0, 1) }
}

test "the question follows a morning that ends in another tab, and goes if that tab clears" {
  set_time_limit(120s)
  (one, other) = (open_wood("/?wood=21"), open_wood("/?wood=8"))
  go_home(one)
  one.click("Clear the tally")
  go_home(other)
  expect is_asking_about(one, "won 0, drawn 1 and lost 1.")
  if each(true, false) { one.click("Clear it") } else { clear(other) }
  for tab in [one, other] { expect tallies(tab) == [tally(0, 0, 0)] }
  give_up(other, "/?wood=18")
  expect text(one, ".tally") == tally(0, 0, 1) and not one.is_visible("Clear the tally?")
}

test "a tab that has fallen behind asks about the mornings that it missed, and clears them" {
  set_time_limit(120s)
  tab = open_wood()
  go_home(tab)
  missed = saved_diary(tab).visits + [Visit { wood: 21, verdict: :drawn }]
  miss_a_save(tab, missed)
  tab.click("Clear the tally")
  expect is_asking_about(tab, "won 0, drawn 1 and lost 1.")
  tab.click("Clear it")
  tab.reload()
  expect tallies(tab) == [tally(0, 0, 0)] and saved_diary(tab).visits == missed
}

test "a tab that saves at the same moment as a clearing doesn't bring the old figures back" {
  set_time_limit(120s)
  tab = open_wood("/?wood=21")
  go_home(tab)
  earlier = saved_diary(tab)
  give_up(tab, "/?wood=7")
  clear(tab)
  hear_a_save(tab, earlier.visits + [Visit { wood: 8, moves: [:sniff(82)] }])
  tab.reload()
  expect tallies(tab) == [tally(0, 0, 0)] and saved_diary(tab).visit_to(7).verdict == :lost
}

test "a double click on the button, or a second Enter, isn't a yes" {
  set_time_limit(120s)
  tab = open_wood()
  go_home(tab)
  tab.double_click("Clear the tally")
  expect is_asking_about(tab, "won 0, drawn 0 and lost 1.")
  tab.press("enter")
  expect text(tab, ".tally") == tally(0, 0, 1) and tab.is_focused("Clear the tally")
}

test "a morning that was saved as over, with no verdict, doesn't count if it's opened afterward" {
  set_time_limit(120s)
  tab = open_wood("/?wood=21")
  old_win = Visit { wood: 7, moves: winning_digs, saw_odds: true }
  hear_a_save(tab, [old_win])
  go_home(tab)
  is_cleared = each(true, false)
  if is_cleared { clear(tab) }
  tab.visit("/?wood=7")
  tab.click("See how he did")
  tab.reload()
  expect text(tab, ".verdict h2") == "You beat the Reverend!"
  expect text(tab, ".tally") == if is_cleared { tally(0, 0, 0) } else { tally(1, 1, 0) }
}

test "a cleared wood that's hunted again after the diary was lost is counted" {
  set_time_limit(120s)
  tab = open_wood()
  go_home(tab)
  clear(tab)
  tab.store(:local, "diary", each(none, some("scribble")))
  give_up(tab, "/?wood=7")
  expect text(tab, ".tally") == tally(0, 0, 1)
}

test "a tab that has missed a clearing doesn't undo it, whichever wood it goes home from" {
  set_time_limit(120s)
  wood: WoodNumber = each(7, 8)
  tab = open_wood("/?wood={wood}")
  miss_a_save(tab, [Visit { wood: 21, verdict: :drawn }, Visit { wood: 7, verdict: :lost }])
  tab.store(:local, "slate", `{"cleared":[21,7]}`, is_heard: false)
  go_home(tab)
  for _ in 0..2 {
    expect text(tab, ".tally") == if wood == 7 { tally(0, 0, 0) } else { tally(0, 0, 1) }
    tab.reload()
  }
}

test "a clearing includes the open morning, even if there was no room to save that" {
  set_time_limit(120s)
  tab = open_wood()
  tab.set_storage_full(true)
  go_home(tab)
  tab.set_storage_full(false)
  tab.click("Clear the tally")
  expect is_asking_about(tab, "won 0, drawn 0 and lost 1.")
  tab.click("Clear it")
  tab.reload()
  expect text(tab, ".verdict h2, .tally") == "The Reverend takes the morning. | {tally(0, 0, 0)}"
}

test "a clearing that there's no room for says so, and is saved with the next save" {
  set_time_limit(120s)
  tab = open_wood("/?wood=21")
  go_home(tab)
  tab.set_storage_full(true)
  clear(tab)
  expect tallies(tab) == [tally(0, 0, 0)] and is_warned(tab)
  tab.set_storage_full(false)
  tab.click("Hunt another wood")
  sniff(tab, "F8")
  tab.visit("/?wood=21")
  expect tallies(tab) == [tally(0, 0, 0)]
}
