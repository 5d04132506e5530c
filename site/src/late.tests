// Page tests of saves that had no room. Heading home at once is a dead heat in wood 21, and loses
// in woods 7 and 8.
import test_tabs { BrowserTab }
import ./player { dig, go_home, is_warned, open_wood, saved_diary, sniff, text }
import ./rules/diary { Visit }

with test_tabs

fn tally(won: Int, drawn: Int, lost: Int) -> Text {
  "So far you’ve won {won}, drawn {drawn} and lost {lost}."
}

fn with_no_room(tab: BrowserTab, steps: fn()) {
  tab.set_storage_full(true)
  steps()
  tab.set_storage_full(false)
}

fn give_up_in_new_tab(wood: Int) -> BrowserTab {
  tab = open_wood("/?wood={wood}")
  go_home(tab)
  tab
}

fn win_after_the_first_dig(tab: BrowserTab) {
  dig(tab, "B7", 7)
  dig(tab, "C2", 1)
}

test "a morning that once had no room is saved beside another tab's" {
  set_time_limit(180s)
  one = open_wood()
  with_no_room(one, () => dig(one, "K7", 1))
  other = give_up_in_new_tab(8)
  closes_other = each(false, true)
  if closes_other { other.close() }
  win_after_the_first_dig(one)
  one.click("See how he did")
  expect text(one, ".tally") == tally(1, 0, 1) and not is_warned(one)
  expect closes_other or text(other, ".tally") == tally(1, 0, 1)

  one.visit("/?wood=7")
  expect text(one, ".verdict h2") == "You beat the Reverend!"
  expect saved_diary(one).visit_to(7).moves == [:dig(76, 1), :dig(67, 7), :dig(13, 1)]
}

test "a dismissed warning comes back when a morning ends with no room, and not before" {
  set_time_limit(120s)
  tab = open_wood()
  tab.set_storage_full(true)
  dig(tab, "K7", 1)
  expect is_warned(tab)
  tab.click("Dismiss")
  dig(tab, "B7", 7)
  expect not is_warned(tab)
  dig(tab, "C2", 1)
  expect is_warned(tab)
}

test "where two tabs played a wood differently, the stored morning stands" {
  set_time_limit(120s)
  one = open_wood()
  with_no_room(one, () => dig(one, "K7", 1))
  other = open_wood()
  expect text(other, ".clock b") == "6:00"
  go_home(other)
  expect text(one, ".reason, .tally") == text(other, ".reason, .tally")

  one.click("Hunt another wood")
  sniff(one, "F8")
  expect saved_diary(one).visit_to(7) == Visit { wood: 7, verdict: :lost }
  expect text(other, ".tally") == tally(0, 0, 1)
}
