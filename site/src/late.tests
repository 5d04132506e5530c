// Page tests of saves that had no room.
import test_tabs { BrowserTab }
import ./player {
  clear, dig, give_up, go_home, is_warned, miss_a_save, new_tab, open_wood, play, saved_diary,
  sniff, tally, text, winning_digs,
}
import ./rules/diary { Visit }

with test_tabs

fn with_no_room(tab: BrowserTab, steps: fn()) {
  tab.set_storage_full(true)
  steps()
  tab.set_storage_full(false)
}

test "a morning that once had no room is saved beside another tab's" {
  set_time_limit(180s)
  one = open_wood()
  with_no_room(one, () => dig(one, "K7", 1))
  other = give_up(new_tab(), "/?wood=8")
  closes_other = each(false, true)
  if closes_other { other.close() }
  play(one, winning_digs[1..])
  one.click("See how he did")
  expect text(one, ".tally") == tally(1, 0, 1) and not is_warned(one)
  expect closes_other or text(other, ".tally") == tally(1, 0, 1)

  one.visit("/?wood=7")
  expect text(one, ".verdict h2") == "You beat the Reverend!"
  expect saved_diary(one).visit_to(7).moves == winning_digs
}

test "a dismissed warning comes back when a morning ends with no room, and not before" {
  set_time_limit(120s)
  tab = open_wood()
  tab.set_storage_full(true)
  dig(tab, "K7", 1)
  expect is_warned(tab)
  tab.click("Dismiss")
  dig(tab, "B7", 7)
  expect not is_warned(tab)
  dig(tab, "C2", 1)
  expect is_warned(tab)
}

test "where two tabs played a wood differently, the stored morning stands" {
  set_time_limit(120s)
  one = open_wood()
  with_no_room(one, () => dig(one, "K7", 1))
  other = open_wood()
  expect text(other, ".clock b") == "6:00"
  go_home(other)
  expect text(one, ".reason, .tally") == text(other, ".reason, .tally")

  one.click("Hunt another wood")
  sniff(one, "F8")
  expect saved_diary(one).visit_to(7) == Visit { wood: 7, verdict: :lost }
  expect text(other, ".tally") == tally(0, 0, 1)
}

test "a clearing by a tab that had no room for its morning brings none back" {
  set_time_limit(180s)
  one = open_wood("/?wood=21")
  with_no_room(one, () => go_home(one))
  other = give_up(new_tab(), "/?wood=8")
  clear(other)
  expect text(one, ".tally") == tally(0, 1, 0)
  clear(one)
  for tab in [other, one] {
    expect text(tab, ".tally") == tally(0, 0, 0)
    tab.reload()
    expect text(tab, ".tally") == tally(0, 0, 0)
  }

  expect text(one, ".verdict h2") == "It’s a dead heat."
  expect text(other, ".verdict h2") == "The Reverend takes the morning."
}

test "a tab that had no room for its clearing follows another tab's" {
  set_time_limit(120s)
  one = give_up(new_tab(), "/?wood=21")
  with_no_room(one, () => clear(one))
  other = give_up(new_tab(), "/?wood=8")
  clear(other)
  for tab in [one, other] { expect text(tab, ".tally") == tally(0, 0, 0) }

  one.click("Hunt another wood")
  go_home(one)
  expect text(one, ".tally") == text(other, ".tally")
  expect [tally(0, 1, 0), tally(0, 0, 1)].has(text(one, ".tally"))
}

test "a late clearing doesn't take a morning that ended after it" {
  set_time_limit(120s)
  one = give_up(new_tab(), "/?wood=21")
  with_no_room(one, () => clear(one))
  other = give_up(new_tab(), "/?wood=8")
  one.click("Hunt another wood")
  sniff(one, "F8")
  expect text(other, ".tally") == tally(0, 0, 1)
}

test "a setting that had no room shares the one warning, and is saved beside another tab's" {
  set_time_limit(120s)
  (one, other) = (open_wood(), open_wood("/?wood=8"))
  with_no_room(one, () => {
    one.click("Mute")
    sniff(one, "F8")
  })

  other.click("Show the odds")
  expect not one.is_checked("Show the odds") and one.is_visible("Unmute")
  expect is_warned(one) and one.count("Dismiss") == 1
  sniff(one, "F8")
  expect not other.is_checked("Show the odds") and other.is_visible("Unmute")
  expect not is_warned(one)
}

test "a tab that has missed another's morning and clearing adds what it kept to them" {
  set_time_limit(120s)
  tab = open_wood("/?wood=21")
  with_no_room(tab, () => go_home(tab))
  miss_a_save(tab, [Visit { wood: 8, verdict: :lost }])
  tab.store(:local, "slate", `{"cleared":[8]}`, is_heard: false)
  tab.click("Hunt another wood")
  sniff(tab, "F8")
  tab.visit("/?wood=8")
  expect text(tab, ".tally") == tally(0, 1, 0)
}

test "a late clearing spares a wood that another tab hunts again after the diary was lost" {
  set_time_limit(120s)
  one = give_up(new_tab(), "/?wood=21")
  with_no_room(one, () => clear(one))
  one.click("Hunt another wood")
  one.store(:local, "diary", none)
  other = give_up(new_tab(), "/?wood=21")
  sniff(one, "F8")
  expect text(other, ".tally") == tally(0, 1, 0)
}

test "damaged text is still put aside by the first save with room" {
  tab = open_wood()
  with_no_room(tab, () => sniff(tab, "F8"))
  tab.store(:local, "diary", "scribble")
  sniff(tab, "F8")
  expect tab.stored(:local, "diary.unread") == "scribble"
  expect saved_diary(tab).visit_to(7).moves.size == 2
}
