// Page tests of two tabs that share a diary, and of a tab that has fallen behind.
import test_tabs { BrowserTab, css, wait }
import ./player {
  almost_won, dig, go_home, hear_a_save, miss_a_save, open_saved, open_wood, pick, play,
  saved_diary, sniff, tally, text, winning_digs, won_morning,
}
import ./rules/diary { Diary, Visit }

with test_tabs

test "two tabs in one wood share its morning, even if both move at once" {
  one = open_wood()
  other = open_wood()
  pick(one, "A1")
  pick(other, "K7")
  one.click("Sniff")
  other.click("Dig")
  wait(5s)
  for tab in [one, other] {
    expect text(tab, ".clock b, .notebook b") == "6:06 | Truffle!"
  }
}

test "two tabs that finish a morning together count it once, and each offers the review" {
  set_time_limit(120s)
  one = open_wood()
  open_saved(one, almost_won)
  other = open_wood()
  pick(other, "A1")
  other.click("Sniff")
  play(one, winning_digs[2..])
  expect saved_diary(one).visits == [won_morning]
  for tab in [one, other] {
    tab.click("See how he did")
    expect text(tab, ".tally") == tally(1, 0, 0)
  }
}

test "a tab in another wood is left alone" {
  one = open_wood()
  other = open_wood("/?wood=8")
  sniff(one, "K7")
  sniff(other, "F8")
  one.reload()
  expect [one, other].map(tab => text(tab, ".clock b")) == ["6:06", "6:03"]
}

test "a tab that has fallen behind can't reopen a finished morning, or change its verdict" {
  set_time_limit(120s)
  tab = open_wood()
  miss_a_save(tab, [Visit { wood: 7, moves: [:dig(76, 1)], saw_odds: true, verdict: :lost }])
  if each(false, true) { go_home(tab) } else { sniff(tab, "F8") }
  if each(false, true) { tab.reload() }
  expect text(tab, ".reason") == "You found 1 truffle, and he found 3."
  expect text(tab, ".tally") == tally(0, 0, 1)
}

test "a tab that has fallen behind can't take back the minutes that another has spent" {
  set_time_limit(120s)
  tab = open_wood()
  miss_a_save(tab, [Visit { wood: 7, moves: [:dig(76, 1)], saw_odds: true }])
  sniff(tab, "F8")
  if each(false, true) { tab.reload() }
  expect text(tab, ".clock b, .notebook b") == "6:06 | Truffle!"
  sniff(tab, "K7")
  tab.reload()
  expect text(tab, ".clock b") == "6:09"
}

fn open_blind_morning() -> BrowserTab {
  tab = open_wood()
  tab.click("Show the odds")
  dig(tab, "K7", 1)
  tab
}

test "a tab that has fallen behind can't erase another's look at the odds" {
  tab = open_blind_morning()
  miss_a_save(tab, [Visit { wood: 7, moves: [:dig(76, 1)], saw_odds: true }])
  go_home(tab)
  expect text(tab, ".tally") == tally(0, 0, 1)
}

test "a look at the odds counts in a tab that has fallen behind" {
  tab = open_blind_morning()
  miss_a_save(tab, [Visit { wood: 7, moves: [:dig(76, 1), :sniff(76)] }])
  tab.click("Show the odds")
  sniff(tab, "K7")
  expect text(tab, ".clock b") == "6:12" and tab.count(css(".bets")) == 1
  go_home(tab)
  expect text(tab, ".tally") == tally(0, 0, 1)
}

test "a finished wood stays finished when a tab in another wood saves at the same moment" {
  set_time_limit(120s)
  tab = open_wood()
  dig(tab, "K7", 1)
  go_home(tab)

  // The other tab read the diary just before this one went home, and wrote it just after.
  hear_a_save(tab, [
    Visit { wood: 7, moves: [:dig(76, 1)] },
    Visit { wood: 8, moves: [:sniff(82)] },
  ])
  expect text(tab, ".reason") == "You found 1 truffle, and he found 3."
  tab.reload()
  expect text(tab, ".tally") == tally(0, 0, 1)
  tab.visit("/?wood=8")
  expect text(tab, ".clock b") == "6:03"
}

test "at every point of a morning, no older diary takes any of it from the page or from storage" {
  set_time_limit(120s)
  tab = open_wood()
  elsewhere = Visit { wood: 8, moves: [:sniff(82)] }
  var older = List<Diary>()
  for step in 0..4 {
    older.push(saved_diary(tab))
    match step {
      0 | 2 => sniff(tab, "K7")
      1 => dig(tab, "K7", 1)
      else => go_home(tab)
    }

    (screen, morning) = (tab.screen(), saved_diary(tab).visit_to(7))
    for stale in older {
      hear_a_save(tab, stale.visits.filter(visit => visit.wood == 7) + [elsewhere])
      expect saved_diary(tab).visit_to(7) == morning and saved_diary(tab).visit_to(8) == elsewhere
      expect tab.screen() == screen
    }
  }
}
