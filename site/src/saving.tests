// Page tests of reloads, links and other tabs.
import test_tabs { BrowserTab, css, wait }
import ./player {
  dig, give_up, go_home, hear_a_save, miss_a_save, open_saved, open_wood, pick, play, saved_diary,
  sniff, tally, text, winning_digs,
}
import ./rules/diary { Diary, Visit }
import ./rules/review { Verdict }
import ./rules/situation { Move }

with test_tabs

test "a reload, or a visit with no wood in its address, carries on with the same morning" {
  set_time_limit(120s)
  tab = open_wood()
  sniff(tab, "K7")
  dig(tab, "J7", 2)
  tab.visit(each("/?wood=7", "/", "/?wood=nonsense", "/?wood=0"))
  expect text(tab, ".wood-number, .clock b, .square-name") == "Wood 7 | 6:11 | J7"
  expect text(tab, ".notebook b") == "Empty to 12 cm | Excited"
  expect tab.address().ends_with("?wood=7")
}

fn no_such_wood(opened: Int) -> Text {
  "There’s no such wood. Woods run from 1 to 99,999, and this is wood {opened}."
}

test "a link to wood 100000 says that there's no such wood, and which one has opened" {
  tab = open_wood("/?wood=100000")
  expect text(tab, ".wood-number") == "Wood 25801"
  expect tab.is_visible(no_such_wood(25801))
}

test "a link either opens the wood that it names, or says which has opened instead" {
  set_time_limit(180s)
  tab = open_wood()
  sniff(tab, "K7")
  for name in ["0", "100000", "-7", "abc", "7x", "7.5", "", "99999999999999999999"] {
    tab.visit("/?wood={name}")
    expect text(tab, ".wood-number") == "Wood 7" and tab.is_visible(no_such_wood(7))
  }

  for (address, wood) in [("/", 7), ("/?from=ann", 7), ("/?wood=1", 1), ("/?wood=99999", 99999)] {
    tab.visit(address)
    expect text(tab, ".wood-number") == "Wood {wood}" and not tab.screen().contains("no such wood")
  }
}

test "the notice of a bad link shows over a review too, and stays until its wood is left" {
  set_time_limit(120s)
  tab = open_wood("/?wood=abc")
  wait(30s)
  go_home(tab)
  expect tab.is_visible(no_such_wood(25801))
  tab.click("Hunt another wood")
  wait(1s)
  expect not tab.screen().contains("no such wood")
}

test "a new wood asks first, calls off the move that's under way, and starts afresh" {
  tab = open_wood()
  sniff(tab, "K7")
  tab.click("New wood")
  tab.click("Keep hunting")
  expect text(tab, ".clock b") == "6:06"
  tab.click("Dig")
  tab.click("New wood")
  tab.click("Leave")
  wait(3s)
  expect text(tab, ".clock b, .square-name") == "6:00 | F8"
  expect not tab.address().ends_with("?wood=7")
  tab.visit("/?wood=7")
  expect text(tab, ".clock b") == "6:06"
}

test "a finished wood stays finished, is counted once, and can be sent to a friend" {
  tab = open_wood()
  dig(tab, "K7", 1)
  go_home(tab)
  tab.reload()
  expect text(tab, ".tally") == tally(0, 0, 1)
  tab.click("Copy this wood’s link")
  expect (tab.copied() else "").ends_with("/?wood=7")
  tab.click("Hunt another wood")
  expect text(tab, ".clock b") == "6:00"
}

test "a morning that's over is counted, even if the player leaves for a new wood at once" {
  set_time_limit(120s)
  tab = open_wood()
  play(tab, winning_digs)
  tab.click("New wood")
  expect text(tab, ".clock b") == "6:00"
  give_up(tab, "/?wood=21")
  expect text(tab, ".tally") == tally(1, 1, 0)
}

test "a morning that's over is counted once, even if the player opens another address at once" {
  set_time_limit(120s)
  tab = open_wood()
  is_over = each(true, false)
  play(tab, winning_digs[..if is_over { 3 } else { 2 }])
  give_up(tab, "/?wood=8")
  expect text(tab, ".tally") == tally(if is_over { 1 } else { 0 }, 0, 1)
  if is_over {
    tab.visit("/?wood=7")
    expect text(tab, ".tally") == tally(1, 0, 1)
  }
}

test "however a morning stands, leaving it counts it just if it's over, and with its own verdict" {
  set_time_limit(180s)
  mornings: List<(List<Move>, Verdict?)> = [
    (winning_digs[..2], none),
    (winning_digs, :won),
    (List.filled(39, Move.sniff(82)), none),
    (List.filled(40, Move.sniff(82)), :lost),
  ]

  tab = open_wood()
  for (moves, verdict) in mornings {
    hear_a_save(tab, [Visit { wood: 7, moves }])
    tab.visit("/?wood=7")
    tab.click("New wood")
    if verdict is none { tab.click("Leave") }
    expect text(tab, ".clock b") == "6:00"
    expect saved_diary(tab).visit_to(7).moves == moves
    expect saved_diary(tab).visit_to(7).verdict == verdict
  }
}

// These end with a full basket, with the clock at 8:00, and with two minutes that no move fits in.
type Ending = full_basket | no_time | too_little_time

fn finished_visit(ending: Ending) -> Visit {
  (moves, verdict): (List<Move>, Verdict) = match ending {
    :full_basket => (winning_digs, :won)
    :no_time => (List.filled(40, Move.sniff(82)), :lost)
    :too_little_time => (List.filled(38, Move.sniff(82)) + [Move.sniff(81)], :lost)
  }

  Visit { wood: 7, moves, saw_odds: true, verdict }
}

fn before_the_last_move(visit: Visit) -> Visit {
  Visit { ..visit, moves: visit.moves[..visit.moves.size - 1], verdict: none }
}

fn make_last_move(tab: BrowserTab, visit: Visit) { play(tab, visit.moves[visit.moves.size - 1..]) }

test "however a morning ends, it's counted before anything is pressed, and not again after" {
  set_time_limit(180s)
  visit = finished_visit(each(Ending.all))
  tab = open_wood()
  open_saved(tab, before_the_last_move(visit))
  expect saved_diary(tab).visit_to(7).verdict is none
  make_last_move(tab, visit)
  expect saved_diary(tab).visits == [visit]
  tab.click("See how he did")
  expect saved_diary(tab).visits == [visit]
}

test "a tab that's closed on a finished morning leaves it counted" {
  set_time_limit(120s)
  visit = finished_visit(:full_basket)
  tab = open_wood()
  open_saved(tab, before_the_last_move(visit))
  make_last_move(tab, visit)
  tab.close()
  expect text(open_wood(), ".tally") == tally(1, 0, 0)
}

test "a morning that ends while storage is full is counted at the next press, if there's room" {
  set_time_limit(120s)
  visit = finished_visit(:full_basket)
  tab = open_wood()
  open_saved(tab, before_the_last_move(visit))
  tab.set_storage_full(true)
  make_last_move(tab, visit)
  tab.set_storage_full(false)
  tab.click(each("See how he did", "New wood"))
  expect saved_diary(tab).visits == [visit]
}

test "a morning that was saved as over, but with no verdict, is counted once it's opened" {
  set_time_limit(180s)
  visit = finished_visit(each(Ending.all))
  tab = open_wood()
  open_saved(tab, Visit { ..visit, verdict: none })
  expect saved_diary(tab).visits == [visit] and tab.is_visible("See how he did")
}

test "a morning that's over is counted when a tab of the older page saves it with no verdict" {
  visit = finished_visit(:full_basket)
  tab = open_wood()
  hear_a_save(tab, [Visit { ..visit, verdict: none }])
  expect saved_diary(tab).visits == [visit] and tab.is_visible("See how he did")
}

test "two tabs that finish a morning together count it once, and each offers the review" {
  set_time_limit(120s)
  visit = finished_visit(:full_basket)
  one = open_wood()
  open_saved(one, before_the_last_move(visit))
  other = open_wood()
  pick(other, "A1")
  other.click("Sniff")
  make_last_move(one, visit)
  expect saved_diary(one).visits == [visit]
  for tab in [one, other] {
    tab.click("See how he did")
    expect text(tab, ".tally") == tally(1, 0, 0)
  }
}

test "a morning is only marked as played blind if the odds stayed hidden" {
  tab = open_wood()
  tab.click("Show the odds")
  sniff(tab, "K7")
  has_peeked = each(false, true)
  if has_peeked {
    tab.click("Show the odds")
    tab.click("Show the odds")
  }

  tab.reload()
  expect not tab.is_checked("Show the odds")
  go_home(tab)
  expect tab.is_visible("Played with the odds hidden") == not has_peeked
}

test "two tabs in one wood share its morning, even if both move at once" {
  one = open_wood()
  other = open_wood()
  pick(one, "A1")
  pick(other, "K7")
  one.click("Sniff")
  other.click("Dig")
  wait(5s)
  for tab in [one, other] {
    expect text(tab, ".clock b, .notebook b") == "6:06 | Truffle!"
  }
}

test "a tab that has fallen behind can't reopen a finished morning, or change its verdict" {
  set_time_limit(120s)
  tab = open_wood()
  miss_a_save(tab, [Visit { wood: 7, moves: [:dig(76, 1)], saw_odds: true, verdict: :lost }])
  if each(false, true) { go_home(tab) } else { sniff(tab, "F8") }
  if each(false, true) { tab.reload() }
  expect text(tab, ".reason") == "You found 1 truffle, and he found 3."
  expect text(tab, ".tally") == tally(0, 0, 1)
}

test "a tab that has fallen behind can't take back the minutes that another has spent" {
  set_time_limit(120s)
  tab = open_wood()
  miss_a_save(tab, [Visit { wood: 7, moves: [:dig(76, 1)], saw_odds: true }])
  sniff(tab, "F8")
  if each(false, true) { tab.reload() }
  expect text(tab, ".clock b, .notebook b") == "6:06 | Truffle!"
  sniff(tab, "K7")
  tab.reload()
  expect text(tab, ".clock b") == "6:09"
}

fn open_blind_morning() -> BrowserTab {
  tab = open_wood()
  tab.click("Show the odds")
  dig(tab, "K7", 1)
  tab
}

test "a tab that has fallen behind can't erase another's look at the odds" {
  tab = open_blind_morning()
  miss_a_save(tab, [Visit { wood: 7, moves: [:dig(76, 1)], saw_odds: true }])
  go_home(tab)
  expect text(tab, ".tally") == tally(0, 0, 1)
}

test "a look at the odds counts in a tab that has fallen behind" {
  tab = open_blind_morning()
  miss_a_save(tab, [Visit { wood: 7, moves: [:dig(76, 1), :sniff(76)] }])
  tab.click("Show the odds")
  sniff(tab, "K7")
  expect text(tab, ".clock b") == "6:12" and tab.count(css(".bets")) == 1
  go_home(tab)
  expect text(tab, ".tally") == tally(0, 0, 1)
}

test "a tab in another wood is left alone" {
  one = open_wood()
  other = open_wood("/?wood=8")
  sniff(one, "K7")
  sniff(other, "F8")
  one.reload()
  expect [one, other].map(tab => text(tab, ".clock b")) == ["6:06", "6:03"]
}

test "a finished wood stays finished when a tab in another wood saves at the same moment" {
  set_time_limit(120s)
  tab = open_wood()
  dig(tab, "K7", 1)
  go_home(tab)

  // The other tab read the diary just before this one went home, and wrote it just after.
  hear_a_save(tab, [
    Visit { wood: 7, moves: [:dig(76, 1)] },
    Visit { wood: 8, moves: [:sniff(82)] },
  ])
  expect text(tab, ".reason") == "You found 1 truffle, and he found 3."
  tab.reload()
  expect text(tab, ".tally") == tally(0, 0, 1)
  tab.visit("/?wood=8")
  expect text(tab, ".clock b") == "6:03"
}

test "at every point of a morning, no older diary takes any of it from the page or from storage" {
  set_time_limit(120s)
  tab = open_wood()
  elsewhere = Visit { wood: 8, moves: [:sniff(82)] }
  var older = List<Diary>()
  for step in 0..4 {
    older.push(saved_diary(tab))
    match step {
      0 | 2 => sniff(tab, "K7")
      1 => dig(tab, "K7", 1)
      else => go_home(tab)
    }

    (screen, morning) = (tab.screen(), saved_diary(tab).visit_to(7))
    for stale in older {
      hear_a_save(tab, stale.visits.filter(visit => visit.wood == 7) + [elsewhere])
      expect saved_diary(tab).visit_to(7) == morning and saved_diary(tab).visit_to(8) == elsewhere
      expect tab.screen() == screen
    }
  }
}

test "a diary that's erased or damaged from outside leaves the morning be, until it's next saved" {
  tab = open_wood()
  sniff(tab, "K7")
  remains = each(none, some("scribble"))
  tab.store(:local, "diary", remains)
  expect text(tab, ".clock b") == "6:06" and tab.stored(:local, "diary") == remains
  sniff(tab, "K7")
  expect saved_diary(tab).visit_to(7).moves.size == 2
}

test "the game can be played when the saved diary is damaged, or nothing can be saved" {
  tab = open_wood()
  tab.store(:local, "diary", `{"visits":[{"wood":7,"moves":[{"sniff":999}]}]}`)
  tab.reload()
  tab.set_storage_full(true)
  sniff(tab, "K7")
  sniff(tab, "K7")
  expect text(tab, ".clock b") == "6:09"
  tab.click("Show the odds")
  expect tab.count(css(".bets")) == 0
}

test "muting is remembered" {
  tab = open_wood()
  tab.click("Mute")
  tab.reload()
  expect tab.is_visible("Unmute")
}
