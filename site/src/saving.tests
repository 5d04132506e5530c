// Page tests of what one tab saves, and of when a morning counts.
import test_tabs { wait }
import ./player {
  almost_won, dig, give_up, go_home, hear_a_save, open_saved, open_wood, play, saved_diary, sniff,
  tally, text, winning_digs, won_morning,
}
import ./rules/diary { Visit }
import ./rules/review { Verdict }
import ./rules/situation { Move }

with test_tabs

test "a reload, or a visit with no wood in its address, carries on with the same morning" {
  set_time_limit(120s)
  tab = open_wood()
  sniff(tab, "K7")
  dig(tab, "J7", 2)
  tab.visit(each("/?wood=7", "/", "/?wood=nonsense", "/?wood=0"))
  expect text(tab, ".wood-number, .clock b, .square-name") == "Wood 7 | 6:11 | J7"
  expect text(tab, ".notebook b") == "Empty to 12 cm | Excited"
  expect tab.address().ends_with("?wood=7")
}

test "a new wood asks first, calls off the move that's under way, and starts afresh" {
  tab = open_wood()
  sniff(tab, "K7")
  tab.click("New wood")
  tab.click("Keep hunting")
  expect text(tab, ".clock b") == "6:06"
  tab.click("Dig")
  tab.click("New wood")
  tab.click("Leave")
  wait(3s)
  expect text(tab, ".clock b, .square-name") == "6:00 | F8"
  expect not tab.address().ends_with("?wood=7")
  tab.visit("/?wood=7")
  expect text(tab, ".clock b") == "6:06"
}

test "a finished wood stays finished, is counted once, and can be sent to a friend" {
  tab = open_wood()
  dig(tab, "K7", 1)
  go_home(tab)
  tab.reload()
  expect text(tab, ".tally") == tally(0, 0, 1)
  tab.click("Copy this wood’s link")
  expect (tab.copied() else "").ends_with("/?wood=7")
  tab.click("Hunt another wood")
  expect text(tab, ".clock b") == "6:00"
}

test "a morning that's over is counted, even if the player leaves for a new wood at once" {
  set_time_limit(120s)
  tab = open_wood()
  play(tab, winning_digs)
  tab.click("New wood")
  expect text(tab, ".clock b") == "6:00"
  give_up(tab, "/?wood=21")
  expect text(tab, ".tally") == tally(1, 1, 0)
}

test "a morning that's over is counted once, even if the player opens another address at once" {
  set_time_limit(120s)
  tab = open_wood()
  is_over = each(true, false)
  play(tab, winning_digs[..if is_over { 3 } else { 2 }])
  give_up(tab, "/?wood=8")
  expect text(tab, ".tally") == tally(if is_over { 1 } else { 0 }, 0, 1)
  if is_over {
    tab.visit("/?wood=7")
    expect text(tab, ".tally") == tally(1, 0, 1)
  }
}

test "however a morning stands, leaving it counts it just if it's over, and with its own verdict" {
  set_time_limit(180s)
  mornings: List<(List<Move>, Verdict?)> = [
    (winning_digs[..2], none),
    (winning_digs, :won),
    (List.filled(39, Move.sniff(82)), none),
    (List.filled(40, Move.sniff(82)), :lost),
  ]

  tab = open_wood()
  for (moves, verdict) in mornings {
    hear_a_save(tab, [Visit { wood: 7, moves }])
    tab.visit("/?wood=7")
    tab.click("New wood")
    if verdict is none { tab.click("Leave") }
    expect text(tab, ".clock b") == "6:00"
    expect saved_diary(tab).visit_to(7).moves == moves
    expect saved_diary(tab).visit_to(7).verdict == verdict
  }
}

// These end with a full basket, with the clock at 8:00, and with two minutes that no move fits in.
type Ending = full_basket | no_time | too_little_time

fn finished_visit(ending: Ending) -> Visit {
  (moves, verdict): (List<Move>, Verdict) = match ending {
    :full_basket => (winning_digs, :won)
    :no_time => (List.filled(40, Move.sniff(82)), :lost)
    :too_little_time => (List.filled(38, Move.sniff(82)) + [Move.sniff(81)], :lost)
  }

  Visit { wood: 7, moves, saw_odds: true, verdict }
}

test "however a morning ends, it's counted before anything is pressed, and not again after" {
  set_time_limit(180s)
  visit = finished_visit(each(Ending.all))
  tab = open_wood()
  last = visit.moves.size - 1
  open_saved(tab, Visit { ..visit, moves: visit.moves[..last], verdict: none })
  expect saved_diary(tab).visit_to(7).verdict is none
  play(tab, visit.moves[last..])
  expect saved_diary(tab).visits == [visit]
  tab.click("See how he did")
  expect saved_diary(tab).visits == [visit]
}

test "a tab that's closed on a finished morning leaves it counted" {
  set_time_limit(120s)
  tab = open_wood()
  open_saved(tab, almost_won)
  play(tab, winning_digs[2..])
  tab.close()
  expect text(open_wood(), ".tally") == tally(1, 0, 0)
}

test "a morning that was saved as over, but with no verdict, is counted once it's opened" {
  set_time_limit(180s)
  visit = finished_visit(each(Ending.all))
  tab = open_wood()
  open_saved(tab, Visit { ..visit, verdict: none })
  expect saved_diary(tab).visits == [visit] and tab.is_visible("See how he did")
}

test "a morning that's over is counted when a tab of the older page saves it with no verdict" {
  tab = open_wood()
  hear_a_save(tab, [Visit { ..won_morning, verdict: none }])
  expect saved_diary(tab).visits == [won_morning] and tab.is_visible("See how he did")
}

test "a morning is only marked as played blind if the odds stayed hidden" {
  tab = open_wood()
  tab.click("Show the odds")
  sniff(tab, "K7")
  has_peeked = each(false, true)
  if has_peeked {
    tab.click("Show the odds")
    tab.click("Show the odds")
  }

  tab.reload()
  expect not tab.is_checked("Show the odds")
  go_home(tab)
  expect tab.is_visible("Played with the odds hidden") == not has_peeked
}

test "a diary that's erased or damaged from outside leaves the morning be, until it's next saved" {
  tab = open_wood()
  sniff(tab, "K7")
  remains = each(none, some("scribble"))
  tab.store(:local, "diary", remains)
  expect text(tab, ".clock b") == "6:06" and tab.stored(:local, "diary") == remains
  sniff(tab, "K7")
  expect saved_diary(tab).visit_to(7).moves.size == 2
}

test "muting is remembered" {
  tab = open_wood()
  tab.click("Mute")
  tab.reload()
  expect tab.is_visible("Unmute")
}
