// Page tests of saves that had no room.
import random
import test_tabs { BrowserTab, css }
import ./player {
  almost_won, clear, dig, give_up, go_home, is_asking_about, is_warned, miss_a_save, new_tab,
  open_saved, open_wood, play, saved_diary, sniff, tallies, tally, text, winning_digs, won_morning,
}
import ./rules/diary { Visit }
import ./rules/grid
import ./rules/situation { Move }

with test_tabs

fn with_no_room(tab: BrowserTab, steps: fn()) {
  tab.set_storage_full(true)
  steps()
  tab.set_storage_full(false)
}

test "the game can be played when the saved diary is damaged, or nothing can be saved" {
  tab = open_wood()
  tab.store(:local, "diary", `{"visits":[{"wood":7,"moves":[{"sniff":999}]}]}`)
  tab.reload()
  tab.set_storage_full(true)
  sniff(tab, "K7")
  sniff(tab, "K7")
  expect text(tab, ".clock b") == "6:09"
  tab.click("Show the odds")
  expect tab.count(css(".bets")) == 0
}

test "a morning that ends while storage is full is counted at the next press, if there's room" {
  set_time_limit(120s)
  tab = open_wood()
  open_saved(tab, almost_won)
  tab.set_storage_full(true)
  play(tab, winning_digs[2..])
  tab.set_storage_full(false)
  tab.click(each("See how he did", "New wood"))
  expect saved_diary(tab).visits == [won_morning]
}

test "a morning that once had no room is saved beside another tab's" {
  set_time_limit(180s)
  one = open_wood()
  with_no_room(one, () => dig(one, "K7", 1))
  other = give_up(new_tab(), "/?wood=8")
  closes_other = each(false, true)
  if closes_other { other.close() }
  play(one, winning_digs[1..])
  one.click("See how he did")
  expect text(one, ".tally") == tally(1, 0, 1) and not is_warned(one)
  expect closes_other or text(other, ".tally") == tally(1, 0, 1)

  one.visit("/?wood=7")
  expect text(one, ".verdict h2") == "You beat the Reverend!"
  expect saved_diary(one).visit_to(7).moves == winning_digs
}

test "a dismissed warning comes back when a morning ends with no room, and not before" {
  set_time_limit(120s)
  tab = open_wood()
  tab.set_storage_full(true)
  dig(tab, "K7", 1)
  expect is_warned(tab)
  tab.click("Dismiss")
  dig(tab, "B7", 7)
  expect not is_warned(tab)
  dig(tab, "C2", 1)
  expect is_warned(tab)
}

test "a pig that there was no room to save is forgotten when her wood is opened again" {
  set_time_limit(120s)
  tab = open_wood("/?wood=7&pig=pip")
  with_no_room(tab, () => dig(tab, "K7", 1))
  expect is_warned(tab)
  tab.click("OK")
  expect not is_warned(tab)
  tab.visit("/?wood=7&pig=duchess")
  expect text(tab, ".clock b") == "6:00" and tab.count(css(".basket .full")) == 0
  expect tab.is_checked("Duchess") and not tab.screen().contains("You took")
}

test "kept mornings are saved by the next move, and not by hunting another wood" {
  set_time_limit(120s)
  tab = open_wood("/?wood=21")
  with_no_room(tab, () => {
    go_home(tab)
    tab.click("OK")
    tab.click("Hunt another wood")
    expect not is_warned(tab)
    go_home(tab)
  })

  expect is_warned(tab) and mornings_in_tally(tab) == 2
  figures = text(tab, ".tally")
  tab.click("Hunt another wood")
  expect is_warned(tab) and tab.stored(:local, "diary") is none
  sniff(tab, "F8")
  expect not is_warned(tab)
  tab.visit("/?wood=21")
  expect text(tab, ".verdict h2, .tally") == "It’s a dead heat. | {figures}"
}

test "where two tabs played a wood differently, the stored morning stands" {
  set_time_limit(120s)
  one = open_wood()
  with_no_room(one, () => dig(one, "K7", 1))
  other = open_wood()
  expect text(other, ".clock b") == "6:00"
  go_home(other)
  expect text(one, ".reason, .tally") == text(other, ".reason, .tally")

  one.click("Hunt another wood")
  sniff(one, "F8")
  expect saved_diary(one).visit_to(7) == Visit { wood: 7, verdict: :lost }
  expect text(other, ".tally") == tally(0, 0, 1)
}

test "a clearing includes the open morning, even if there was no room to save that" {
  set_time_limit(120s)
  tab = open_wood()
  tab.set_storage_full(true)
  go_home(tab)
  tab.set_storage_full(false)
  tab.click("Clear the tally")
  expect is_asking_about(tab, "won 0, drawn 0 and lost 1.")
  tab.click("Clear it")
  tab.reload()
  expect text(tab, ".verdict h2, .tally") == "The Reverend takes the morning. | {tally(0, 0, 0)}"
}

test "a clearing that there's no room for says so, and is saved with the next save" {
  set_time_limit(120s)
  tab = open_wood("/?wood=21")
  go_home(tab)
  tab.set_storage_full(true)
  clear(tab)
  expect tallies(tab) == [tally(0, 0, 0)] and is_warned(tab)
  tab.set_storage_full(false)
  tab.click("Hunt another wood")
  sniff(tab, "F8")
  tab.visit("/?wood=21")
  expect tallies(tab) == [tally(0, 0, 0)]
}

test "a clearing by a tab that had no room for its morning brings none back" {
  set_time_limit(180s)
  one = open_wood("/?wood=21")
  with_no_room(one, () => go_home(one))
  other = give_up(new_tab(), "/?wood=8")
  clear(other)
  expect text(one, ".tally") == tally(0, 1, 0)
  clear(one)
  for tab in [other, one] {
    expect text(tab, ".tally") == tally(0, 0, 0)
    tab.reload()
    expect text(tab, ".tally") == tally(0, 0, 0)
  }

  expect text(one, ".verdict h2") == "It’s a dead heat."
  expect text(other, ".verdict h2") == "The Reverend takes the morning."
}

test "a tab that had no room for its clearing follows another tab's" {
  set_time_limit(120s)
  one = give_up(new_tab(), "/?wood=21")
  with_no_room(one, () => clear(one))
  other = give_up(new_tab(), "/?wood=8")
  clear(other)
  for tab in [one, other] { expect text(tab, ".tally") == tally(0, 0, 0) }

  one.click("Hunt another wood")
  go_home(one)
  expect text(one, ".tally") == text(other, ".tally")
  expect [tally(0, 1, 0), tally(0, 0, 1)].has(text(one, ".tally"))
}

test "a late clearing doesn't take a morning that ended after it" {
  set_time_limit(120s)
  one = give_up(new_tab(), "/?wood=21")
  with_no_room(one, () => clear(one))
  other = give_up(new_tab(), "/?wood=8")
  one.click("Hunt another wood")
  sniff(one, "F8")
  expect text(other, ".tally") == tally(0, 0, 1)
}

test "a setting that had no room shares the one warning, and is saved beside another tab's" {
  set_time_limit(120s)
  (one, other) = (open_wood(), open_wood("/?wood=8"))
  with_no_room(one, () => {
    one.click("Mute")
    sniff(one, "F8")
  })

  other.click("Show the odds")
  expect not one.is_checked("Show the odds") and one.is_visible("Unmute")
  expect is_warned(one) and one.count("Dismiss") == 1
  sniff(one, "F8")
  expect not other.is_checked("Show the odds") and other.is_visible("Unmute")
  expect not is_warned(one)
}

test "a tab that has missed another's morning and clearing adds what it kept to them" {
  set_time_limit(120s)
  tab = open_wood("/?wood=21")
  with_no_room(tab, () => go_home(tab))
  miss_a_save(tab, [Visit { wood: 8, verdict: :lost }])
  tab.store(:local, "slate", `{"cleared":[8]}`, is_heard: false)
  tab.click("Hunt another wood")
  sniff(tab, "F8")
  tab.visit("/?wood=8")
  expect text(tab, ".tally") == tally(0, 1, 0)
}

test "a late clearing spares a wood that another tab hunts again after the diary was lost" {
  set_time_limit(120s)
  one = give_up(new_tab(), "/?wood=21")
  with_no_room(one, () => clear(one))
  one.click("Hunt another wood")
  one.store(:local, "diary", none)
  other = give_up(new_tab(), "/?wood=21")
  sniff(one, "F8")
  expect text(other, ".tally") == tally(0, 1, 0)
}

test "damaged text is still put aside by the first save with room" {
  tab = open_wood()
  with_no_room(tab, () => sniff(tab, "F8"))
  tab.store(:local, "diary", "scribble")
  sniff(tab, "F8")
  expect tab.stored(:local, "diary.unread") == "scribble"
  expect saved_diary(tab).visit_to(7).moves.size == 2
}

// In the rest of this file, two tabs take steps at random while storage fills and empties, and are
// compared after each one with a plain model of the README's rules on saving and clearing.
data Morning { moves: List<Move> = [], is_over: Bool = false, is_cleared: Bool = false }

// `wiped` has the woods that were taken by a clearing that the tab had no room to save.
data TabModel { wood: Int, kept: Map<Int, Morning> = Map(), wiped: Set<Int> = Set() }
data Model { stored: Map<Int, Morning> = Map(), tabs: List<TabModel>, is_full: Bool = false }

// Every morning, as one tab should have it.
fn Model.seen_by(self, who: Int) -> Map<Int, Morning> {
  var mornings = @stored
  for wood, morning in @tabs[who].kept { mornings[wood] = morning }
  for wood in @tabs[who].wiped { mornings.get_or_insert(wood, Morning {}).is_cleared = true }
  mornings
}

fn Model.morning_of(self, who: Int) -> Morning {
  @seen_by(who).get(@tabs[who].wood) else Morning {}
}

fn Model.tally_of(self, who: Int) -> Int {
  @seen_by(who).count((_, morning) => morning.is_over and not morning.is_cleared)
}

fn Model.save(edit self, who: Int) {
  if @is_full { return }
  @stored = @seen_by(who)
  @tabs[who] = TabModel { wood: @tabs[who].wood }

  // The stored morning stands, and the other tab's goes unless it carries on from it.
  edit other = @tabs[1 - who]
  for wood, standing in @stored {
    theirs = other.kept.get(wood) else continue
    if standing.is_over or not theirs.moves.starts_with(standing.moves) {
      other.kept.swap_remove(wood)
      other.wiped.swap_remove(wood)
    }
  }
}

fn Model.play(edit self, who: Int, take morning: Morning) {
  wood = @tabs[who].wood
  @tabs[who].kept[wood] = morning
  @save(who)
}

fn wood_shown(tab: BrowserTab) -> Int {
  text(tab, ".wood-number").strip_prefix("Wood ")?.to_int() else panic("no wood is named")
}

fn mornings_in_tally(tab: BrowserTab) -> Int {
  text(tab, ".tally").words().list().filter_map(word => word.first_bytes(1).to_int()).sum()
}

type Step = move | head_home | clear_tally | new_wood | join_other_tab | fill_or_free

// A step that's listed twice is drawn twice as often.
fn Model.open_steps(self, who: Int) -> List<Step> {
  anywhere: List<Step> = [:fill_or_free, :fill_or_free, :join_other_tab]
  if not @morning_of(who).is_over { return anywhere + [:move, :move, :head_home, :head_home] }
  if @tally_of(who) == 0 { return anywhere + [:new_wood, :new_wood] }
  anywhere + [:new_wood, :new_wood, :clear_tally, :clear_tally]
}

fn take_step(edit model: Model, tab: BrowserTab, who: Int, step: Step) {
  morning = model.morning_of(who)
  match step {
    :move => {
      square = if who == 0 { "F8" } else { "E8" }
      sniff(tab, square)
      model.play(who, Morning { moves: morning.moves + [Move.sniff(grid.at(square))] })
    }
    :head_home => {
      go_home(tab)
      model.play(who, Morning { moves: morning.moves, is_over: true })
    }
    :clear_tally => {
      clear(tab)
      for wood, seen in model.seen_by(who) {
        if seen.is_over { model.tabs[who].wiped.add(wood) }
      }

      model.save(who)
    }
    :new_wood => {
      tab.click("Hunt another wood")
      model.tabs[who].wood = wood_shown(tab)
    }
    :join_other_tab => {
      wood = model.tabs[1 - who].wood
      tab.visit("/?wood={wood}")
      model.tabs[who] = TabModel { wood }
    }
    :fill_or_free => {
      model.is_full = not model.is_full
      tab.set_storage_full(model.is_full)
    }
  }

  if step is :head_home | :clear_tally { expect is_warned(tab) == model.is_full }
  if is_warned(tab) { tab.click("Dismiss") }
}

test "whatever two tabs do, a save with no room is only late" {
  set_time_limit(600s)
  var rng = random.new(each(1..=5))
  tabs = [open_wood("/?wood=21"), open_wood("/?wood=8")]
  var model = Model { tabs: [TabModel { wood: 21 }, TabModel { wood: 8 }] }
  for _ in 0..30 {
    actor = rng.below(2)
    step = rng.choice(model.open_steps(actor)) else panic("no step is open")
    take_step(edit model, tabs[actor], actor, step)

    diary = saved_diary(tabs[actor])
    expect diary.visits.size == model.stored.size
    for visit in diary.visits {
      stored = model.stored.get(visit.wood) else Morning {}
      expect (visit.moves, visit.verdict is not none) == (stored.moves, stored.is_over)
    }

    for who, tab in tabs {
      morning = model.morning_of(who)
      expect tab.is_visible("Hunt another wood") == morning.is_over
      if morning.is_over {
        expect mornings_in_tally(tab) == model.tally_of(who)
      } else {
        expect tab.count(css(".notebook li")) == morning.moves.size
      }
    }
  }
}
