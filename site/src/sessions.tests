// Two tabs take steps at random while storage fills and empties, and are compared after each one
// with a plain model of the README's rules on saving and clearing.
import random
import test_tabs { BrowserTab, css }
import ./player { clear, go_home, is_warned, open_wood, saved_diary, sniff, text }
import ./rules/grid
import ./rules/situation { Move }

with test_tabs

data Morning { moves: List<Move> = [], is_over: Bool = false, is_cleared: Bool = false }

// `wiped` has the woods that were taken by a clearing that the tab had no room to save.
data TabModel { wood: Int, kept: Map<Int, Morning> = Map(), wiped: Set<Int> = Set() }
data Model { stored: Map<Int, Morning> = Map(), tabs: List<TabModel>, is_full: Bool = false }

// Every morning, as one tab should have it.
fn Model.seen_by(self, who: Int) -> Map<Int, Morning> {
  var mornings = @stored
  for wood, morning in @tabs[who].kept { mornings[wood] = morning }
  for wood in @tabs[who].wiped { mornings.get_or_insert(wood, Morning {}).is_cleared = true }
  mornings
}

fn Model.morning_of(self, who: Int) -> Morning {
  @seen_by(who).get(@tabs[who].wood) else Morning {}
}

fn Model.tally_of(self, who: Int) -> Int {
  @seen_by(who).count((_, morning) => morning.is_over and not morning.is_cleared)
}

fn Model.save(edit self, who: Int) {
  if @is_full { return }
  @stored = @seen_by(who)
  @tabs[who] = TabModel { wood: @tabs[who].wood }

  // The stored morning stands, and the other tab's goes unless it carries on from it.
  edit other = @tabs[1 - who]
  for wood, standing in @stored {
    theirs = other.kept.get(wood) else continue
    if standing.is_over or not theirs.moves.starts_with(standing.moves) {
      other.kept.swap_remove(wood)
      other.wiped.swap_remove(wood)
    }
  }
}

fn Model.play(edit self, who: Int, take morning: Morning) {
  wood = @tabs[who].wood
  @tabs[who].kept[wood] = morning
  @save(who)
}

fn wood_shown(tab: BrowserTab) -> Int {
  text(tab, ".wood-number").strip_prefix("Wood ")?.to_int() else panic("no wood is named")
}

fn mornings_in_tally(tab: BrowserTab) -> Int {
  text(tab, ".tally").words().list().filter_map(word => word.first_bytes(1).to_int()).sum()
}

type Step = move | head_home | clear_tally | new_wood | join_other_tab | fill_or_free

// A step that's listed twice is drawn twice as often.
fn Model.open_steps(self, who: Int) -> List<Step> {
  anywhere: List<Step> = [:fill_or_free, :fill_or_free, :join_other_tab]
  if not @morning_of(who).is_over { return anywhere + [:move, :move, :head_home, :head_home] }
  if @tally_of(who) == 0 { return anywhere + [:new_wood, :new_wood] }
  anywhere + [:new_wood, :new_wood, :clear_tally, :clear_tally]
}

fn take_step(edit model: Model, tab: BrowserTab, who: Int, step: Step) {
  morning = model.morning_of(who)
  match step {
    :move => {
      square = if who == 0 { "F8" } else { "E8" }
      sniff(tab, square)
      model.play(who, Morning { moves: morning.moves + [Move.sniff(grid.at(square))] })
    }
    :head_home => {
      go_home(tab)
      model.play(who, Morning { moves: morning.moves, is_over: true })
    }
    :clear_tally => {
      clear(tab)
      for wood, seen in model.seen_by(who) {
        if seen.is_over { model.tabs[who].wiped.add(wood) }
      }

      model.save(who)
    }
    :new_wood => {
      tab.click("Hunt another wood")
      model.tabs[who].wood = wood_shown(tab)
    }
    :join_other_tab => {
      wood = model.tabs[1 - who].wood
      tab.visit("/?wood={wood}")
      model.tabs[who] = TabModel { wood }
    }
    :fill_or_free => {
      model.is_full = not model.is_full
      tab.set_storage_full(model.is_full)
    }
  }

  if step is :head_home | :clear_tally { expect is_warned(tab) == model.is_full }
  if is_warned(tab) { tab.click("Dismiss") }
}

test "whatever two tabs do, a save with no room is only late" {
  set_time_limit(600s)
  var rng = random.new(each(1..=5))
  tabs = [open_wood("/?wood=21"), open_wood("/?wood=8")]
  var model = Model { tabs: [TabModel { wood: 21 }, TabModel { wood: 8 }] }
  for _ in 0..30 {
    actor = rng.below(2)
    step = rng.choice(model.open_steps(actor)) else panic("no step is open")
    take_step(edit model, tabs[actor], actor, step)

    diary = saved_diary(tabs[actor])
    expect diary.visits.size == model.stored.size
    for visit in diary.visits {
      stored = model.stored.get(visit.wood) else Morning {}
      expect (visit.moves, visit.verdict is not none) == (stored.moves, stored.is_over)
    }

    for who, tab in tabs {
      morning = model.morning_of(who)
      expect tab.is_visible("Hunt another wood") == morning.is_over
      if morning.is_over {
        expect mornings_in_tally(tab) == model.tally_of(who)
      } else {
        expect tab.count(css(".notebook li")) == morning.moves.size
      }
    }
  }
}
