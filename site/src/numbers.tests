// Page tests that read the numbers that are written on the map.
import test_tabs { BrowserTab, wait }
import ./paint/pen { Pen, Point, Scribe, square_under }
import ./player { dig, go_home, open_wood, sniff }
import ./rules/grid { at }
import ./rules/hunt { Hunt }
import ./rules/review { Review }
import ./rules/situation { Situation }

// It notes each text with its square, as in "D7 11%", and passes over those in the margins.
shared type FakeScribe { written: Set<Text> = Set() }

FakeScribe is Scribe {
  fn fill_text(edit self, _pen: Pen, text: Str, x: F64, y: F64) {
    if square_under(Point { x, y }) is some(square) { @written.add("{grid.name(square)} {text}") }
  }
}

with test_tabs, Scribe = FakeScribe {}

// A phone's map is the small one, which has no percent signs.
table Screen | width: Int | sign: Str {
  desktop    | 1366       | "%"
  phone      | 360        | ""
}

fn open_on(screen: Screen) -> BrowserTab {
  tab = open_wood()
  tab.resize(screen.width, 768)
  tab.set_frame_rate(1)
  tab
}

// What the next frames write.
fn numbers_drawn() -> List<Text> {
  Scribe.written = Set()
  wait(1s)
  Scribe.written.keys().sorted()
}

// This goes from the millionths to the digits without the page's code.
fn numbers_due(now: Situation, screen: Screen) -> List<Text> {
  grid.all_squares()
    .filter(square => now.chances[square] >= 15_000 and not now.found.has(square))
    .map(square => "{grid.name(square)} {(now.chances[square] + 5_000) / 10_000}{screen.sign}")
    .sorted()
}

test "each square's number is its own chance, at dawn and after each kind of move" {
  set_time_limit(240s)
  screen = each(Screen.all)
  tab = open_on(screen)
  var hunt = Hunt.in_wood(7, :clover)
  expect numbers_drawn().has("D7 11{screen.sign}")
  expect numbers_drawn() == numbers_due(hunt.now, screen)

  sniff(tab, "K7")
  _ = hunt.play(:sniff(at("K7")))
  expect numbers_drawn() == numbers_due(hunt.now, screen)

  // The first of these holes is empty, and the second has a truffle.
  for square in ["J7", "K7"] {
    dig(tab, square, 2)
    _ = hunt.play(:dig(at(square), 2))
    expect numbers_drawn() == numbers_due(hunt.now, screen)
  }
}

test "a replay's maps have the chances that their hunters had at the chosen minute" {
  set_time_limit(240s)
  screen = each(Screen.all)
  tab = open_on(screen)
  sniff(tab, "K7")
  go_home(tab)
  tab.type("Time of the morning", "20")

  var hunt = Hunt.in_wood(7, :clover)
  _ = hunt.play(:sniff(at("K7")))
  hunt.go_home()
  his = Review.of(hunt)?.rival else panic("the morning is over")
  due = numbers_due(hunt.now, screen) + numbers_due(his.until(20).end, screen)
  expect numbers_drawn() == Set.of(due).keys().sorted()
}
