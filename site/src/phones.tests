// Page tests of a phone, upright and on its side.
import test_tabs { BrowserTab, becomes_true, css, wait }
import ./player {
  go_home, open_on_phone, open_saved, open_wood, tallies, tally, text, winning_digs,
}
import ./rules/diary { Visit }
import ./rules/situation { Move }

with test_tabs

fn expect_in_view(tab: BrowserTab, width: Int, height: Int, targets: [Text]) {
  boxes = targets.map(target => tab.bounding_box(target))
  for at, box in boxes {
    expect box.x >= 0.0 and box.x + box.width <= F64(width)
    expect box.y >= 0.0 and box.y + box.height <= F64(height)
    expect not boxes[..at].any(other => other.overlaps(box))
  }

  expect not tab.overflows_horizontally(css("html"))
}

fn expect_ready_to_hunt(tab: BrowserTab, width: Int, height: Int) {
  expect_in_view(tab, width, height, [css("h1"), css(".map"), css(".clock"), "Sniff", "Dig"])
  expect tab.bounding_box(css(".map")).width >= 320.0
}

test "upright, a phone's map still has the screen's width" {
  tab = open_on_phone(360, 640)
  expect_ready_to_hunt(tab, 360, 640)
  expect tab.bounding_box(css(".map")).width == 352.0
}

test "on a phone, the map and both moves fit on the screen, and a tap only aims" {
  tab = open_on_phone(360, 640)
  button = tab.bounding_box("Dig")
  expect button.y + button.height <= 640.0 and not tab.overflows_horizontally(css("html"))

  tab.finger_down(css(".map"), 25.0, 25.0)
  tab.finger_up()
  wait(2s)
  expect text(tab, ".clock b, .square-name") == "6:00 | A1"
  go_home(tab)
  expect not tab.overflows_horizontally(css("html"))
}

test "on a phone, a tap chooses a pig, and a dig's length stays on the screen all morning" {
  tab = open_on_phone(360, 640)
  card = tab.bounding_box("Duchess")
  expect card.y + card.height <= 640.0 and card.height >= 44.0
  tab.tap("Duchess")
  tab.tap("Sniff")
  wait(2s)
  expect text(tab, ".clock b, .taken b") == "6:05 | Duchess"
  slider = tab.bounding_box("Minutes of digging")
  expect slider.y + slider.height <= 640.0 and not tab.overflows_horizontally(css("html"))
}

test "on a phone, the button shows without scrolling, and leaves the sound and the odds as set" {
  set_time_limit(120s)
  tab = open_on_phone(360, 640, address: "/?wood=4242")
  for label in ["Mute", "Show the odds", "Head home", "Go home"] { tab.tap(label) }
  button = tab.bounding_box("Clear the tally")
  expect button.y >= 0.0 and button.y + button.height <= 640.0 and button.height >= 44.0
  expect not tab.overflows_horizontally(css("html"))
  for label in ["Clear the tally", "Clear it"] { tab.tap(label) }
  expect tallies(tab) == [tally(0, 0, 0)]
  tab.tap("Hunt another wood")
  expect tab.is_visible("Unmute") and not tab.is_checked("Show the odds")
}

test "on its side, a phone shows the map, the clock and both moves, before and after a dig" {
  set_time_limit(120s)
  (width, height) = each((640, 360), (844, 390))
  tab = open_on_phone(width, height)
  expect_ready_to_hunt(tab, width, height)

  scale = tab.bounding_box(css(".map")).width / 940.0
  tab.finger_down(css(".map"), 870.0 * scale, 550.0 * scale)
  tab.finger_up()
  tab.tap("Dig")
  wait(2s)
  expect text(tab, ".square-name, .notebook b") == "K7 | Truffle!"
  expect_ready_to_hunt(tab, width, height)
}

test "the map and the clock stay in view while the panel is scrolled" {
  tab = open_on_phone(844, 390)
  tab.scroll_by(css(".report"), 0.0, 1000.0)
  expect becomes_true(10s, () => tab.bounding_box(css(".soils")).y < 340.0)
  expect_in_view(tab, 844, 390, [css(".map"), css(".clock"), css(".soils")])
}

// The shortest of these are what's left of a screen below the browser's own bars.
const screens: List<(Int, Int)> = [
  (568, 320), (640, 280), (667, 375), (740, 360), (750, 340), (812, 375), (830, 500), (915, 412),
  (956, 440),
]

test "on any phone's side, all that's needed next is in view, however the morning stands" {
  set_time_limit(240s)
  tab = open_on_phone(640, 360)

  // These are dawn, the wind's first shift, a finished hole, and the last minutes.
  mornings: List<List<Move>> = [
    [],
    List.filled(14, Move.sniff(82)),
    [:dig(54, 5)],
    List.filled(39, Move.sniff(82)),
  ]

  for moves in mornings {
    if not moves.is_empty() { open_saved(tab, Visit { wood: 7, moves }) }
    for (width, height) in screens {
      tab.resize(width, height)
      expect_ready_to_hunt(tab, width, height)
      expect_in_view(tab, width, height, ["Minutes of digging", "Head home", css(".basket")])
      expect not tab.overflows_horizontally(css(".morning, .forecast li, .choice button, aside"))
    }
  }

  open_saved(tab, Visit { wood: 7, moves: winning_digs })
  for (width, height) in screens {
    tab.resize(width, height)
    expect_in_view(tab, width, height, [css(".map"), css(".clock"), "See how he did"])
  }

  tab.tap("See how he did")
  for (width, height) in screens {
    tab.resize(width, height)
    expect not tab.overflows_horizontally(css("html"))
  }
}

// Says where Sniff is from the map, and then where Dig is from Sniff.
fn arrangement(tab: BrowserTab) -> List<Text> {
  (map, sniff, dig) =
    (tab.bounding_box(css(".map")), tab.bounding_box("Sniff"), tab.bounding_box("Dig"))
  [(map, sniff), (sniff, dig)].map(((first, second)) => {
    if second.x >= first.x + first.width { return "right" }
    if second.y >= first.y + first.height { "below" } else { "elsewhere" }
  })
}

test "the sideways layout is for any window from 560 to 1000 wide, and up to 500 high" {
  tab = open_wood()
  windows: List<(Int, Int, F64, List<Text>)> = [
    (1000, 500, 612.0, ["right", "right"]),
    (560, 360, 320.0, ["right", "right"]),
    (1001, 500, 605.0, ["right", "below"]),
    (1000, 501, 604.0, ["right", "below"]),
    (559, 360, 551.0, ["below", "right"]),
  ]

  for (width, height, map_width, expected) in windows {
    tab.resize(width, height)
    expect tab.bounding_box(css(".map")).width.round() == map_width
    expect arrangement(tab) == expected
  }
}
