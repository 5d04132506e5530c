// Page tests that read the map's pixels back. The wind's gusts are stilled, so that none gets in
// the way.
import test_tabs { BrowserTab, wait }
import ./player { color, dig, open_wood, sniff }

with test_tabs

fn still_wood() -> BrowserTab {
  tab = open_wood()
  tab.set_reduced_motion(true)
  wait(1s)
  tab
}

// Loam is painted green, clay red and stony soil a bluish gray.
fn strongest_primary(tab: BrowserTab, square: Str, y: F64) -> Text {
  pixel = color(tab, square, y: y)
  [(pixel.r, "red"), (pixel.g, "green"), (pixel.b, "blue")].max()?.1 else ""
}

test "soils and trees are drawn in their own squares" {
  tab = still_wood()
  expect ["K5", "G4", "A2"].map(square => strongest_primary(tab, square, -30.0))
    == ["green", "red", "blue"]

  // These are an oak, a hazel and a pine.
  expect ["J2", "E6", "A4"].map(square => strongest_primary(tab, square, -8.0))
    == ["red", "green", "green"]
  expect color(tab, "E6", y: -8.0).g > color(tab, "A4", y: -8.0).g + 40
}

// Counts the bright pixels on a line through the middle of a square.
fn ink(tab: BrowserTab, square: Str) -> Int {
  List
    .filled_by(15, step => color(tab, square, x: 2.0 * F64(step - 7)))
    .count(pixel => pixel.r > 190)
}

test "a likely square has a number, an unlikely one a speck, and one that's ruled out has neither" {
  set_time_limit(120s)
  tab = still_wood()
  dig(tab, "K5", 4)
  dig(tab, "J5", 5)
  sniff(tab, "F8")
  expect ink(tab, "D5") > 3
  expect 1 <= ink(tab, "K5") <= 3
  expect ink(tab, "J5") == 0
}

test "only a hole with a truffle gets a cloth" {
  tab = still_wood()
  dig(tab, "K7", 1)
  dig(tab, "K5", 5)
  sniff(tab, "F8")
  expect color(tab, "K7", x: -20.0, y: -20.0).r > 200
  expect color(tab, "K5", x: -20.0, y: -20.0).r < 170
  expect color(tab, "K5", x: -16.0, y: 6.0).g < 30
}
