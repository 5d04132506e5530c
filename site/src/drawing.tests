// Page tests that read the map's pixels back. The wind's gusts are stilled, so that none gets in
// the way.
import test_tabs { BrowserTab, TestColor, css, wait }
import ./player { color, dig, go_home, hover, open_wood, sniff }

with test_tabs

fn still_wood() -> BrowserTab {
  tab = open_wood()
  tab.set_reduced_motion(true)
  wait(1s)
  tab
}

// Loam is painted green, clay red and stony soil a bluish gray.
fn strongest_primary(tab: BrowserTab, square: Str, y: F64, map: Str = ".map") -> Text {
  pixel = color(tab, square, y: y, map: map)
  [(pixel.r, "red"), (pixel.g, "green"), (pixel.b, "blue")].max()?.1 else ""
}

test "soils and trees are drawn in their own squares" {
  tab = still_wood()
  expect ["K5", "G4", "A2"].map(square => strongest_primary(tab, square, -30.0))
    == ["green", "red", "blue"]

  // These are an oak, a hazel and a pine.
  expect ["J2", "E6", "A4"].map(square => strongest_primary(tab, square, -8.0))
    == ["red", "green", "green"]
  expect color(tab, "E6", y: -8.0).g > color(tab, "A4", y: -8.0).g + 40
}

// Counts the bright pixels on a line through the middle of a square.
fn ink(tab: BrowserTab, square: Str) -> Int {
  List
    .filled_by(15, step => color(tab, square, x: 2.0 * F64(step - 7)))
    .count(pixel => pixel.r > 190)
}

test "a likely square has a number, an unlikely one a speck, and one that's ruled out has neither" {
  set_time_limit(120s)
  tab = still_wood()
  dig(tab, "K5", 4)
  dig(tab, "J5", 5)
  sniff(tab, "F8")
  expect ink(tab, "D5") > 3
  expect 1 <= ink(tab, "K5") <= 3
  expect ink(tab, "J5") == 0
}

test "only a hole with a truffle gets a cloth" {
  tab = still_wood()
  dig(tab, "K7", 1)
  dig(tab, "K5", 5)
  sniff(tab, "F8")
  expect color(tab, "K7", x: -20.0, y: -20.0).r > 200
  expect color(tab, "K5", x: -20.0, y: -20.0).r < 170
  expect color(tab, "K5", x: -16.0, y: 6.0).g < 30
}

test "no number is drawn while the odds are hidden, or on a truffle that's been found" {
  set_time_limit(120s)
  tab = still_wood()
  dig(tab, "K7", 1)
  sniff(tab, "F8")
  expect ink(tab, "K7") == 0 and ink(tab, "D5") > 3
  tab.click("Show the odds")
  wait(1s)
  expect ink(tab, "D5") == 0
}

test "only a hole that's dug to the bottom is crossed out" {
  tab = still_wood()
  dig(tab, "K5", 4)
  dig(tab, "J5", 5)
  sniff(tab, "F8")
  expect ["K5", "J5"].map(square => color(tab, square, x: 5.0, y: 9.0).r > 150) == [false, true]
}

// The pig's reactions are painted gray, green and pink.
fn mood(pixel: TestColor) -> Text {
  for (name, r, g, b) in [
    ("bored", 195, 204, 208), ("curious", 143, 224, 192), ("excited", 255, 143, 168),
  ] {
    if (pixel.r - r).abs() + (pixel.g - g).abs() + (pixel.b - b).abs() < 30 { return name }
  }

  "none"
}

test "her bubble shows her latest reaction, and a square's marks show each one in turn" {
  tab = still_wood()
  tab.click("Show the odds")
  sniff(tab, "K7")
  expect mood(color(tab, "K7", x: 46.0, y: -12.0)) == "excited"
  dig(tab, "K7", 1)
  sniff(tab, "K7")
  expect mood(color(tab, "K7", x: 46.0, y: -12.0)) == "bored"
  expect [-24.0, -8.0, 8.0].map(x => mood(color(tab, "J8", x: x, y: -24.0)))
    == ["excited", "bored", "none"]
}

test "the pointer shows the fan of the square that it's over" {
  tab = still_wood()
  bare = color(tab, "G3", y: -30.0).b
  hover(tab, "H3")
  wait(1s)
  expect color(tab, "G3", y: -30.0).b > bare + 15
}

test "a replay rings only the truffles that are still buried, and draws the whole of her path" {
  set_time_limit(120s)
  tab = still_wood()
  dig(tab, "K7", 1)
  sniff(tab, "K3")
  go_home(tab)
  wait(1s)
  expect ["C2", "K7"].map(square => color(tab, square, x: 0.0, y: 35.0, map: ".mine .map").b > 240)
    == [true, false]

  // Her last walk was straight up from K7, and a dotted line has a dot in every ten units.
  dots = List.filled_by(10, step => color(tab, "K5", y: 15.0 + F64(step), map: ".mine .map").r)
  expect dots.any(red => red > 200)
}

// At dawn she stands at the gate and faces west, and this point is on her head.
fn coat(tab: BrowserTab, map: Str) -> Text {
  pixel = color(tab, "F8", x: 14.0, y: 24.0, map: map)
  for (name, r, g, b) in [
    ("pink", 247, 179, 176), ("ginger", 240, 144, 60), ("slate", 85, 80, 107),
  ] {
    if (pixel.r - r).abs() + (pixel.g - g).abs() + (pixel.b - b).abs() < 30 { return name }
  }

  "{pixel.r} {pixel.g} {pixel.b}"
}

test "each pig has her own coat, on the map and on both sides of the replay" {
  set_time_limit(180s)
  (name, expected) = each(("clover", "pink"), ("pip", "ginger"), ("duchess", "slate"))
  tab = open_wood("/?wood=7&pig={name}")
  tab.set_reduced_motion(true)
  wait(1s)
  expect coat(tab, ".map") == expected
  go_home(tab)
  tab.type("Time of the morning", "0")
  wait(1s)
  expect [coat(tab, ".mine .map"), coat(tab, ".theirs .map")] == [expected, expected]
}

// A new canvas is 300 by 150 pixels, and the review's maps are 300 wide on a phone of 320.
test "the whole wood is drawn in proportion, even on a map that's as wide as a new canvas" {
  tab = still_wood()
  tab.resize(320, 640)
  go_home(tab)
  wait(1s)
  expect tab.bounding_box(css(".mine .map")).width == 300.0
  expect ["K5", "G4", "A2"].map(square => strongest_primary(tab, square, -30.0, map: ".mine .map"))
    == ["green", "red", "blue"]
}
