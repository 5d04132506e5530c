// Page tests of a morning's hunt: aiming, the moves, and what they show.
import test_tabs { becomes_true, css, wait }
import ./player { color, dig, open_wood, pick, play, sniff, text, winning_digs }

with test_tabs

test "the README's first morning goes as it says" {
  set_time_limit(120s)
  tab = open_wood()
  sniff(tab, "K7")
  expect text(tab, ".report h2") == "She’s excited at K7!" and tab.is_visible("J7 24%")
  tab.type("Minutes of digging", "1")
  tab.click("Dig")
  wait(2s)
  expect text(tab, ".report h2") == "A truffle at K7!"
  play(tab, winning_digs[1..])
  tab.click("See how he did")
  expect text(tab, ".verdict h2, .reason")
    == "You beat the Reverend! | You each found 3 truffles. You had yours by 6:29, and he had his by 7:42."
}

test "picking a square shows its soil, its odds and what each move would cost" {
  tab = open_wood()
  pick(tab, "J3")
  expect text(tab, ".square-name, .ground, .walk, .chance b") == "J3 | Heavy clay | 3 min walk | 7%"
  expect text(tab, ".cost") == "6 min | 11 min"
  expect text(tab, ".sniff .hint")
    == "Covers 13 squares that could hide a truffle, into the west wind."
  expect tab.value("Minutes of digging") == "6"
  tab.type("Minutes of digging", "5")
  expect text(tab, ".dig .cost") == "10 min"
  expect text(tab, ".dig .hint").starts_with("Goes down to 15 cm, and is 75% sure")

  // Another square starts from its own soil's usual time.
  pick(tab, "A2")
  expect tab.value("Minutes of digging") == "9"
}

test "the hints count from where the pig stands, and from the hole that's already there" {
  tab = open_wood()
  dig(tab, "J7", 2)

  // Of the truffles below 12 cm, 1 - (12 / 18)² lie above 18.
  tab.type("Minutes of digging", "1")
  expect text(tab, ".dig .hint").starts_with("Goes down to 18 cm, and is 56% sure")
  expect text(tab, ".walk, .cost") == "You’re here | 3 min | 3 min"
  pick(tab, "J3")
  expect text(tab, ".walk, .sniff .cost") == "2 min walk | 5 min"
}

test "a sniff's hint doesn't count trunks, or holes that are dug to the bottom" {
  set_time_limit(120s)
  tab = open_wood("/?wood=4242")

  // The fan has 14 squares, of which A4 and C5 are trunks.
  for (minutes, count) in [(0, 12), (3, 12), (2, 11)] {
    if minutes > 0 { dig(tab, "B5", minutes) }
    pick(tab, "D5")
    expect text(tab, ".sniff .hint")
      == "Covers {count} squares that could hide a truffle, into the west wind."
  }
}

test "the keys to the trees and to the marks say what each means" {
  tab = open_wood()
  expect text(tab, ".trees li") == "Oak best | Hazel good | Birch slight | Pine no help"
  tab.click("Show the odds")
  expect text(tab, ".odds .dot") == "▬ bored | ● curious | ▲ excited"
}

test "the arrow keys move the aim, and stop at the edge" {
  tab = open_wood()
  for key in ["down", "left", "up", "up", "right", "right"] { tab.press_in(css(".picker"), key) }
  expect text(tab, ".square-name") == "G6"
}

test "Alt+Left is the browser's Back key, and leaves the aim where it is" {
  tab = open_wood()
  tab.press_in(css(".picker"), "alt+left")
  expect text(tab, ".square-name") == "F8"
  tab.press_in(css(".picker"), "left")
  expect text(tab, ".square-name") == "E8"
}

test "no arrow moves the aim with Alt, Ctrl or Meta held, though one with Shift does" {
  set_time_limit(120s)
  tab = open_wood()
  tab.press_in(css(".picker"), "shift+up")
  for held in ["alt", "ctrl", "meta", "ctrl+alt", "alt+shift"] {
    for arrow in ["left", "right", "up", "down"] {
      tab.press_in(css(".picker"), "{held}+{arrow}")
      expect text(tab, ".square-name") == "F7"
    }
  }
}

// A test's browser has no Back key, but Alt+Down scrolls it by a page unless that's prevented.
test "the browser acts on an arrow with Alt held, but not on a plain one" {
  tab = open_wood()
  tab.resize(360, 400)
  tab.focus(css(".picker"))
  top = tab.bounding_box(css("h1")).y
  tab.press("down")
  wait(2s)
  expect tab.bounding_box(css("h1")).y == top
  tab.press("alt+down")
  expect becomes_true(10s, () => tab.bounding_box(css("h1")).y < top)
}

test "the fan is drawn upwind, and is brighter close by" {
  tab = open_wood()
  wait(1s)
  bare = ["G3", "F3", "I3"].map(square => color(tab, square, y: -30.0).b)
  pick(tab, "H3")
  wait(1s)
  gains = ["G3", "F3", "I3"].map(square => color(tab, square, y: -30.0).b)
  expect gains[0] - bare[0] > gains[1] - bare[1] + 15
  expect gains[1] - bare[1] > 15 and (gains[2] - bare[2]).abs() < 5
}

test "a bored pig lowers the odds in her fan, but doesn't rule it out" {
  tab = open_wood()
  sniff(tab, "F8")
  expect text(tab, ".report h2") == "She’s bored at F8."
  expect text(tab, ".chance b") == "<1%"
}

test "a shallow hole can be deepened, and only a finished one rules its square out" {
  tab = open_wood()
  dig(tab, "J7", 4)
  expect text(tab, ".report p") == "The hole is 24 cm deep. A truffle could still lie below."
  expect text(tab, ".chance b") == "<1%"
  expect tab.attribute("Minutes of digging", "max") == "1"
  dig(tab, "J7", 1)
  expect text(tab, ".chance b") == "0%"
  expect tab.is_disabled("Dig") and text(tab, ".dig .hint") == "This hole is dug to the bottom."
}

test "a truffle can be dug up once, and a tree can't be dug at all" {
  tab = open_wood()
  dig(tab, "K7", 3)
  expect text(tab, ".report h2") == "A truffle at K7!"
  expect tab.is_disabled("Dig") and tab.is_enabled("Sniff")
  pick(tab, "I7")
  expect text(tab, ".ground, .dig .hint") == "Oak | You can’t dig through a tree."
}

test "a double click makes one move, at the square that was aimed at" {
  tab = open_wood()
  pick(tab, "J7")
  tab.type("Minutes of digging", "1")
  tab.double_click("Dig")
  pick(tab, "A1")
  wait(5s)
  expect text(tab, ".report h2") == "Nothing yet at J7."
  expect text(tab, ".report p").starts_with("The hole is 6 cm deep.")
}

test "the pig is drawn where she went, with or without animation" {
  tab = open_wood()
  tab.set_reduced_motion(each(false, true))
  expect color(tab, "F3", x: 22.0, y: 24.0).r < 150
  sniff(tab, "F3")
  wait(2s)
  expect color(tab, "F3", x: 22.0, y: 24.0).r > 230
}

test "the clock, the basket and the notebook keep count" {
  tab = open_wood()
  expect text(tab, ".clock b, .clock small") == "6:00 | 120 min left"
  sniff(tab, "K7")
  dig(tab, "J7", 2)

  // The truffle turns up in the first of these four minutes.
  dig(tab, "K7", 4)
  expect text(tab, ".clock b, .clock small") == "6:15 | 105 min left"
  expect tab.attribute(css(".basket"), "aria-label") == "1 of 3 truffles"
  expect tab.count(css(".basket .full")) == 1 and tab.attribute(css("progress"), "value") == "15"
  expect text(tab, ".notebook time") == "6:11 | 6:06 | 6:00"
  expect text(tab, ".notebook span") == "Dig 4 min at K7 | Dig 2 min at J7 | Sniff at K7"
  expect text(tab, ".notebook b") == "Truffle! | Empty to 12 cm | Excited"
}

test "the wind shifts when the forecast says, and the fan turns with it" {
  tab = open_wood()
  expect text(tab, ".forecast li") == "6:00 west wind | 6:40 north wind | 7:20 south-east wind"
  expect (tab.attribute(css("[aria-current] .arrow"), "style") else "").contains("270deg")
  dig(tab, "A1", 15)
  dig(tab, "B1", 15)
  expect text(tab, ".clock b, .forecast [aria-current]") == "6:39 | 6:00 west wind"
  expect text(tab, ".sniff .hint")
    == "Covers 1 square that could hide a truffle, into the west wind."
  sniff(tab, "B1")
  expect text(tab, ".clock b, .forecast [aria-current]") == "6:42 | 6:40 north wind"
  expect text(tab, ".sniff .hint")
    == "Covers 0 squares that could hide a truffle, into the north wind."
  expect text(tab, ".report strong") == "The wind has shifted to the north."
  sniff(tab, "B1")
  expect tab.count(css(".report strong")) == 0
}

test "the best bets are the likeliest squares, which glow, and a click aims at one" {
  tab = open_wood()
  sniff(tab, "K7")
  expect text(tab, ".bets button") == "J7 24% | J8 24% | J6 19%"
  tab.click(css(".bets button", text: "J6 19%"))
  expect text(tab, ".square-name, .chance b") == "J6 | 19%"
  expect color(tab, "J8", y: -15.0).r > color(tab, "H8", y: -15.0).r + 20
}

test "hiding the odds leaves no trace of them, and marks what the pig did instead" {
  tab = open_wood()
  sniff(tab, "K7")
  expect color(tab, "D5", y: -13.0).r > 100 and tab.count(css(".chance, .bets")) == 2
  tab.click("Show the odds")
  wait(1s)
  expect color(tab, "D5", y: -13.0).r < 100 and tab.count(css(".chance, .bets")) == 0

  // J7 was close to her excited sniff, H7 was far from it, and K6 wasn't in the fan.
  expect ["J7", "H7", "K6"].map(square => color(tab, square, x: -24.0, y: -24.0).r > 240)
    == [true, true, false]
  expect ["J7", "H7"].map(square => color(tab, square, x: -19.0, y: -19.0).r > 240) == [true, false]
}

test "a move can be made by keys alone, and a held key makes only one" {
  tab = open_wood()
  tab.focus(css(".picker"))
  for key in ["up", "w", "w", "w", "e"] { tab.press(key) }
  tab.key_down("d")
  wait(2s)
  tab.key_repeat("d")
  tab.key_up("d")
  wait(2s)
  tab.press("s")
  tab.press("o")
  wait(2s)
  expect text(tab, ".notebook span") == "Sniff at F7 | Dig 2 min at F7"
  expect not tab.is_checked("Show the odds")
}

test "the guide gives each pig's time and rates, and keys do nothing while it's open" {
  tab = open_wood()
  expect text(tab, ".soils small") == "5 min | 10 min | 15 min"
  tab.click("How to play")
  expect text(tab, "dialog td")
    == [
      "Bright part | 5% | 15% | 80%",
      "Dim part | 15% | 65% | 20%",
      "None in the fan | 85% | 10% | 5%",
      "Bright part | 5% | 20% | 75%",
      "Dim part | 15% | 60% | 25%",
      "None in the fan | 70% | 20% | 10%",
      "Bright part | 5% | 5% | 90%",
      "Dim part | 5% | 90% | 5%",
      "None in the fan | 90% | 5% | 5%",
    ].join(" | ")
  expect tab.texts(css("dialog .pig")) == [
    "Clover is steady. A sniff takes 3 minutes.",
    "Pip is young and eager. A sniff takes 2 minutes.",
    "Duchess is old and sure. A sniff takes 5 minutes.",
  ]
  for fact in [
    "you have 120 minutes",
    "A sniff takes 3 minutes",
    "every 40 minutes",
    "It takes 2 minutes to tie",
    "below 30 cm",
  ] {
    expect tab.has_text(css("dialog.guide"), fact)
  }

  tab.press("s")
  wait(2s)
  tab.click("Back to the wood")
  expect text(tab, ".clock b") == "6:00"
}

test "no run of clicks and reloads breaks the page" {
  set_time_limit(180s)
  open_wood().run_random_steps(40)
}
