// Page tests of the choice of a pig.
import test_tabs { BrowserTab, css, wait }
import ./player { open_wood, pick, saved_diary, text }

with test_tabs

fn can_choose(tab: BrowserTab) -> Bool { tab.count(css(".sty input")) > 0 }

test "the choice gives each pig's time and errors, and starts with Clover" {
  tab = open_wood(each("/?wood=7", "/?wood=7&pig=rex"))
  expect text(tab, ".sty b") == "Clover | Pip | Duchess" and tab.is_checked("Clover")
  expect text(tab, ".sty small span")
    == [
      "Sniffs in 3 min | Wrong 15–35%",
      "Sniffs in 2 min | Wrong 25–40%",
      "Sniffs in 5 min | Wrong 10%",
    ].join(" | ")
  tab.click("Pip")
  expect tab.address().ends_with("?wood=7&pig=pip")
}

test "switching pigs changes the address and a sniff's cost, but not the odds, the aim or the clock" {
  set_time_limit(120s)
  tab = open_wood("/?wood=4242")
  pick(tab, "F6")
  unchanged = ".clock b, .square-name, .chance b, .dig .cost, .bets button"
  at_first = text(tab, unchanged)
  for (name, link, cost) in [
    ("Pip", "?wood=4242&pig=pip", "3 min"),
    ("Duchess", "?wood=4242&pig=duchess", "6 min"),
    ("Clover", "?wood=4242", "4 min"),
  ] {
    tab.click(name)
    expect tab.is_checked(name) and tab.address().ends_with(link)
    expect text(tab, ".sniff .cost") == cost and text(tab, unchanged) == at_first
  }

  expect saved_diary(tab).visits.is_empty()
}

test "a pig can be chosen and sent off by keys alone" {
  tab = open_wood()
  tab.focus(css(".picker"))
  for key in ["tab", "right", "right"] { tab.press(key) }
  expect tab.is_checked("Duchess") and text(tab, ".square-name") == "F8"
  for _ in 0..2 {
    tab.press("s")
    wait(2s)
  }

  expect text(tab, ".clock b") == "6:10"
}

test "the choice closes as the first move begins, with no shift, and she's named from then on" {
  set_time_limit(120s)
  tab = open_wood()
  tab.click("Pip")
  pick(tab, "K7")
  top = tab.bounding_box("Dig").y
  expect can_choose(tab)
  tab.click("Dig")
  expect not can_choose(tab) and text(tab, ".clock b") == "6:00"
  expect tab.bounding_box("Dig").y == top
  wait(2s)
  tab.store(:local, "diary", none)
  expect not can_choose(tab)
  expect text(tab, ".taken span, .taken small")
    == "You’re hunting with Pip, young and eager. | She sniffs in 2 min, and is wrong 25–40% of the time."

  tab.click("New wood")
  tab.click("Leave")
  expect tab.is_checked("Pip")
}

test "the choice closes in another tab too, even one that had the same pig" {
  one = open_wood()
  other = open_wood()
  expect can_choose(other)
  one.click("Sniff")
  expect not can_choose(other)
}
