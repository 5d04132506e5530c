// Page tests of which wood and pig a link, a reload or another tab gives, and of the notices.
import test_tabs { BrowserTab, wait }
import ./player {
  dig, go_home, hear_a_save, miss_a_save, open_wood, pick, saved_diary, sniff, text,
}
import ./rules/diary { Visit }

with test_tabs

const no_such_pig = "There’s no such pig. The pigs are Clover, Pip and Duchess."

fn no_such_wood(opened: Int) -> Text {
  "There’s no such wood. Woods run from 1 to 99,999, and this is wood {opened}."
}

fn took(name: Str) -> Text { "You took {name} here, and a wood keeps its pig." }

fn query(tab: BrowserTab) -> Text { tab.address().cut('?').1 else "" }

// Gives the pig's part of the address, and what a sniff where she stands would cost.
fn pig_shown(tab: BrowserTab) -> (Text, Text) {
  (query(tab).cut('&').1 else "", text(tab, ".sniff .cost"))
}

const clover: (Text, Text) = ("", "3 min")
const pip: (Text, Text) = ("pig=pip", "2 min")
const duchess: (Text, Text) = ("pig=duchess", "5 min")

// Names the notices that show, in a fixed order.
fn notices(tab: BrowserTab) -> List<Text> {
  screen = tab.screen()
  known: List<Text> = ["no such wood", "no such pig", "took Clover", "took Pip", "took Duchess"]
  known.filter(notice => screen.contains(notice))
}

test "a link to wood 100000 says that there's no such wood, and which one has opened" {
  tab = open_wood("/?wood=100000")
  expect text(tab, ".wood-number") == "Wood 25801"
  expect tab.is_visible(no_such_wood(25801))
}

test "a link either opens the wood that it names, or says which has opened instead" {
  set_time_limit(180s)
  tab = open_wood()
  sniff(tab, "K7")
  for name in ["0", "100000", "-7", "abc", "7x", "7.5", "", "99999999999999999999"] {
    tab.visit("/?wood={name}")
    expect text(tab, ".wood-number") == "Wood 7" and tab.is_visible(no_such_wood(7))
  }

  for (address, wood) in [("/", 7), ("/?from=ann", 7), ("/?wood=1", 1), ("/?wood=99999", 99999)] {
    tab.visit(address)
    expect text(tab, ".wood-number") == "Wood {wood}" and not tab.screen().contains("no such wood")
  }
}

test "the notice of a bad link shows over a review too, and stays until its wood is left" {
  set_time_limit(120s)
  tab = open_wood("/?wood=abc")
  wait(30s)
  go_home(tab)
  expect tab.is_visible(no_such_wood(25801))
  tab.click("Hunt another wood")
  wait(1s)
  expect not tab.screen().contains("no such wood")
}

test "the clock, her reactions and the odds follow the link's pig, and survive a reload" {
  set_time_limit(180s)
  (name, square, morning) = each(
    ("clover", "C4", "6:08 | 31% | Excited | Curious"),
    ("pip", "C4", "6:06 | 18% | Excited | Excited"),
    ("duchess", "B3", "6:12 | 18% | Curious | Curious"),
  )

  tab = open_wood("/?wood=4242&pig={name}")
  sniff(tab, "F6")
  sniff(tab, "D5")
  for _ in 0..2 {
    pick(tab, square)
    expect text(tab, ".clock b, .chance b, .notebook b") == morning and notices(tab).is_empty()
    tab.reload()
  }
}

test "with an empty diary, a link gives the pig that it names, or else Clover" {
  set_time_limit(180s)
  tab = open_wood()
  links: List<(Text, (Text, Text), List<Text>)> = [
    ("wood=7&pig=rex", clover, ["no such pig"]),
    ("wood=7&pig=", clover, ["no such pig"]),
    ("wood=7&pig=clover", clover, []),
    ("pig=duchess&wood=7", duchess, []),
    ("wood=0&pig=duchess", duchess, ["no such wood"]),
    ("wood=0&pig=rex", clover, ["no such wood", "no such pig"]),
    ("pig=pip", pip, []),
    ("", clover, []),
  ]

  for (link, shown, said) in links {
    tab.visit("/?{link}")
    expect pig_shown(tab) == shown and notices(tab) == said
    expect (text(tab, ".wood-number") == "Wood 7") == link.contains("wood=7")
  }

  expect saved_diary(tab).visits.is_empty()
}

test "the address drops a number's leading zeros and any other part, but a pig's name is exact" {
  tab = open_wood("/?wood=007")
  expect text(tab, ".wood-number") == "Wood 7"
    and query(tab) == "wood=7"
    and notices(tab).is_empty()
  tab.visit("/?wood=7&pig=Pip")
  expect tab.is_visible(no_such_pig) and tab.is_checked("Clover")
  tab.visit("/?wood=7&pig=pip&from=ann")
  expect tab.is_checked("Pip") and query(tab) == "wood=7&pig=pip" and notices(tab).is_empty()
}

test "a morning that has begun keeps its pig, and says so if the link meant another" {
  set_time_limit(180s)
  tab = open_wood("/?wood=7&pig=pip")
  dig(tab, "K7", 1)
  links: List<(Text, List<Text>)> = [
    ("wood=7&pig=duchess", ["took Pip"]),
    ("wood=7", ["took Pip"]),
    ("wood=7&pig=rex", ["no such pig", "took Pip"]),
    ("wood=7&pig=pip", []),
    ("", []),
    ("pig=clover", ["took Pip"]),
    ("wood=0", ["no such wood"]),
    ("wood=0&pig=duchess", ["no such wood", "took Pip"]),
  ]

  for (link, said) in links {
    tab.visit("/?{link}")
    expect query(tab) == "wood=7&pig=pip" and notices(tab) == said
    expect text(tab, ".clock b, .sniff .cost, .notebook b") == "6:06 | 2 min | Truffle!"
  }
}

test "the notices about a pig stay until their wood is left" {
  set_time_limit(120s)
  tab = open_wood("/?wood=7&pig=pip")
  go_home(tab)
  tab.visit("/?wood=7&pig=rex")
  wait(10s)
  expect tab.is_visible(no_such_pig) and tab.is_visible(took("Pip"))
  tab.click("Hunt another wood")
  wait(1s)
  expect notices(tab).is_empty()
}

test "dismissing one notice leaves the others, and a pig that's overruled again is named once" {
  set_time_limit(120s)
  tab = open_wood("/?wood=7&pig=pip")
  sniff(tab, "F8")
  tab.visit("/?wood=7&pig=rex")
  hear_a_save(tab, [Visit { wood: 7, pig: :duchess, saw_odds: true }])
  wait(1s)
  expect notices(tab) == ["no such pig", "took Duchess"]
  tab.press("f8")
  tab.press("enter")
  wait(1s)
  expect notices(tab) == ["no such pig"]
}

test "a first move that's called off on the way has still fixed the pig" {
  set_time_limit(120s)
  tab = open_wood("/?wood=7&pig=pip")
  pick(tab, "K7")
  tab.click("Dig")
  if each(false, true) { tab.click("New wood") }
  tab.visit("/?wood=7&pig=duchess")
  expect text(tab, ".clock b") == "6:00" and pig_shown(tab) == pip and notices(tab) == ["took Pip"]
}

test "a new wood keeps the pig, and with no wood it's the named one or the last morning's" {
  set_time_limit(180s)
  tab = open_wood("/?wood=7&pig=duchess")
  tab.click("New wood")
  expect pig_shown(tab) == duchess and text(tab, ".wood-number") != "Wood 7"

  finished = [
    Visit { wood: 8, pig: :duchess, verdict: :lost },
    Visit { wood: 7, pig: :pip, verdict: :lost },
  ]
  miss_a_save(tab, finished)
  for (link, shown) in [
    ("", pip),
    ("wood=0", pip),
    ("pig=rex", pip),
    ("pig=clover", clover),
    ("wood=9", clover),
  ] {
    tab.visit("/?{link}")
    expect pig_shown(tab) == shown and not tab.screen().contains("You took")
  }
}

test "a tab at dawn keeps its pig while another tab plays a different wood" {
  idle = open_wood("/?wood=8&pig=duchess")
  sniff(open_wood("/?wood=7&pig=pip"), "F8")
  expect pig_shown(idle) == duchess and saved_diary(idle).find(8) is none
}

test "of two tabs that start a wood together, the first settles the pig" {
  set_time_limit(120s)
  one = open_wood("/?wood=4242&pig=pip")
  other = open_wood("/?wood=4242&pig=duchess")
  for tab in [one, other] { pick(tab, "F6") }
  one.click("Sniff")
  expect query(other) == "wood=4242&pig=pip" and notices(other) == ["took Pip"]
  other.click("Sniff")
  wait(5s)
  for tab in [one, other] {
    expect text(tab, ".clock b, .notebook b") == "6:03 | Excited"
  }

  expect notices(one).is_empty()
}

test "a tab that has missed the start of a morning can't go home with another pig" {
  tab = open_wood("/?wood=7&pig=duchess")
  begun = Visit { wood: 7, pig: :pip }
  miss_a_save(tab, [begun])
  go_home(tab)
  expect pig_shown(tab) == pip and saved_diary(tab).visits == [begun]
}

test "the pig is saved again if another wood's save overwrites her as she sets off" {
  tab = open_wood("/?wood=7&pig=pip")
  tab.click("Sniff")
  hear_a_save(tab, [Visit { wood: 8, moves: [:sniff(82)] }])
  expect saved_diary(tab).find(7) == Visit { wood: 7, pig: :pip }
  wait(2s)
  expect text(tab, ".clock b") == "6:02"
}
