import test_tabs { wait }
import ./player { dig, miss_a_save, open_wood, pick, sniff, text }
import ./rules/diary { Visit }

type FakeSpeaker { heard: List<Outcome> = [] }

FakeSpeaker is Speaker {
  fn play(edit self, outcome: Outcome) { @heard.push(outcome) }
}

with test_tabs, Speaker = FakeSpeaker {}

test "each move's outcome is heard once, unless the page is muted" {
  tab = open_wood()
  sniff(tab, "K7")
  tab.click("Mute")
  dig(tab, "J7", 2)
  tab.click("Unmute")
  dig(tab, "K7", 1)
  expect Speaker.heard == [:reaction(:excited), :truffle(5)]
}

test "a move that's dropped isn't heard" {
  tab = open_wood()
  miss_a_save(tab, [Visit { wood: 7, moves: [:sniff(82)] }])
  dig(tab, "K7", 1)
  expect text(tab, ".notebook span") == "Sniff at F8"
  expect Speaker.heard.is_empty()
}

// The second of these visits is what's left if two tabs fix different pigs at one instant.
test "a move that's overtaken while she's on her way isn't heard" {
  set_time_limit(120s)
  (theirs, clock) =
    each((Visit { wood: 7, moves: [:sniff(82)] }, "6:03"), (Visit { wood: 7, pig: :pip }, "6:00"))

  tab = open_wood()
  pick(tab, "K7")
  tab.click("Dig")
  miss_a_save(tab, [theirs])
  wait(3s)
  expect text(tab, ".clock b") == clock and Speaker.heard.is_empty()
}

// Duchess would be curious at F6. The second tab is made to miss the first's saves.
test "the same move with another pig is dropped, and her reaction is never shown or heard" {
  set_time_limit(120s)
  first = open_wood("/?wood=4242&pig=pip")
  sniff(first, "F6")
  saved = first.stored(:local, "diary")
  first.close()

  second = open_wood("/?wood=1")
  second.store(:local, "diary", none, is_heard: false)
  second.visit("/?wood=4242&pig=duchess")
  pick(second, "F6")
  expect text(second, ".sniff .cost") == "6 min"
  second.store(:local, "diary", saved, is_heard: false)
  always(
    () => not second.screen().lower_ascii().contains("curious"),
    () => {
      second.click("Sniff")
      wait(3s)
    },
  )

  expect text(second, ".clock b, .notebook b") == "6:03 | Excited"
  expect second.address().ends_with("?wood=4242&pig=pip")
  expect second.stored(:local, "diary") == saved and Speaker.heard == [:reaction(:excited)]
}
