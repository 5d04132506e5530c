import test_tabs
import ./player { dig, open_wood, sniff, text }

type FakeSpeaker { heard: List<Outcome> = [] }

FakeSpeaker is Speaker {
  fn play(edit self, outcome: Outcome) { @heard.push(outcome) }
}

with test_tabs, Speaker = FakeSpeaker {}

test "each move's outcome is heard once, unless the page is muted" {
  tab = open_wood()
  sniff(tab, "K7")
  tab.click("Mute")
  dig(tab, "J7", 2)
  tab.click("Unmute")
  dig(tab, "K7", 1)
  expect Speaker.heard == [:reaction(:excited), :truffle(5)]
}

test "a move that's dropped isn't heard" {
  tab = open_wood()
  tab.store(:local, "diary", `{"visits":[{"wood":7,"moves":[{"sniff":82}]}]}`, is_heard: false)
  dig(tab, "K7", 1)
  expect text(tab, ".notebook span") == "Sniff at F8"
  expect Speaker.heard.is_empty()
}
