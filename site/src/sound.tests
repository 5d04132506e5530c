import test_tabs
import ./player { dig, open_wood, sniff }

type FakeSpeaker { heard: List<Outcome> = [] }

FakeSpeaker is Speaker {
  fn play(edit self, outcome: Outcome) { @heard.push(outcome) }
}

with test_tabs, Speaker = FakeSpeaker {}

test "each move's outcome is heard once, unless the page is muted" {
  tab = open_wood()
  sniff(tab, "K7")
  tab.click("Mute")
  dig(tab, "J7", 2)
  tab.click("Unmute")
  dig(tab, "K7", 1)
  expect Speaker.heard == [:reaction(:excited), :truffle(5)]
}
