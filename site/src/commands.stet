// The keyboard's shortcuts.
import widgets/shortcuts { Command }
import ./aim
import ./game
import ./settings

pub type Shortcut = sniff | dig | dig_longer | dig_shorter | switch_odds

pub const all: List<Command<Shortcut>> = [
  Command { id: :sniff, label: "Sniff", keys: "s" },
  Command { id: :dig, label: "Dig", keys: "d" },
  Command { id: :dig_longer, label: "Dig a minute longer", keys: "e" },
  Command { id: :dig_shorter, label: "Dig a minute less", keys: "w" },
  Command { id: :switch_odds, label: "Show or hide the odds", keys: "o" },
]

var listener = shortcuts.Listener()

pub fn press(event: KeyEvent) {
  // A key that's held down would otherwise spend the whole morning.
  if event.repeat or game.is_over { return }
  shortcut = @listener.press(event, all) else return
  match shortcut {
    :sniff => game.make(aim.sniff)
    :dig => game.make(aim.dig)
    :dig_longer => aim.choose_minutes(aim.minutes + 1)
    :dig_shorter => aim.choose_minutes(aim.minutes - 1)
    :switch_odds => settings.show_odds(not settings.shows_odds)
  }
}
