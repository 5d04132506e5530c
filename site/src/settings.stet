// The player's choices, which the browser keeps from one morning to the next.
import json { Json }
import storage

data Settings { shows_odds: Bool = true, has_sound: Bool = true }
Settings is Json

// There are two slots for the same reason as in saves.stet.
live reader = storage.slot("settings", Settings {})
live writer = storage.slot("settings", Settings {}, shows_notice: false)

// The choices that this tab hasn't yet saved.
var kept_odds: Bool? = none
var kept_sound: Bool? = none
pub live is_behind = @kept_odds is not none or @kept_sound is not none

pub live shows_odds = @kept_odds else @reader.value.shows_odds
pub live has_sound = @kept_sound else @reader.value.has_sound

pub fn show_odds(is_shown: Bool) {
  @kept_odds = is_shown
  save()
}

pub fn switch_sound() {
  @kept_sound = not @has_sound
  save()
}

pub fn save() {
  if not @is_behind { return }
  @reader.read_again()
  @writer.set(Settings { shows_odds: @shows_odds, has_sound: @has_sound })
  if @writer.has_failed { return }
  @reader.read_again()
  @kept_odds = none
  @kept_sound = none
}
