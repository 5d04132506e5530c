// The player's choices, which the browser keeps from one morning to the next.
import json { Json }
import storage
import ./writer { writer }

data Settings { shows_odds: Bool = true, has_sound: Bool = true }
Settings is Json

live stored = storage.slot("settings", Settings {})
live settings_writer = writer("settings", Settings {}, @stored)

// The choices that this tab hasn't yet saved.
var kept_odds: Bool? = none
var kept_sound: Bool? = none
pub live is_behind = @kept_odds is not none or @kept_sound is not none

pub live shows_odds = @kept_odds else @stored.value.shows_odds
pub live has_sound = @kept_sound else @stored.value.has_sound

pub fn show_odds(is_shown: Bool) {
  @kept_odds = is_shown
  save()
}

pub fn switch_sound() {
  @kept_sound = not @has_sound
  save()
}

pub fn save() {
  if not @is_behind { return }
  @stored.read_again()
  chosen = Settings { shows_odds: @shows_odds, has_sound: @has_sound }
  if not @settings_writer.save(chosen) { return }
  @kept_odds = none
  @kept_sound = none
}
