// The player's choices, which the browser keeps from one morning to the next.
import json { Json }
import storage

data Settings { shows_odds: Bool = true, has_sound: Bool = true }
Settings is Json

live saved = storage.slot("settings", Settings {})

pub live shows_odds = @saved.value.shows_odds
pub live has_sound = @saved.value.has_sound

pub fn show_odds(is_shown: Bool) { @saved.change(it => it.shows_odds = is_shown) }

pub fn switch_sound() { @saved.change(it => it.has_sound = not it.has_sound) }
