// The page's warnings. Each is a toast that stays until it's dismissed, or no longer applies.
import widgets/toasts
import ./address { Link }
import ./rules/diary { Visit }
import ./rules/pig { Pig }
import ./saves
import ./settings
import ./words

type Topic = unknown_wood | unknown_pig | pig_taken

// Says where the morning that opened isn't the one that the link asked for.
pub fn explain(link: Link, opened: Visit) {
  if link.is_wood_unknown {
    warn_about_wood(:unknown_wood, words.no_such_wood(opened.wood))
  }

  if link.is_pig_unknown { warn_about_wood(:unknown_pig, words.no_such_pig) }
  if link.pig is some(meant) and meant != opened.pig { say_pig_was_taken(opened.pig) }
}

pub fn say_pig_was_taken(pig: Pig) { warn_about_wood(:pig_taken, words.pig_taken(pig)) }

pub fn leave_wood() { warn_about_wood.stop() }

action warn_about_wood(topic: Topic, text: Text) {
  restart if running for topic

  await warn(text)
}

task warn_of_no_room {
  run while saves.is_behind or settings.is_behind
  restart on saves.reasons_to_warn_again

  await warn(words.no_room)
}

// A toast that has a button goes when the code that's waiting for it is stopped.
fn warn(text: Str) {
  _ = await toasts.show_with_button(text, "OK", kind: :warning, duration: 0s)
}
