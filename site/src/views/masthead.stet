// The title, and the buttons that lead out of this morning.
import icons { Icon }
import widgets/dialog
import ../game
import ../settings
import ./guide { Guide }

action ask_to_go_home() {
  skip if running

  detail = "You’ll give up the rest of the morning, and see how your rival did."
  if await dialog.confirm("Head home now?", detail, accept: "Go home", decline: "Keep hunting") {
    game.go_home()
  }
}

action ask_for_new_wood() {
  skip if running

  if game.is_under_way {
    detail = "You’ll leave this morning unfinished."
    if not await dialog.confirm(
      "Try another wood?",
      detail,
      accept: "Leave",
      decline: "Keep hunting",
    ) {
      return
    }
  }

  game.go_to_new_wood()
}

pub view Masthead() {
  var shows_guide = false

  <header>
    <h1>"The Pig’s Best Guess"</h1>
    <span class="wood-number">"Wood {game.wood_number}"</span>
    <Tool label="How to play" on.click={@shows_guide = true}><Icon name={icons.book_open}/></Tool>
    <Tool
      label={if settings.has_sound { "Mute" } else { "Unmute" }}
      on.click={settings.switch_sound()}
    >
      <Icon name={if settings.has_sound { icons.volume_2 } else { icons.volume_x }}/>
    </Tool>
    if not game.is_over {
      <Tool label="Head home" on.click={ask_to_go_home()}><Icon name={icons.house}/></Tool>
    }
    <Tool label="New wood" on.click={ask_for_new_wood()}><Icon name={icons.trees}/></Tool>
  </header>
  if @shows_guide { <Guide on.close={@shows_guide = false}/> }
}

// On a phone, only the icon shows.
view Tool(label: Str, children: view(), on.click) {
  <button class="ghost" aria-label={label} on.click={on.click()}>
    children()<span>{label}</span>
  </button>
}
