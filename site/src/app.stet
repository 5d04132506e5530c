// The Pig's Best Guess, a game of sniffing and digging for truffles on a map of shifting odds.
import icons { Icon }
import widgets/dialog
import ./game
import ./views/debrief { Debrief }
import ./views/hunting { Hunting }

action ask_to_go_home() {
  skip if running

  detail = "You’ll give up the rest of the morning, and see how your rival did."
  if await dialog.confirm("Head home now?", detail, accept: "Go home", decline: "Keep hunting") {
    game.go_home()
  }
}

view Page() {
  <main class="dark">
    <header class="masthead">
      <h1>"The Pig’s Best Guess"</h1>
      if not game.is_over {
        <button class="ghost" on.click={ask_to_go_home()}>
          <Icon name={icons.house}/><span>"Head home"</span>
        </button>
      }
    </header>
    if game.debrief is some(review) { <Debrief review={review}/> } else { <Hunting/> }
    <dialog.ConfirmDialog/>
  </main>
}
