// The Pig's Best Guess, a game of sniffing and digging for truffles on a map of shifting odds.

// No index, sum or conversion anywhere in the page may be left to fail as it runs.
must only panic explicitly

import site
import widgets/dialog
import widgets/toasts
import ./commands
import ./game
import ./paint/pen { CanvasScribe, Scribe }
import ./rules/slate { Slate }
import ./sound { BrowserSpeaker, Speaker }
import ./views/debrief { Debrief }
import ./views/hunting { Hunting }
import ./views/masthead { Masthead }

const config = site.Config { base: "./" }

with Speaker = BrowserSpeaker {}
with Scribe = CanvasScribe {}

// A sound tells what a move found, so it's only played once the diary has taken the move.
claim before Speaker.play(_) { game.save_move returned true }

// The tally is only cleared by a yes to its own question.
claim before game.clear_tally() { dialog.confirm(title: "Clear the tally?") returned true }
claim never uses Slate.clearing except [game.clear_tally]

view Page() {
  <main class="dark" on.keydown={commands.press(event)}>
    <Masthead/>
    if game.shows_review and game.review is some(review) and game.verdict is some(verdict) {
      <Debrief key={game.wood_number} review={review} verdict={verdict}/>
    } else {
      <Hunting key={game.wood_number}/>
    }
    <dialog.ConfirmDialog/>
    <toasts.ToastList/>
  </main>
}
