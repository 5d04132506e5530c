// The mornings that have been won, drawn and lost, and the button that clears them.
import widgets/dialog
import ../game
import ../words

pub view Tally(was_blind: Bool) {
  var is_asking = false
  live pigs = game.tally.pigs()
  live figures = words.figures(game.tally)

  // A tab that was frozen may have missed mornings, which a clearing would take too. So it catches
  // up before it gives the figures.
  fn start_asking() {
    game.follow_other_tab()
    @is_asking = true
  }

  // The question gives the figures that would go, so it starts again if another tab changes them.
  task ask_to_clear {
    run while @is_asking
    restart on @figures

    detail = "So far you’ve {@figures}. Those figures will go for good, with each pig’s. Finished woods stay finished."
    if not @pigs.is_empty()
        and await dialog.confirm(
          "Clear the tally?",
          detail,
          accept: "Clear it",
          decline: "Keep it",
          is_destructive: true,
        ) {
      game.clear_tally()
    }

    @is_asking = false
  }

  // This takes the focus when the button goes.
  <p class="overall" tabindex="-1">
    <span class="tally">
      if was_blind {
        <span class="badge primary">"Played with the odds hidden"</span>
      }
      "So far you’ve {@figures}."
    </span>
    if not @pigs.is_empty() {
      <button class="link" on.click={start_asking()}>"Clear the tally"</button>
    }
  </p>
  <p class="pig-tallies">
    for pig in @pigs {
      <span class="pig-tally">"With {pig.label}: {words.figures(game.tally.with_pig(pig))}."</span>
    }
  </p>
}
