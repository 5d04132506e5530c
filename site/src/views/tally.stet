// The mornings that have been won, drawn and lost, and the button that clears them.
import widgets/dialog
import ../game
import ../words

pub view Tally(was_blind: Bool) {
  var is_asking = false
  live pigs = game.tally.pigs_in_tally()
  live figures = words.figures(game.tally)

  // The question gives the figures that would go, so it starts again if another tab changes them.
  task ask_to_clear {
    run while @is_asking
    restart on @figures

    detail = "So far you’ve {@figures}. Those figures will go for good, with each pig’s. Finished woods stay finished."
    if not @pigs.is_empty()
        and await dialog.confirm(
          "Clear the tally?",
          detail,
          accept: "Clear it",
          decline: "Keep it",
          is_destructive: true,
        ) {
      game.clear_tally()
    }

    @is_asking = false
  }

  // This takes the focus when the button goes.
  <p class="overall" tabindex="-1">
    <span class="tally">
      if was_blind {
        <span class="badge primary">"Played with the odds hidden"</span>
      }
      "So far you’ve {@figures}."
    </span>
    if not @pigs.is_empty() {
      <button
        class="link"
        on.click={
          game.follow_other_tab()
          @is_asking = true
        }
      >
        "Clear the tally"
      </button>
    }
  </p>
  <p class="pig-tallies">
    for pig in @pigs {
      <span class="pig-tally">
        "With {pig.label}: won {game.tally.count_with(pig, :won)}, "
        "drawn {game.tally.count_with(pig, :drawn)} and lost {game.tally.count_with(pig, :lost)}."
      </span>
    }
  </p>
}
