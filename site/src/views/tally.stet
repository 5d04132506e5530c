// The mornings that have been won, drawn and lost, and the button that clears them.
import widgets/dialog
import ../game
import ../words

pub view Tally(was_blind: Bool) {
  live pigs = game.tally.pigs_in_tally()
  live figures = words.figures(game.tally)

  action ask_to_clear() {
    skip if running

    if await dialog.confirm(
      "Clear the tally?",
      "So far you’ve {@figures}. Those figures will go for good, with each pig’s. Finished woods stay finished.",
      accept: "Clear it",
      decline: "Keep it",
      is_destructive: true,
    ) {
      game.clear_tally()
    }
  }

  // This takes the focus when the button goes.
  <p class="overall" tabindex="-1">
    <span class="tally">
      if was_blind { <span class="badge primary">"Played with the odds hidden"</span> }
      "So far you’ve {@figures}."
    </span>
    if not @pigs.is_empty() {
      <button class="link" on.click={ask_to_clear()}>"Clear the tally"</button>
    }
  </p>
  <p class="pig-tallies">
    for pig in @pigs {
      <span class="pig-tally">
        "With {pig.label}: won {game.tally.count_with(pig, :won)}, "
        "drawn {game.tally.count_with(pig, :drawn)} and lost {game.tally.count_with(pig, :lost)}."
      </span>
    }
  </p>
}
