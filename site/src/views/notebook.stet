// The odds' switch, with the best bets, and the list of what has happened so far.
import ../aim
import ../game
import ../settings
import ../paint/animal
import ../rules/grid
import ../rules/hunt { Turn }
import ../rules/pig { Reaction }
import ../words

const bet_count = 3

table dot_shape(reaction: Reaction) -> Str {
  :bored   => "▬"
  :curious => "●"
  :excited => "▲"
}

pub view OddsSwitch() {
  <section class="odds">
    <label>
      <input
        type="checkbox"
        role="switch"
        checked={settings.shows_odds}
        on.change={settings.show_odds(checked)}
      />
      "Show the odds"
    </label>
    if settings.shows_odds {
      bets = game.now.best_bets()
      <div class="bets" role="group" aria-label="Best bets">
        for square in bets[..min(bet_count, bets.size)] {
          <button class="small" on.click={aim.point_at(square)}>
            "{grid.name(square)} " <b>{words.percent(game.now.chance(square))}</b>
          </button>
        }
      </div>
    } else {
      <p>
        "Squares get a mark for each sniff that covered them, large if it was close: "
        for reaction in Reaction.all {
          <span class="dot" style.color={animal.reaction_color(reaction)}>
            "{dot_shape(reaction)} {reaction.name} "
          </span>
        }
      </p>
    }
  </section>
}

pub view Notebook() {
  <ol class="notebook" aria-label="Your moves, latest first" tabindex="0">
    for turn in game.record.turns.reversed() key turn.before.minute {
      <li>
        <time>{words.clock_time(turn.before.minute)}</time>
        <span>{words.move_text(turn.move)}</span>
        <OutcomeLabel turn={turn}/>
      </li>
    }
  </ol>
}

pub view OutcomeLabel(turn: Turn) {
  live color: Literal = match turn.outcome {
    :reaction(reaction) => animal.reaction_color(reaction)
    :empty(_) => "#d2b48c"
    :truffle(_) => "#ffd466"
  }

  <b style.color={@color}>{words.outcome_text(turn)}</b>
}
