// The panel beside the map, which says what just happened and offers the next move.
import icons { Icon }
import ../aim
import ../game
import ../settings
import ../rules/clue { truffle_count }
import ../rules/grid
import ../rules/situation { Move, tether_minutes }
import ../rules/wood
import ../words

pub view Report() {
  live lines = game.record.turns.last().map(turn => words.report(turn))
    else (
      "Three truffles lie in this wood.",
      "Find more than your rival by {words.clock_time(wood.morning_minutes)}. Pick a square, then have {game.pig.label} sniff the blue fan, or dig.",
    )
  live wind_before = game.record.turns.last()?.before.wind() else game.now.wind()
  live has_wind_shifted = @wind_before != game.now.wind() and not game.is_over

  <div class="report" role="status">
    <h2>{@lines.0}</h2>
    <p>
      {@lines.1}
      if @has_wind_shifted {
        <strong>" The wind has shifted to the {game.now.wind().label}."</strong>
      }
    </p>
  </div>
}

pub view Controls() {
  live now = game.now
  live ground = @now.wood.tree_at(aim.square)?.label else @now.wood.soils[aim.square].label
  live walk = grid.walk_minutes(@now.pig_at, aim.square)

  <section class="controls" aria-label="Your next move">
    <header aria-live="polite">
      <strong class="square-name">{grid.name(aim.square)}</strong>
      <div>
        <span class="ground">{@ground}</span>
        <small class="walk">
          if @walk == 0 { "You’re here" } else { "{@walk} min walk" }
        </small>
      </div>
      if settings.shows_odds {
        <div class="chance">
          <b>{words.percent(@now.chance(aim.square))}</b><small>"chance"</small>
        </div>
      }
    </header>
    <SniffChoice/>
    <DigChoice/>
  </section>
}

pub view Ending() {
  <section class="ending">
    <h2>
      if game.now.found.size == truffle_count {
        "That’s all three!"
      } else {
        "The morning is over."
      }
    </h2>
    <p>
      "Your rival, the Reverend, hunts the same wood by calculation alone. He can’t see the truffles either."
    </p>
    <button autofocus on.click={game.go_home()}>"See how he did"</button>
  </section>
}

view SniffChoice() {
  live squares = game.now.squares_covered(aim.square)

  <div class="choice sniff">
    <MoveButton move={aim.sniff} label="Sniff" shortcut="S"><Icon name={icons.wind}/></MoveButton>
    <p class="hint">
      if game.now.refusal(aim.sniff) is some(refusal) {
        {words.refusal_text(refusal)}
      } else {
        "Covers {@squares.with_noun("square", "squares")} that could hide a truffle, "
        "into the {game.now.wind().label} wind."
      }
    </p>
  </div>
}

view DigChoice() {
  live longest = game.now.longest_dig(aim.square)

  <div class="choice dig">
    <MoveButton move={aim.dig} label="Dig" shortcut="D"><Icon name={icons.shovel}/></MoveButton>
    <label class="minutes">
      <input
        type="range"
        aria-label="Minutes of digging"
        min="1"
        max={@longest else 1}
        disabled={@longest is none}
        value={Int(aim.minutes)}
        on.input={aim.choose_minutes(value)}
      />
      <span>"{aim.minutes} min"</span>
    </label>
    <p class="hint">
      if game.now.refusal(aim.dig) is some(refusal) {
        {words.refusal_text(refusal)}
      } else {
        depth = game.now.depth_after(aim.square, aim.minutes)
        reach = words.percent(game.now.chance_to_reach(aim.square, aim.minutes))
        "Goes down to {depth} cm, and is {reach} sure to reach a truffle, if there is one. "
        "Tying her up adds {tether_minutes} min."
      }
    </p>
  </div>
}

view MoveButton(move: Move, label: Str, shortcut: Str, children: view()) {
  <button
    aria-label={label}
    disabled={not game.now.allows(move)}
    class.waiting={game.doing is not none}
    on.click={game.make(move)}
  >
    children()
    {label}
    <kbd class="wide-only">{shortcut}</kbd>
    if game.now.allows(move) { <span class="cost">"{game.now.cost(move)} min"</span> }
  </button>
}
