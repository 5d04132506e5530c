// The screen that follows the morning, which sets the player's hunt beside the rival's.
import browser
import icons { Icon }
import widgets/toasts
import ../game
import ../paint/scene { Scene }
import ../rules/grid
import ../rules/review { Record, Review, Verdict }
import ../rules/wood { morning_minutes }
import ../words
import ./analysis { Comparison, Figures, Opinions }
import ./map { WoodMap }
import ./morning { Basket }
import ./tally { Tally }

// How long the replay takes over each minute of the morning.
const replay_pace = 200ms

action share() {
  skip if running

  if await Clipboard.write(window.location.href) {
    toasts.show(
      "Copied. Whoever opens it gets the same wood and the same truffles.",
      kind: :success,
    )
  } else {
    toasts.show("This browser wouldn’t copy it. The link is in the address bar.", kind: :error)
  }
}

pub view Debrief(review: Review, verdict: Verdict) {
  live lines = words.verdict(verdict, review.player.score(), review.rival.score())

  <div class="debrief">
    <header class="verdict">
      <hgroup>
        <h2 tabindex="-1" autofocus>{@lines.0}</h2>
        <p>
          <span class="reason">{@lines.1}</span>
          " "
          <span class="pig-name">"You both hunted with {review.player.end.pig.label}."</span>
        </p>
        <Tally was_blind={not game.saw_odds and not review.opinions.is_empty()}/>
      </hgroup>
      <div class="row">
        <button on.click={share()}><Icon name={icons.link}/>"Copy this wood’s link"</button>
        <button class="primary" on.click={game.go_to_new_wood()}>"Hunt another wood"</button>
      </div>
    </header>
    <Replay review={review}/>
    <Figures review={review}/>
    <Comparison review={review}/>
    <Opinions review={review}/>
  </div>
}

view Replay(review: Review) {
  var minute = morning_minutes
  var is_playing = false

  task play {
    run while @is_playing

    last_minute = max(review.player.end.minute, review.rival.end.minute)
    if @minute >= last_minute { @minute = 0 }
    while @minute < last_minute {
      await sleep(replay_pace)
      @minute += 1
    }

    @is_playing = false
  }

  <section class="replay" aria-label="Replay">
    <div class="maps">
      <div class="mine">
        <Hunter name="You" review={review} record={review.player.until(@minute)}/>
      </div>
      <div class="theirs">
        <Hunter name="The Reverend" review={review} record={review.rival.until(@minute)}/>
      </div>
    </div>
    <div class="transport">
      <button on.click={@is_playing = not @is_playing}>
        <Icon name={if @is_playing { icons.pause } else { icons.play }}/>
        if @is_playing { "Pause" } else { "Replay" }
      </button>
      <input
        type="range"
        aria-label="Time of the morning"
        aria-valuetext={words.clock_time(@minute)}
        min="0"
        max={morning_minutes}
        value={edit @minute}
        on.input={@is_playing = false}
      />
      <time>{words.clock_time(@minute)}</time>
    </div>
    <p class="key">
      "Found truffles lie on a cloth, and those still buried have a ring. The dotted line is the pig’s path."
    </p>
  </section>
}

view Hunter(name: Str, review: Review, record: Record) {
  <figure>
    <figcaption>
      <h3>{name}</h3>
      <span class="latest">
        if record.turns.last() is some(turn) {
          "{words.move_text(turn.move)}: {words.outcome_text(turn)}"
        }
      </span>
      <Basket count={record.end.found.size}/>
    </figcaption>
    <WoodMap
      shown={Scene { record, revealed: review.truffles }}
      label="{name}, in a wood with truffles at {review.truffles.squares().map(grid.name).join(", ")}"
    />
  </figure>
}
