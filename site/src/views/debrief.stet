// The screen that follows the morning, which sets the player's hunt beside the rival's.
import icons { Icon }
import ../paint/scene { Scene }
import ../rules/grid
import ../rules/review { Record, Review }
import ../rules/wood { morning_minutes }
import ../words
import ./analysis { Comparison, Figures, Opinions }
import ./map { WoodMap }
import ./morning { Basket }

// How long the replay takes over each minute of the morning.
const replay_pace = 200ms

pub view Debrief(review: Review) {
  live lines = words.verdict(review.player.score(), review.rival.score())

  <div class="debrief">
    <header class="verdict">
      <hgroup>
        <h2 tabindex="-1" autofocus>{@lines.0}</h2>
        <p>{@lines.1}</p>
      </hgroup>
    </header>
    <Replay review={review}/>
    <Figures review={review}/>
    <Comparison review={review}/>
    <Opinions review={review}/>
  </div>
}

view Replay(review: Review) {
  var minute = morning_minutes
  var is_playing = false

  task play {
    run while @is_playing

    last_minute = max(review.player.end.minute, review.rival.end.minute)
    if @minute >= last_minute { @minute = 0 }
    while @minute < last_minute {
      await sleep(replay_pace)
      @minute += 1
    }

    @is_playing = false
  }

  <section class="replay" aria-label="Replay">
    <div class="maps">
      <div class="mine">
        <Hunter name="You" review={review} record={review.player.until(@minute)}/>
      </div>
      <div class="theirs">
        <Hunter name="The Reverend" review={review} record={review.rival.until(@minute)}/>
      </div>
    </div>
    <div class="transport">
      <button on.click={@is_playing = not @is_playing}>
        <Icon name={if @is_playing { icons.pause } else { icons.play }}/>
        if @is_playing { "Pause" } else { "Replay" }
      </button>
      <input
        type="range"
        aria-label="Time of the morning"
        aria-valuetext={words.clock_time(@minute)}
        min="0"
        max={morning_minutes}
        value={edit @minute}
        on.input={@is_playing = false}
      />
      <time>{words.clock_time(@minute)}</time>
    </div>
    <p class="key">
      "Found truffles lie on a cloth, and those still buried have a ring. The dotted line is the pig’s path."
    </p>
  </section>
}

view Hunter(name: Str, review: Review, record: Record) {
  <figure>
    <figcaption>
      <h3>{name}</h3>
      <span class="latest">
        if record.turns.last() is some(turn) {
          "{words.move_text(turn.move)}: {words.outcome_text(turn)}"
        }
      </span>
      <Basket count={record.end.found.size}/>
    </figcaption>
    <WoodMap
      shown={Scene { record, revealed: review.truffles }}
      label="{name}, in a wood with truffles at {review.truffles.squares().map(grid.name).join(", ")}"
    />
  </figure>
}
