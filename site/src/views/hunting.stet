// The screen on which the morning is played.
import ../aim
import ../game
import ../settings
import ../paint/scene { Scene }
import ../rules/grid { Square }
import ./controls { Controls, Ending, Report }
import ./legend { Legend }
import ./map { WoodMap }
import ./morning { MorningBar }
import ./notebook { Notebook, OddsSwitch }
import ./pigs { Sty }

fn step(event: KeyEvent) {
  // A key with Alt, Ctrl or Meta held belongs to the browser, as Alt+Left does for Back.
  claim if event.alt or event.ctrl or event.meta { aim.point_at never called }

  if event.alt or event.ctrl or event.meta { return }
  (east, south) = match event.key {
    "ArrowLeft" => (-1, 0)
    "ArrowRight" => (1, 0)
    "ArrowUp" => (0, -1)
    "ArrowDown" => (0, 1)
    else => return
  }

  event.prevent_default()
  aim.point_at(
    grid.square_at(grid.column(aim.square) + east, grid.row(aim.square) + south) else aim.square
  )
}

pub view Hunting() {
  var hover: Square? = none
  live shown = Scene {
    record: game.record,
    aim: if game.is_over { none } else { aim.square },
    hover: @hover,
    doing: game.doing,
    shows_odds: settings.shows_odds,
  }

  <div class="hunting">
    <div class="board">
      <MorningBar now={game.now}/>
      <div
        class="picker"
        role="application"
        aria-label="Pick a square with the arrow keys"
        tabindex="0"
        on.keydown={
          @hover = none
          step(event)
        }
      >
        <div
          role="presentation"
          on.click={if map.square_at(event) is some(square) { aim.point_at(square) }}
          on.pointermove={@hover = if event.touch { none } else { map.square_at(event) }}
          on.pointerleave={@hover = none}
        >
          <WoodMap shown={@shown} label="The wood"/>
        </div>
      </div>
    </div>
    <aside>
      <Report/>
      <Sty/>
      if game.is_over { <Ending/> } else { <Controls/> }
      <OddsSwitch/>
      if game.record.turns.is_empty() { <Legend/> } else { <Notebook/> }
    </aside>
  </div>
}
