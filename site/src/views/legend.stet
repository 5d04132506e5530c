// The key to the map, painted by the same code as the map itself.
import browser
import ../paint/ground
import ../paint/pen { Pen }
import ../paint/trees
import ../rules/soil { Soil }
import ../rules/wood { Species }

table promise(species: Species) -> Str {
  :oak   => "best"
  :hazel => "good"
  :birch => "slight"
  :pine  => "no help"
}

// Gives a pen whose origin is a little below the middle, since a tree is taller than its square.
fn sample_pen(canvas: HTMLCanvasElement) -> Pen {
  pen = canvas.get_context("2d") else panic("this browser has no 2D canvas")
  pen.set_transform(1, 0, 0, 1, 50, 54)
  pen
}

// `on.ready` paints it, and does so again whenever a restart of the browser's graphics has wiped
// it.
pub view Sample(on.ready: Pen) {
  fn keep_painted(canvas: HTMLCanvasElement) {
    on.ready(sample_pen(canvas))
    canvas.on_contextrestored(_ => on.ready(sample_pen(canvas)))
  }

  <canvas width="100" height="100" aria-hidden="true" on.mount={keep_painted(element)}></canvas>
}

pub view Legend() {
  <div class="legend">
    <p>"Truffles favor the ground near some trees."</p>
    <ul class="trees">
      for species in Species.all {
        <li>
          <Sample on.ready={trees.paint(value, species)}/>
          <span>{species.label}<small>{promise(species)}</small></span>
        </li>
      }
    </ul>
    <p>"The soil sets how long it takes to dig to the bottom."</p>
    <ul class="soils">
      for kind in Soil.all {
        <li>
          <Sample on.ready={ground.paint_sample(value, kind)}/>
          <span>{kind.label}<small>"{kind.minutes_between(0, soil.bottom)} min"</small></span>
        </li>
      }
    </ul>
  </div>
}
