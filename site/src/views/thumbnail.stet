// A small picture, such as a tree in the map's key or a pig's portrait.
import browser
import ../paint/pen { Pen, Point, pen_for }

// The pen starts a little below the middle, since a tree is taller than its square.
const origin = Point { x: 50.0, y: 54.0 }

// `on.ready` paints it, and again whenever a restart of the browser's graphics has wiped it.
pub view Thumbnail(on.ready: Pen) {
  fn keep_painted(canvas: HTMLCanvasElement) {
    on.ready(pen_for(canvas, origin: origin))
    canvas.on_contextrestored(_ => on.ready(pen_for(canvas, origin: origin)))
  }

  <canvas width="100" height="100" aria-hidden="true" on.mount={keep_painted(element)}></canvas>
}
