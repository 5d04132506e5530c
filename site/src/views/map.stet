// A canvas that keeps painting a scene.
import browser
import ../paint/ground
import ../paint/motion { Motion }
import ../paint/pen { Pen, Point, map_height, map_width, pen_for, square_under }
import ../paint/scene { Scene }
import ../rules/grid { Square }
import ../rules/wood { Wood }

// A map that's narrower than this, in CSS pixels, gets larger numbers.
const small_width = 600

fn pixels_across(canvas: HTMLCanvasElement) -> Int {
  (F64(canvas.client_width) * window.device_pixel_ratio).round().to_int_clamped(100, 2400)
}

// Sizes a canvas, and gives a pen for it that works in the map's units.
fn fit(canvas: HTMLCanvasElement, pixels: Int) -> Pen {
  scale = F64(pixels) / map_width
  height = (map_height * scale).round().to_int_clamped()
  if canvas.width != pixels or canvas.height != height {
    canvas.width = pixels
    canvas.height = height
  }

  pen_for(canvas, scale: scale)
}

pub fn square_at(event: PointerEvent) -> Square? {
  square_under(Point {
    x: event.x * map_width / event.width,
    y: event.y * map_height / event.height,
  })
}

pub view WoodMap(shown: Scene, label: Str) {
  live latest = shown

  // The ground is slow to paint, so it's kept on a backdrop. This is the wood that's there, and its
  // width in pixels.
  var on_backdrop: (Wood, Int)? = none

  fn animate(canvas: HTMLCanvasElement) {
    backdrop = document.create_element("canvas")

    // When the browser restarts its graphics, it gives each canvas back blank, in no set order.
    for lost in [canvas, backdrop] { lost.on_contextrestored(_ => @on_backdrop = none) }

    var motion = Motion(@latest.record, @latest.destination())
    var last_frame: F64? = none
    loop {
      (wood, pixels) = (@latest.record.end.wood, pixels_across(canvas))
      if @on_backdrop != (wood, pixels) {
        ground.paint(fit(backdrop, pixels), wood)
        @on_backdrop = (wood, pixels)
      }

      pen = fit(canvas, pixels)
      pen.draw_image(backdrop, 0, 0, map_width, map_height)
      scene.paint(pen, @latest, motion, canvas.client_width < small_width)

      frame = await Window.next_frame()
      if Window.matches_media("(prefers-reduced-motion: reduce)") {
        motion = Motion(@latest.record, @latest.destination())
      } else {
        motion.advance(
          @latest.record,
          @latest.destination(),
          (frame - (last_frame else frame)) / 1000.0,
        )
      }

      last_frame = frame
    }
  }

  <canvas class="map" on.mount={await animate(element)} role="img" aria-label={label}></canvas>
}
