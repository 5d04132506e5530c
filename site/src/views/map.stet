// A canvas that shows the wood.
import browser
import ../paint/ground
import ../paint/pen { Pen, map_height, map_width }
import ../rules/wood { Wood }

// Sizes a canvas to the screen's own pixels, and gives a pen that works in the map's units.
fn fit(canvas: HTMLCanvasElement, pixels: Int) -> Pen {
  scale = F64(pixels) / map_width
  canvas.width = pixels
  canvas.height = (map_height * scale).round().to_int_clamped(1, 8192)
  pen = canvas.get_context("2d") else panic("this browser has no 2D canvas")
  pen.scale(scale, scale)
  pen
}

pub view WoodMap(wood: Wood) {
  <canvas
    class="map"
    role="img"
    aria-label="The wood"
    on.mount={ground.paint(fit(element, 1400), wood)}
  ></canvas>
}
