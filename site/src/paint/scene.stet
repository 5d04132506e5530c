// One frame of the map, painted over the ground from the bottom layer up.
import ../rules/grid { Square }
import ../rules/review { Record }
import ../rules/situation { Situation }
import ../rules/soil
import ./marks
import ./pen { Pen, at, center }

pub data Scene { record: Record, aim: Square? = none, hover: Square? = none }

pub fn paint(pen: Pen, scene: Scene, is_small: Bool) {
  now = scene.record.end
  paint_aim(pen, scene)
  for square in grid.all_squares() { marks.paint_glow(pen, square, now.chance(square)) }
  paint_holes(pen, now)
  for square in grid.all_squares() {
    marks.paint_chance(pen, square, now.chance(square), is_small)
  }
}

fn paint_aim(pen: Pen, scene: Scene) {
  aim = scene.aim else return
  now = scene.record.end
  if scene.hover is some(hover) and hover != aim {
    marks.paint_fan(pen, now.fan(hover), 0.4)
    marks.paint_frame(pen, hover, "rgb(255 255 255 / 0.6)", 2.0)
  }

  marks.paint_fan(pen, now.fan(aim), 1.0)
  marks.paint_frame(pen, aim, "#ffffff", 4.0)
}

fn paint_holes(pen: Pen, now: Situation) {
  for square, depth in now.holes {
    if depth == 0 { continue }
    is_found = now.found.has(square)
    marks.paint_hole(pen, square, depth, depth == soil.bottom and not is_found)
    if is_found {
      at(pen, center(square), () => marks.paint_truffle(pen, "#ffd466"))
    }
  }
}
