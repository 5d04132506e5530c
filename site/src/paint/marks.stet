// What the morning adds to the map: the odds, the fan, the holes and the truffles.
import browser
import math { tau }
import ../rules/clue { Fan }
import ../rules/grid { Square }
import ../rules/soil { Depth }
import ../words
import ./pen { Pen, at, cell, center, disc, line, oval, write }

// Smaller chances get a speck of light and no number.
const least_chance_to_write = 0.015

pub fn paint_glow(pen: Pen, square: Square, chance: F64) {
  if chance <= 0.0 { return }
  strength = chance.sqrt()
  radius = 16.0 + 46.0 * strength
  at(pen, center(square), () => {
    glow = pen.create_radial_gradient(0, 0, 0, 0, 0, radius)
    alpha = min(strength * 2.0, 1.0)
    glow.add_color_stop(0, "rgb(255 208 90 / {alpha})")
    glow.add_color_stop(0.5, "rgb(255 186 60 / {alpha * 0.7})")
    glow.add_color_stop(1, "rgb(255 170 40 / 0)")
    pen.fill_style = glow
    pen.fill_rect(-radius, -radius, radius * 2.0, radius * 2.0)
  })
}

// A small map has no room for percent signs, and needs larger digits.
pub fn paint_chance(pen: Pen, square: Square, chance: F64, is_small: Bool) {
  if chance <= 0.0 { return }
  spot = center(square)
  if chance < least_chance_to_write {
    return disc(pen, "rgb(255 226 150 / 0.75)", spot.x, spot.y, 2.5)
  }

  text = if is_small { words.percent(chance).replace("%", "") } else { words.percent(chance) }
  size = (if is_small { 24.0 } else { 14.0 }) + 15.0 * chance.sqrt()
  write(pen, text, "#fff6dc", spot.x, spot.y + 1.0, size, outline: "rgb(50 30 4 / 0.85)")
}

// The fan is brighter where a scent would be strong.
pub fn paint_fan(pen: Pen, fan: Fan, opacity: F64) {
  for square, scent in fan {
    if scent == :nothing { continue }
    strength = if scent == :strong { 1.0 } else { 0.45 }
    trace_square(pen, square)
    pen.fill_style = "rgb(170 220 255 / {0.36 * strength * opacity})"
    pen.fill()
    pen.stroke_style = "rgb(200 235 255 / {0.85 * strength * opacity})"
    pen.line_width = 1.5
    pen.stroke()
  }
}

pub fn paint_frame(pen: Pen, square: Square, color: Str, width: F64) {
  trace_square(pen, square)
  pen.stroke_style = color
  pen.line_width = width
  pen.stroke()
}

fn trace_square(pen: Pen, square: Square) {
  spot = center(square)
  pen.begin_path()
  pen.round_rect(spot.x - cell / 2.0 + 3.0, spot.y - cell / 2.0 + 3.0, cell - 6.0, cell - 6.0, 11.0)
}

// A hole widens as it deepens, and is crossed out once it's known to be empty.
pub fn paint_hole(pen: Pen, square: Square, depth: Depth, is_ruled_out: Bool) {
  radius = 15.0 + 13.0 * F64(depth) / F64(soil.bottom)
  at(pen, center(square), () => {
    for clod in 0..11 {
      angle = F64(clod) * tau / 11.0
      disc(
        pen,
        "#967046",
        radius * angle.cos(),
        3.0 + radius * 0.7 * angle.sin(),
        5.0 + F64(clod % 3),
      )
    }

    oval(pen, "#46301c", 0.0, 3.0, radius, radius * 0.7)
    oval(pen, "#1d130b", 0.0, 6.0, radius * 0.84, radius * 0.52)
    if is_ruled_out {
      line(pen, "#b39a78", 3.0, [(-7.0, -1.0), (7.0, 11.0)])
      line(pen, "#b39a78", 3.0, [(7.0, -1.0), (-7.0, 11.0)])
    }
  })
}

// Paints a truffle at the origin, on a rosette of this color.
pub fn paint_truffle(pen: Pen, rosette: Str) {
  for petal in 0..12 {
    angle = F64(petal) * tau / 12.0
    disc(pen, rosette, 21.0 * angle.cos(), 21.0 * angle.sin(), 6.5)
  }

  disc(pen, rosette, 0.0, 0.0, 22.0)
  for (x, y, radius) in [(-5.0, 2.0, 13.0), (6.0, 3.0, 12.0), (1.0, -5.0, 12.5)] {
    disc(pen, "#281a14", x, y, radius)
  }

  // The warts follow a sunflower's spiral, which spreads them evenly.
  for wart in 0..22 {
    (angle, distance) = (F64(wart) * 2.4, 3.0 * F64(wart).sqrt())
    disc(pen, "#584032", distance * angle.cos(), distance * angle.sin(), 1.7)
  }
}
