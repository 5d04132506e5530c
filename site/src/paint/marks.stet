// What the morning adds to the map: the odds, the fan, the holes and the truffles.
import browser
import math { tau }
import ../rules/clue { Fan }
import ../rules/grid { Square }
import ../rules/pig { Reaction, Scent }
import ../rules/soil { Depth }
import ../words
import ./animal
import ./pen { Pen, Point, at, cell, center, disc, line, oval, polygon, write }

// Smaller chances get a speck of light and no number.
const least_chance_to_write = 0.015

pub fn paint_glow(pen: Pen, square: Square, chance: F64) {
  if chance <= 0.0 { return }
  strength = chance.sqrt()
  radius = 16.0 + 46.0 * strength
  at(pen, center(square), () => {
    glow = pen.create_radial_gradient(0, 0, 0, 0, 0, radius)
    alpha = min(strength * 2.0, 1.0)
    glow.add_color_stop(0, "rgb(255 208 90 / {alpha})")
    glow.add_color_stop(0.5, "rgb(255 186 60 / {alpha * 0.7})")
    glow.add_color_stop(1, "rgb(255 170 40 / 0)")
    pen.fill_style = glow
    pen.fill_rect(-radius, -radius, radius * 2.0, radius * 2.0)
  })
}

// A small map has no room for percent signs.
fn chance_text(chance: F64, is_small: Bool) -> Text {
  if is_small { words.percent(chance).replace("%", "") } else { words.percent(chance) }
}

// A small map needs larger digits.
pub fn paint_chance(pen: Pen, square: Square, chance: F64, is_small: Bool) {
  if chance <= 0.0 { return }
  spot = center(square)
  if chance < least_chance_to_write {
    return disc(pen, "rgb(255 226 150 / 0.75)", spot.x, spot.y, 2.5)
  }

  text = chance_text(chance, is_small)
  size = (if is_small { 24.0 } else { 14.0 }) + 15.0 * chance.sqrt()
  write(pen, text, "#fff6dc", spot.x, spot.y + 1.0, size, outline: "rgb(50 30 4 / 0.85)")
}

// The fan is brighter where a scent would be strong.
pub fn paint_fan(pen: Pen, fan: Fan, opacity: F64) {
  for square, scent in fan {
    if scent == :nothing { continue }
    strength = if scent == :strong { 1.0 } else { 0.45 }
    trace_square(pen, square)
    pen.fill_style = "rgb(70 175 255 / {0.46 * strength * opacity})"
    pen.fill()
    pen.stroke_style = "rgb(170 222 255 / {(0.3 + 0.7 * strength) * opacity})"
    pen.line_width = 1.5
    pen.stroke()
  }
}

pub fn paint_frame(pen: Pen, square: Square, color: Str, width: F64) {
  trace_square(pen, square)
  pen.stroke_style = color
  pen.line_width = width
  pen.stroke()
}

fn trace_square(pen: Pen, square: Square) {
  spot = center(square)
  pen.begin_path()
  pen.round_rect(spot.x - cell / 2.0 + 3.0, spot.y - cell / 2.0 + 3.0, cell - 6.0, cell - 6.0, 11.0)
}

// A hole widens as it deepens, and is crossed out once it's known to be empty.
pub fn paint_hole(pen: Pen, square: Square, depth: Depth, is_ruled_out: Bool) {
  radius = 15.0 + 13.0 * F64(depth) / F64(soil.bottom)
  at(pen, center(square), () => {
    for clod in 0..11 {
      angle = F64(clod) * tau / 11.0
      disc(
        pen,
        "#967046",
        radius * angle.cos(),
        3.0 + radius * 0.7 * angle.sin(),
        5.0 + F64(clod % 3),
      )
    }

    oval(pen, "#46301c", 0.0, 3.0, radius, radius * 0.7)
    oval(pen, "#1d130b", 0.0, 6.0, radius * 0.84, radius * 0.52)
    if is_ruled_out {
      line(pen, "#b39a78", 3.0, [(-7.0, -1.0), (7.0, 11.0)])
      line(pen, "#b39a78", 3.0, [(7.0, -1.0), (-7.0, 11.0)])
    }
  })
}

// A truffle that's been found is laid on a checked cloth.
pub fn paint_cloth(pen: Pen, square: Square) {
  at(pen, center(square), () => {
    pen.rotate(0.2)
    pen.fill_style = "#fbf3e0"
    pen.fill_rect(-28, -28, 56, 56)
    pen.fill_style = "rgb(214 60 50 / 0.45)"
    for edge in [-28, -12, 4, 20] {
      pen.fill_rect(edge, -28, 8, 56)
      pen.fill_rect(-28, edge, 56, 8)
    }
  })
}

pub fn paint_truffle(pen: Pen, spot: Point, size: F64 = 1.0) {
  at(pen, spot, () => {
    pen.scale(size, size)
    lumps = [(-7.0, 3.0, 12.0), (7.0, 4.0, 12.0), (2.0, -6.0, 12.5), (-8.0, -5.0, 8.5)]
    for (x, y, radius) in lumps { disc(pen, "#170e0a", x, y, radius + 1.5) }
    for (x, y, radius) in lumps { disc(pen, "#33221a", x, y - 1.0, radius - 1.0) }

    // The warts follow a sunflower's spiral, which spreads them evenly.
    for wart in 0..18 {
      (angle, distance) = (F64(wart) * 2.4, 3.5 * F64(wart).sqrt())
      (x, y) = (distance * angle.cos(), distance * angle.sin() * 0.85)
      polygon(pen, if x > y { "#7a5c48" } else { "#513a2d" }, [
        (x - 2.4, y + 1.6),
        (x, y - 2.4),
        (x + 2.4, y + 1.6),
      ])
    }
  })
}

// With the odds hidden, each square keeps a dot for every sniff that covered it. They're the bare
// facts, which leaves the weighing to the player.
pub fn paint_dots(pen: Pen, square: Square, sniffs: [(Reaction, Scent)]) {
  // A square that's been sniffed many times packs its dots closer, so that they all fit.
  across = max(4, F64(sniffs.size).sqrt().ceil().to_int_clamped())
  pitch = 64.0 / F64(across)
  at(pen, center(square), () => {
    for place, (reaction, scent) in sniffs {
      x = pitch * (F64(place % across) + 0.5) - 32.0
      y = pitch * (F64(place / across) + 0.5) - 32.0
      radius = pitch * (if scent == :strong { 0.44 } else { 0.25 })
      paint_dot(pen, reaction, x, y, radius)
    }
  })
}

// The reactions differ in shape too, for those who can't tell their colors apart.
fn paint_dot(pen: Pen, reaction: Reaction, x: F64, y: F64, radius: F64) {
  color = animal.reaction_color(reaction)
  match reaction {
    :bored => line(pen, color, radius * 0.6, [(x - radius * 0.7, y), (x + radius * 0.7, y)])
    :curious => disc(pen, color, x, y, radius)
    :excited => polygon(pen, color, [
      (x - radius * 1.2, y + radius),
      (x, y - radius * 1.2),
      (x + radius * 1.2, y + radius),
    ])
  }
}

// Rings a truffle that was left in the ground, and keeps clear of the number in its square.
pub fn paint_buried(pen: Pen, square: Square) {
  spot = center(square)
  pen.stroke_style = "#ffffff"
  pen.line_width = 4
  pen.begin_path()
  pen.arc(spot.x, spot.y, 35, 0, tau)
  pen.stroke()
  disc(pen, "#ffffff", spot.x + 25.0, spot.y - 25.0, 19.0)
  paint_truffle(pen, Point { x: spot.x + 25.0, y: spot.y - 25.0 }, size: 0.75)
}

pub fn paint_path(pen: Pen, squares: [Square]) {
  pen.set_line_dash([0.1, 10.0])
  line(pen, "#f7b3b0", 4.5, squares.map(square => (center(square).x, center(square).y + 24.0)))
  pen.set_line_dash(List<F64>())
}
