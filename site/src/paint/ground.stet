// The parts of the map that don't change all morning.
import browser
import math { tau }
import random { Rng }
import ../rules/grid
import ../rules/soil { Soil }
import ../rules/wood { Tree, Wood }
import ./pen {
  Pen, Point, at, cell, center, disc, line, map_height, map_width, margin, oval, write,
}
import ./trees

pub table soil_color(soil: Soil) -> Literal {
  :loam  => "#3d5632"
  :clay  => "#6e4531"
  :stony => "#535c5e"
}

const hedge_color = "#16211a"

pub fn paint(pen: Pen, wood: Wood) {
  // An earlier painting would show faintly through the seams between the soils.
  pen.clear_rect(0, 0, map_width, map_height)

  // The scatter is only for show, and a fixed seed keeps it still when the window is resized.
  var rng = random.new(1)
  for soil in Soil.all {
    for square in grid.all_squares().filter(it => wood.soils[it] == soil) {
      at(pen, center(square), () => paint_patch(pen, soil, edit rng))
    }
  }

  for square in grid.all_squares() {
    at(pen, center(square), () => paint_texture(pen, wood.soils[square], edit rng))
  }

  for tree in wood.trees { scatter_leaves(pen, tree, edit rng) }
  paint_grid(pen)
  paint_hedge(pen)
  for tree in wood.trees {
    at(pen, center(tree.square), () => trees.paint(pen, tree.species))
  }
}

fn jitter(edit rng: Rng, reach: F64) -> F64 { (rng.float() * 2.0 - 1.0) * reach }

// A patch fills its square, and spills a little over the edges so that soils meet raggedly.
fn paint_patch(pen: Pen, soil: Soil, edit rng: Rng) {
  pen.fill_style = soil_color(soil)
  pen.fill_rect(-cell / 2.0 - 0.5, -cell / 2.0 - 0.5, cell + 1.0, cell + 1.0)
  for along in [-27.0, -9.0, 9.0, 27.0] {
    for (x, y) in [(along, -31.0), (along, 31.0), (-31.0, along), (31.0, along)] {
      disc(pen, soil_color(soil), x, y, 12.5 + jitter(edit rng, 3.0))
    }
  }
}

// A square that's small and plain, for the map's key.
pub fn paint_sample(pen: Pen, soil: Soil) {
  var rng = random.new(2)
  pen.fill_style = soil_color(soil)
  pen.begin_path()
  pen.round_rect(-cell / 2.0, -cell / 2.0, cell, cell, 14.0)
  pen.fill()
  paint_texture(pen, soil, edit rng)
}

fn paint_texture(pen: Pen, soil: Soil, edit rng: Rng) {
  for _ in 0..3 {
    shade = if rng.chance(0.5) { "rgb(0 0 0 / 0.045)" } else { "rgb(255 240 200 / 0.025)" }
    oval(pen, shade, jitter(edit rng, 18.0), jitter(edit rng, 24.0), 22.0, 13.0)
  }

  for _ in 0..5 {
    spot = Point { x: jitter(edit rng, 31.0), y: jitter(edit rng, 31.0) }
    size = 1.0 + jitter(edit rng, 0.4)
    at(pen, spot, () => {
      pen.scale(size, size)
      paint_detail(pen, soil, jitter(edit rng, 3.0))
    })
  }
}

// Loam has grass, clay has cracks, and stony ground has pebbles.
fn paint_detail(pen: Pen, soil: Soil, bend: F64) {
  match soil {
    :loam => for tip in [-4.0, 0.0, 4.0] {
      line(pen, "#54733f", 1.4, [(tip * 0.3, 3.0), (tip + bend * 0.5, tip.abs() * 0.5 - 5.0)])
    }
    :clay => line(pen, "#573424", 1.3, [(-7.0, bend), (-2.0, -1.0), (2.0, 2.0), (7.0, -bend)])
    :stony => {
      oval(pen, "#414a4c", 0.5, 1.5, 5.0, 3.4, bend * 0.2)
      oval(pen, "#6f797a", 0.0, 0.0, 4.6, 3.0, bend * 0.2)
    }
  }
}

// Fallen leaves show how far a tree's good influence reaches.
fn scatter_leaves(pen: Pen, tree: Tree, edit rng: Rng) {
  trunk = center(tree.square)
  pen.global_alpha = 0.45
  for _ in 0..tree.species.beside * 6 {
    (angle, distance) = (rng.float() * tau, cell * (0.4 + 1.1 * rng.float()))
    (x, y) = (trunk.x + distance * angle.cos(), trunk.y + distance * angle.sin())
    oval(pen, trees.leaf_color(tree.species), x, y, 3.6, 1.8, rng.float() * tau)
  }

  pen.global_alpha = 1
}

fn paint_grid(pen: Pen) {
  color = "rgb(12 18 10 / 0.28)"
  for column in 1..grid.columns {
    x = margin + F64(column) * cell
    line(pen, color, 1.0, [(x, 0.0), (x, map_height)])
  }

  for row in 1..grid.rows {
    y = margin + F64(row) * cell
    line(pen, color, 1.0, [(0.0, y), (map_width, y)])
  }
}

// The hedge frames the wood, and carries the squares' letters and numbers.
fn paint_hedge(pen: Pen) {
  pen.fill_style = hedge_color
  pen.begin_path()
  pen.rect(0, 0, map_width, map_height)
  pen.round_rect(margin, margin, map_width - 2.0 * margin, map_height - 2.0 * margin, 14.0)
  pen.fill(CanvasFillRule.evenodd)

  for column in 0..grid.columns {
    x = margin + (F64(column) + 0.5) * cell
    for y in [margin / 2.0, map_height - margin / 2.0] {
      write(pen, grid.column_letter(column), "#9aa88c", x, y, 17.0)
    }
  }

  for row in 0..grid.rows {
    y = margin + (F64(row) + 0.5) * cell
    for x in [margin / 2.0, map_width - margin / 2.0] {
      write(pen, "{row + 1}", "#9aa88c", x, y, 17.0)
    }
  }
}
