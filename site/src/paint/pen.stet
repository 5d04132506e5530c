// The map's measurements, and the few shapes that everything on it is made of.
import browser
import math { tau }
import ../rules/grid { Square }

pub type Pen = CanvasRenderingContext2D

// These are in the map's own units, which are scaled to fit the canvas.
pub const cell = 80.0
pub const margin = 30.0
pub const map_width = F64(grid.columns) * cell + 2.0 * margin
pub const map_height = F64(grid.rows) * cell + 2.0 * margin

pub data Point { x: F64, y: F64 }

pub fn center(square: Square) -> Point {
  Point {
    x: margin + (F64(grid.column(square)) + 0.5) * cell,
    y: margin + (F64(grid.row(square)) + 0.5) * cell,
  }
}

pub fn square_under(point: Point) -> Square? {
  x = try ((point.x - margin) / cell).floor().to_int()
  y = try ((point.y - margin) / cell).floor().to_int()
  grid.square_at(x, y)
}

// Gives a canvas's pen, with its origin at a point in pixels, and `scale` pixels to a unit.
pub fn pen_for(
  canvas: HTMLCanvasElement,
  scale: F64 = 1.0,
  origin: Point = Point { x: 0.0, y: 0.0 },
) -> Pen {
  pen = canvas.get_context("2d") else panic("this browser has no 2D canvas")
  pen.set_transform(scale, 0, 0, scale, origin.x, origin.y)
  pen
}

// Paints with the origin moved to a point, and then puts the pen back as it was.
pub fn at(pen: Pen, origin: Point, paint: fn()) {
  pen.save()
  pen.translate(origin.x, origin.y)
  paint()
  pen.restore()
}

pub fn oval(pen: Pen, color: Str, x: F64, y: F64, radius_x: F64, radius_y: F64, tilt: F64 = 0.0) {
  pen.fill_style = color
  pen.begin_path()
  pen.ellipse(x, y, radius_x, radius_y, tilt, 0, tau)
  pen.fill()
}

pub fn disc(pen: Pen, color: Str, x: F64, y: F64, radius: F64) {
  oval(pen, color, x, y, radius, radius)
}

pub fn line(pen: Pen, color: Str, width: F64, points: [(F64, F64)]) {
  pen.stroke_style = color
  pen.line_width = width
  pen.line_cap = :round
  pen.line_join = :round
  trace_path(pen, points)
  pen.stroke()
}

pub fn polygon(pen: Pen, color: Str, points: [(F64, F64)]) {
  pen.fill_style = color
  trace_path(pen, points)
  pen.fill()
}

fn trace_path(pen: Pen, points: [(F64, F64)]) {
  pen.begin_path()
  for (x, y) in points { pen.line_to(x, y) }
}

// Tests put a scribe of their own in the canvas's place, to read what's written and where.
pub port Scribe {
  fill_text(pen: Pen, text: Str, x: F64, y: F64)
}

pub data CanvasScribe {}

pub CanvasScribe is Scribe {
  fn fill_text(self, pen: Pen, text: Str, x: F64, y: F64) { pen.fill_text(text, x, y) }
}

// Writes centered text, with an outline if it has to be read against any ground.
pub fn write(pen: Pen, text: Str, color: Str, x: F64, y: F64, size: F64, outline: Str? = none) {
  pen.font = "700 {size}px system-ui, sans-serif"
  pen.text_align = :center
  pen.text_baseline = :middle
  if outline is some(edge) {
    pen.stroke_style = edge
    pen.line_width = size / 5.0
    pen.line_join = :round
    pen.stroke_text(text, x, y)
  }

  pen.fill_style = color
  Scribe.fill_text(pen, text, x, y)
}
