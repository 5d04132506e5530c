// Each species has its own outline as well as its own color. A tree is painted around the center of
// its square.
import ../rules/wood { Species }
import ./pen { Pen, disc, line, oval, polygon }

pub fn leaf_color(species: Species) -> Str {
  match species {
    :oak => "#c9772b"
    :hazel => "#9dbb4a"
    :birch => "#e9d27a"
    :pine => "#2f6b5c"
  }
}

pub fn paint(pen: Pen, species: Species) {
  oval(pen, "rgb(10 16 8 / 0.35)", 4.0, 31.0, 31.0, 9.0)
  match species {
    :oak => oak(pen)
    :hazel => hazel(pen)
    :birch => birch(pen)
    :pine => pine(pen)
  }
}

// Each puff is an x, a y and a radius. It's painted in shade, and then lit from the east.
fn crown(pen: Pen, puffs: [(F64, F64, F64)], shade: Str, middle: Str, light: Str) {
  for (x, y, radius) in puffs { disc(pen, "#1c1a10", x, y, radius + 1.5) }
  for (x, y, radius) in puffs { disc(pen, shade, x, y, radius) }
  for (x, y, radius) in puffs { disc(pen, middle, x + 1.5, y - 3.0, radius * 0.76) }
  for (x, y, radius) in puffs {
    oval(pen, light, x + 4.0, y - radius * 0.5, radius * 0.36, radius * 0.24, 0.5)
  }
}

fn oak(pen: Pen) {
  polygon(pen, "#3d2817", [
    (-14.0, 33.0), (-7.0, 24.0), (-7.0, 0.0), (7.0, 0.0), (7.0, 24.0), (15.0, 33.0),
  ])
  line(pen, "#664428", 3.0, [(3.0, 10.0), (3.0, 24.0), (7.0, 30.0)])
  puffs = [
    (0.0, -30.0, 19.0), (-21.0, -21.0, 17.0), (21.0, -21.0, 17.0), (-28.0, -3.0, 15.0),
    (28.0, -3.0, 15.0), (-9.0, -4.0, 18.0), (11.0, -5.0, 17.0),
  ]
  crown(pen, puffs, "#8a4519", leaf_color(:oak), "#e8a04a")
}

fn hazel(pen: Pen) {
  for lean in [-20.0, -8.0, 6.0, 20.0] {
    line(pen, "#4a331d", 3.5, [(lean * 0.2, 32.0), (lean * 0.5, 18.0), (lean, 2.0)])
  }

  puffs = [
    (-10.0, -20.0, 13.0), (11.0, -19.0, 13.0), (-23.0, -3.0, 12.0), (23.0, -2.0, 12.0),
    (0.0, -5.0, 14.0),
  ]
  crown(pen, puffs, "#5c7f2c", leaf_color(:hazel), "#c7dc74")
  for (x, y) in [(-18.0, 1.0), (5.0, 2.0), (15.0, -13.0), (-7.0, -14.0)] {
    disc(pen, "#6b3d1a", x, y, 2.8)
  }
}

fn birch(pen: Pen) {
  line(pen, "#f2eee2", 7.0, [(0.0, 31.0), (1.0, 8.0), (-1.0, -14.0)])
  for (x, y) in [(-3.0, 26.0), (1.0, 19.0), (-2.0, 12.0)] {
    line(pen, "#2b2722", 1.8, [(x, y), (x + 3.0, y)])
  }

  puffs = [
    (0.0, -35.0, 10.0), (-8.0, -22.0, 11.0), (9.0, -20.0, 11.0), (-10.0, -6.0, 10.0),
    (11.0, -4.0, 9.0),
  ]
  crown(pen, puffs, "#b89c3e", leaf_color(:birch), "#fbf0b4")
}

fn pine(pen: Pen) {
  line(pen, "#3d2817", 7.0, [(0.0, 31.0), (0.0, 14.0)])
  for (top, base, half) in [(-14.0, 20.0, 28.0), (-30.0, 3.0, 22.0), (-46.0, -14.0, 16.0)] {
    line(pen, "#0f211c", 3.0, [(0.0, top), (-half, base), (half, base), (0.0, top)])
    polygon(pen, "#1c473e", [(0.0, top), (-half, base), (half, base)])
    polygon(pen, leaf_color(:pine), [(0.0, top), (-2.0, base), (half, base)])
  }
}
