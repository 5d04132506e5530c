// The pig herself. She's painted with her feet at the origin, facing east.
import browser
import math { tau }
import ../rules/pig { Reaction }
import ./pen { Pen, Point, at, disc, line, oval, polygon, write }

const pink = "#f7b3b0"
const deep_pink = "#e0868b"
const edge = "#5a2c30"

pub type Pose = standing | trotting | sniffing | hopping

pub table reaction_color(reaction: Reaction) -> Literal {
  :bored   => "#c3ccd0"
  :curious => "#8fe0c0"
  :excited => "#ff8fa8"
}

pub table reaction_sign(reaction: Reaction) -> Str {
  :bored   => "–"
  :curious => "?"
  :excited => "!"
}

pub fn paint(pen: Pen, pose: Pose, seconds: F64) {
  oval(pen, "rgb(10 16 8 / 0.4)", 0.0, 0.0, 25.0, 5.0)
  (lift, stride, nod) = match pose {
    :standing => (0.0, 0.0, 0.05 * (seconds * 2.0).sin())
    :trotting => (3.0 * (seconds * 22.0).sin().abs(), 5.0 * (seconds * 22.0).sin(), 0.0)
    :sniffing => (0.0, 0.0, 0.5 + 0.12 * (seconds * 34.0).sin())
    :hopping => (13.0 * (seconds * 9.0).sin().abs(), 3.0, -0.3)
  }

  at(pen, Point { x: 0.0, y: -lift }, () => {
    paint_body(pen, stride, wag: (seconds * 7.0).sin())
    pen.translate(13.0, -21.0)
    pen.rotate(nod)
    paint_head(pen)
  })
}

fn paint_body(pen: Pen, stride: F64, wag: F64) {
  for (x, swing, color) in [
    (-9.0, -stride, deep_pink),
    (13.0, stride, deep_pink),
    (-15.0, stride, pink),
    (7.0, -stride, pink),
  ] {
    line(pen, edge, 8.0, [(x, -12.0), (x + swing, -3.0)])
    line(pen, color, 5.5, [(x, -12.0), (x + swing, -3.5)])
  }

  curl = List.filled_by(14, step => {
    turn = F64(step) * tau / 9.0
    (-23.0 - 0.55 * F64(step) - 3.0 * turn.sin(), -26.0 + 3.0 * turn.cos() + wag * 0.15 * F64(step))
  })

  line(pen, pink, 2.2, curl)
  oval(pen, edge, -2.0, -20.0, 23.3, 15.3)
  oval(pen, pink, -2.0, -20.0, 22.0, 14.0)
  oval(pen, "#fcd0c8", -4.0, -27.0, 13.0, 4.5)
  oval(pen, "#7c4a4a", -13.0, -20.0, 5.5, 4.5, 0.6)
  oval(pen, "#7c4a4a", -4.0, -14.0, 2.8, 2.2)
}

fn paint_head(pen: Pen) {
  disc(pen, edge, 5.0, -1.0, 13.3)
  oval(pen, edge, 18.0, 2.0, 6.3, 7.3)
  disc(pen, pink, 5.0, -1.0, 12.0)
  oval(pen, deep_pink, 18.0, 2.0, 5.0, 6.0)
  oval(pen, edge, 17.0, 2.0, 0.9, 1.8)
  oval(pen, edge, 20.3, 2.0, 0.9, 1.8)
  disc(pen, "#f59a9e", 5.0, 4.0, 3.4)
  disc(pen, "#2a1416", 9.0, -4.0, 2.0)
  ear = [(-4.0, -8.0), (-3.0, -20.0), (6.0, -12.0)]
  polygon(pen, deep_pink, ear)
  line(pen, edge, 1.3, ear)
}

// The bubble's tail is at the origin.
pub fn paint_bubble(pen: Pen, reaction: Reaction) {
  color = reaction_color(reaction)
  disc(pen, "#16211a", 0.0, -20.0, 16.0)
  polygon(pen, color, [(-5.0, -9.0), (5.0, -9.0), (0.0, 0.0)])
  disc(pen, color, 0.0, -20.0, 14.5)
  write(pen, reaction_sign(reaction), "#16211a", 0.0, -19.0, 22.0)
}
