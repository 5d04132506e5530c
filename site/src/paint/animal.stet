// The pigs themselves. Each is painted with her feet at the origin, facing east.
import browser
import math { tau }
import ../rules/pig { Pig, Reaction }
import ./pen { Pen, Point, at, disc, line, oval, polygon, write }

// They differ in size and markings too, for those who can't tell their colors apart.
data Look {
  skin: Literal,
  shade: Literal,
  shine: Literal,
  cheek: Literal,
  edge: Literal,
  size: F64,
}

fn look_of(pig: Pig) -> Look {
  match pig {
    :clover => Look {
      skin: "#f7b3b0",
      shade: "#e0868b",
      shine: "#fcd0c8",
      cheek: "#f59a9e",
      edge: "#5a2c30",
      size: 1.0,
    }
    :pip => Look {
      skin: "#f0903c",
      shade: "#c9672a",
      shine: "#f9b877",
      cheek: "#f4715a",
      edge: "#5a2c30",
      size: 0.82,
    }
    :duchess => Look {
      skin: "#55506b",
      shade: "#8b7f9e",
      shine: "#777092",
      cheek: "#a87a96",
      edge: "#e6e0f0",
      size: 1.12,
    }
  }
}

pub type Pose = standing | trotting | sniffing | hopping

pub table reaction_color(reaction: Reaction) -> Literal {
  :bored   => "#c3ccd0"
  :curious => "#8fe0c0"
  :excited => "#ff8fa8"
}

pub table reaction_sign(reaction: Reaction) -> Str {
  :bored   => "–"
  :curious => "?"
  :excited => "!"
}

pub fn paint(pen: Pen, pig: Pig, pose: Pose, seconds: F64) {
  look = look_of(pig)
  oval(pen, "rgb(10 16 8 / 0.4)", 0.0, 0.0, 25.0 * look.size, 5.0)
  (lift, stride, nod) = match pose {
    :standing => (0.0, 0.0, 0.05 * (seconds * 2.0).sin())
    :trotting => (3.0 * (seconds * 22.0).sin().abs(), 5.0 * (seconds * 22.0).sin(), 0.0)
    :sniffing => (0.0, 0.0, 0.5 + 0.12 * (seconds * 34.0).sin())
    :hopping => (13.0 * (seconds * 9.0).sin().abs(), 3.0, -0.3)
  }

  at(pen, Point { x: 0.0, y: -lift }, () => {
    pen.scale(look.size, look.size)
    paint_body(pen, look, stride, wag: (seconds * 7.0).sin())
    paint_markings(pen, pig)
    pen.translate(13.0, -21.0)
    pen.rotate(nod)
    paint_head(pen, look)
  })
}

fn paint_body(pen: Pen, look: Look, stride: F64, wag: F64) {
  for (x, swing, color) in [
    (-9.0, -stride, look.shade),
    (13.0, stride, look.shade),
    (-15.0, stride, look.skin),
    (7.0, -stride, look.skin),
  ] {
    line(pen, look.edge, 8.0, [(x, -12.0), (x + swing, -3.0)])
    line(pen, color, 5.5, [(x, -12.0), (x + swing, -3.5)])
  }

  curl = List.filled_by(14, step => {
    turn = F64(step) * tau / 9.0
    (-23.0 - 0.55 * F64(step) - 3.0 * turn.sin(), -26.0 + 3.0 * turn.cos() + wag * 0.15 * F64(step))
  })

  line(pen, look.skin, 2.2, curl)
  oval(pen, look.edge, -2.0, -20.0, 23.3, 15.3)
  oval(pen, look.skin, -2.0, -20.0, 22.0, 14.0)
  oval(pen, look.shine, -4.0, -27.0, 13.0, 4.5)
}

// Clover has spots, Pip has a piglet's stripes, and Duchess has a saddle and a string of pearls.
fn paint_markings(pen: Pen, pig: Pig) {
  match pig {
    :clover => {
      oval(pen, "#7c4a4a", -13.0, -20.0, 5.5, 4.5, 0.6)
      oval(pen, "#7c4a4a", -4.0, -14.0, 2.8, 2.2)
    }
    :pip => for y in [-27.0, -20.0, -13.0] { line(pen, "#ffeccb", 2.6, [(-17.0, y), (6.0, y)]) }
    :duchess => {
      oval(pen, "#e6e0f0", -8.0, -20.0, 5.0, 13.5)
      for pearl in 0..6 {
        angle = 1.9 + 0.38 * F64(pearl)
        disc(pen, "#ffffff", 18.0 + 16.0 * angle.cos(), -22.0 + 16.0 * angle.sin(), 2.3)
      }
    }
  }
}

fn paint_head(pen: Pen, look: Look) {
  disc(pen, look.edge, 5.0, -1.0, 13.3)
  oval(pen, look.edge, 18.0, 2.0, 6.3, 7.3)
  disc(pen, look.skin, 5.0, -1.0, 12.0)
  oval(pen, look.shade, 18.0, 2.0, 5.0, 6.0)
  oval(pen, look.edge, 17.0, 2.0, 0.9, 1.8)
  oval(pen, look.edge, 20.3, 2.0, 0.9, 1.8)
  disc(pen, look.cheek, 5.0, 4.0, 3.4)
  disc(pen, "#2a1416", 9.0, -4.0, 2.0)
  ear = [(-4.0, -8.0), (-3.0, -20.0), (6.0, -12.0)]
  polygon(pen, look.shade, ear)
  line(pen, look.edge, 1.3, ear)
}

// The bubble's tail is at the origin.
pub fn paint_bubble(pen: Pen, reaction: Reaction) {
  color = reaction_color(reaction)
  disc(pen, "#16211a", 0.0, -20.0, 16.0)
  polygon(pen, color, [(-5.0, -9.0), (5.0, -9.0), (0.0, 0.0)])
  disc(pen, color, 0.0, -20.0, 14.5)
  write(pen, reaction_sign(reaction), "#16211a", 0.0, -19.0, 22.0)
}
