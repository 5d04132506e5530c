// The things on the map that are always moving, each of which is worked out from the time alone.
import browser
import math { pi, tau }
import random
import ../rules/clue { Fan }
import ../rules/grid { Square }
import ../rules/wind { Wind }
import ../rules/wood { morning_minutes }
import ./pen { Pen, Point, at, center, disc, line, map_height, map_width, margin, oval }

const gust_count = 16
const gust_seconds = 3.0

// The wood starts in a blue dusk, which lifts as the morning goes on.
pub fn paint_dawn(pen: Pen, minute: Int) {
  gloom = 0.14 * (1.0 - F64(minute) / F64(morning_minutes))
  pen.fill_style = "rgb(18 24 66 / {gloom})"
  pen.begin_path()
  pen.round_rect(margin, margin, map_width - 2.0 * margin, map_height - 2.0 * margin, 14.0)
  pen.fill()
}

// The angle that the wind blows toward.
fn heading(wind: Wind) -> F64 { F64(-wind.y).atan2(F64(-wind.x)) }

// Each gust is a streak behind a leaf, which fades in at a new place and blows downwind.
pub fn paint_gusts(pen: Pen, wind: Wind, seconds: F64) {
  for gust in 0..gust_count {
    age = seconds / gust_seconds + F64(gust) / F64(gust_count)
    var rng = random.stream(age.floor().to_int_clamped(), gust)
    middle = Point {
      x: 90.0 + rng.float() * (map_width - 180.0),
      y: 90.0 + rng.float() * (map_height - 180.0),
    }

    progress = age.floor_mod(1.0)
    at(pen, middle, () => {
      pen.rotate(heading(wind))
      pen.global_alpha = (progress * pi).sin()
      path = List.filled_by(9, step => {
        x = 130.0 * (progress - 0.5) - 6.0 * F64(step)
        (x, 3.0 * (x / 14.0).sin())
      })

      line(pen, "rgb(235 245 255 / 0.3)", 1.6, path)
      oval(pen, "#e8a04a", path[0].0, path[0].1, 4.5, 2.2, progress * 9.0)
    })
  }
}

// While she sniffs, air streams from the whole fan to her nose, whatever is under it.
pub fn paint_sniff(pen: Pen, fan: Fan, nose: Square, seconds: F64) {
  to = center(nose)
  for square, scent in fan {
    if scent == :nothing { continue }
    from = center(square)
    for mote in 0..3 {
      progress = (seconds * 1.6 + F64(mote) / 3.0 + F64(square) * 0.37).floor_mod(1.0)
      (x, y) = (from.x + (to.x - from.x) * progress, from.y + (to.y - from.y) * progress)
      disc(pen, "rgb(225 244 255 / {(progress * pi).sin()})", x, y, 3.0)
    }
  }
}

pub fn paint_flying_earth(pen: Pen, square: Square, seconds: F64) {
  hole = center(square)
  for clod in 0..12 {
    progress = (seconds * 2.4 + F64(clod) * 0.29).floor_mod(1.0)
    x = hole.x + 44.0 * progress * F64(clod * 5).sin()
    y = hole.y + 6.0 - 170.0 * progress * (1.0 - progress)
    disc(pen, if clod % 2 == 0 { "#967046" } else { "#35220f" }, x, y, 3.0 + F64(clod % 3))
  }
}

// A find throws out a ring of sparks, as `progress` goes from 0 to 1.
pub fn paint_sparks(pen: Pen, square: Square, progress: F64) {
  hole = center(square)
  for spark in 0..18 {
    angle = F64(spark) * tau / 18.0
    distance = 24.0 + (60.0 + 35.0 * F64(spark % 2)) * progress.sqrt()
    (x, y) = (hole.x + distance * angle.cos(), hole.y + distance * angle.sin())
    disc(pen, "#ffe08a", x, y, 7.0 * (1.0 - progress))
  }
}
