// One frame of the map, painted over the ground from the bottom layer up.
import browser
import ../rules/clue { Layout }
import ../rules/grid { Square }
import ../rules/review { Record }
import ../rules/situation { Move, Situation }
import ../rules/soil
import ./animal { Pose }
import ./marks
import ./motion { Motion }
import ./pen { Pen, Point, at, center }
import ./weather

const celebration_seconds = 1.05

// `doing` is a move that's under way, and whose outcome isn't known yet.
pub data Scene {
  record: Record,
  aim: Square? = none,
  hover: Square? = none,
  doing: Move? = none,
  shows_odds: Bool = true,
  revealed: Layout? = none,
}

pub fn Scene.destination(self) -> Square { @doing?.square() else @record.end.pig_at }

pub fn paint(pen: Pen, scene: Scene, motion: Motion, is_small: Bool) {
  now = scene.record.end
  weather.paint_dawn(pen, now.minute)
  paint_aim(pen, scene)
  if scene.shows_odds {
    for square, chance in motion.chances { marks.paint_glow(pen, square, chance) }
  }

  if scene.revealed is some(truffles) { paint_hindsight(pen, scene.record, truffles) }
  paint_holes(pen, now)
  weather.paint_gusts(pen, now.wind(), motion.seconds)
  paint_pig(pen, scene, motion)
  for square in grid.all_squares() {
    if scene.shows_odds {
      marks.paint_chance(pen, square, now.chance(square), is_small)
    } else if now.is_open(square) {
      marks.paint_dots(pen, square, scene.record.sniffs_over(square))
    }
  }

  paint_action(pen, scene, motion)
}

fn paint_aim(pen: Pen, scene: Scene) {
  aim = scene.aim else return
  now = scene.record.end
  if scene.hover is some(hover) and hover != aim {
    marks.paint_fan(pen, now.fan(hover), 0.4)
    marks.paint_frame(pen, hover, "rgb(255 255 255 / 0.6)", 2.0)
  }

  if scene.doing is not some(:dig(_, _)) { marks.paint_fan(pen, now.fan(aim), 1.0) }
  marks.paint_frame(pen, aim, "#ffffff", 4.0)
}

fn paint_holes(pen: Pen, now: Situation) {
  for square, depth in now.holes {
    if depth == 0 { continue }
    is_found = now.found.has(square)
    marks.paint_hole(pen, square, depth, depth == soil.bottom and not is_found)
    if is_found {
      marks.paint_cloth(pen, square)
      marks.paint_truffle(pen, center(square))
    }
  }
}

// A replay also shows where the pig went, and the truffles that she hasn't found.
fn paint_hindsight(pen: Pen, record: Record, truffles: Layout) {
  marks.paint_path(pen, record.turns.map(turn => turn.before.pig_at) + [record.end.pig_at])
  for square in truffles.squares() {
    if not record.end.found.has(square) { marks.paint_buried(pen, square) }
  }
}

fn pose(scene: Scene, motion: Motion) -> Pose {
  if motion.is_walking { return :trotting }
  if scene.doing is some(:sniff(_)) { return :sniffing }
  is_thrilled = scene.record.turns.last()?.outcome is some(:reaction(:excited) | :truffle(_))
  if is_thrilled and motion.seconds_since_turn < celebration_seconds { :hopping } else { :standing }
}

// She stands back from the middle of her square, so as not to hide what's there.
fn paint_pig(pen: Pen, scene: Scene, motion: Motion) {
  forward = if motion.faces_west { -1.0 } else { 1.0 }
  feet = Point { x: motion.pig.x - 26.0 * forward, y: motion.pig.y + 44.0 }
  at(pen, feet, () => {
    pen.scale(forward * 0.95, 0.95)
    animal.paint(pen, scene.record.end.pig, pose(scene, motion), motion.seconds)
  })

  if motion.is_walking or scene.doing is not none { return }
  if scene.record.turns.last()?.outcome is some(:reaction(reaction)) {
    at(
      pen,
      Point { x: feet.x - 10.0 * forward, y: feet.y - 36.0 },
      () => animal.paint_bubble(pen, reaction),
    )
  }
}

fn paint_action(pen: Pen, scene: Scene, motion: Motion) {
  if motion.is_walking { return }
  match scene.doing {
    some(:sniff(nose)) => weather.paint_sniff(pen, scene.record.end.fan(nose), nose, motion.seconds)
    some(:dig(square, _)) => weather.paint_flying_earth(pen, square, motion.seconds)
    none => {
      progress = motion.seconds_since_turn / celebration_seconds
      if progress < 1.0 and scene.record.turns.last()?.outcome is some(:truffle(_)) {
        weather.paint_sparks(pen, scene.record.end.pig_at, progress)
      }
    }
  }
}
