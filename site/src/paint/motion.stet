// What the map shows trails a little behind the facts, so that the pig walks and the odds flow.
import ../rules/grid { Square }
import ../rules/review { Record }
import ./pen { Point, center }

// This is in map units a second.
const trot_speed = 800.0

// The odds close about two thirds of the gap in this time.
const flow_seconds = 0.2

pub type Motion {
  pub readonly pig: Point,
  pub readonly chances: List<F64>,
  pub readonly faces_west: Bool = false,
  pub readonly is_walking: Bool = false,
  pub readonly seconds: F64 = 0.0,
  pub readonly seconds_since_turn: F64 = 60.0,
  turn_count: Int,
} where chances.size == grid.square_count

// Starts with everything at rest where it belongs.
pub fn Motion.new(record: Record, destination: Square) -> Motion {
  chances = grid.all_squares().map(square => record.end.chance(square))
  faces_west = record.end.wind().x < 0
  Motion { pig: center(destination), chances, faces_west, turn_count: record.turns.size }
}

pub fn Motion.advance(edit self, record: Record, destination: Square, seconds: F64) {
  @seconds += seconds
  @seconds_since_turn = if record.turns.size > @turn_count {
    0.0
  } else {
    @seconds_since_turn + seconds
  }

  @turn_count = record.turns.size
  @walk_toward(center(destination), trot_speed * seconds)

  // She faces into the wind whenever she's standing.
  wind = record.end.wind()
  if not @is_walking and wind.x != 0 { @faces_west = wind.x < 0 }

  kept = (-seconds / flow_seconds).exp()
  for square in grid.all_squares() {
    target = record.end.chance(square)
    @chances[square] = target + (@chances[square] - target) * kept
  }
}

fn Motion.walk_toward(edit self, goal: Point, reach: F64) {
  (x, y) = (goal.x - @pig.x, goal.y - @pig.y)
  distance = x.hypot(y)
  @is_walking = distance > reach
  if not @is_walking {
    @pig = goal
    return
  }

  @pig = Point { x: @pig.x + x * reach / distance, y: @pig.y + y * reach / distance }
  if x != 0.0 { @faces_west = x < 0.0 }
}
