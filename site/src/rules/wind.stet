// The wind, and the fan of ground that it brings to the pig's nose.
import ./grid { Square }
import ./pig { Scent }

// A wind is named for where it comes from, and `x` and `y` make one step in that direction.
pub table Wind | label: Str   | x: Int | y: Int {
  north        | "north"      | 0      | -1
  north_east   | "north-east" | 1      | -1
  east         | "east"       | 1      | 0
  south_east   | "south-east" | 1      | 1
  south        | "south"      | 0      | 1
  south_west   | "south-west" | -1     | 1
  west         | "west"       | -1     | 0
  north_west   | "north-west" | -1     | -1
}

// These are squared distances, so they reach one diagonal step and a little over three and a half.
const strong_reach = 2
const faint_reach = 13

// Turns the wind clockwise by eighths of a circle.
pub fn Wind.veered(self, eighths: Int) -> Wind {
  require -8 <= eighths <= 8

  Wind.all[(Int(self) + eighths).floor_mod(Wind.all.size)]
}

// Says how a truffle at `source` smells to a pig at `nose`. The fan is a quarter of a circle that
// opens into the wind, and it includes the square that she stands on.
pub fn Wind.carries(self, source: Square, nose: Square) -> Scent {
  // She never smells anything that's downwind of her, or straight across the wind.
  claim if result != :nothing and source != nose {
    (grid.column(source) - grid.column(nose)) * @x + (grid.row(source) - grid.row(nose)) * @y > 0
  }

  // Straight upwind, a scent is strong from her own square and the next, and faint from the third.
  spec east = grid.column(source) - grid.column(nose)
  spec south = grid.row(source) - grid.row(nose)
  claim if source == nose or (east == @x and south == @y) { result == :strong }
  claim if east == 2 * @x and south == 2 * @y { result == :faint }
  claim if grid.steps_between(source, nose) > 3 { result == :nothing }

  x = grid.column(source) - grid.column(nose)
  y = grid.row(source) - grid.row(nose)
  upwind = x * @x + y * @y
  across = x * @y - y * @x
  distance_squared = x * x + y * y
  if across.abs() > upwind or distance_squared > faint_reach { return :nothing }
  if distance_squared <= strong_reach { :strong } else { :faint }
}
