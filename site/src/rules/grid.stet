// The squares that the wood is divided into, and the time that it takes to walk between them.

pub const columns = 11
pub const rows = 8
pub const square_count = columns * rows

const squares_a_minute = 2

// Squares are numbered row by row, from the north-west corner.
pub type Square = Int where 0 <= it < square_count

pub fn all_squares() -> List<Square> { List.filled_by(square_count, square => Square(square)) }

pub fn column(square: Square) -> Int { square % columns }

pub fn row(square: Square) -> Int { square / columns }

// Returns none for a place outside the wood.
pub fn square_at(x: Int, y: Int) -> Square? {
  claim (result is none) == not (0 <= x < columns and 0 <= y < rows)
  claim if result is some(square) { column(square) == x and row(square) == y }

  if not (0 <= x < columns and 0 <= y < rows) { return none }
  y * columns + x
}

pub fn column_letter(x: Int) -> Text {
  require 0 <= x < columns

  "{Char(u8(65 + x))}"
}

// A square is named as on a street map, so the north-west corner is A1.
pub fn name(square: Square) -> Text { "{column_letter(column(square))}{row(square) + 1}" }

// A diagonal step counts as one.
pub fn steps_between(from: Square, to: Square) -> Int {
  max((column(to) - column(from)).abs(), (row(to) - row(from)).abs())
}

pub fn distance_squared(from: Square, to: Square) -> Int {
  (column(to) - column(from)).pow(2) + (row(to) - row(from)).pow(2)
}

pub fn walk_minutes(from: Square, to: Square) -> Int {
  claim 0 <= result < columns
  claim (result == 0) == (from == to)

  // It takes a minute for every two squares, along whichever way is longer.
  spec across = (from % columns - to % columns).abs()
  spec down = (from / columns - to / columns).abs()
  claim 2 * result - 1 <= max(across, down) <= 2 * result

  steps_between(from, to).ceil_div(squares_a_minute)
}
