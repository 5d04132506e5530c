// All that a hunter knows at one moment, the moves that are open to them, and what each would cost.
// Nothing here says where the truffles are.
import ./clue { Clue, Fan, truffle_count }
import ./grid { Square, square_count }
import ./odds { certain }
import ./pig { Pig, Reaction, Scent }
import ./soil { Depth }
import ./wind { Wind }
import ./wood { Wood, morning_minutes }

pub type DigMinutes = Int where 1 <= it <= soil.bottom

// Every dig begins by tying up the pig, so two short digs cost more than one long one.
pub const tether_minutes = 2

// Each move begins with the walk to its square.
pub type Move = sniff(square: Square) | dig(square: Square, minutes: DigMinutes)

pub type Outcome = reaction(Reaction) | empty(depth: Depth) | truffle(depth: Depth)

pub type Refusal = basket_full | tree_trunk | already_found | dug_out | too_deep | too_late

pub fn Move.square(self) -> Square {
  match self {
    :sniff(square) | :dig(square, _) => square
  }
}

pub fn Move.work_minutes(self, pig: Pig) -> Int {
  match self {
    :sniff(_) => pig.sniff_minutes
    :dig(_, minutes) => tether_minutes + minutes
  }
}

pub data Situation {
  wood: Wood,
  pig: Pig,
  // For each square, the chance in millionths that a truffle grew there, even one that's been
  // found.
  chances: List<Size>,
  minute: Size = 0,
  pig_at: Square = wood.gate,
  holes: List<Depth> = List.filled(square_count, Depth(0)),
  found: List<Square> = [],
} where chances.size == square_count and holes.size == square_count and minute <= morning_minutes

pub fn Situation.minutes_left(self) -> Int { morning_minutes - @minute }

// A sniff uses the wind that was blowing when it was chosen, so its fan is the one that was shown.
pub fn Situation.wind(self) -> Wind {
  claim result == @wood.winds[if @minute < 40 { 0 } else if @minute < 80 { 1 } else { 2 }]

  @wood.wind_at(@minute)
}

// A truffle that's in the basket has no scent.
pub fn Situation.fan(self, nose: Square) -> Fan {
  claim every square: Square {
    result[square] == if @found.has(square) { Scent.nothing } else { @wind().carries(square, nose) }
  }

  wind = @wind()
  List.filled_by(square_count, square => {
    if @found.has(square) { :nothing } else { wind.carries(square, nose) }
  })
}

// The chance that a truffle is still buried in this square.
pub fn Situation.chance(self, square: Square) -> F64 {
  // The float that the page shows is zero or one only where the millionths are.
  claim (result <= 0.0) == (@found.has(square) or @chances[square] == 0)
  claim if result >= 1.0 { @chances[square] >= certain }

  if @found.has(square) { 0.0 } else { F64(@chances[square]) / F64(certain) }
}

// The squares that may still have a truffle, with the likeliest first.
pub fn Situation.best_bets(self) -> List<Square> {
  grid.all_squares().filter(square => @chance(square) > 0.0).sorted_by(square => -@chances[square])
}

// Whether there's any ground left to search in this square, which anyone can see without the odds.
pub fn Situation.is_open(self, square: Square) -> Bool {
  @wood.tree_at(square) is none and not @found.has(square) and @holes[square] < soil.bottom
}

// How many squares of a sniff's fan could still hide a truffle.
pub fn Situation.squares_covered(self, nose: Square) -> Size {
  fan = @fan(nose)
  grid.all_squares().count(square => fan[square] != :nothing and @is_open(square))
}

pub fn Situation.depth_after(self, square: Square, minutes: DigMinutes) -> Depth {
  @wood.soils[square].depth_after(@holes[square], minutes)
}

pub fn Situation.minutes_to_bottom(self, square: Square) -> Size {
  @wood.soils[square].minutes_between(@holes[square], soil.bottom)
}

// The chance that this dig would reach a truffle, if the square has one. A hole that's already at
// the bottom has no more soil to reach.
pub fn Situation.chance_to_reach(self, square: Square, minutes: DigMinutes) -> F64 {
  if @holes[square] == soil.bottom { return 0.0 }
  soil.chance_to_reach(@holes[square], @depth_after(square, minutes))
}

pub fn Situation.chance_to_find(self, square: Square, minutes: DigMinutes) -> F64 {
  @chance(square) * @chance_to_reach(square, minutes)
}

// This is the most that a move can take.
pub fn Situation.cost(self, move: Move) -> Int {
  claim match move {
    :sniff(square) => result == grid.walk_minutes(@pig_at, square) + @pig.sniff_minutes
    :dig(square, minutes) => result == grid.walk_minutes(@pig_at, square) + 2 + minutes
  }

  grid.walk_minutes(@pig_at, move.square()) + move.work_minutes(@pig)
}

// Returns none if the move can be made.
pub fn Situation.refusal(self, move: Move) -> Refusal? {
  if @found.size >= truffle_count { return :basket_full }
  if move is :dig(square, minutes) {
    if @wood.tree_at(square) is not none { return :tree_trunk }
    if @found.has(square) { return :already_found }
    if @holes[square] == soil.bottom { return :dug_out }
    if minutes > @minutes_to_bottom(square) { return :too_deep }
  }

  if @cost(move) > @minutes_left() { :too_late } else { none }
}

pub fn Situation.allows(self, move: Move) -> Bool {
  // Any move is open that fits in the morning, unless the basket is full. A dig also needs open
  // ground, and soil that's left for its last minute.
  spec fits = @found.size < 3 and @minute + @cost(move) <= 120
  claim match move {
    :sniff(_) => result == fits
    :dig(square, minutes) => result
      == (fits
        and @is_open(square)
        and @depth_after(square, minutes)
          > @wood.soils[square].depth_after(@holes[square], minutes - 1))
  }

  @refusal(move) is none
}

// The longest dig that the soil and the clock leave room for, or none if there's no digging there.
pub fn Situation.longest_dig(self, square: Square) -> DigMinutes? {
  claim every minutes: DigMinutes {
    @allows(:dig(square, minutes)) == (minutes <= (result else 0))
  }

  if not @allows(:dig(square, 1)) { return none }
  spare_minutes = @minutes_left() - @cost(:dig(square, 1))
  min(@minutes_to_bottom(square), 1 + spare_minutes)
}

// A slow pig may have no time to sniff where she stands, but enough for a short dig there or
// nearby.
pub fn Situation.has_a_move(self) -> Bool {
  claim result == any move: Move { @allows(move) }

  // Every move is no cheaper than one of those that are tried below.
  prove every move: Move {
    if @allows(move) { @allows(:sniff(@pig_at)) or @allows(:dig(move.square(), 1)) }
  }

  prove every square: Square { grid.all_squares()[square] == square }
  @allows(:sniff(@pig_at)) or grid.all_squares().any(square => @allows(:dig(square, 1)))
}

// Whether the move is open, and any truffle that it finds is in the soil that it digs.
pub fn Situation.admits(self, move: Move, outcome: Outcome) -> Bool {
  :truffle(depth) = outcome else return @allows(move)
  :dig(square, minutes) = move else return false
  @allows(move) and @holes[square] < depth <= @depth_after(square, minutes)
}

// A dig that strikes a truffle stops there.
pub fn Situation.minutes_taken(self, move: Move, outcome: Outcome) -> Int {
  require @admits(move, outcome)
  claim 1 <= result <= @cost(move)
  claim outcome is :truffle(_) or result == @cost(move)

  // It's charged until the end of the minute in which the spade gets there.
  claim if outcome is :truffle(lies_at) {
    digging = result - grid.walk_minutes(@pig_at, move.square()) - 2
    speed = @wood.soils[move.square()].centimeters_a_minute
    (digging - 1) * speed < lies_at - @holes[move.square()] <= digging * speed
  }

  :truffle(depth) = outcome else return @cost(move)
  square = move.square()
  @cost(:dig(square, @wood.soils[square].minutes_between(@holes[square], depth)))
}

pub fn Situation.clue_from(self, square: Square, outcome: Outcome) -> Clue {
  match outcome {
    :reaction(reaction) => :sniff(@pig, @fan(square), reaction)
    :empty(depth) => :empty_hole(square, @holes[square], depth)
    :truffle(_) => :truffle(square)
  }
}

pub fn Situation.advance(edit self, move: Move, outcome: Outcome, take chances: List<Size>) {
  require @admits(move, outcome) and chances.size == square_count

  square = move.square()
  @minute += @minutes_taken(move, outcome)
  @pig_at = square
  @chances = chances
  if outcome is :empty(depth) | :truffle(depth) { @holes[square] = depth }
  if outcome is :truffle(_) { @found.push(square) }
}
