// The soils, and how deep truffles lie. The burying and the odds both come from `deeper_than`.

pub table Soil | label: Str   | centimeters_a_minute: Int {
  loam         | "Soft loam"  | 6
  clay         | "Heavy clay" | 3
  stony        | "Stony soil" | 2
}

// Depths are in centimeters. No truffle lies below the bottom.
pub const bottom = 30
pub type Depth = Int where 0 <= it <= bottom
pub type TruffleDepth = Int where 1 <= it <= bottom

// Each truffle's depth is settled by drawing one of these lots.
pub const lot_count = bottom * bottom
pub type Lot = Int where 0 <= it < lot_count

// How many of the lots put a truffle deeper than this. Most lie shallow, so the first minute of a
// dig is worth more than the last.
pub fn deeper_than(depth: Depth) -> Int {
  claim 0 <= result <= lot_count
  claim (result == 0) == (depth == bottom)

  (bottom - depth) * (bottom - depth)
}

pub fn depth_for(lot: Lot) -> TruffleDepth {
  claim every depth: Depth { (result > depth) == (lot < deeper_than(depth)) }

  var depth: Depth = 0
  while lot < deeper_than(depth) { depth += 1 }
  depth
}

pub fn Soil.depth_after(self, from: Depth, minutes: Int) -> Depth {
  require 0 <= minutes <= bottom

  min(from + minutes * @centimeters_a_minute, bottom)
}

// A minute that's begun is paid for in full.
pub fn Soil.minutes_between(self, from: Depth, to: Depth) -> Int {
  require from <= to

  (to - from).ceil_div(@centimeters_a_minute)
}

claim Soil.loam.minutes_between(0, bottom) == 5
claim Soil.clay.minutes_between(0, bottom) == 10
claim Soil.stony.minutes_between(0, bottom) == 15

// The chance that deepening a hole finds its truffle, if it has one.
pub fn chance_to_reach(from: Depth, to: Depth) -> F64 {
  require from < to

  1.0 - F64(deeper_than(to)) / F64(deeper_than(from))
}
