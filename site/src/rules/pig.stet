// The pig's nose, and how often it's wrong. Her reactions and the odds both come from `rate`.

// What reaches her nose from the nearest truffle in the fan.
pub type Scent = nothing | faint | strong

pub type Reaction = bored | curious | excited

pub const sniff_minutes = 3

// Each sniff is settled by the roll of a twenty-sided die.
pub const die_sides = 20
pub type Roll = Int where 0 <= it < die_sides

// How many sides of the die give this reaction to this scent.
pub table rate(scent: Scent, reaction: Reaction) -> Int {
  :nothing | :bored   => 17
  :nothing | :curious => 2
  :nothing | :excited => 1
  :faint   | :bored   => 3
  :faint   | :curious => 13
  :faint   | :excited => 4
  :strong  | :bored   => 1
  :strong  | :curious => 3
  :strong  | :excited => 16
}

pub fn chance_of(scent: Scent, reaction: Reaction) -> F64 {
  F64(rate(scent, reaction)) / F64(die_sides)
}

pub fn react(scent: Scent, roll: Roll) -> Reaction {
  if roll < rate(scent, :bored) { return :bored }
  if roll < rate(scent, :bored) + rate(scent, :curious) { :curious } else { :excited }
}

// Two truffles smell no stronger than the nearer one does.
pub fn stronger(a: Scent, b: Scent) -> Scent {
  if Int(a) >= Int(b) { a } else { b }
}

pub proof fn reacts_at_the_stated_rates(scent: Scent, reaction: Reaction) {
  claim range_list(0, die_sides).count(roll => react(scent, roll) == reaction)
    == rate(scent, reaction)

  // She can miss any scent, and she can get excited over nothing.
  claim rate(scent, reaction) > 0
}
