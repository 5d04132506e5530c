// The pigs, and how often each is wrong. Her reactions and the odds both come from `rate`.

pub table Pig | label: Str | nature: Str       | sniff_minutes: Int {
  clover      | "Clover"   | "steady"          | 3
  pip         | "Pip"      | "young and eager" | 2
  duchess     | "Duchess"  | "old and sure"    | 5
}

claim Pig.clover.sniff_minutes == 3 and Pig.pip.sniff_minutes == 2
claim Pig.duchess.sniff_minutes == 5

// What reaches her nose from the nearest truffle in the fan.
pub type Scent = nothing | faint | strong

pub type Reaction = bored | curious | excited

// Each sniff is settled by the roll of a twenty-sided die.
pub const die_sides = 20
pub type Roll = Int where 0 <= it < die_sides

// How many sides of the die give each reaction to this scent, from bored up to excited.
table sides(pig: Pig, scent: Scent) -> (Int, Int, Int) {
  :clover  | :nothing => (17, 2, 1)
  :clover  | :faint   => (3, 13, 4)
  :clover  | :strong  => (1, 3, 16)
  :pip     | :nothing => (14, 4, 2)
  :pip     | :faint   => (3, 12, 5)
  :pip     | :strong  => (1, 4, 15)
  :duchess | :nothing => (18, 1, 1)
  :duchess | :faint   => (1, 18, 1)
  :duchess | :strong  => (1, 1, 18)
}

pub fn Pig.rate(self, scent: Scent, reaction: Reaction) -> Int {
  (bored, curious, excited) = sides(self, scent)
  match reaction {
    :bored => bored
    :curious => curious
    :excited => excited
  }
}

pub fn Pig.chance_of(self, scent: Scent, reaction: Reaction) -> F64 {
  F64(@rate(scent, reaction)) / F64(die_sides)
}

table right_reaction(scent: Scent) -> Reaction {
  :nothing => :bored
  :faint   => :curious
  :strong  => :excited
}

pub fn Pig.chance_of_error(self, scent: Scent) -> F64 {
  1.0 - @chance_of(scent, right_reaction(scent))
}

pub fn Pig.react(self, scent: Scent, roll: Roll) -> Reaction {
  if roll < @rate(scent, :bored) { return :bored }
  if roll < @rate(scent, :bored) + @rate(scent, :curious) { :curious } else { :excited }
}

// Two truffles smell no stronger than the nearer one does.
pub fn stronger(a: Scent, b: Scent) -> Scent {
  if Int(a) >= Int(b) { a } else { b }
}

pub proof fn reacts_at_the_stated_rates(pig: Pig, scent: Scent, reaction: Reaction) {
  claim range_list(0, die_sides).count(roll => pig.react(scent, roll) == reaction)
    == pig.rate(scent, reaction)

  // She can miss any scent, and she can get excited over nothing.
  claim pig.rate(scent, reaction) > 0
}
