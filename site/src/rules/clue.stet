// What a hunter can learn, and how likely each way of hiding the truffles makes it.
import ./grid { Square, square_count }
import ./pig { Pig, Reaction, Scent }
import ./soil { Depth }
import ./weight { Factor }

pub const truffle_count = 3

// One way that the truffles could lie.
pub data Layout { first: Square, second: Square, third: Square } where first < second < third

pub fn Layout.has(self, square: Square) -> Bool {
  @first == square or @second == square or @third == square
}

pub fn Layout.squares(self) -> List<Square> { [@first, @second, @third] }

// For each square, how a truffle there would smell on one sniff.
pub type Fan = List<Scent> where it.size == square_count

pub fn Layout.scent_in(self, fan: Fan) -> Scent {
  pig.stronger(fan[@first], pig.stronger(fan[@second], fan[@third]))
}

pub type Clue =
  | sniff(pig: Pig, fan: Fan, reaction: Reaction)
  | empty_hole(square: Square, from: Depth, to: Depth)
  | truffle(square: Square)

// How likely this clue would be if the truffles lay this way. Only the ratios between layouts
// matter, so each kind of clue has a scale of its own.
pub fn Clue.likelihood(self, layout: Layout) -> Factor {
  match self {
    :sniff(pig, fan, reaction) => pig.rate(layout.scent_in(fan), reaction)
    :empty_hole(square, from, to) => soil.deeper_than(if layout.has(square) { to } else { from })
    :truffle(square) => if layout.has(square) { 1 } else { 0 }
  }
}
