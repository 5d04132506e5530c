import ./grid { at }
import ./pig { Reaction }
import ./wind { Wind }
import ./wood { Tree, plain_wood }

fn sniff(nose: Str, reaction: Reaction) -> Clue {
  :sniff(:clover, grid.all_squares().map(square => Wind.north.carries(square, at(nose))), reaction)
}

test "with no trees, every square has three chances in eighty-eight" {
  expect Odds(plain_wood([])).chances().all(chance => chance == 34_091)
}

test "an oak draws the odds toward it, and its trunk has none" {
  chances = Odds(plain_wood([Tree { species: :oak, square: at("C3") }])).chances()
  expect chances[at("C3")] == 0
  expect chances[at("C4")] > chances[at("C5")] > chances[at("C6")] > 0
  expect 3 * certain <= chances.sum() <= 3 * certain + square_count
}

test "a sniff shifts the odds by Bayes' rule" {
  // From A1, a north wind brings only A1 itself. The odds are 3 to 85 before, and 48 to 85 after.
  var odds = Odds(plain_wood([]))
  odds.learn(sniff("A1", :excited))
  expect odds.chances()[at("A1")] == 360_903
  expect odds.chances()[at("K8")] == 30_335
}

test "a half-dug hole keeps a quarter of its odds, and a finished one has none" {
  var odds = Odds(plain_wood([]))
  odds.learn(:empty_hole(at("D4"), 0, 15))
  expect odds.chances()[at("D4")] == 8_747  // That's 3 to 340.
  odds.learn(:empty_hole(at("D4"), 15, 30))
  expect odds.chances()[at("D4")] == 0
  expect odds.chances()[at("D5")] == 34_483  // That's 3 in 87.
}

test "a find explains the scent that led to it" {
  var odds = Odds(plain_wood([]))
  odds.learn(sniff("E5", :excited))
  expect odds.chances()[at("D4")] > 4 * odds.chances()[at("K8")]
  odds.learn(:truffle(at("E4")))
  expect odds.chances()[at("E4")] == certain
  expect odds.chances()[at("D4")] == odds.chances()[at("K8")]
}

test "a whole morning of bored sniffs at one square doesn't rule it out" {
  var odds = Odds(plain_wood([]))
  for _ in 0..40 { odds.learn(sniff("A1", :bored)) }
  expect odds.chances()[at("A1")] == 1
}

test "a whole morning of excited sniffs doesn't make a square certain" {
  var odds = Odds(plain_wood([]))
  for _ in 0..40 { odds.learn(sniff("A1", :excited)) }
  expect odds.chances()[at("A1")] == certain - 1
}

test "each layout is drawn by as many tickets as it has weight" {
  // The first three layouts are A1 and B1 with C1, D1 and E1. The birch gives D1 a richness of two
  // and E1 three.
  odds = Odds(plain_wood([Tree { species: :birch, square: at("F1") }]))
  expect List.filled_by(7, ticket => grid.name(odds.draw(ticket).third))
    == ["C1", "D1", "D1", "E1", "E1", "E1", "G1"]
  expect odds.draw(odds.total() - 1).squares() == [at("I8"), at("J8"), at("K8")]
}

test "a square that has looked hopeless gets its odds back when the clues turn" {
  // Twenty bored sniffs divide its odds by 17 each, and twenty excited ones multiply them by 16.
  // That takes 3 to 85 down to 3 × (16 / 17)^20 to 85, which is 0.8924 to 85.
  var odds = Odds(plain_wood([]))
  for _ in 0..20 { odds.learn(sniff("A1", :bored)) }
  for _ in 0..20 { odds.learn(sniff("A1", :excited)) }
  expect odds.chances()[at("A1")] == 10_390
}
