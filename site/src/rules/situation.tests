import ./grid { at }
import ./wood { Tree, plain_wood }

// The pig is at the gate, F8, there's an oak at C3, and every square has one chance in a hundred.
pub fn plain_situation() -> Situation {
  wood = plain_wood([Tree { species: :oak, square: at("C3") }])
  Situation { wood, pig: :clover, chances: List.filled(square_count, Size(10_000)) }
}

test "a move costs its walk and its work" {
  expect plain_situation().cost(:sniff(at("F8"))) == 3
  expect plain_situation().cost(:sniff(at("F3"))) == 6
  expect plain_situation().cost(:dig(at("G7"), 8)) == 11
}

test "each move that can't be made has its reason" {
  var now = plain_situation()
  now.found = [at("A1")]
  now.holes[at("B1")] = 30
  now.holes[at("F7")] = 24
  expect now.refusal(:dig(at("C3"), 1)) == :tree_trunk
  expect now.refusal(:dig(at("A1"), 1)) == :already_found
  expect now.refusal(:dig(at("B1"), 1)) == :dug_out
  expect now.refusal(:dig(at("F7"), 3)) == :too_deep
  expect now.allows(:dig(at("F7"), 2)) and now.allows(:sniff(at("C3")))

  now.found = [at("A1"), at("A2"), at("A3")]
  expect now.refusal(:sniff(at("F8"))) == :basket_full
}

test "the last minutes can be used, and no more" {
  var now = plain_situation()
  now.minute = 116
  expect now.allows(:sniff(at("F6")))
  expect now.refusal(:sniff(at("F5"))) == :too_late
  expect now.longest_dig(at("F6")) == 1

  now.minute = 117
  expect now.has_a_move()
  now.minute = 118
  expect not now.has_a_move()
}

test "a truffle that's been found has no scent and no odds" {
  var now = plain_situation()
  now.chances[at("F7")] = certain
  now.chances[at("B2")] = 500_000
  expect now.fan(at("F8"))[at("F7")] == :strong
  expect now.best_bets()[..2] == [at("F7"), at("B2")]

  now.found = [at("F7")]
  expect now.fan(at("F8"))[at("F7")] == :nothing
  expect now.best_bets()[..2] == [at("B2"), at("A1")]
  expect now.chance(at("F7")) == 0.0
}

test "a hole that's at the bottom has nothing more to find" {
  var now = plain_situation()
  now.holes[at("B1")] = 30
  expect now.chance_to_find(at("B1"), 1) == 0.0
}

test "a sniff takes as long as the pig needs, and a walk or a dig is the same with each" {
  costs = Pig.all.map(pig => {
    now = Situation { ..plain_situation(), pig }
    (now.cost(:sniff(at("F3"))), now.cost(:dig(at("G7"), 8)))
  })

  expect costs == [(6, 11), (5, 11), (8, 11)]
}

test "Duchess has a move on a trunk for as long as she can walk to a dig" {
  var now = Situation { ..plain_situation(), pig: :duchess, pig_at: at("C3"), minute: 116 }
  expect now.has_a_move() and not now.allows(:sniff(at("C3")))
  now.minute = 117
  expect not now.has_a_move()
}
