import ./grid { at }
import ./wood { Tree, plain_wood }
import ./pig
import ./soil { Soil }

// The truffles are at B2, in loam, and at F7 and H7, in clay. Each is 10 cm down.
pub fn plain_hunt(dice_seed: u32 = 1) -> Hunt {
  layout = Layout { first: at("B2"), second: at("F7"), third: at("H7") }
  depths = List.filled(grid.square_count, soil.TruffleDepth(10))
  Hunt(
    plain_wood([Tree { species: :oak, square: at("C3") }]),
    Secret { layout, depths, dice_seed },
    :clover,
  )
}

test "a shallow hole can miss a truffle, and the next dig carries on from it" {
  var hunt = plain_hunt()
  expect hunt.play(:dig(at("F7"), 3)) == :empty(9)
  expect hunt.now.minute == 6 and hunt.now.chance(at("F7")) > 0.0

  // She strikes it in the first of these five minutes, and stops.
  expect hunt.play(:dig(at("F7"), 5)) == :truffle(10)
  expect hunt.now.minute == 9 and hunt.now.found == [at("F7")]
  expect hunt.play(:dig(at("F7"), 1)) is none
}

test "the third truffle ends the morning, and only then are they revealed" {
  var hunt = plain_hunt()
  _ = hunt.play(:dig(at("F7"), 10))
  _ = hunt.play(:dig(at("H7"), 10))
  expect hunt.truffles() is none
  _ = hunt.play(:dig(at("B2"), 5))
  expect hunt.now.minute == (1 + 2 + 4) + (1 + 2 + 4) + (3 + 2 + 2)
  expect hunt.truffles()?.squares() == hunt.now.found.sorted()
}

test "nothing can be done after going home" {
  var hunt = plain_hunt()
  hunt.go_home()
  expect hunt.is_over() and hunt.play(:sniff(at("F8"))) is none
}

test "a morning has room for forty sniffs, and the dice are rolled afresh for each" {
  var hunt = plain_hunt()
  while hunt.play(:sniff(at("F8"))) is not none {}
  expect hunt.turns.size == 40 and hunt.is_over()
  expect hunt.turns[..13].any(turn => turn.outcome != hunt.turns[0].outcome)
}

test "the same rolls give each pig her own reactions, in her own time" {
  mornings = Pig.all.map(pig => {
    var hunt = Hunt.in_wood(4242, pig)
    (hunt.play(:sniff(at("F6"))), hunt.play(:sniff(at("D5"))), hunt.now.minute)
  })

  (curious, excited) = (some(Outcome.reaction(:curious)), some(Outcome.reaction(:excited)))
  expect mornings == [(curious, excited, 8), (excited, excited, 6), (curious, curious, 12)]
}

fn after_sniffs(pig: Pig, nose: Str, count: Int) -> Hunt {
  var hunt = Hunt.in_wood(4242, pig)
  for _ in 0..count { expect hunt.play(:sniff(at(nose))) is not none }
  hunt
}

test "Duchess's morning goes on while a dig fits, though a sniff doesn't" {
  open = after_sniffs(:duchess, "F7", 23)
  expect open.now.minute == 116 and open.now.refusal(:sniff(at("F7"))) == :too_late
  expect not open.is_over() and open.now.longest_dig(at("F7")) == 2
  on_a_trunk = after_sniffs(:duchess, "G4", 23)
  expect on_a_trunk.now.minute == 117 and on_a_trunk.is_over()
}

test "Pip's morning goes on while a sniff fits, and its odds hold for all sixty" {
  set_time_limit(120s)
  var hunt = after_sniffs(:pip, "F8", 59)
  expect hunt.now.minute == 118 and not hunt.is_over() and hunt.now.longest_dig(at("F8")) is none
  expect hunt.play(:sniff(at("F8"))) is not none
  expect hunt.now.minute == 120 and hunt.is_over()
  expect millionths_from_model(hunt) < 2.0
}

test "the dice are fair" {
  secret = plain_hunt().secret
  var counts = List.filled(pig.die_sides, 0)
  for square in grid.all_squares() {
    for sniffs in 0..200 { counts[secret.roll(square, sniffs)] += 1 }
  }

  // Each side is expected 880 times, give or take 29.
  expect counts.all(count => 780 <= count <= 980)
}

// A saved morning and a friend's link are both just a wood's number, so these may never change.
test "a wood's number always gives the same trees, soils, winds, truffles and dice" {
  expect [1, 7, 99_999].map(number => describe(Hunt.in_wood(number, :clover))) == [
    "C6 E4 K4 B3 I6 G1 C1 G4 H8 E6, 19 44 25, west north east, F2:22 C4:4 E5:11, 13 3 19 4",
    "C6 J2 I7 D8 K8 E6 C1 H1 A4 E2, 35 27 26, west north south-east, C2:6 B7:19 K7:5, 1 19 14 1",
    "D8 D6 G6 J1 H3 A7 I5 K4 K8 K6, 36 21 31, north-west south north-east, F5:23 G5:1 A8:4, 18 8 6 7",
  ]
}

fn describe(hunt: Hunt) -> Text {
  (wood, secret) = (hunt.now.wood, hunt.secret)
  [
    wood.trees.map(tree => grid.name(tree.square)).join(" "),
    Soil.all.map(kind => "{wood.soils.count(other => other == kind)}").join(" "),
    wood.winds.map(wind => wind.label).join(" "),
    secret.layout.squares().map(square => "{grid.name(square)}:{secret.depths[square]}").join(" "),
    List.filled_by(4, square => "{secret.roll(square, square % 2)}").join(" "),
  ].join(", ")
}

// This is Bayes' rule done the slow way, in floats, from nothing but what the hunter saw.
fn model_chances(hunt: Hunt) -> List<F64> {
  richness = grid.all_squares().map(square => F64(hunt.now.wood.richness(square)))
  var sums = List.filled(grid.square_count, 0.0), total = 0.0
  for a in 0..grid.square_count {
    for b in 0..a {
      for c in 0..b {
        var weight = richness[a] * richness[b] * richness[c]
        for turn in hunt.turns { weight *= model_likelihood(turn, [a, b, c]) }
        for square in [a, b, c] { sums[square] += weight }
        total += weight
      }
    }
  }

  sums.map(sum => sum / total)
}

// These are the rates as the page's guide states them, for Clover, Pip and Duchess, and from no
// scent up to a strong one.
const model_rates = [
  [[0.85, 0.10, 0.05], [0.15, 0.65, 0.20], [0.05, 0.15, 0.80]],
  [[0.70, 0.20, 0.10], [0.15, 0.60, 0.25], [0.05, 0.20, 0.75]],
  [[0.90, 0.05, 0.05], [0.05, 0.90, 0.05], [0.05, 0.05, 0.90]],
]

fn model_likelihood(turn: Turn, truffles: [Square]) -> F64 {
  square = turn.move.square()
  match turn.outcome {
    :reaction(reaction) => {
      var scent = 0
      for truffle in truffles {
        if turn.before.found.has(truffle) { continue }
        scent = max(scent, Int(turn.before.wind().carries(truffle, square)))
      }

      model_rates[Int(turn.before.pig)][scent][Int(reaction)]
    }
    :empty(depth) if truffles.has(square) =>
      (F64(30 - depth) / F64(30 - turn.before.holes[square])).powi(2)
    :empty(_) => 1.0
    :truffle(_) => if truffles.has(square) { 1.0 } else { 0.0 }
  }
}

// The furthest that any square's chance is from the model's.
fn millionths_from_model(hunt: Hunt) -> F64 {
  var furthest = 0.0
  for square, chance in model_chances(hunt) {
    if chance.is_nan() { panic("the model has no layout left") }
    furthest = max(furthest, (F64(hunt.now.chances[square]) - chance * 1e6).abs())
  }

  furthest
}

test "the odds match a slow model after a morning of mixed moves" {
  set_time_limit(120s)
  number = each(1, 2, 3)
  var hunt = Hunt.in_wood(number, each(Pig.all)), rng = random.new(number)
  for _ in 0..8 {
    _ = hunt.play(:sniff(rng.below(grid.square_count)))
    best = hunt.now.best_bets()[0]
    _ = hunt.play(:dig(best, rng.between(1, 2)))
    _ = hunt.play(:dig(best, 1))
    if hunt.turns.size == 6 { _ = hunt.play(:dig(hunt.secret.layout.second, 5)) }
  }

  expect millionths_from_model(hunt) < 2.0
}

// Each of these digs to just above two deep truffles, sniffs wherever she'll miss them, and then
// finds both. That leaves only layouts that had looked hopeless. When all the weights shared one
// scale, those had been rounded up to the same weight, and the map came out flat.
test "the odds match the slow model after two finds at very unlikely squares" {
  (number, first, second, noses) = each(
    (33247, ("A2", 9), ("G1", 4), "I4 I4 I4 E4 A4 D1 D1 D1 D1"),
    (25401, ("B2", 14), ("K5", 14), "K3 J3 K2 K2 C1"),
    (65354, ("F5", 9), ("H7", 13), ""),
  )

  var hunt = Hunt.in_wood(number, :clover)
  for (label, minutes) in [first, second] { _ = hunt.play(:dig(at(label), minutes)) }
  for nose in noses.split(' ') {
    if not nose.is_empty() { expect hunt.play(:sniff(at(nose))) == :reaction(:bored) }
  }

  for (label, _) in [first, second] { expect hunt.play(:dig(at(label), 1)) is some(:truffle(_)) }
  expect millionths_from_model(hunt) < 2.0
}

// Digs at a truffle are a kind of their own, since a drawn square would seldom have one.
type Step = make(Move) | dig_at_truffle(which: u8, minutes: situation.DigMinutes)

test "the odds match the slow model after any moves in any wood" (
  number: u32,
  pig: Pig,
  steps: List<Step>,
) {
  set_time_limit(120s)
  var hunt = Hunt.in_wood(number, pig)
  truffles = hunt.secret.layout.squares()
  for step in steps {
    _ = hunt.play(match step {
      :make(move) => move
      :dig_at_truffle(which, minutes) => :dig(truffles[which % 3], 1 + minutes % 5)
    })
  }

  expect millionths_from_model(hunt) < 2.0
}

test "a sniff is said to cover just the squares of its fan that the odds still allow" (
  wood_number: u16,
  digs: List<(Square, Bool)>,
) {
  set_time_limit(120s)
  var hunt = Hunt.in_wood(wood_number, :clover)
  for (square, is_long) in digs {
    longest = hunt.now.longest_dig(square) else continue
    _ = hunt.play(:dig(square, if is_long { longest } else { 1 }))
  }

  now = hunt.now
  for nose in grid.all_squares() {
    expect now.squares_covered(nose)
      == now.best_bets().count(square => now.wind().carries(square, nose) != :nothing)
  }
}
