import ./grid { at }
import ./wood { Tree, plain_wood }

test "truffles are buried as often, and as deep, as the starting odds say" {
  set_time_limit(120s)
  odds = Odds(plain_wood([Tree { species: :oak, square: at("C3") }]))
  var rng = random.new(1)
  secrets = List.filled_by(1000, _ => bury(odds, edit rng))

  // These are the trunk, the three rings around it, and the far edge of the wood.
  chances = odds.chances()
  for steps in [0, 1, 2, 3, 8] {
    ring = grid.all_squares().filter(square => grid.steps_between(square, at("C3")) == steps)
    buried = secrets.sum(secret => ring.count(square => secret.layout.has(square)))
    expected = F64(ring.sum(square => chances[square])) / 1000.0
    expect (F64(buried) - expected).abs() <= 3.0 * expected.sqrt()
  }

  depths = secrets.flat_map(secret => secret.layout.squares().map(square => secret.depths[square]))
  for (depth, share) in [(3, 0.81), (15, 0.25), (24, 0.04)] {
    expected = 3000.0 * share
    expect (F64(depths.count(other => other > depth)) - expected).abs()
      <= 3.0 * (expected * (1.0 - share)).sqrt()
  }
}
