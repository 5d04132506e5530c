import ./grid { at }
import ./pig { Pig }
import ./situation { plain_situation }

test "with nothing to go on, he sniffs" { expect choose(plain_situation()) is some(:sniff(_)) }

test "he digs where he's sure" {
  var now = plain_situation()
  now.chances[at("F6")] = 950_000
  expect choose(now)?.square() == at("F6") and choose(now) is some(:dig(_, _))
}

test "he spends his last minutes digging, since it's too late to follow a scent" {
  var now = plain_situation()
  now.chances[at("E6")] = 50_000
  now.minute = 115
  expect choose(now) == :dig(at("E6"), 2)
  now.minute = 118
  expect choose(now) is none
}

test "of two equal bets, he takes the softer soil" {
  var now = plain_situation()
  now.chances[at("F7")] = 900_000
  now.chances[at("G6")] = 900_000
  expect choose(now)?.square() == at("G6")
}

// He stands on a fair bet in stony soil, which is worth only a few minutes of digging at a time.
test "with any pig, he lengthens a dig that would leave under 3 minutes, and no other" {
  var now = Situation { ..plain_situation(), pig: each(Pig.all), pig_at: at("B8") }
  var spare_minutes = Set<Int>()
  for chance in [Size(50_000), 300_000, 500_000] {
    now.chances[at("B8")] = chance
    for minute in 105..=117 {
      now.minute = minute
      liked = favorite(now) else panic("a dig fits")
      if liked is not :dig(_, _) { continue }
      spare = 120 - minute - now.cost(liked)
      spare_minutes.add(spare)
      expect choose(now) == if spare < 3 { :dig(at("B8"), 118 - minute) } else { liked }
    }
  }

  expect [2, 3, 4].all(spare => spare_minutes.has(spare))
}

type LateMinute = Int where 105 <= it <= 117
type LongShot = Int where 1 <= it <= 30_000

test "any dig with a chance is worth more to him than a sniff that leaves no time to dig" (
  pig: Pig,
  minute: LateMinute,
  pig_at: Square,
  chance: LongShot,
) {
  now = Situation {
    ..plain_situation(),
    pig,
    minute,
    pig_at,
    chances: List.filled(square_count, Size(chance)),
  }

  moves = open_moves(now)
  digs = moves.filter(move => move is :dig(_, _))
  poorest_dig = digs.map(dig => worth(now, dig)).min() else return
  for move in moves {
    if move is :sniff(_) and minute + now.cost(move) > 117 { expect worth(now, move) < poorest_dig }
  }
}
