import ./grid { at }
import ./situation { plain_situation }

test "with nothing to go on, he sniffs" { expect choose(plain_situation()) is some(:sniff(_)) }

test "he digs where he's sure" {
  var now = plain_situation()
  now.chances[at("F6")] = 950_000
  expect choose(now)?.square() == at("F6") and choose(now) is some(:dig(_, _))
}

test "he spends his last minutes digging, since it's too late to follow a scent" {
  var now = plain_situation()
  now.chances[at("E6")] = 50_000
  now.minute = 115
  expect choose(now) == :dig(at("E6"), 2)
  now.minute = 118
  expect choose(now) is none
}

test "of two equal bets, he takes the softer soil" {
  var now = plain_situation()
  now.chances[at("F7")] = 900_000
  now.chances[at("G6")] = 900_000
  expect choose(now)?.square() == at("G6")
}

type LateMinute = Int where 105 <= it <= 117
type LongShot = Int where 1 <= it <= 30_000

test "any dig with a chance is worth more to him than a sniff that leaves no time to dig" (
  minute: LateMinute,
  pig_at: Square,
  chance: LongShot,
) {
  now = Situation {
    ..plain_situation(),
    minute,
    pig_at,
    chances: List.filled(square_count, Size(chance)),
  }

  moves = open_moves(now)
  digs = moves.filter(move => move is :dig(_, _))
  poorest_dig = digs.map(dig => worth(now, dig)).min() else return
  for move in moves {
    :sniff(nose) = move else continue
    after = Situation { ..now, minute: minute + now.cost(move), pig_at: nose }
    if not after.has_a_move() { expect worth(now, move) < poorest_dig }
  }
}
