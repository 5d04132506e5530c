import ./grid { at }
import ./hunt { plain_hunt }
import ./pig { Pig, Reaction, Scent }
import ./situation { Outcome, plain_situation }

// The moves end at minutes 4, 10, 13 and 25.
fn short_morning() -> Hunt {
  var hunt = plain_hunt()
  for move in [Move.sniff(at("F6")), :dig(at("F7"), 3), :dig(at("F7"), 4), :dig(at("A1"), 5)] {
    _ = hunt.play(move)
  }

  hunt
}

test "a record adds up the morning" {
  record = Record.of(short_morning())
  expect record.score() == Score { truffles: 1, last_find: 13 }
  expect (record.sniff_count(), record.empty_dig_count(), record.walking_minutes()) == (1, 2, 5)

  // The digs go from 0 to 9 cm, from 9 to 21 and from 0 to 30, so they reach these shares.
  chances = record.turns.map(turn => turn.before.chance(turn.move.square()))
  expected = 0.51 * chances[1] + 40.0 / 49.0 * chances[2] + chances[3]
  expect record.sum_of_chances().is_near(expected, 1e-9)
}

test "a replay shows only the moves that were complete" {
  record = Record.of(short_morning())
  expect [0, 3, 4, 12, 13, 120].map(minute => record.until(minute).turns.size) == [0, 0, 1, 2, 3, 4]
  expect record.until(12).end.found.is_empty() and record.until(13).end.found == [at("F7")]
  expect record.until(120) == record
}

test "the pig slips when she's wrong about there being a scent" {
  var hunt = plain_hunt()
  start = hunt.now
  hunt.go_home()
  truffles = hunt.truffles() else panic("the morning is over")
  for (nose, slips) in [
    ("F8", [some(Slip.missed_scent), none, none]),
    ("K2", [none, some(Slip.false_alarm), some(Slip.false_alarm)]),
  ] {
    turns =
      Reaction.all.map(it => Turn { before: start, move: :sniff(at(nose)), outcome: :reaction(it) })
    expect turns.map(turn => slip_in(turn, truffles)) == slips
  }
}

test "there's no review until the morning is over" { expect Review.of(short_morning()) is none }

test "the rival's morning doesn't depend on what the player found out" {
  var busy = short_morning(), idle = plain_hunt()
  busy.go_home()
  idle.go_home()
  expect Review.of(busy)?.rival == Review.of(idle)?.rival
  expect Review.of(idle)?.instinct() is none
}

test "a player who copies the rival draws with him, and gets full marks" {
  (wood, pig) = (each(5, 4242), each(Pig.all))
  var hunt = Hunt.in_wood(wood, pig)
  while rival.choose(hunt.now) is some(move) { _ = hunt.play(move) }
  review = Review.of(hunt) else panic("the morning is over")
  expect review.verdict() == :drawn and review.instinct() == 100
  expect review.opinions.all(opinion => opinion.rating == 100)
}

// If the odds were wrong, the rival's digs would find more or fewer truffles than they promised.
test "over sixty mornings, the odds come true, and the rival finds most of the truffles" {
  set_time_limit(180s)
  pig = each(Pig.all)
  var found = 0, expected = 0.0
  for number in 1..=60 {
    var hunt = Hunt.in_wood(number, pig)
    while rival.choose(hunt.now) is some(move) { _ = hunt.play(move) }
    found += hunt.now.found.size
    expected += Record.of(hunt).sum_of_chances()
  }

  // Chance alone moves the difference by about nine.
  expect (F64(found) - expected).abs() < 20.0
  expect found >= 125
}

test "a square's marks stay with the wind that blew at the time" {
  var hunt = plain_hunt()
  _ = hunt.play(:sniff(at("F5")))
  while hunt.now.wind() == :north { _ = hunt.play(:sniff(at("A1"))) }
  record = Record.of(hunt)
  expect ["F4", "F2", "H5"].map(label => record.sniffs_over(at(label)).map(mark => mark.1).first())
    == [some(Scent.strong), some(Scent.faint), none]
}

test "a last dig with two fifths of the best chance is rated forty" {
  var before = plain_situation()
  before.minute = 116
  before.chances[at("E6")] = 500_000
  before.chances[at("G6")] = 200_000
  opinion = judge(Turn { before, move: :dig(at("G6"), 1), outcome: :empty(6) })
  expect opinion.advice == :dig(at("E6"), 1) and opinion.rating == 40
}

test "with five minutes left in wood 503, he advises a dig, and rates a sniff at nothing" {
  var hunt = Hunt.in_wood(503, :clover)
  while hunt.now.minute < 115 and rival.choose(hunt.now) is some(move) { _ = hunt.play(move) }
  expect hunt.now.minutes_left() == 5
  opinion = judge(Turn { before: hunt.now, move: :sniff(at("K8")), outcome: :reaction(:bored) })
  expect opinion.advice is :dig(_, _) and opinion.rating == 0
}

fn his_morning(wood: Int, pig: Pig = :clover) -> Record {
  Record.of(rivals_hunt(Hunt.in_wood(wood, pig)))
}

test "he plans with the time and the rates of the pig that he's given" {
  expect Pig.all.map(pig => his_morning(4242, pig).score())
    == [107, 112, 79].map(last_find => Score { truffles: 3, last_find })
  first = his_morning(4242, :duchess).turns[0]
  expect first.move == :sniff(at("J5")) and first.end_minute() == 7
}

test "his last dig goes on for as long as the soil and the clock allow" {
  for (wood, start, move, truffles, end) in [
    (18, 114, Move.dig(at("G3"), 4), 3, 120),
    (35, 113, :dig(at("K5"), 5), 3, 119),
    (4, 112, :dig(at("C1"), 4), 2, 120),
  ] {
    morning = his_morning(wood)
    last = morning.turns.last() else panic("he made no move")
    expect (last.before.minute, last.move) == (start, move)
    expect (morning.end.found.size, morning.end.minute) == (truffles, end)
  }

  expect his_morning(4).turns.last()?.outcome == :empty(24)
}

// A sniff is written as its square, and a dig as its square and its minutes.
fn shorthand(record: Record) -> Text {
  record.turns
    .map(turn => match turn.move {
      :sniff(square) => grid.name(square)
      :dig(square, minutes) => "{grid.name(square)}/{minutes}"
    })
    .join(" ")
}

test "his digs stop short while there's time for another move" {
  expect shorthand(his_morning(18).until(114))
    == "F8 D8 B6 D2 F3 F2 G2 E1 F2/4 F2 F2/3 F2/2 F2/2 F2 G4 F4/3 F4 F3 F3/3 F3/3 "
      + "F3 D1 E2/4 E2/3 I3 G3/4"
  expect shorthand(his_morning(4242))
    == "C4 B3/3 B4/3 B5/3 B5 C4/3 C4 B3/1 D2 D2 C1/3 C1 C1/1 B2/3 B2 C1/1 C1 D2/3 "
      + "F1 H5 H7 H7 F5 F5 H6/3"
  expect his_morning(4242).score() == Score { truffles: 3, last_find: 107 }
}

type LateMinute = Int where 100 <= it <= 117
type Millionths = Int where 1 <= it <= 300_000

test "of two digs in one square that leave no time for more, the longer is never rated lower" (
  pig: Pig,
  minute: LateMinute,
  pig_at: Square,
  square: Square,
  hole: soil.Depth,
  chance: Millionths,
) {
  var before = Situation { ..plain_situation(), pig, minute, pig_at }
  before.chances[square] = chance
  before.holes[square] = hole
  var ratings = List<Int>()
  for minutes in 1..=(before.longest_dig(square) else 0) {
    move = Move.dig(square, minutes)
    if minute + before.cost(move) <= 117 { continue }
    outcome = Outcome.empty(before.depth_after(square, minutes))
    ratings.push(judge(Turn { before, move, outcome }).rating)
  }

  expect ratings == ratings.sorted()
}

// The hole at G3 is 12 cm deep. Of the truffles below that, 2 minutes reach 5 in 9, and 4 reach 8.
test "at 7:54 in wood 18, a last dig is rated by the truffles that it would reach" {
  before = his_morning(18).until(114).end
  ratings = [2, 3, 4].map(minutes => {
    outcome = Outcome.empty(before.depth_after(at("G3"), minutes))
    judge(Turn { before, move: :dig(at("G3"), minutes), outcome }).rating
  })

  expect ratings == [63, 84, 100]
}
