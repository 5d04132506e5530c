import ./grid { at }
import ./situation { plain_situation }

test "with nothing to go on, he sniffs" { expect choose(plain_situation()) is some(:sniff(_)) }

test "he digs where he's sure" {
  var now = plain_situation()
  now.chances[at("F6")] = 950_000
  expect choose(now)?.square() == at("F6") and choose(now) is some(:dig(_, _))
}

test "he spends his last minutes digging, since it's too late to follow a scent" {
  var now = plain_situation()
  now.chances[at("E6")] = 50_000
  now.minute = 115
  expect choose(now) == :dig(at("E6"), 2)
  now.minute = 118
  expect choose(now) is none
}

test "of two equal bets, he takes the softer soil" {
  var now = plain_situation()
  now.chances[at("F7")] = 900_000
  now.chances[at("G6")] = 900_000
  expect choose(now)?.square() == at("G6")
}
