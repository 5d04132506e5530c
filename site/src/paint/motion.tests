import ../rules/grid { at }
import ../rules/situation { plain_situation }

test "the pig trots to her square at a steady speed, and stops there" {
  record = Record { turns: [], end: plain_situation() }
  var motion = Motion(record, at("F8"))
  motion.advance(record, at("D8"), 0.1)
  expect motion.pig == center(at("E8")) and motion.is_walking and motion.faces_west
  motion.advance(record, at("D8"), 5.0)
  expect motion.pig == center(at("D8")) and not motion.is_walking
}

test "the glow flows to the new odds, and settles there" {
  var record = Record { turns: [], end: plain_situation() }
  var motion = Motion(record, at("F8"))
  record.end.chances[at("B2")] = 500_000
  motion.advance(record, at("F8"), 0.1)
  expect 0.1 < motion.chances[at("B2")] < 0.4
  motion.advance(record, at("F8"), 5.0)
  expect motion.chances[at("B2")].is_near(0.5, 1e-6)
    and motion.chances[at("B3")].is_near(0.01, 1e-6)
}
