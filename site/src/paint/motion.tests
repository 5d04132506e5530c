import ../rules/grid { at }
import ../rules/situation { plain_situation }

test "the pig trots to her square at a steady speed, and stops there" {
  record = Record { turns: [], end: plain_situation() }
  var motion = Motion(record, at("F8"))
  motion.advance(record, at("D8"), 0.1)
  expect motion.pig == center(at("E8")) and motion.is_walking and motion.faces_west
  motion.advance(record, at("D8"), 5.0)
  expect motion.pig == center(at("D8")) and not motion.is_walking
}
