// Lets a test name a square as the player sees it.
pub fn at(label: Str) -> Square {
  square_at(Int(label[0]) - 65, Int(label[1]) - 49) else panic("{label} isn't in the wood")
}

expect name(0) == "A1" and name(10) == "K1" and name(87) == "K8"

test "a walk takes a minute for every two steps, rounded up" {
  expect walk_minutes(at("C3"), at("C3")) == 0
  expect walk_minutes(at("C3"), at("D4")) == 1
  expect walk_minutes(at("C3"), at("E1")) == 1
  expect walk_minutes(at("C3"), at("C6")) == 2
  expect walk_minutes(at("K8"), at("A1")) == 5
}
