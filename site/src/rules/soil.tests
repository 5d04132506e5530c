test "each soil has its own time to the bottom" {
  expect Soil.all.map(soil => soil.minutes_between(0, bottom)) == [5, 10, 15]
  expect Soil.clay.minutes_between(6, 10) == 2
  expect Soil.clay.depth_after(6, 2) == 12
}

test "three quarters of all truffles lie in the top half of the soil" {
  expect List.filled_by(lot_count, lot => depth_for(lot)).count(depth => depth <= 15) == 675
  expect chance_to_reach(0, 15) == 0.75
  expect chance_to_reach(15, bottom) == 1.0
}
