import ./grid { at }

fn fan_picture(wind: Wind, nose: Square) -> Text {
  marks = List.filled_by(grid.square_count, square => match wind.carries(square, nose) {
    :nothing => "."
    :faint => "o"
    :strong => "#"
  })

  marks.chunks(grid.columns).map(row => row.join("")).join("\n")
}

test "the fan opens toward a north wind" {
  expect fan_picture(:north, at("E5")) == """
    ...........
    ..ooooo....
    ..ooooo....
    ...###.....
    ....#......
    ...........
    ...........
    ...........
    """
}

test "a diagonal fan stops at the edge of the wood, and doesn't wrap around" {
  expect fan_picture(:south_east, at("I2")) == """
    ...........
    ........##o
    ........##o
    ........ooo
    ........ooo
    ...........
    ...........
    ...........
    """
}

expect Wind.north.veered(2) == :east and Wind.north.veered(-1) == :north_west
