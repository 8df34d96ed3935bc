const row: List<Sign> = [:stall, :arrow, :bus]

expect route(row) == [0, 1, 4, 5]
expect tube_name(row, 4) == "the bus’s roof" and tube_name(row, 5) == "the bus’s window"

test "an arrow is a dead end that he prefers to the way on" {
  expect neighbors(row) == [[1], [2, 4, 0], [3, 1], [2], [5, 1], [4]]
}

test "with no arrow, each tube is beside the next and then the last" {
  expect neighbors([:stall, :gym, :bus]) == [[1], [2, 0], [3, 1], [4, 2], [5, 3], [4]]
}
