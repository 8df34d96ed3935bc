expect cut("#......#") == [:raised, :blank, :blank, :blank, :blank, :blank, :blank, :raised]

test "the second follower is a quarter of a turn behind the first" {
  expect place_under(0, 0) == 0 and place_under(1, 0) == 6
  expect place_under(0, 47) == 0 and place_under(0, 48) == 1
  expect place_under(1, 95) == 7 and place_under(1, 96) == 0
}
