test "numbers go bay by bay, left and then right" {
  numbers: List<Size> = [0, 1, 2, 3, 9]
  expect numbers.map(bay_of) == [0, 0, 1, 1, 4]
  expect numbers.map(side_name) == ["left", "right", "left", "right", "right"]
  for number in numbers { expect number_at(bay_of(number), side_of(number)) == number }
  expect count_in(5) == 10
}
