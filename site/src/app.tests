import test_tabs { css, open_tab, wait }
import ./reading { hawker_x, lit_tubes, numbers_in }

with test_tabs

test "the motor runs by itself, and flashes the signs" {
  tab = open_tab("/")
  expect lit_tubes(tab) == [1, 4, 5, 9]
  wait(1200ms)
  expect lit_tubes(tab) == [2, 3, 5, 8, 10]
}

test "the hawker takes two strides and boards the chopsticks, above his reflection" {
  tab = open_tab("/")
  for x in [94.0, 128.0, 275.0] {
    expect tab.count(css(".hawker .hop")) == 1 and hawker_x(tab) == x
    expect numbers_in(tab, ".mirrored-hawker .hop", "style")[0]
      == numbers_in(tab, ".hawker .hop", "style")[0]
    wait(1s)
  }
}

test "when he falls he goes dark, and he walks home to try again" {
  tab = open_tab("/")
  wait(3300ms)
  expect tab.count(css(".hawker .hop")) == 1 and tab.count(css(".hawker .lit")) == 0
  wait(3800ms)
  expect tab.count(css(".hawker .lit")) > 0 and hawker_x(tab) == 94.0
}
