import test_tabs { css, open_tab, wait }

with test_tabs

test "the motor runs by itself, and flashes the signs" {
  tab = open_tab("/")
  expect tab.count(css(".tube.on[data-tube='0']")) == 1
  wait(1200ms)
  expect tab.count(css(".tube.on[data-tube='0']")) == 0
  expect tab.count(css(".tube.on[data-tube='1']")) == 1
}
