import test_tabs { css, open_tab, wait }

with test_tabs

test "the motor runs by itself, and flashes the signs" {
  tab = open_tab("/")
  expect tab.count(css("[data-tube='0'] .lit")) > 0
  wait(1200ms)
  expect tab.count(css("[data-tube='0'] .lit")) == 0
  expect tab.count(css("[data-tube='1'] .lit")) > 0
}
