import test_tabs { css, wait }
import ../helpers/opening { open_page }
import ../helpers/reading { lit_tubes, numbers_in }
import ../helpers/working { hold_key }

with test_tabs

test "the motor runs by itself, and flashes the signs" {
  tab = open_page()
  expect lit_tubes(tab) == [1, 4, 5, 9]
  wait(1200ms)
  expect lit_tubes(tab) == [2, 3, 5, 8, 10]
}

test "a stopped motor stays still, and can be cranked a tick at a time" {
  tab = open_page()
  tab.click("Stop the motor")
  wait(5s)
  expect lit_tubes(tab) == [1, 4, 5, 9]
  tab.click("Crank one tick")
  tab.press(".")
  expect lit_tubes(tab) == [1, 4, 5, 9]
  tab.press(".")
  expect lit_tubes(tab) == [1, 3, 5, 8, 9]
  tab.press("p")
  expect tab.is_visible("Stop the motor")
}

test "a held P stops the motor once, but a held crank goes on turning it" {
  tab = open_page()
  hold_key(tab, "p", each(1..=4))
  expect tab.is_visible("Start the motor")
  hold_key(tab, ".", 2)
  expect lit_tubes(tab) == [1, 3, 5, 8, 9]
}

test "the motor runs at the speed that's chosen" {
  (label, ticks) = each(("Slow", 5.0), ("Usual", 14.0), ("Fast", 32.0))
  tab = open_page()
  tab.click(label)
  wait(500ms)
  before = numbers_in(tab, ".windings", "transform")[0]
  wait(2s)
  expect ((numbers_in(tab, ".windings", "transform")[0] - before) / 30.0).round() == ticks
}

test "changes are undone one at a time, and so is putting everything back" {
  tab = open_page()
  tab.click("Put everything back")
  expect tab.is_disabled("Undo")
  tab.click("Noodles cam: file off lobe 2")
  tab.click("Noodles cam: file off lobe 3")
  tab.click("Put everything back")
  expect tab.count(css(".lobe-filed")) == 0
  for filed in [2, 1, 0, 0] {
    tab.press("ctrl+z")
    expect tab.count(css(".lobe-filed")) == filed
  }

  expect tab.is_disabled("Undo")
}

test "the Chart button brings the chart into view" {
  tab = open_page()
  tab.click("Chart")
  wait(1s)
  expect tab.bounding_box(css("#chart")).y < 600.0
}
