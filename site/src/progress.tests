import test_tabs { BrowserTab, css, role, wait }
import ./helpers/opening { open_page, open_street, streets_done }
import ./helpers/reading { expect_machine, fed_tubes, forecast_line, lit_tubes }
import ./helpers/working { crank, follow_hints, make, wait_for_delivery }
import ./rules/machine { Change }
import ./rules/streets

with test_tabs

fn street_shown(tab: BrowserTab) -> Text { tab.texts(css(".street-name strong"))[0] }

test "each street can be played to its receipt, which leads to the next" {
  set_time_limit(3m)
  done = each(0..8)
  names = [
    "Lantern Row", "Wet Market", "Diversion Road", "Mangle Lane", "Terminus Parade",
    "Contrary Wharf", "Dawdle Street", "Last Resort", "Lantern Row",
  ]
  sums = [
    "19 20 1",
    "99 100 1",
    "499 500 1",
    "4,999 5,000 1",
    "999,999 1,000,000 1",
    "19,999,999 20,000,000 1",
    "499,999,999 500,000,000 1",
    "9,999,999,999 10,000,000,000 1",
  ]
  tab = open_page(progress: streets_done(done))
  expect street_shown(tab) == names[done]
  follow_hints(tab)
  tab.click("Fast")
  wait_for_delivery(tab)
  expect lit_tubes(tab) == fed_tubes(tab)
  wait(6s)
  expect tab.texts(css(".receipt dd")).join(" ") == sums[done]
  expect tab.has_text(css(".receipt"), "circular") == (done == 7)
  tab.click("Follow the bus to {names[done + 1]}")
  expect street_shown(tab) == names[done + 1] and tab.count(css(".receipt")) == 0
  expect tab.is_disabled("Undo") and tab.is_enabled("Hint")
  tab.reload()
  expect street_shown(tab) == names[done + 1] and tab.count(css(".stop.paid")) == done + 1
}

test "a player who finished the five old streets finds Contrary Wharf, and the way there" {
  set_time_limit(2m)
  tab = open_page(progress: streets_done(5))
  expect street_shown(tab) == "Contrary Wharf"
  expect tab.texts(css(".stop.paid")) == ["1", "2", "3", "4", "5"]
  tab.click(role(:tab, "Terminus Parade"))
  follow_hints(tab)
  tab.click("Fast")
  wait_for_delivery(tab)
  wait(6s)
  expect tab.is_visible("Follow the bus to Contrary Wharf")
  expect not tab.has_text(css(".receipt"), "circular")
}

test "a street can't be chosen until the bus has gone there" {
  tab = open_page(progress: streets_done(1))
  expect tab.is_enabled(role(:tab, "Wet Market")) and tab.is_disabled(role(:tab, "Diversion Road"))
}

test "a look at an earlier street loses no work, and replaying it loses no progress" {
  set_time_limit(2m)
  tab = open_page(progress: streets_done(4))
  tab.click("Gym cam: file off lobe 6")
  tab.press_in("Wire 12: the flicked toothbrush", "enter")
  tab.click(role(:tab, "Lantern Row"))
  expect tab.count(css(".lobe-filed")) == 0 and tab.count(css(".held")) == 0
  follow_hints(tab)
  wait_for_delivery(tab)
  tab.click(role(:tab, "Terminus Parade"))
  wait(7s)
  expect tab.is_visible("Gym cam: put back lobe 6") and tab.count(css(".stop.paid")) == 4
  expect tab.count(css(".subtitle")) == 0 and tab.count(css(".receipt")) == 0
}

test "a reload loses no work" {
  tab = open_page(progress: streets_done(4))
  tab.click("Gym cam: file off lobe 6")
  tab.reload()
  expect tab.is_visible("Gym cam: put back lobe 6")
}

test "a reload may take away a promised delivery, but it keeps every change" {
  changes = [Change.swap_gears(2, 3), :file(1, 0), :swap_wires(0, 4), :swap_wires(1, 5)]
  tab = open_street(1)
  crank(tab, 6)
  for change in changes { make(tab, change) }
  expect forecast_line(tab).contains("That’s the timing")
  tab.reload()
  expect forecast_line(tab).contains("Tube 2 lights 4 ticks too soon")
  expect_machine(tab, streets.all[1].machine().after(changes))
}

test "putting everything back can still be undone after a look at another street" {
  tab = open_page(progress: streets_done(4))
  tab.click("Gym cam: file off lobe 6")
  tab.click("Put everything back")
  tab.click(role(:tab, "Lantern Row"))
  tab.click(role(:tab, "Terminus Parade"))
  tab.press("ctrl+z")
  expect tab.is_visible("Gym cam: put back lobe 6")
}

test "a save that makes no sense starts the route again" {
  expect street_shown(open_page(progress: each("bun", `{"streets_done": 9}`))) == "Lantern Row"
}
