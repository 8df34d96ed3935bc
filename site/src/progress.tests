// Which streets are done, and which can be chosen.
import test_tabs { BrowserTab, css, role, wait }
import ./helpers/opening { open_page, streets_done }
import ./helpers/reading { lit_tubes, tubes_on_closed_relays }
import ./helpers/working { follow_hints, wait_for_delivery }

with test_tabs

fn street_shown(tab: BrowserTab) -> Text { tab.texts(css(".street-name strong"))[0] }

test "each street can be played to its receipt, which leads to the next" {
  set_time_limit(3m)
  done = each(0..8)
  names = [
    "Lantern Row", "Wet Market", "Diversion Road", "Mangle Lane", "Terminus Parade",
    "Contrary Wharf", "Dawdle Street", "Last Resort", "Lantern Row",
  ]
  sums = [
    "19 20 1",
    "99 100 1",
    "499 500 1",
    "4,999 5,000 1",
    "999,999 1,000,000 1",
    "19,999,999 20,000,000 1",
    "499,999,999 500,000,000 1",
    "9,999,999,999 10,000,000,000 1",
  ]
  tab = open_page(progress: streets_done(done))
  expect street_shown(tab) == names[done]
  follow_hints(tab)
  tab.click("Fast")
  wait_for_delivery(tab)
  expect lit_tubes(tab) == tubes_on_closed_relays(tab)
  wait(6s)
  expect tab.texts(css(".receipt dd")).join(" ") == sums[done]
  expect tab.has_text(css(".receipt"), "circular") == (done == 7)
  tab.click("Follow the bus to {names[done + 1]}")
  expect street_shown(tab) == names[done + 1] and tab.count(css(".receipt")) == 0
  expect tab.is_disabled("Undo") and tab.is_enabled("Hint")
  tab.reload()
  expect street_shown(tab) == names[done + 1] and tab.count(css(".stop.paid")) == done + 1
}

test "a player who finished the five old streets finds Contrary Wharf, and the way there" {
  set_time_limit(2m)
  tab = open_page(progress: streets_done(5))
  expect street_shown(tab) == "Contrary Wharf"
  expect tab.texts(css(".stop.paid")) == ["1", "2", "3", "4", "5"]
  tab.click(role(:tab, "Terminus Parade"))
  follow_hints(tab)
  tab.click("Fast")
  wait_for_delivery(tab)
  wait(6s)
  expect tab.is_visible("Follow the bus to Contrary Wharf")
  expect not tab.has_text(css(".receipt"), "circular")
}

test "a street can't be chosen until the bus has gone there" {
  tab = open_page(progress: streets_done(1))
  expect tab.is_enabled(role(:tab, "Wet Market")) and tab.is_disabled(role(:tab, "Diversion Road"))
}

test "a save that makes no sense starts the route again" {
  expect street_shown(open_page(progress: each("bun", `{"streets_done": 9}`))) == "Lantern Row"
}
