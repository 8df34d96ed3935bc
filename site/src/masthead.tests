// The button of the street that's being played opens it afresh.
import random
import test_tabs { BrowserTab, becomes_true, css, role, wait }
import ./helpers/charting { marked_tick }
import ./helpers/opening { open_finished_route, open_street, phone }
import ./helpers/reading { expect_machine, forecast_line, his_tube, the_notice }
import ./helpers/working { crank, follow_hints, make }
import ./rules/machine { Change }
import ./rules/meddling { random_change }
import ./rules/streets

with test_tabs

fn expect_fresh_start(tab: BrowserTab) {
  expect marked_tick(tab) == 0.0 and his_tube(tab) == ["1"]
  expect tab.is_visible("Stop the motor") and tab.is_disabled("Crank back one tick")
}

test "a street's own button frees him from an arrow, and keeps the changes for Undo" {
  set_time_limit(3m)
  changes = [Change.swap_wires(7, 3), :file(2, 6), :swap_wires(6, 0)]
  tab = open_street(3)
  for change in changes { make(tab, change) }
  crank(tab, 130)
  expect his_tube(tab) == ["8"]
  tab.click(role(:tab, "Mangle Lane"))
  expect_fresh_start(tab)
  expect forecast_line(tab).contains("He’s held in the arrows.")
  expect becomes_true(1s, () => tab.is_enabled("Crank back one tick")) and marked_tick(tab) == 1.0
  for made in reverse 0..=3 {
    expect_machine(tab, streets.all[3].machine().after(changes[..made]))
    expect tab.is_enabled("Undo") == (made > 0)
    tab.press("ctrl+z")
  }
}

test "during the sale or at the receipt, it brings back the broken street, which stays done" {
  set_time_limit(2m)
  tab = open_street(0)
  follow_hints(tab)
  crank(tab, 54)
  is_at_receipt = each(false, true)
  wait(if is_at_receipt { 6s } else { 3s })
  expect tab.is_visible(css(if is_at_receipt { ".receipt" } else { ".subtitle" }))
  tab.click(role(:tab, "Lantern Row"))
  expect_fresh_start(tab)
  expect forecast_line(tab)
    == "He reaches tube 3, the dipped chopsticks. Tube 4 lights 3 ticks too soon."
  expect tab.is_disabled("Undo")
  expect tab.texts(css(".stop.paid")) == ["1"] and tab.is_enabled(role(:tab, "Wet Market"))
  always(() => tab.count(css(".receipt, .subtitle, .bus-gone")) == 0, () => wait(7s))
}

// Leaves Lantern Row in any state: changed, cranked, delivered, or with a part held and the notice
// up.
fn play_about(tab: BrowserTab, seed: u64) {
  var dice = random.new(seed)
  if seed % 3 == 0 { follow_hints(tab) }
  crank(tab, 50 + dice.below(10))
  if tab.is_disabled("Fast") {
    wait(Duration.from_ms(dice.below(8000)))
    return
  }

  for _ in 0..3 {
    make(tab, random_change(streets.all[0].machine(), edit dice))
  }

  tab.click(["Slow", "Usual", "Fast"][dice.below(3)])
  tab.press("h")
  tab.press_in(css("[data-plug='{dice.below(8)}'] .hotspot"), "enter")
  tab.press_in("Bus gear: 16 teeth", "enter")
}

fn all_that_shows(tab: BrowserTab) -> (Text, F64, List<Text>, List<Text>, Text?, Text?) {
  marked = tab.texts(css(".held, .hinted, .taken, .paid, .plug.live, .number-filed"))
  (
    tab.screen(),
    marked_tick(tab),
    marked,
    tab.texts(the_notice()),
    tab.stored(:local, "logbooks"),
    tab.stored(:local, "progress"),
  )
}

test "from any state, it does just what coming back from another street does, and saves nothing" {
  set_time_limit(3m)
  seed = u64(each(0..8))
  tabs = ["staying", "leaving"].map(browser => open_finished_route(browser: browser))
  for tab in tabs { play_about(tab, seed) }
  saved = tabs[0].stored(:local, "logbooks")
  own_button = role(:tab, "Lantern Row")
  for name in ["Wet Market", "Lantern Row"] { tabs[1].click(role(:tab, name)) }
  match seed % 4 {
    0 => tabs[0].click(own_button)
    1 => tabs[0].tap(own_button)
    2 => tabs[0].press_in(own_button, "enter")
    else => tabs[0].press_in(own_button, "space")
  }

  expect all_that_shows(tabs[0]) == all_that_shows(tabs[1])
  expect tabs[0].stored(:local, "logbooks") == saved and tabs[0].count(css(".stop.paid")) == 8
}

test "it takes a phone's cellar back to the motor, as a visit to another street does" {
  tab = open_street(0, device: phone)
  tab.scroll_by(css("#cellar-frame"), 300, 0)
  expect tab.bounding_box(css("#cellar")).x == -300.0
  tab.tap(role(:tab, "Lantern Row"))
  expect tab.bounding_box(css("#cellar")).x == 0.0
}

test "nothing else among the streets' buttons opens it afresh" {
  tab = open_street(0)
  crank(tab, 3)

  // This is a street that hasn't been reached.
  box = tab.bounding_box(role(:tab, "Wet Market"))
  row = tab.bounding_box(css(".stops"))
  tab.point_at(css(".stops"), box.x + box.width / 2.0 - row.x, row.height / 2.0)
  tab.pointer_down()
  tab.pointer_up()
  tab.focus(role(:tab, "Lantern Row"))
  for key in ["right", "home", "tab"] { tab.press(key) }
  expect marked_tick(tab) == 3.0
}

// The speed that's chosen, whether the knife switch is closed, and whether the title is lit.
fn settings(tab: BrowserTab) -> (List<Text>, Bool, Bool) {
  (
    tab.texts(css("[aria-label='Motor speed'] [aria-pressed='true']")),
    tab.attribute("Knife switch for the steady tubes", "aria-pressed") == "true",
    tab.count(css("h1 .lit")) == 1,
  )
}

test "the speed and the knife switch outlast opening a street, but not a reload" {
  tab = open_street(1)
  tab.click("Fast")
  tab.click("Knife switch for the steady tubes")

  // The first click goes to Lantern Row, and the second is on its own button.
  for _ in 0..2 {
    tab.click(role(:tab, "Lantern Row"))
    expect settings(tab) == (["Fast"], false, false)
  }

  tab.reload()
  expect settings(tab) == (["Usual"], true, true)
}
