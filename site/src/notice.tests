import test_tabs { BrowserTab, css, wait }
import ./helpers/charting { marked_tick }
import ./helpers/opening { Device, laptop, open_page, open_street, phone }
import ./helpers/reading { advice_line, forecast_line, gears_shown, lit_tubes, the_notice }
import ./helpers/working { make }
import ./rules/streets

with test_tabs

const bus_gear = "Bus gear: 16 teeth"

test "the bus's bay says that it's sealed" {
  tab = open_page()
  tab.click("Spare gear 1: 8 teeth")
  tab.click(each("Bus gear: 16 teeth", "Bus cam: sealed lobe 1", "Wire 9: the bus’s roof"))
  expect tab.is_visible(the_notice())
  expect gears_shown(tab) == "16 16 - 16 16 8 16" and lit_tubes(tab) == [1, 4, 5, 9]
}

test "three clicks on the bus's gear show one notice, which leaves the crank free" {
  tab = open_street(0)
  for _ in 0..3 { tab.click(bus_gear) }
  wait(500ms)
  expect tab.count(the_notice()) == 1
  expect not tab.bounding_box(the_notice()).overlaps(tab.bounding_box("Crank one tick"))
  tab.click("Crank one tick")
  expect marked_tick(tab) == 1.0 and tab.count(the_notice()) == 1
}

const within_reach = "button, .hotspot, .lobe, .relay, [data-row], .advice"

// The notice is there once, all in the window, for a screen reader too, and it hides nothing that
// can be pressed and no hint.
fn expect_notice_in_the_clear(tab: BrowserTab, device: Device) {
  expect tab.count(the_notice()) == 1 and tab.count(the_notice(within: "[aria-live]")) == 1
  box = tab.bounding_box(the_notice())
  expect 0.0 <= box.x and box.x + box.width <= F64(device.width)
  expect 0.0 <= box.y and box.y + box.height <= F64(device.height)
  expect tab.bounding_boxes(css(within_reach)).filter(it => it.overlaps(box)) == []
}

test "however the bay is pressed, the notice is in view and covers nothing" {
  set_time_limit(3m)
  (number, device) = (each(0, 7), each(laptop, phone))
  tab = open_street(number, device: device)
  bay = streets.all[number].machine().sealed_bay()
  var sealed: List<Text> = [
    "[data-mount='{bay}'] .ring",
    "[data-plug='{bay * 2}'] .ring",
    "[data-bay='{bay}'] + g .hotspot:last-child .ring",
    "[data-row='{bay * 2 + 1}'] > g:last-child",
  ]

  if number == 7 { sealed.push("[data-relay='{bay * 2}'] .ring") }
  for part in sealed {
    for _ in 0..2 { tab.click(css(part)) }
    wait(500ms)
    expect_notice_in_the_clear(tab, device)
    tab.scroll_by(css(".advice"), 0, 2000)
    expect_notice_in_the_clear(tab, device)
    tab.scroll_by(css(".advice"), 0, -2000)
    wait(5s)
    expect tab.count(the_notice()) == 0
  }
}

test "the notice moves nothing from under the pointer, whatever the forecast's length" {
  set_time_limit(2m)
  tab = open_street(0, device: each(laptop, phone))
  if each(false, true) {
    make(tab, :swap_wires(0, 5))
    expect forecast_line(tab) == "He can’t set off, since tube 1 never lights."
  }

  tab.press("h")
  tab.focus(bus_gear)
  before = tab.bounding_boxes(css(within_reach))
  tab.press("enter")
  box = tab.bounding_box(the_notice())
  expect tab.bounding_boxes(css(within_reach)) == before and not before.any(it => it.overlaps(box))
  expect advice_line(tab).contains("The night fitter says")
}

test "the notice goes five seconds after the last press, even with the pointer on it" {
  tab = open_street(0)
  tab.click(bus_gear)
  wait(3s)
  tab.click(bus_gear)
  tab.hover(the_notice())
  wait(4900ms)
  expect tab.count(the_notice()) == 1
  wait(200ms)
  expect tab.count(the_notice()) == 0
}

test "the notice goes at the next change of any kind" {
  tab = open_street(0)
  make(tab, :file(0, 0))
  tab.click(bus_gear)
  expect tab.count(the_notice()) == 1
  match each(0..4) {
    0 => make(tab, :file(1, 6))
    1 => make(tab, :swap_wires(0, 1))
    2 => tab.click("Undo")
    else => tab.click("Put everything back")
  }

  expect tab.count(the_notice()) == 0
}

test "a held gear stays held through the notice, which goes when the gear is put down" {
  tab = open_street(0)
  tab.click("Spare gear 2: 16 teeth")
  expect advice_line(tab)
    == "Now choose the gear, stud or peg to swap it with. Escape puts it back."
  tab.click(bus_gear)
  expect tab.is_visible(the_notice()) and tab.is_disabled("Undo")
  expect tab.attribute(css(".held"), "aria-label") == "Spare gear 2: 16 teeth"
  tab.click("Tea room gear: none")
  expect gears_shown(tab) == "16 16 16 16 16 8 -"
  expect tab.count(css(".held")) == 0 and tab.count(the_notice()) == 0
}
