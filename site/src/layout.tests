// How the page fits a phone and a laptop's window.
import test_tabs { BrowserTab, css, role }
import ./helpers/opening { Device, laptop, open_page, open_street, phone }
import ./helpers/reading { advice_line }
import ./helpers/working { make }
import ./rules/streets

with test_tabs

test "the page fits a phone, and the controls are on a laptop's first screen" {
  tab = open_street(each(0, 5, 6, 7))
  box = tab.bounding_box(css(".desk"))
  expect box.y + box.height <= 802.0
  tab.resize(390, 800)
  expect not tab.overflows_horizontally(css("html"))
}

test "all eight streets' buttons fit a phone, in one row" {
  tab = open_page(device: Device { ..phone, height: 800, has_touch_screen: each(false, true) })
  boxes = List.filled_by(8, i => tab.bounding_box(role(:tab, streets.all[i].name)))
  for i, box in boxes {
    left = if i == 0 { 0.0 } else { boxes[i - 1].x + boxes[i - 1].width - 0.1 }
    expect left <= box.x
      and box.x + box.width <= 390.0
      and box.width >= 24.0
      and box.y == boxes[0].y
  }

  expect not tab.overflows_horizontally(css(".stops"))
    and not tab.overflows_horizontally(css("html"))
}

test "every control fits a phone, with the two cranks side by side" {
  tab = open_page(device: Device { ..phone, height: 800, has_touch_screen: each(false, true) })
  tab.click("Stop the motor")
  labels = [
    "Hint",
    "Chart",
    "Undo",
    "Put everything back",
    "Start the motor",
    "Slow",
    "Usual",
    "Fast",
  ]
  (back, forward) = (tab.bounding_box("Crank back one tick"), tab.bounding_box("Crank one tick"))
  for box in labels.map(label => tab.bounding_box(label)) + [back, forward] {
    expect box.x >= 0.0 and box.x + box.width <= 390.0 and box.width >= 24.0
  }

  expect back.y == forward.y and back.x + back.width <= forward.x
}

const two_lines_of_forecast = 45.0

// Asks for a hint, and expects it to be in view with no scrolling, even if the forecast took two
// lines.
fn expect_hint_in_view(tab: BrowserTab) {
  tab.press("h")
  expect tab.bounding_box(css("header")).y == 0.0
  (outlook, advice) = (tab.bounding_box(css(".outlook")), tab.bounding_box(css(".advice.hint")))
  top = min(outlook.y, tab.bounding_box(css(".controls")).y)
  expect max(advice.y, top + two_lines_of_forecast) + advice.height <= 800.0
  expect advice.x >= 0.0 and advice.x + advice.width <= 1280.0
}

test "the whole of every hint is in view in a window of 1280 by 800" {
  set_time_limit(3m)
  number = each(0..streets.count)
  street = streets.all[number]
  tab = open_street(number)
  for change in street.solution {
    expect_hint_in_view(tab)
    make(tab, change)
  }

  // The longest hints name two sockets, a contrary relay and the stall.
  if street.machine().has_spare_relays() {
    contrary =
      street.mended_machine().relays.find(:contrary) else panic("every such street has one")
    make(tab, :swap_relays(1, contrary))
    expect_hint_in_view(tab)
    expect advice_line(tab)
      .contains("contrary relay in the Bun stall bay’s right socket with the plain relay in")
  }
}

test "a hint that names two sockets is in view beside a touch screen's larger buttons too" {
  set_time_limit(2m)
  tab = open_street(5, device: Device { ..laptop, has_touch_screen: true })
  for change in streets.all[5].solution[..3] { make(tab, change) }
  expect_hint_in_view(tab)
  expect advice_line(tab)
    .contains("right socket with the slow relay in the Florist bay’s left socket")
}
