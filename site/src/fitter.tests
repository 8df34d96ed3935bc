import test_tabs { BrowserTab, css }
import ./helpers/opening { Device, laptop, open_page, open_street }
import ./helpers/reading { advice_line, forecast_line }
import ./helpers/working { make }
import ./rules/streets

with test_tabs

test "each hint rings the parts that it names, and doing as he says mends the street" {
  tab = open_page()
  steps: List<(Text, List<Text>)> = [
    ("File lobe 7 off the Noodles cam.", ["Noodles cam: file off lobe 7"]),
    (
      "Give the Tea room bay the 16-tooth gear from the spares.",
      ["Tea room gear: none", "Spare gear 2: 16 teeth"],
    ),
    ("Swap plugs 7 and 8.", ["Wire 7: the bent toothbrush", "Wire 8: the flicked toothbrush"]),
  ]

  for (words, parts) in steps {
    expect tab.count(css(".hinted")) == 0
    tab.click("Hint")
    expect advice_line(tab) == "The night fitter says: “{words}”"
    expect tab.count(css(".hinted")) == parts.size
    for part in parts { tab.press_in(css(".hinted[aria-label='{part}']"), "enter") }
  }

  expect forecast_line(tab).contains("That’s the timing") and tab.is_disabled("Hint")
}

test "he notices a lobe that shouldn't have been filed" {
  tab = open_page()
  tab.click("Bun stall cam: file off lobe 2")
  tab.press("h")
  expect advice_line(tab).contains("Put lobe 2 back on the Bun stall cam.")
}

test "on Contrary Wharf he gives its five repairs, and names each relay by its kind and place" {
  tab = open_street(5)
  repairs = [
    "Swap the plain relay in the Anchors bay’s right socket with the spare contrary relay.",
    "File lobe 4 off the Conjurer cam.",
    "Swap the plain relay in the Clocks bay’s left socket with the spare slow relay.",
    "Swap the plain relay in the Clocks bay’s right socket with the slow relay in the Florist bay’s left socket.",
    "Give the Florist bay the 16-tooth gear from the spares.",
  ]

  for i, change in streets.all[5].solution {
    tab.click("Hint")
    expect advice_line(tab) == "The night fitter says: “{repairs[i]}”"
    if change is :swap_relays(a, b) {
      expect tab.count(css(".hinted")) == 2
      for slot in [a, b] { expect tab.count(css("[data-relay='{slot}'] .hinted")) == 1 }
    }

    make(tab, change)
  }

  expect tab.is_disabled("Hint")
}

const two_lines_of_forecast = 45.0

// Asks for a hint, and expects it to be in view with no scrolling, even if the forecast took two
// lines.
fn expect_hint_in_view(tab: BrowserTab) {
  tab.press("h")
  expect tab.bounding_box(css("header")).y == 0.0
  (outlook, advice) = (tab.bounding_box(css(".outlook")), tab.bounding_box(css(".advice.hint")))
  top = min(outlook.y, tab.bounding_box(css(".controls")).y)
  expect max(advice.y, top + two_lines_of_forecast) + advice.height <= 800.0
  expect advice.x >= 0.0 and advice.x + advice.width <= 1280.0
}

test "the whole of every hint is in view in a window of 1280 by 800" {
  set_time_limit(3m)
  number = each(0..streets.count)
  street = streets.all[number]
  tab = open_street(number)
  for change in street.solution {
    expect_hint_in_view(tab)
    make(tab, change)
  }

  // The longest hints name two sockets, a contrary relay and the stall.
  if street.machine().has_spare_relays() {
    contrary =
      street.mended_machine().relays.find(:contrary) else panic("every such street has one")
    make(tab, :swap_relays(1, contrary))
    expect_hint_in_view(tab)
    expect advice_line(tab)
      .contains("contrary relay in the Bun stall bay’s right socket with the plain relay in")
  }
}

test "a hint that names two sockets is in view beside a touch screen's larger buttons too" {
  set_time_limit(2m)
  tab = open_street(5, device: Device { ..laptop, has_touch_screen: true })
  for change in streets.all[5].solution[..3] { make(tab, change) }
  expect_hint_in_view(tab)
  expect advice_line(tab)
    .contains("right socket with the slow relay in the Florist bay’s left socket")
}
