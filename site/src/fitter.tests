import test_tabs { BrowserTab, css, wait }
import ./helpers/opening { open_page, open_street }
import ./helpers/reading { advice_line, forecast_line }
import ./helpers/working { make, wait_for_delivery }
import ./rules/streets

with test_tabs

// The hint should have these words, and ring just these parts.
fn expect_hint_and_follow_it(tab: BrowserTab, words: Str, parts: [Text]) {
  expect tab.count(css(".hinted")) == 0
  tab.click("Hint")
  expect advice_line(tab) == "The night fitter says: “{words}”"
  expect tab.count(css(".hinted")) == parts.size
  for part in parts { tab.press_in(css(".hinted[aria-label='{part}']"), "enter") }
}

test "each hint rings the parts that it names, and doing as he says mends the street" {
  tab = open_page()
  steps: List<(Text, List<Text>)> = [
    ("File lobe 7 off the Noodles cam.", ["Noodles cam: file off lobe 7"]),
    (
      "Give the Tea room bay the 16-tooth gear from the spares.",
      ["Tea room gear: none", "Spare gear 2: 16 teeth"],
    ),
    ("Swap plugs 7 and 8.", ["Wire 7: the bent toothbrush", "Wire 8: the flicked toothbrush"]),
  ]

  for (words, parts) in steps { expect_hint_and_follow_it(tab, words, parts) }
  expect forecast_line(tab).contains("That’s the timing") and tab.is_disabled("Hint")
}

test "he notices a lobe that shouldn't have been filed" {
  tab = open_page()
  tab.click("Bun stall cam: file off lobe 2")
  tab.press("h")
  expect advice_line(tab).contains("Put lobe 2 back on the Bun stall cam.")
}

test "on Contrary Wharf he gives its five repairs, and names each relay by its kind and place" {
  tab = open_street(5)
  repairs = [
    "Swap the plain relay in the Anchors bay’s right socket with the spare contrary relay.",
    "File lobe 4 off the Conjurer cam.",
    "Swap the plain relay in the Clocks bay’s left socket with the spare slow relay.",
    "Swap the plain relay in the Clocks bay’s right socket with the slow relay in the Florist bay’s left socket.",
    "Give the Florist bay the 16-tooth gear from the spares.",
  ]

  for i, change in streets.all[5].solution {
    tab.click("Hint")
    expect advice_line(tab) == "The night fitter says: “{repairs[i]}”"
    if change is :swap_relays(a, b) {
      expect tab.count(css(".hinted")) == 2
      for slot in [a, b] { expect tab.count(css("[data-relay='{slot}'] .hinted")) == 1 }
    }

    make(tab, change)
  }

  expect tab.is_disabled("Hint")
}

test "on Wet Market his three hints lead to the receipt, and the last rings two bays' gears" {
  set_time_limit(2m)
  tab = open_street(1)
  steps: List<(Text, List<Text>)> = [
    (
      "Give the Cobbler bay the 24-tooth gear from the spares.",
      ["Cobbler gear: 8 teeth", "Spare gear 1: 24 teeth"],
    ),
    ("File lobe 1 off the Cobbler cam.", ["Cobbler cam: file off lobe 1"]),
    (
      "Give the Fish bay the 12-tooth gear from the Umbrellas bay.",
      ["Fish gear: 16 teeth", "Umbrellas gear: 12 teeth"],
    ),
  ]

  for (words, parts) in steps { expect_hint_and_follow_it(tab, words, parts) }
  tab.click("Start the motor")
  wait_for_delivery(tab)
  wait(6s)
  expect tab.is_visible(css(".receipt"))
  expect advice_line(tab) == "The bus has gone, and he owes the passenger one coin."
}

test "a hint and its ring go at a change, and come back unasked when that's undone" {
  tab = open_street(0)
  words = "The night fitter says: “File lobe 7 off the Noodles cam.”"
  tab.click("Hint")
  expect advice_line(tab) == words
  tab.click("Bun stall cam: file off lobe 6")
  expect advice_line(tab).starts_with("To reach the bus") and tab.count(css(".hinted")) == 0
  tab.click("Undo")
  expect advice_line(tab) == words
  expect tab.attribute(css(".hinted"), "aria-label") == "Noodles cam: file off lobe 7"
}
