import test_tabs { css }
import ./helpers/opening { open_page, open_street }
import ./helpers/reading { advice_line, forecast_line }
import ./helpers/working { make }
import ./rules/streets

with test_tabs

test "each hint rings the parts that it names, and doing as he says mends the street" {
  tab = open_page()
  steps: List<(Text, List<Text>)> = [
    ("File lobe 7 off the Noodles cam.", ["Noodles cam: file off lobe 7"]),
    (
      "Give the Tea room bay the 16-tooth gear from the spares.",
      ["Tea room gear: none", "Spare gear 2: 16 teeth"],
    ),
    ("Swap plugs 7 and 8.", ["Wire 7: the bent toothbrush", "Wire 8: the flicked toothbrush"]),
  ]

  for (words, parts) in steps {
    expect tab.count(css(".hinted")) == 0
    tab.click("Hint")
    expect advice_line(tab) == "The night fitter says: “{words}”"
    expect tab.count(css(".hinted")) == parts.size
    for part in parts { tab.press_in(css(".hinted[aria-label='{part}']"), "enter") }
  }

  expect forecast_line(tab).contains("That’s the timing") and tab.is_disabled("Hint")
}

test "he notices a lobe that shouldn't have been filed" {
  tab = open_page()
  tab.click("Bun stall cam: file off lobe 2")
  tab.press("h")
  expect advice_line(tab).contains("Put lobe 2 back on the Bun stall cam.")
}

test "on Contrary Wharf he gives its five repairs, and names each relay by its kind and place" {
  tab = open_street(5)
  repairs = [
    "Swap the plain relay in the Anchors bay’s right socket with the spare contrary relay.",
    "File lobe 4 off the Conjurer cam.",
    "Swap the plain relay in the Clocks bay’s left socket with the spare slow relay.",
    "Swap the plain relay in the Clocks bay’s right socket with the slow relay in the Florist bay’s left socket.",
    "Give the Florist bay the 16-tooth gear from the spares.",
  ]

  for i, change in streets.all[5].solution {
    tab.click("Hint")
    expect advice_line(tab) == "The night fitter says: “{repairs[i]}”"
    if change is :swap_relays(a, b) {
      expect tab.count(css(".hinted")) == 2
      for slot in [a, b] { expect tab.count(css("[data-relay='{slot}'] .hinted")) == 1 }
    }

    make(tab, change)
  }

  expect tab.is_disabled("Hint")
}
