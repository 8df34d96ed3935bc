// Picking up a gear, a plug or a relay, and putting it down, by pressing. Drags are in
// dragging.tests.
import test_tabs { css }
import ../helpers/opening { open_page, open_street }
import ../helpers/reading { gears_shown }
import ../helpers/working { swap }

with test_tabs

const gears_as_found = "16 16 - 16 16 8 16"

test "pressing one gear and then another swaps them" {
  tab = open_page()
  expect gears_shown(tab) == gears_as_found
  tab.click("Spare gear 1: 8 teeth")
  tab.click("Noodles gear: 16 teeth")
  expect gears_shown(tab) == "16 8 - 16 16 16 16"
  tab.press_in("Tea room gear: none", "enter")
  tab.press_in("Noodles gear: 8 teeth", "enter")
  expect gears_shown(tab) == "16 - 8 16 16 16 16"
}

test "a gear is put back by pressing it again, or by Escape" {
  tab = open_page()
  tab.click("Spare gear 1: 8 teeth")
  expect tab.count(css(".held")) == 1
  tab.click("Spare gear 1: 8 teeth")
  expect tab.count(css(".held")) == 0
  tab.click("Spare gear 1: 8 teeth")
  tab.press("escape")
  tab.click("Noodles gear: 16 teeth")
  expect gears_shown(tab) == gears_as_found
}

test "a gear can't be swapped with a plug" {
  tab = open_page()
  tab.click("Spare gear 1: 8 teeth")
  tab.click("Wire 1: his left stride")
  expect gears_shown(tab) == gears_as_found and tab.texts(css(".held")) == ["1"]
}

test "a relay can't be swapped with a gear or a plug" {
  tab = open_street(5)
  swap(tab, "Spare relay 2: slow", each("Spare gear 2: none", "Wire 1: his left stride"))
  expect tab.is_disabled("Undo")
}

test "an undo makes the player let go of a gear that it may have moved" {
  tab = open_page()
  for label in ["Spare gear 1: 8 teeth", "Noodles gear: 16 teeth", "Noodles gear: 8 teeth"] {
    tab.press_in(label, "enter")
  }

  expect tab.count(css(".held")) == 1
  tab.click("Undo")
  expect tab.count(css(".held")) == 0 and tab.is_visible("Noodles gear: 16 teeth")
}
