// These are played on Contrary Wharf, whose slots 12 and 13 hold the spares.
import test_tabs { css, open_tab }
import ../helpers/opening { open_street }
import ../helpers/reading { advice_line, expect_machine, notice, relay_in }
import ../helpers/working { make, swap }
import ../rules/machine { Change }
import ../rules/streets

with test_tabs

const wharf = 5
const spare_contrary = "Spare relay 1: contrary"
const spare_slow = "Spare relay 2: slow"

test "two relays are swapped by two presses, by the keyboard or by a drag" {
  tab = open_street(wharf)
  tab.click(spare_contrary)
  expect advice_line(tab).contains("Now choose the relay") and tab.count(css(".target")) == 12
  tab.click("Anchors right relay: plain")
  swap(tab, "Florist left relay: slow", "Anchors right relay: contrary")
  tab.drag(spare_slow, "Spare relay 1: plain")
  changes = [Change.swap_relays(12, 3), :swap_relays(8, 3), :swap_relays(13, 12)]
  expect_machine(tab, streets.all[wharf].machine().after(changes))
}

test "swapping two of one kind, or one of the bus's, changes nothing and leaves nothing to undo" {
  tab = open_street(wharf)
  swap(tab, "Florist left relay: slow", spare_slow)
  expect tab.count(css(".held")) == 0
  swap(tab, spare_contrary, each("Bus left relay: plain", "Bus right relay: plain"))
  expect tab.is_visible(notice())
  expect_machine(tab, streets.all[wharf].machine())
  expect tab.is_disabled("Undo")
}

test "swapped relays are saved, shared between tabs, undone and put back" {
  tab = open_street(wharf)
  other = open_tab("/")
  make(tab, :swap_relays(3, 12))
  make(tab, :swap_relays(6, 13))
  tab.reload()
  for shown in [tab, other] {
    expect [3, 6, 12, 13].map(slot => relay_in(shown, slot)) == [:contrary, :slow, :plain, :plain]
  }

  tab.click("Undo")
  expect [3, 6, 12, 13].map(slot => relay_in(tab, slot)) == [:contrary, :plain, :plain, :slow]
  tab.click("Put everything back")
  for shown in [tab, other] {
    expect shown.is_visible(spare_contrary) and shown.is_visible(spare_slow)
    expect_machine(shown, streets.all[wharf].machine())
  }
}

test "a saved swap of a sealed relay, or of one that isn't there, is passed over" {
  swaps = ["12,10", "11,13", "3,14", "3,12"].map(it => `{"changed":{"swap_relays":[` + it + "]}}")
  tab = open_street(wharf, logbooks: `{"by_street":[[5,[` + swaps.join(",") + "]]]}")
  expect_machine(tab, streets.all[wharf].machine().after([:swap_relays(3, 12)]))
}

test "the first five streets have only plain relays, no spare ones, and none to pick up" {
  tab = open_street(each(0..wharf))
  tubes = tab.count(css(".tube"))
  expect tab.count(css(".relay")) == tubes and tab.count(css(".relay-plain")) == tubes
  expect tab.count(css(".hotspot .relay")) == 0
  expect advice_line(tab).contains("Click lobes, or drag gears and plugs.")
}
