// These are played on Contrary Wharf, whose slots 12 and 13 hold the spares.
import test_tabs { BrowserTab, css }
import ../helpers/charting { block_at, chart_row, named_relays }
import ../helpers/opening { open_street }
import ../helpers/reading { advice_line, expect_machine, forecast_line, relay_in, the_notice }
import ../helpers/working { crank, make, swap }
import ../rules/machine { Change }
import ../rules/streets

with test_tabs

const wharf = 5
const spare_contrary = "Spare relay 1: contrary"
const spare_slow = "Spare relay 2: slow"

// Cranks through some ticks, and writes a # for each one at which something shows.
fn watch(tab: BrowserTab, ticks: Int, selectors: [Str]) -> List<Text> {
  var rows: List<Text> = List.filled(selectors.size, "")
  for _ in 0..ticks {
    for i, selector in selectors {
      rows[i].add(if tab.count(css(selector)) > 0 { "#" } else { "." })
    }

    crank(tab, 1)
  }

  rows
}

fn cam_contact(bay: Int, side: Int) -> Text { "[data-bay='{bay}'] .closed[data-follower='{side}']" }

fn relay_contact(slot: Int) -> Text { "[data-relay='{slot}'] .closed" }

fn tube(tag: Int) -> Text { ".tube[data-tube='{tag - 1}'] .lit" }

test "a contrary relay is open while its cam's contact is closed, and the chart agrees" {
  tab = open_street(wharf)
  make(tab, :swap_relays(3, 12))
  expect watch(tab, 6, [cam_contact(1, 1), relay_contact(3), tube(4)])
    == ["###...", "...###", "...###"]
  expect chart_row(tab, 4, 12) == "...###...###"
}

test "a contrary row's lobes can be filed until its tube is always lit, and put back" {
  set_time_limit(2m)
  tab = open_street(wharf)
  make(tab, :swap_relays(3, 12))
  lobes = [0, 6, 12, 18].map(tick => block_at(4, tick))
  for lobe in lobes { tab.click(lobe) }
  expect tab.texts(css("[data-bay='1'] + g .number-filed")) == ["1", "3", "5", "7"]
  expect chart_row(tab, 4, 96) == "#".repeat(96) and watch(tab, 24, [tube(4)]) == ["#".repeat(24)]
  expect forecast_line(tab) == "He reaches tube 2, his right stride. Tube 3 never lights."
  for lobe in lobes { tab.click(lobe) }
  expect tab.count(css(".lobe-filed")) == 0 and chart_row(tab, 4, 12) == "...###...###"
}

test "a slow relay lights its tube at once, from the end of a cycle that hasn't been run" {
  tab = open_street(wharf)
  make(tab, :swap_relays(1, 13))
  expect forecast_line(tab) == "He reaches tube 1, his left stride. Tube 2 lights 2 ticks too late."
  expect chart_row(tab, 2, 15) == "##......######."
  expect watch(tab, 15, [cam_contact(0, 1), relay_contact(1), tube(2), ".tag.taken"])
    == ["......######...", "##......######.", "##......######.", "######........."]
}

test "a relay stays in its socket when plugs are swapped, and the chart names it in its new row" {
  tab = open_street(wharf)
  make(tab, :swap_relays(3, 12))
  expect named_relays(tab) == ["4 contrary", "9 slow"]
  make(tab, :swap_wires(2, 3))
  expect relay_in(tab, 3) == :contrary and named_relays(tab) == ["3 contrary", "9 slow"]
  expect watch(tab, 6, [tube(4), tube(3)]) == ["###...", "...###"]
}

test "two relays are swapped by two presses, by the keyboard or by a drag" {
  tab = open_street(wharf)
  tab.click(spare_contrary)
  expect advice_line(tab).contains("Now choose the relay") and tab.count(css(".target")) == 12
  tab.click("Anchors right relay: plain")
  swap(tab, "Florist left relay: slow", "Anchors right relay: contrary")
  tab.drag(spare_slow, "Spare relay 1: plain")
  changes = [Change.swap_relays(12, 3), :swap_relays(8, 3), :swap_relays(13, 12)]
  expect_machine(tab, streets.all[wharf].machine().after(changes))
}

test "swapping two of one kind, or one of the bus's, changes nothing and leaves nothing to undo" {
  tab = open_street(wharf)
  swap(tab, "Florist left relay: slow", spare_slow)
  expect tab.count(css(".held")) == 0
  swap(tab, spare_contrary, each("Bus left relay: plain", "Bus right relay: plain"))
  expect tab.is_visible(the_notice())
  expect_machine(tab, streets.all[wharf].machine())
  expect tab.is_disabled("Undo")
}

test "the first five streets have only plain relays, no spare ones, and none to pick up" {
  tab = open_street(each(0..wharf))
  tubes = tab.count(css(".tube"))
  expect tab.count(css(".relay")) == tubes and tab.count(css(".relay-plain")) == tubes
  expect tab.count(css(".hotspot .relay")) == 0
  expect advice_line(tab).contains("Click lobes, or drag gears and plugs.")
}
