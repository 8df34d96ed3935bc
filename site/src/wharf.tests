// Contrary Wharf is played here from tick 0, with the motor stopped and him in tube 1.
import test_tabs { BrowserTab, css }
import ./helpers/charting { block_at, chart_row, named_relays }
import ./helpers/opening { open_street }
import ./helpers/reading { advice_line, forecast_line, his_tube, lit_tubes, relay_in }
import ./helpers/working { crank, make }
import ./rules/machine { Change }

with test_tabs

const five_repairs: List<Change> = [
  :swap_relays(3, 12), :file(2, 3), :swap_relays(6, 13), :swap_relays(7, 8), :swap_gears(4, 6),
]

// Cranks through some ticks, and writes a # for each one at which something shows.
fn watch(tab: BrowserTab, ticks: Int, selectors: [Str]) -> List<Text> {
  var rows: List<Text> = List.filled(selectors.size, "")
  for _ in 0..ticks {
    for i, selector in selectors {
      rows[i].add(if tab.count(css(selector)) > 0 { "#" } else { "." })
    }

    crank(tab, 1)
  }

  rows
}

fn cam_contact(bay: Int, side: Int) -> Text { "[data-bay='{bay}'] .closed[data-follower='{side}']" }

fn relay_contact(slot: Int) -> Text { "[data-relay='{slot}'] .closed" }

fn tube(tag: Int) -> Text { ".tube[data-tube='{tag - 1}'] .lit" }

test "each repair takes him further, and after the fifth he rides to the window" {
  set_time_limit(2m)
  tab = open_street(5)
  forecasts = [
    "He reaches tube 3, the lowered anchor. Tube 4 lights 3 ticks too soon.",
    "He reaches tube 5, the top hat. Tube 6 lights 6 ticks too soon.",
    "He reaches tube 6, the rabbit. Tube 7 lights 2 ticks too soon.",
    "He reaches tube 7, the pendulum. Tube 8 lights 2 ticks too soon.",
    "He reaches tube 8, the cuckoo. Tube 9 lights 2 ticks too late.",
  ]

  for i, repair in five_repairs {
    expect forecast_line(tab) == forecasts[i]
    make(tab, repair)
  }

  expect forecast_line(tab) == "That’s the timing. Start the motor, and watch him go."
  entered_at = [6, 12, 15, 18, 22, 26, 34, 42, 48, 54, 66]
  for tick in 1..=66 {
    crank(tab, 1)
    expect his_tube(tab) == ["{1 + entered_at.count(it => it <= tick)}"]
  }
}

test "a contrary relay is open while its cam's contact is closed, and the chart agrees" {
  tab = open_street(5)
  make(tab, five_repairs[0])
  expect watch(tab, 6, [cam_contact(1, 1), relay_contact(3), tube(4)])
    == ["###...", "...###", "...###"]
  expect chart_row(tab, 4, 12) == "...###...###"
}

test "a contrary row's lobes can be filed until its tube is always lit, and put back" {
  set_time_limit(2m)
  tab = open_street(5)
  make(tab, five_repairs[0])
  lobes = [0, 6, 12, 18].map(tick => block_at(4, tick))
  for lobe in lobes { tab.click(lobe) }
  expect tab.texts(css("[data-bay='1'] + g .number-filed")) == ["1", "3", "5", "7"]
  expect chart_row(tab, 4, 96) == "#".repeat(96) and watch(tab, 24, [tube(4)]) == ["#".repeat(24)]
  expect forecast_line(tab) == "He reaches tube 2, his right stride. Tube 3 never lights."
  for lobe in lobes { tab.click(lobe) }
  expect tab.count(css(".lobe-filed")) == 0 and chart_row(tab, 4, 12) == "...###...###"
}

test "a slow relay lights its tube at once, from the end of a cycle that hasn't been run" {
  tab = open_street(5)
  make(tab, :swap_relays(1, 13))
  expect forecast_line(tab) == "He reaches tube 1, his left stride. Tube 2 lights 2 ticks too late."
  expect chart_row(tab, 2, 15) == "##......######."
  expect watch(tab, 15, [cam_contact(0, 1), relay_contact(1), tube(2), ".tag.taken"])
    == ["......######...", "##......######.", "##......######.", "######........."]
}

test "a click in a slow row files the lobe that lit it, and not the one that's passing then" {
  tab = open_street(5)
  make(tab, :swap_relays(1, 13))
  tab.click(block_at(2, 0))
  expect tab.is_visible("Bun stall cam: put back lobe 6") and not lit_tubes(tab).has(2)
}

test "a relay stays in its socket when plugs are swapped, and the chart names it in its new row" {
  tab = open_street(5)
  make(tab, five_repairs[0])
  expect named_relays(tab) == ["4 contrary", "9 slow"]
  make(tab, :swap_wires(2, 3))
  expect relay_in(tab, 3) == :contrary and named_relays(tab) == ["3 contrary", "9 slow"]
  expect watch(tab, 6, [tube(4), tube(3)]) == ["###...", "...###"]
}

test "a relay that takes away the way he came drops him from a lit tube" {
  tab = open_street(5)
  crank(tab, 14)
  expect his_tube(tab) == ["3"]
  make(tab, :swap_relays(2, 13))
  expect lit_tubes(tab).has(3) and his_tube(tab) == []
  expect advice_line(tab).contains("He fell because the changed clockwork")
}

test "he stays through all five repairs, if they're made ahead of him" {
  set_time_limit(2m)
  tab = open_street(5)
  crank(tab, 14)
  for repair in five_repairs {
    make(tab, repair)
    expect his_tube(tab) == ["3"]
  }

  crank(tab, 51)
  expect his_tube(tab) == ["11"]
  crank(tab, 1)
  expect forecast_line(tab) == "He has reached the window."
}
