// The hawker as he's drawn: how he rides, and when he falls.
import test_tabs { css, wait }
import ../helpers/opening { open_page, open_street }
import ../helpers/reading { advice_line, forecast_line, hawker_x, his_tube, lit_tubes, numbers_in }
import ../helpers/working { crank, follow_hints, make }
import ../rules/machine { Change }

with test_tabs

test "the hawker takes two strides and boards the chopsticks, above his reflection" {
  tab = open_page()
  for x in [94.0, 128.0, 275.0] {
    expect tab.count(css(".hawker .hop")) == 1 and hawker_x(tab) == x
    expect numbers_in(tab, ".mirrored-hawker .hop", "style")[0]
      == numbers_in(tab, ".hawker .hop", "style")[0]
    wait(1s)
  }
}

test "when he falls he goes dark, and he walks home to try again" {
  tab = open_page()
  wait(3300ms)
  expect tab.count(css(".hawker .hop")) == 1 and tab.count(css(".hawker .lit")) == 0
  wait(3800ms)
  expect tab.count(css(".hawker .lit")) > 0 and hawker_x(tab) == 94.0
}

test "on a mended street he passes through every tube, each of them lit" {
  tab = open_page()
  tab.click("Stop the motor")
  follow_hints(tab)
  for tag in 1..=10 {
    expect tab.count(css(".tag.taken")) == 1
    expect tab.texts(css(".tag.taken")) == ["{tag}"] and lit_tubes(tab).has(tag)
    for _ in 0..6 { tab.press(".") }
  }
}

// These mend Contrary Wharf.
const five_repairs: List<Change> = [
  :swap_relays(3, 12), :file(2, 3), :swap_relays(6, 13), :swap_relays(7, 8), :swap_gears(4, 6),
]

test "each repair takes him further, and after the fifth he rides to the window" {
  set_time_limit(2m)
  tab = open_street(5)
  forecasts = [
    "He reaches tube 3, the lowered anchor. Tube 4 lights 3 ticks too soon.",
    "He reaches tube 5, the top hat. Tube 6 lights 6 ticks too soon.",
    "He reaches tube 6, the rabbit. Tube 7 lights 2 ticks too soon.",
    "He reaches tube 7, the pendulum. Tube 8 lights 2 ticks too soon.",
    "He reaches tube 8, the cuckoo. Tube 9 lights 2 ticks too late.",
  ]

  for i, repair in five_repairs {
    expect forecast_line(tab) == forecasts[i]
    make(tab, repair)
  }

  expect forecast_line(tab) == "That’s the timing. Start the motor, and watch him go."
  entered_at = [6, 12, 15, 18, 22, 26, 34, 42, 48, 54, 66]
  for tick in 1..=66 {
    crank(tab, 1)
    expect his_tube(tab) == ["{1 + entered_at.count(it => it <= tick)}"]
  }
}

test "he stays through all five repairs, if they're made ahead of him" {
  set_time_limit(2m)
  tab = open_street(5)
  crank(tab, 14)
  for repair in five_repairs {
    make(tab, repair)
    expect his_tube(tab) == ["3"]
  }

  crank(tab, 51)
  expect his_tube(tab) == ["11"]
  crank(tab, 1)
  expect forecast_line(tab) == "He has reached the window."
}

test "a relay that takes away the way he came drops him from a lit tube" {
  tab = open_street(5)
  crank(tab, 14)
  expect his_tube(tab) == ["3"]
  make(tab, :swap_relays(2, 13))
  expect lit_tubes(tab).has(3) and his_tube(tab) == []
  expect advice_line(tab).contains("He fell because the changed clockwork")
}
