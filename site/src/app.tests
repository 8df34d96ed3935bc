import test_tabs { css, role, wait }
import ./helpers/opening { Device, open_page, open_street, phone }
import ./helpers/reading { fed_tubes, lit_tubes }
import ./rules/streets

with test_tabs

test "the motor runs by itself, and flashes the signs" {
  tab = open_page()
  expect lit_tubes(tab) == [1, 4, 5, 9]
  wait(1200ms)
  expect lit_tubes(tab) == [2, 3, 5, 8, 10]
}

test "a tube is drawn lit just when its plug is on a relay that's drawn closed" {
  tab = open_page()
  for _ in 0..9 {
    expect lit_tubes(tab) == fed_tubes(tab)
    expect tab.count(css(".follower.closed")) == lit_tubes(tab).size
    wait(430ms)
  }
}

test "the followers, wires and plugs that are drawn live are the right ones" {
  tab = open_page()
  for _ in 0..3 { tab.press(".") }

  // The dentist's left follower has just closed, and his crossed wires take that to tube 8.
  expect tab.attribute(css("[data-bay='3'] .follower.closed"), "transform") == "rotate(-45)"
  expect tab.texts(css(".plug.live")) == ["1", "3", "5", "8", "9"]
  expect tab.count(css(".live[data-wire='7']")) == 1 and tab.count(css(".live[data-wire='6']")) == 0
}

test "the steady tubes are lit only while the knife switch is closed" {
  tab = open_page()
  expect tab.count(css("#signs .lit")) > tab.count(css(".tube .lit"))
  tab.click("Knife switch for the steady tubes")
  expect tab.count(css("#signs .lit")) == tab.count(css(".tube .lit"))
  tab.press_in("Knife switch for the steady tubes", "space")
  expect tab.count(css(".steady .lit")) == tab.count(css(".steady .neon"))
}

test "the sound is off until it's asked for" {
  tab = open_page()
  expect tab.attribute("Sound", "aria-pressed") == "false"
  tab.click("Sound")
  wait(4s)
  expect tab.attribute("Sound", "aria-pressed") == "true"
}

test "the help opens and closes" {
  tab = open_page()
  tab.click("How it works")
  expect tab.has_text(css("dialog"), "Crank one tick")
  expect tab.has_text(css("dialog"), "Crank back one tick")
    and tab.texts(css("dialog kbd")).has(",")
  expect tab.has_text(css("dialog"), "if you take away the way he came, he falls")
  tab.click("Back to work")
  expect tab.count(css("dialog")) == 0
}

test "the help shows and explains each kind of relay" {
  tab = open_page()
  tab.click("How it works")
  expect tab.texts(css("dialog .relays li")) == [
    "A plain relay is square, and is closed while the cam’s contact is closed.",
    "A contrary relay is pointed, and is closed while the cam’s contact is open.",
    "A slow relay is round, and is closed if the cam’s contact was closed two ticks earlier.",
  ]

  for i, kind in ["plain", "contrary", "slow"] {
    expect tab.count(css("dialog .relays li:nth-child({i + 1}) .relay-{kind}")) == 1
  }

  expect tab.has_text(css("dialog"), "With plain relays, exactly two lobes in a row")
}

test "the help opens at its top, though it's too long for a phone" {
  tab = open_page()
  tab.resize(390, 600)
  tab.click("How it works")
  wait(1s)
  expect tab.bounding_box(css("dialog h2")).y > tab.bounding_box(css("dialog")).y
}

test "the page fits a phone, and the controls are on a laptop's first screen" {
  tab = open_street(each(0, 5, 6, 7))
  box = tab.bounding_box(css(".desk"))
  expect box.y + box.height <= 802.0
  tab.resize(390, 800)
  expect not tab.overflows_horizontally(css("html"))
}

test "all eight streets' buttons fit a phone, in one row" {
  tab = open_page(device: Device { ..phone, height: 800, has_touch_screen: each(false, true) })
  boxes = List.filled_by(8, i => tab.bounding_box(role(:tab, streets.all[i].name)))
  for i, box in boxes {
    left = if i == 0 { 0.0 } else { boxes[i - 1].x + boxes[i - 1].width - 0.1 }
    expect left <= box.x
      and box.x + box.width <= 390.0
      and box.width >= 24.0
      and box.y == boxes[0].y
  }

  expect not tab.overflows_horizontally(css(".stops"))
    and not tab.overflows_horizontally(css("html"))
}

test "every control fits a phone, with the two cranks side by side" {
  tab = open_page(device: Device { ..phone, height: 800, has_touch_screen: each(false, true) })
  tab.click("Stop the motor")
  labels = [
    "Hint",
    "Chart",
    "Undo",
    "Put everything back",
    "Start the motor",
    "Slow",
    "Usual",
    "Fast",
  ]
  (back, forward) = (tab.bounding_box("Crank back one tick"), tab.bounding_box("Crank one tick"))
  for box in labels.map(label => tab.bounding_box(label)) + [back, forward] {
    expect box.x >= 0.0 and box.x + box.width <= 390.0 and box.width >= 24.0
  }

  expect back.y == forward.y and back.x + back.width <= forward.x
}

test "the Chart button brings the chart into view" {
  tab = open_page()
  tab.click("Chart")
  wait(1s)
  expect tab.bounding_box(css("#chart")).y < 600.0
}

test "random use never breaks the page" {
  set_time_limit(5m)
  open_page().run_random_steps(40)
}
