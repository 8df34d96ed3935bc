// The crank is turned back here, on streets that have just been opened and stopped at tick 0.
import test_tabs { BrowserTab, becomes_true, css, role, wait }
import ./helpers/charting { marked_tick }
import ./helpers/opening { open_finished_route, open_street }
import ./helpers/reading {
  expect_machine, his_tube, is_on_the_pavement, lit_tubes, relay_in, tubes_on_closed_relays,
}
import ./helpers/working { crank, crank_back, follow_hints, hold_key, make, wait_for_delivery }
import ./rules/streets

with test_tabs

const back = "Crank back one tick"

fn his_place(tab: BrowserTab) -> Text? { tab.attribute(css(".hawker .hop"), "style") }

test "the button takes back one tick at a time, until there are none left" {
  tab = open_street(0)
  expect tab.is_disabled(back)
  expect tab.count(css("[aria-label='{back}'] + [aria-label='Crank one tick']")) == 1
  crank(tab, 7)
  expect his_tube(tab) == ["2"] and lit_tubes(tab) == [2, 3, 5, 8, 10]
  for _ in 0..2 { tab.click(back) }
  expect marked_tick(tab) == 5.0 and his_tube(tab) == ["1"] and lit_tubes(tab) == [1, 3, 5, 8, 9]
  expect tab.is_disabled("Undo")
  for _ in 0..5 { tab.click(back) }
  expect marked_tick(tab) == 0.0 and tab.is_disabled(back)
}

test "a fall is taken back, and the street can then be mended ahead of him" {
  set_time_limit(3m)
  tab = open_street(5)
  crank(tab, 15)
  just_fallen = his_place(tab)
  crank(tab, 3)
  crank_back(tab, 3)
  expect is_on_the_pavement(tab) and his_place(tab) == just_fallen
  crank_back(tab, 1)
  expect marked_tick(tab) == 14.0 and his_tube(tab) == ["3"]
  follow_hints(tab)
  tab.click("Start the motor")
  always(() => his_tube(tab) != [], () => wait_for_delivery(tab))
  expect marked_tick(tab) == 66.0
}

test "he goes back out of tube 1 to the end of his walk" {
  set_time_limit(2m)
  tab = open_street(5)
  crank(tab, 35)
  waiting = his_place(tab)
  crank(tab, 1)
  expect his_tube(tab) == ["1"]
  crank_back(tab, 1)
  expect is_on_the_pavement(tab) and his_place(tab) == waiting
  crank(tab, 1)
  expect his_tube(tab) == ["1"]
}

test "tick 95 comes before tick 0, and only the latest 96 ticks are kept" {
  set_time_limit(2m)
  tab = open_street(0)
  crank(tab, 100)
  crank_back(tab, 5)
  expect marked_tick(tab) == 95.0 and is_on_the_pavement(tab) and not lit_tubes(tab).has(1)
  crank_back(tab, 90)
  expect tab.is_enabled(back)
  crank_back(tab, 1)
  expect marked_tick(tab) == 4.0 and his_tube(tab) == ["1"] and tab.is_disabled(back)
}

test "a slow relay is just as slow going back, and stays where it was put" {
  tab = open_street(5)
  make(tab, :swap_relays(1, 13))
  crank(tab, 9)
  for _ in 0..2 {
    expect lit_tubes(tab).has(2)
    crank_back(tab, 1)
  }

  expect not lit_tubes(tab).has(2)
  expect tab.count(css("[data-bay='0'] .closed[data-follower='1']")) == 1
  expect relay_in(tab, 1) == :slow
  tab.click("Undo")
  expect relay_in(tab, 13) == :slow and relay_in(tab, 1) == :plain and tab.is_disabled("Undo")
}

test "the comma stops a running motor, and repeats as far as tick 0" {
  tab = open_street(0)
  tab.click("Start the motor")
  wait(2s)
  reached = marked_tick(tab)
  tab.press(",")
  wait(1s)
  expect reached > 10.0 and marked_tick(tab) == reached - 1.0 and tab.is_visible("Start the motor")
  hold_key(tab, ",", 20)
  expect marked_tick(tab) == 0.0 and tab.is_disabled(back)
}

test "opening a street or reloading forgets the ticks, and the comma then leaves the motor running" {
  set_time_limit(2m)
  tab = open_finished_route()
  crank(tab, 3)
  if each(false, true) {
    tab.reload()
  } else {
    for name in ["Wet Market", "Lantern Row"] { tab.click(role(:tab, name)) }
  }

  tab.press(",")
  expect tab.is_disabled(back) and tab.is_visible("Stop the motor") and marked_tick(tab) == 0.0
  expect becomes_true(1s, () => tab.is_enabled(back))
  expect marked_tick(tab) == 1.0
}

test "after a delivery the crank won't turn back, and the sale goes on" {
  set_time_limit(2m)
  tab = open_street(0)
  follow_hints(tab)
  crank(tab, 54)
  tab.press(",")
  expect tab.is_disabled(back) and marked_tick(tab) == 54.0 and his_tube(tab) == ["10"]
  wait(3s)
  expect tab.has_text(css(".subtitle"), "I’ll have another.")
}

// The turn of the motor and of each cam, the closed contacts, the lit tubes and the hawker.
fn picture(tab: BrowserTab) -> (List<Text?>, List<Int>, List<Int>, Text?) {
  turning = [".windings"] + List.filled_by(5, bay => "[data-bay='{bay}'] .cam")
  angles = turning.map(it => tab.attribute(css(it), "transform"))
  (angles, tubes_on_closed_relays(tab), lit_tubes(tab), his_place(tab))
}

test "cranking forward and then back leaves everything as it was, wherever the motor had stopped" {
  set_time_limit(2m)
  tab = open_street(0)
  tab.set_frame_rate(10)
  for ticks in [1, 1, 3, 1] {
    before = picture(tab)
    crank(tab, ticks)
    expect picture(tab) != before
    crank_back(tab, ticks)
    expect picture(tab) == before
    tab.press("p")
    wait(1450ms)
    tab.press("p")
  }
}

test "cranking back past changes alters no part, nothing that's saved, and nothing for Undo" {
  set_time_limit(2m)
  tab = open_street(0)
  (found, repairs) = (streets.all[0].machine(), streets.all[0].solution)
  for repair in repairs {
    crank(tab, 2)
    make(tab, repair)
  }

  saved = tab.stored(:local, "logbooks")
  crank_back(tab, 6)
  expect marked_tick(tab) == 0.0 and saved is not none and tab.stored(:local, "logbooks") == saved
  for made in reverse 0..=3 {
    expect_machine(tab, found.after(repairs[..made]))
    expect tab.is_enabled("Undo") == (made > 0)
    tab.press("ctrl+z")
  }
}

test "the keys still work after the button that was clicked has been disabled" {
  tab = open_street(0)
  crank(tab, 1)

  // Asking for a box moves this test to Chromium, whose way with the focus is what's being tried.
  expect tab.bounding_box(back).width > 0.0
  tab.click(back)
  crank(tab, 2)
  expect marked_tick(tab) == 2.0
}
