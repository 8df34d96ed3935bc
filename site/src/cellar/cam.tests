// Fingers on the Noodles cam of Lantern Row, which has lobes 2, 3, 5, 6 and 7.
import test_tabs { BrowserTab, becomes_true, css, wait }
import ../point { Point }
import ../reading { expect_machine, number_in, open_phone, place_of }
import ../rules/streets

with test_tabs

const noodles = 1

fn angle_of(tab: BrowserTab, bay: Int) -> F64 {
  number_in(tab, "[data-bay='{bay}'] .cam", "transform")
}

// Puts a finger on a cam as it's now turned. `along` goes round it in places, so 5.5 is the middle
// of the sixth.
fn touch(tab: BrowserTab, bay: Int, along: F64) -> Point {
  bearing = angle_of(tab, bay) - 45.0 - along * 45.0
  spot = place_of(tab, "[data-bay='{bay}']").plus(polar(37, bearing))
  tab.finger_down(css("#cellar"), spot.x, spot.y)
  spot
}

// Waits for the Noodles cam to turn by this many places.
fn let_it_turn(tab: BrowserTab, places: F64) {
  from = angle_of(tab, noodles)
  expect becomes_true(2s, () => angle_of(tab, noodles) - from >= places * 45.0)
  expect angle_of(tab, noodles) - from < (places + 0.4) * 45.0
}

fn run_at_fast() -> BrowserTab {
  tab = open_phone(0)
  tab.click("Fast")
  tab.click("Start the motor")
  tab
}

test "a tap files the lobe that it landed on, though the next lobe or a gap has come under it" {
  tab = run_at_fast()
  _ = touch(tab, noodles, 5.5)
  let_it_turn(tab, each(1.0, 2.0))
  tab.finger_up()
  expect_machine(tab, streets.all[0].machine().after([:file(noodles, 5)]))
  tab.click("Undo")
  expect tab.is_disabled("Undo")
}

test "a tap on a gap files nothing, though a lobe has come under it" {
  tab = run_at_fast()
  _ = touch(tab, noodles, each(3.5, 3.8))
  let_it_turn(tab, 1)
  tab.finger_up()
  expect tab.is_disabled("Undo")
}

test "a finger that scrolls the cellar or the page from a lobe files nothing" {
  // These are 100 pixels, since the cellar is drawn at three quarters of its size.
  swipe = each(Point(-133, 0), Point(0, -133))
  tab = run_at_fast()
  before = tab.bounding_box(css("#cellar"))
  end = touch(tab, noodles, 5.5).plus(swipe)
  tab.finger_move(css("#cellar"), end.x, end.y)
  tab.finger_up()
  wait(500ms)
  expect tab.bounding_box(css("#cellar")) != before and tab.is_disabled("Undo")
}
