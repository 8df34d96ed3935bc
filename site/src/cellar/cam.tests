// Filing a cam, by mouse or by finger. Most fingers are on the Noodles cam of Lantern Row, which
// has lobes 2, 3, 5, 6 and 7.
import random
import test_tabs { BrowserTab, becomes_true, css, wait }
import ../helpers/opening { Device, open_page, open_street, phone }
import ../helpers/reading {
  expect_filed_lobes, expect_machine, lit_tubes, number_in, place_of, the_notice,
}
import ../point { Point }
import ../rules/streets

with test_tabs

test "a lobe can be filed off and put back" {
  tab = open_page()
  tab.click("Tea room cam: file off lobe 1")
  expect lit_tubes(tab) == [1, 4, 9] and tab.count(css("[data-bay='2'] .lobe-filed")) == 1
  tab.click("Tea room cam: put back lobe 1")
  expect lit_tubes(tab) == [1, 4, 5, 9]
}

test "the lobe that's drawn under a follower is the one that closes it" {
  tab = open_page()

  // The tea room's cam is at (646, 172), and its first follower is up and to the left.
  tab.point_at(css("#cellar"), 620, 146)
  tab.pointer_down()
  tab.pointer_up()
  expect lit_tubes(tab) == [1, 4, 9]

  // The cam turns clockwise, so the next lobe to arrive is the one below.
  tab.point_at(css("#cellar"), 609, 172)
  tab.pointer_down()
  tab.pointer_up()
  expect tab.is_visible("Tea room cam: put back lobe 2")
}

const noodles = 1

fn angle_of(tab: BrowserTab, bay: Int) -> F64 {
  number_in(tab, "[data-bay='{bay}'] .cam", "transform")
}

// A point on a cam as it's now turned. `along` goes round it in places, so 5.5 is the middle of the
// sixth.
fn spot_on(tab: BrowserTab, bay: Int, along: F64, radius: F64) -> Point {
  bearing = angle_of(tab, bay) - 45.0 - along * 45.0
  place_of(tab, "[data-bay='{bay}']").plus(polar(radius, bearing))
}

fn touch(tab: BrowserTab, bay: Int, along: F64) -> Point {
  spot = spot_on(tab, bay, along, 37)
  tab.finger_down(css("#cellar"), spot.x, spot.y)
  spot
}

// Waits for the Noodles cam to turn by this many places.
fn let_it_turn(tab: BrowserTab, places: F64) {
  from = angle_of(tab, noodles)
  expect becomes_true(2s, () => angle_of(tab, noodles) - from >= places * 45.0)
  expect angle_of(tab, noodles) - from < (places + 0.4) * 45.0
}

fn run_at_fast() -> BrowserTab {
  tab = open_street(0, device: phone)
  tab.click("Fast")
  tab.click("Start the motor")
  tab
}

test "a tap files the lobe that it landed on, though the next lobe or a gap has come under it" {
  tab = run_at_fast()
  _ = touch(tab, noodles, 5.5)
  let_it_turn(tab, each(1.0, 2.0))
  tab.finger_up()
  expect_machine(tab, streets.all[0].machine().after([:file(noodles, 5)]))
  tab.click("Undo")
  expect tab.is_disabled("Undo")
}

test "a tap on a gap files nothing, though a lobe has come under it" {
  tab = run_at_fast()
  _ = touch(tab, noodles, each(3.5, 3.8))
  let_it_turn(tab, 1)
  tab.finger_up()
  expect tab.is_disabled("Undo")
}

test "a finger that scrolls the cellar or the page from a lobe files nothing" {
  // These are 100 pixels, since the cellar is drawn at three quarters of its size.
  swipe = each(Point(-133, 0), Point(0, -133))
  tab = run_at_fast()
  before = tab.bounding_box(css("#cellar"))
  end = touch(tab, noodles, 5.5).plus(swipe)
  tab.finger_move(css("#cellar"), end.x, end.y)
  tab.finger_up()
  wait(500ms)
  expect tab.bounding_box(css("#cellar")) != before and tab.is_disabled("Undo")
}

// The browser doesn't cancel such a touch, and the glide goes on a little after the finger lands.
test "a finger that catches the cellar or the page as it glides files nothing" {
  (across, down) = each((20.0, 0.0), (0.0, 20.0))
  tab = run_at_fast()
  _ = touch(tab, noodles, 5.5)
  tab.scroll_by(css("#cellar-frame"), across, down)
  tab.finger_up()
  expect tab.is_disabled("Undo")
}

test "on any cam, at any speed and however long it's held, a tap changes just what it landed on" {
  set_time_limit(3m)
  number = each(0, 3, 7)
  var dice = random.new(u64(number)), expected = streets.all[number].machine()

  // This is wide enough for every cam to be in reach.
  tab = open_street(number, device: Device { ..phone, width: 960, frames_per_second: 15 })
  for _ in 0..24 {
    tab.click(["Slow", "Usual", "Fast"][dice.below(3)])
    if tab.is_visible("Start the motor") or dice.below(4) == 0 { tab.press("p") }
    wait(Duration.from_ms(dice.below(300)))
    (bay, place) = (dice.below(expected.cams.size), dice.below(cams.places))
    along = F64(place) + 0.1 + dice.float() * 0.8

    // The disc is inside the lobes and the wheel is outside them, each less than a finger away.
    radius = [26.0, 33.0, 37.0, 40.0, 47.0][dice.below(5)]
    spot = spot_on(tab, bay, along, radius)

    // A follower's rod lies over the place that's under it, and isn't a lobe.
    if is_by_a_rod(tab, bay, spot) { continue }
    tab.finger_down(css("#cellar"), spot.x, spot.y)
    wait([0ms, 100ms, 400ms, 1s][dice.below(4)])
    expect_filed_lobes(tab, expected)
    tab.finger_up()
    if 30.0 < radius < 43.0 { expected.apply(:file(bay, place)) }
    expect_filed_lobes(tab, expected)
  }

  expect_machine(tab, expected)
  expect expected != streets.all[number].machine()
}

fn is_by_a_rod(tab: BrowserTab, bay: Int, spot: Point) -> Bool {
  bearing = place_of(tab, "[data-bay='{bay}']").bearing_to(spot)
  (bearing.abs() - 45.0).abs() < 8.0
}

test "two fingers each file their own lobe, and an interrupted one files nothing" {
  tab = run_at_fast()
  (first, second) = (spot_on(tab, 0, 4.5, 37), spot_on(tab, noodles, 5.5, 37))
  tab.finger_down(css("#cellar"), first.x, first.y)
  tab.cancel_touch()
  expect tab.is_disabled("Undo")
  tab.finger_down(css("#cellar"), first.x, first.y)
  tab.finger_down(css("#cellar"), second.x, second.y, finger: 2)
  let_it_turn(tab, 1)
  tab.finger_up()
  expect_machine(tab, streets.all[0].machine().after([:file(0, 4)]))
  tab.finger_up(finger: 2)
  expect_machine(tab, streets.all[0].machine().after([:file(0, 4), :file(noodles, 5)]))
}

test "a mouse files a lobe as its button goes down, and no other as it comes up" {
  tab = run_at_fast()
  spot = spot_on(tab, noodles, 5.5, 37)
  tab.point_at(css("#cellar"), spot.x, spot.y)
  tab.pointer_down()
  filed = streets.all[0].machine().after([:file(noodles, 5)])
  expect_machine(tab, filed)
  let_it_turn(tab, each(0.0, 1.0))
  tab.pointer_up()
  expect_machine(tab, filed)
}

test "the right button files nothing, and the left gets only the notice on the bus's cam" {
  tab = open_street(0)
  lobe_6 = spot_on(tab, noodles, 5.5, 37)
  tab.point_at(css("#cellar"), lobe_6.x, lobe_6.y)
  expect tab.attribute(css(".lobe:hover"), "data-place") == "5"
  tab.right_click(css("#cellar"))
  expect tab.is_disabled("Undo") and tab.count(the_notice()) == 0

  sealed_lobe = spot_on(tab, 4, 0.5, 37)
  tab.point_at(css("#cellar"), sealed_lobe.x, sealed_lobe.y)
  tab.pointer_down()
  tab.pointer_up()
  expect tab.is_visible(the_notice()) and tab.is_disabled("Undo")
  expect_machine(tab, streets.all[0].machine())
}
