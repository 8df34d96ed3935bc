// Dragging a gear, a plug or a relay onto another.
import random
import test_tabs { BrowserTab, css, wait }
import ../helpers/opening { Device, laptop, open_page, open_street }
import ../helpers/reading {
  expect_machine, gears_shown, lit_tubes, numbers_in, place_of, relay_in, the_notice,
  tubes_on_closed_relays,
}
import ../helpers/working { bare_spot, start_drag }
import ../point { Point }
import ../rules/streets

with test_tabs

const spare_8_teeth = "[data-mount='5']"
const spare_16_teeth = "[data-mount='6']"
const gears_as_found = "16 16 - 16 16 8 16"

test "gears and plugs can be dragged" {
  tab = open_page()
  start_drag(tab, spare_16_teeth, Point(650, 280))
  tab.pointer_up()
  expect gears_shown(tab) == "16 16 16 16 16 8 -"
  expect place_of(tab, "[data-plug='0']") == Point(183.8, 62)
  start_drag(tab, "[data-plug='0']", Point(389, 62))
  tab.pointer_up()
  expect tubes_on_closed_relays(tab) == [3, 4, 5, 9] and tab.count(css(".held")) == 0
}

test "a dragged part's outline follows the pointer, until it's put down" {
  (part, number) = each((spare_8_teeth, "8"), ("[data-plug='2']", "3"))
  tab = open_page()
  start_drag(tab, part, Point(540, 200))
  expect tab.texts(css(".outline")) == [number]
  expect numbers_in(tab, ".outline", "transform") == [540.0, 200.0]
  tab.pointer_up()
  expect tab.count(css(".outline")) == 0
}

test "an empty stud can be dragged onto a gear, and its outline is a circle with no number" {
  tab = open_street(0)
  start_drag(tab, "[data-mount='2']", place_of(tab, spare_8_teeth))
  expect tab.count(css(".outline > circle")) == 1 and tab.count(css(".outline > *")) == 1
  tab.pointer_up()
  expect tab.is_visible("Tea room gear: 8 teeth") and tab.is_visible("Spare gear 1: none")
}

test "a relay stays at work in its socket while its outline is dragged" {
  tab = open_street(5)
  start_drag(tab, "[data-relay='8']", bare_spot)
  expect tab.attribute(css(".outline path"), "d")
    == tab.attribute(css("[data-relay='8'] .case"), "d")
  expect relay_in(tab, 8) == :slow and lit_tubes(tab).has(9)
}

test "a gear goes back if it's dropped on nothing, on the sealed bay or where it came from" {
  tab = open_page()
  home = Point(1220, 112)
  expect place_of(tab, spare_8_teeth) == home
  for place in [Point(540, 120), Point(1057, 276), home] {
    start_drag(tab, spare_8_teeth, place)
    tab.pointer_up()
    expect gears_shown(tab) == gears_as_found and tab.count(css(".held")) == 0
  }
}

test "a plug that's dropped on a sealed one isn't swapped with the one next door" {
  tab = open_street(3)
  tab.drag("Wire 1: his left stride", "Wire 13: the bus’s roof")
  expect tab.is_disabled("Undo") and tab.count(css(".held")) == 0
  expect tab.is_visible(the_notice())
}

test "a part that's dropped on any other is swapped with that one, or with none if it's sealed" {
  set_time_limit(2m)

  // These streets have five, six and seven bays.
  number = each(0, 2, 4)
  tab = open_street(number)
  var expected = streets.all[number].machine()
  for tube in reverse 1..expected.wires.size {
    tab.drag(css("[data-plug='0'] .ring"), css("[data-plug='{tube}'] .ring"))
    expected.apply(:swap_wires(0, tube))
  }

  for mount in reverse 1..expected.mounts.size {
    tab.drag(css("[data-mount='0'] .ring"), css("[data-mount='{mount}'] .ring"))
    expected.apply(:swap_gears(0, mount))
  }

  expect_machine(tab, expected)
}

test "a relay that's dropped on any other is swapped with that one, or with none if it's sealed" {
  set_time_limit(2m)
  number = each(5..streets.count)
  tab = open_street(number)
  var expected = streets.all[number].machine()
  var from = expected.wires.size
  for slot in 0..expected.wires.size {
    tab.drag(css("[data-relay='{from}'] .ring"), css("[data-relay='{slot}'] .ring"))
    expected.apply(:swap_relays(from, slot))
    expect relay_in(tab, slot) == expected.relays[slot]
    from = min(slot, expected.wires.size - 3)
  }

  expect_machine(tab, expected)
}

test "Escape abandons a drag" {
  tab = open_page()
  start_drag(tab, spare_16_teeth, Point(650, 280))
  tab.press("escape")
  expect tab.count(css(".outline")) == 0
  tab.pointer_up()
  expect gears_shown(tab) == gears_as_found
  expect place_of(tab, spare_16_teeth) == Point(1220, 252)
}

test "a finger can swap gears by tapping, and an interrupted drag changes nothing" {
  tab = open_page()
  tab.finger_down(css("#cellar"), 1220, 252)
  wait(1s)
  tab.finger_move(css("#cellar"), 650, 280)
  expect tab.count(css(".held")) == 1
  tab.cancel_touch()
  expect gears_shown(tab) == gears_as_found and tab.count(css(".held")) == 0
  tab.tap("Spare gear 2: 16 teeth")
  tab.tap("Tea room gear: none")
  expect gears_shown(tab) == "16 16 16 16 16 8 -"
}

// This window is too small for the cellar or the page, so either can be scrolled during a drag.
fn open_narrow(number: Int) -> BrowserTab {
  open_street(number, device: Device { ..laptop, width: 640, height: 900 })
}

// Where something is in the window.
fn middle_of(tab: BrowserTab, selector: Str) -> Point {
  box = tab.bounding_box(css(selector))
  Point(box.x + box.width / 2.0, box.y + box.height / 2.0)
}

// Scrolls the cellar across and the page down, with the pointer still.
fn scroll(tab: BrowserTab, across: F64, down: F64) {
  if across != 0.0 { tab.scroll_by(css("#cellar-frame"), across, 0) }
  if down != 0.0 { tab.scroll_by(css("#cellar-frame"), 0, down) }
  wait(300ms)
}

test "a plug is swapped with the one that has been scrolled under the pointer" {
  tab = open_narrow(0)
  start_drag(tab, "[data-plug='0']", place_of(tab, "[data-plug='4']"))
  pointer = middle_of(tab, "[data-plug='4'] .ring")
  scroll(tab, middle_of(tab, "[data-plug='6'] .ring").x - pointer.x, 0)
  expect middle_of(tab, ".outline").distance_to(pointer) < 1.5
  tab.pointer_up()
  expect_machine(tab, streets.all[0].machine().after([:swap_wires(0, 6)]))
}

test "a plug goes back if the page has been scrolled until the pointer is well below the plugs" {
  tab = open_narrow(0)
  start_drag(tab, "[data-plug='0']", place_of(tab, "[data-plug='4']"))
  pointer = middle_of(tab, "[data-plug='4'] .ring")
  scroll(tab, 0, 80)
  expect middle_of(tab, "[data-plug='4'] .ring").y == pointer.y - 80.0
  tab.pointer_up()
  expect tab.is_disabled("Undo") and tab.count(css(".held")) == 0
}

// The part that the pointer is on or just beside, as the window shows them.
fn part_at(tab: BrowserTab, kind: Str, count: Int, pointer: Point) -> Int? {
  distances = List.filled_by(
    count,
    n => (middle_of(tab, "[data-{kind}='{n}'] .ring").distance_to(pointer), n),
  )

  (distance, nearest) = try distances.min()
  if distance <= 36.0 { nearest } else { none }
}

test "through any scrolling the outline stays under the pointer, and the drop goes to what's there" {
  set_time_limit(3m)
  kind = each("mount", "plug", "relay")
  var dice = random.new(u64(kind.size)), expected = streets.all[7].machine(), swaps = 0
  count = match kind {
    "mount" => expected.mounts.size
    "plug" => expected.wires.size
    else => expected.relays.size
  }

  tab = open_narrow(7)
  for _ in 0..8 {
    scroll(tab, -960, -900)

    // These are in view, and not sealed.
    in_view = List
      .filled_by(count, n => n)
      .filter(n => middle_of(tab, "[data-{kind}='{n}'] .ring").x < 600.0)
    (from, over) = (in_view[dice.below(in_view.size)], in_view[dice.below(in_view.size)])
    start_drag(tab, "[data-{kind}='{from}']", place_of(tab, "[data-{kind}='{over}']"))
    pointer = middle_of(tab, "[data-{kind}='{over}'] .ring")
    for _ in 0..2 {
      scroll(tab, F64(dice.below(300) - 60), [0.0, 0.0, 20.0, 60.0][dice.below(4)])
      expect middle_of(tab, ".outline").distance_to(pointer) < 5.0
    }

    if part_at(tab, kind, count, pointer) is some(to) {
      swaps += 1
      expected.apply(match kind {
        "mount" => :swap_gears(from, to)
        "plug" => :swap_wires(from, to)
        else => :swap_relays(from, to)
      })
    }

    tab.pointer_up()
    expect_machine(tab, expected)
    expect tab.count(css(".held, .outline")) == 0
  }

  expect 0 < swaps < 8
}

test "a drop that's beyond the cellar's edge doesn't go to a part that's out of sight there" {
  tab = open_street(0)
  tab.resize(800, 900)
  start_drag(tab, "[data-plug='0']", place_of(tab, "[data-plug='6']"))
  pointer = middle_of(tab, "[data-plug='6'] .ring")

  // A test's pointer can't leave the window, so the window leaves the pointer.
  tab.resize(640, 900)
  expect pointer.x > 660.0 and middle_of(tab, "[data-plug='6'] .ring") == pointer
  expect tab.count(css(".outline")) == 1
  tab.pointer_up()
  expect tab.is_disabled("Undo") and tab.count(css(".held")) == 0
}

test "a scroll doesn't bring back a drag that Escape has abandoned" {
  tab = open_narrow(0)
  start_drag(tab, "[data-plug='0']", place_of(tab, "[data-plug='4']"))
  tab.press("escape")
  scroll(tab, 154, 0)
  expect tab.count(css(".outline")) == 0
  tab.pointer_up()
  expect tab.is_disabled("Undo")
}

test "a finger that lifts a part by resting on it, and never moves, swaps nothing" {
  tab = open_narrow(0)
  tab.drag(css("[data-plug='0'] .ring"), css("[data-plug='4'] .ring"))
  seat = place_of(tab, "[data-plug='2']")
  tab.finger_down(css("#cellar"), seat.x, seat.y)
  wait(1s)
  expect middle_of(tab, ".outline").distance_to(middle_of(tab, "[data-plug='2'] .ring")) < 1.5
  tab.finger_up()
  expect_machine(tab, streets.all[0].machine().after([:swap_wires(0, 4)]))
}
