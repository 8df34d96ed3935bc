// Scrolling during a drag, in a window that's too small for the cellar or the page.
import random
import test_tabs { BrowserTab, css, wait }
import ../helpers/opening { Device, laptop, open_street }
import ../helpers/reading { expect_machine, place_of }
import ../helpers/working { start_drag }
import ../point { Point }
import ../rules/streets

with test_tabs

fn open_narrow(number: Int) -> BrowserTab {
  open_street(number, device: Device { ..laptop, width: 640, height: 900 })
}

// Where something is in the window.
fn middle_of(tab: BrowserTab, selector: Str) -> Point {
  box = tab.bounding_box(css(selector))
  Point(box.x + box.width / 2.0, box.y + box.height / 2.0)
}

// Scrolls the cellar across and the page down, with the pointer still.
fn scroll(tab: BrowserTab, across: F64, down: F64) {
  if across != 0.0 { tab.scroll_by(css("#cellar-frame"), across, 0) }
  if down != 0.0 { tab.scroll_by(css("#cellar-frame"), 0, down) }
  wait(300ms)
}

test "a plug is swapped with the one that has been scrolled under the pointer" {
  tab = open_narrow(0)
  start_drag(tab, "[data-plug='0']", place_of(tab, "[data-plug='4']"))
  pointer = middle_of(tab, "[data-plug='4'] .ring")
  scroll(tab, middle_of(tab, "[data-plug='6'] .ring").x - pointer.x, 0)
  expect middle_of(tab, ".outline").distance_to(pointer) < 1.5
  tab.pointer_up()
  expect_machine(tab, streets.all[0].machine().after([:swap_wires(0, 6)]))
}

test "a plug goes back if the page has been scrolled until the pointer is well below the plugs" {
  tab = open_narrow(0)
  start_drag(tab, "[data-plug='0']", place_of(tab, "[data-plug='4']"))
  pointer = middle_of(tab, "[data-plug='4'] .ring")
  scroll(tab, 0, 80)
  expect middle_of(tab, "[data-plug='4'] .ring").y == pointer.y - 80.0
  tab.pointer_up()
  expect tab.is_disabled("Undo") and tab.count(css(".held")) == 0
}

// The part that the pointer is on or just beside, as the window shows them.
fn part_at(tab: BrowserTab, kind: Str, count: Int, pointer: Point) -> Int? {
  distances = List.filled_by(
    count,
    n => (middle_of(tab, "[data-{kind}='{n}'] .ring").distance_to(pointer), n),
  )

  (distance, nearest) = try distances.min()
  if distance <= 36.0 { nearest } else { none }
}

test "through any scrolling the outline stays under the pointer, and the drop goes to what's there" {
  set_time_limit(3m)
  kind = each("mount", "plug", "relay")
  var dice = random.new(u64(kind.size)), expected = streets.all[7].machine(), swaps = 0
  count = match kind {
    "mount" => expected.mounts.size
    "plug" => expected.wires.size
    else => expected.relays.size
  }

  tab = open_narrow(7)
  for _ in 0..8 {
    scroll(tab, -960, -900)

    // These are in view, and not sealed.
    in_view = List
      .filled_by(count, n => n)
      .filter(n => middle_of(tab, "[data-{kind}='{n}'] .ring").x < 600.0)
    (from, over) = (in_view[dice.below(in_view.size)], in_view[dice.below(in_view.size)])
    start_drag(tab, "[data-{kind}='{from}']", place_of(tab, "[data-{kind}='{over}']"))
    pointer = middle_of(tab, "[data-{kind}='{over}'] .ring")
    for _ in 0..2 {
      scroll(tab, F64(dice.below(300) - 60), [0.0, 0.0, 20.0, 60.0][dice.below(4)])
      expect middle_of(tab, ".outline").distance_to(pointer) < 5.0
    }

    if part_at(tab, kind, count, pointer) is some(to) {
      swaps += 1
      expected.apply(match kind {
        "mount" => :swap_gears(from, to)
        "plug" => :swap_wires(from, to)
        else => :swap_relays(from, to)
      })
    }

    tab.pointer_up()
    expect_machine(tab, expected)
    expect tab.count(css(".held, .outline")) == 0
  }

  expect 0 < swaps < 8
}

test "a drop that's beyond the cellar's edge doesn't go to a part that's out of sight there" {
  tab = open_street(0)
  tab.resize(800, 900)
  start_drag(tab, "[data-plug='0']", place_of(tab, "[data-plug='6']"))
  pointer = middle_of(tab, "[data-plug='6'] .ring")

  // A test's pointer can't leave the window, so the window leaves the pointer.
  tab.resize(640, 900)
  expect pointer.x > 660.0 and middle_of(tab, "[data-plug='6'] .ring") == pointer
  expect tab.count(css(".outline")) == 1
  tab.pointer_up()
  expect tab.is_disabled("Undo") and tab.count(css(".held")) == 0
}

test "a scroll doesn't bring back a drag that Escape has abandoned" {
  tab = open_narrow(0)
  start_drag(tab, "[data-plug='0']", place_of(tab, "[data-plug='4']"))
  tab.press("escape")
  scroll(tab, 154, 0)
  expect tab.count(css(".outline")) == 0
  tab.pointer_up()
  expect tab.is_disabled("Undo")
}

test "a finger that lifts a part by resting on it, and never moves, swaps nothing" {
  tab = open_narrow(0)
  tab.drag(css("[data-plug='0'] .ring"), css("[data-plug='4'] .ring"))
  seat = place_of(tab, "[data-plug='2']")
  tab.finger_down(css("#cellar"), seat.x, seat.y)
  wait(1s)
  expect middle_of(tab, ".outline").distance_to(middle_of(tab, "[data-plug='2'] .ring")) < 1.5
  tab.finger_up()
  expect_machine(tab, streets.all[0].machine().after([:swap_wires(0, 4)]))
}
