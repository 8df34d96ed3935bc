// Scrolling during a drag, in a window that's too small for the cellar or the page.
import test_tabs { BrowserTab, css, wait }
import ../point { Point }
import ../reading { expect_machine, open_street }
import ../rules/streets

with test_tabs

fn open_narrow(number: Int) -> BrowserTab {
  tab = open_street(number)
  tab.resize(640, 900)
  tab
}

// Where something is in the window.
fn middle_of(tab: BrowserTab, selector: Str) -> Point {
  box = tab.bounding_box(css(selector))
  Point(box.x + box.width / 2.0, box.y + box.height / 2.0)
}

// Drags one part over another and keeps hold of it. Returns where the pointer is.
fn hold_over(tab: BrowserTab, part: Str, other: Str) -> Point {
  tab.hover(css("{part} .ring"))
  tab.pointer_down()
  seat = reading.place_of(tab, other)
  for y in [seat.y + 20.0, seat.y] { tab.point_at(css("#cellar"), seat.x, y) }
  middle_of(tab, "{other} .ring")
}

// Scrolls the cellar across and the page down, with the pointer still.
fn scroll(tab: BrowserTab, across: F64, down: F64) {
  if across != 0.0 { tab.scroll_by(css("#cellar-frame"), across, 0) }
  if down != 0.0 { tab.scroll_by(css("#cellar-frame"), 0, down) }
  wait(300ms)
}

test "a plug is swapped with the one that has been scrolled under the pointer" {
  tab = open_narrow(0)
  pointer = hold_over(tab, "[data-plug='0']", "[data-plug='4']")
  scroll(tab, middle_of(tab, "[data-plug='6'] .ring").x - pointer.x, 0)
  expect middle_of(tab, ".outline").distance_to(pointer) < 1.5
  tab.pointer_up()
  expect_machine(tab, streets.all[0].machine().after([:swap_wires(0, 6)]))
}

test "a plug goes back if the page has been scrolled until the pointer is well below the plugs" {
  tab = open_narrow(0)
  pointer = hold_over(tab, "[data-plug='0']", "[data-plug='4']")
  scroll(tab, 0, 80)
  expect middle_of(tab, "[data-plug='4'] .ring").y == pointer.y - 80.0
  tab.pointer_up()
  expect tab.is_disabled("Undo") and tab.count(css(".held")) == 0
}
