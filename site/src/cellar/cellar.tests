import test_tabs { BrowserTab, css, wait }
import ../helpers/opening { open_page, open_street }
import ../helpers/reading { expect_machine, fed_tubes, lit_tubes, notice, numbers_in, place_of }
import ../helpers/working { start_drag }
import ../point { Point }
import ../rules/streets

with test_tabs

const spare_8_teeth = "[data-mount='5']"
const spare_16_teeth = "[data-mount='6']"
const wire_1 = "Wire 1: his left stride"
const wire_3 = "Wire 3: the dipped chopsticks"

// The teeth on each of the first street's five studs and two pegs.
fn gears_shown(tab: BrowserTab) -> Text {
  List
    .filled_by(7, mount => tab.texts(css("[data-mount='{mount}'] .teeth")).first() else "-")
    .join(" ")
}

const gears_as_found = "16 16 - 16 16 8 16"

test "pressing one gear and then another swaps them" {
  tab = open_page()
  expect gears_shown(tab) == gears_as_found
  tab.click("Spare gear 1: 8 teeth")
  tab.click("Noodles gear: 16 teeth")
  expect gears_shown(tab) == "16 8 - 16 16 16 16"
  tab.press_in("Tea room gear: none", "enter")
  tab.press_in("Noodles gear: 8 teeth", "enter")
  expect gears_shown(tab) == "16 - 8 16 16 16 16"
}

test "a gear is put back by pressing it again, or by Escape" {
  tab = open_page()
  tab.click("Spare gear 1: 8 teeth")
  expect tab.count(css(".held")) == 1
  tab.click("Spare gear 1: 8 teeth")
  expect tab.count(css(".held")) == 0
  tab.click("Spare gear 1: 8 teeth")
  tab.press("escape")
  tab.click("Noodles gear: 16 teeth")
  expect gears_shown(tab) == gears_as_found
}

test "a gear can't be swapped with a plug" {
  tab = open_page()
  tab.click("Spare gear 1: 8 teeth")
  tab.click(wire_1)
  expect gears_shown(tab) == gears_as_found and tab.texts(css(".held")) == ["1"]
}

test "a tube's light goes with its plug" {
  tab = open_page()
  tab.click(wire_1)
  tab.click(wire_3)
  expect lit_tubes(tab) == [3, 4, 5, 9] and fed_tubes(tab) == [3, 4, 5, 9]
}

test "a lobe can be filed off and put back" {
  tab = open_page()
  tab.click("Tea room cam: file off lobe 1")
  expect lit_tubes(tab) == [1, 4, 9] and tab.count(css("[data-bay='2'] .lobe-filed")) == 1
  tab.click("Tea room cam: put back lobe 1")
  expect lit_tubes(tab) == [1, 4, 5, 9]
}

test "the lobe that's drawn under a follower is the one that closes it" {
  tab = open_page()

  // The tea room's cam is at (646, 172), and its first follower is up and to the left.
  tab.point_at(css("#cellar"), 620, 146)
  tab.pointer_down()
  tab.pointer_up()
  expect lit_tubes(tab) == [1, 4, 9]

  // The cam turns clockwise, so the next lobe to arrive is the one below.
  tab.point_at(css("#cellar"), 609, 172)
  tab.pointer_down()
  tab.pointer_up()
  expect tab.is_visible("Tea room cam: put back lobe 2")
}

test "the bus's bay says that it's sealed" {
  tab = open_page()
  tab.click("Spare gear 1: 8 teeth")
  tab.click(each("Bus gear: 16 teeth", "Bus cam: sealed lobe 1", "Wire 9: the bus’s roof"))
  expect tab.is_visible(notice())
  expect gears_shown(tab) == gears_as_found and lit_tubes(tab) == [1, 4, 5, 9]
}

test "gears and plugs can be dragged" {
  tab = open_page()
  start_drag(tab, spare_16_teeth, Point(650, 280))
  tab.pointer_up()
  expect gears_shown(tab) == "16 16 16 16 16 8 -"
  expect place_of(tab, "[data-plug='0']") == Point(183.8, 62)
  start_drag(tab, "[data-plug='0']", Point(389, 62))
  tab.pointer_up()
  expect fed_tubes(tab) == [3, 4, 5, 9] and tab.count(css(".held")) == 0
}

test "a dragged part's outline follows the pointer, until it's put down" {
  (part, number) = each((spare_8_teeth, "8"), ("[data-plug='2']", "3"))
  tab = open_page()
  start_drag(tab, part, Point(540, 200))
  expect tab.texts(css(".outline")) == [number]
  expect numbers_in(tab, ".outline", "transform") == [540.0, 200.0]
  tab.pointer_up()
  expect tab.count(css(".outline")) == 0
}

test "a gear goes back if it's dropped on nothing, on the sealed bay or where it came from" {
  tab = open_page()
  home = Point(1220, 112)
  expect place_of(tab, spare_8_teeth) == home
  for place in [Point(540, 120), Point(1057, 276), home] {
    start_drag(tab, spare_8_teeth, place)
    tab.pointer_up()
    expect gears_shown(tab) == gears_as_found and tab.count(css(".held")) == 0
  }
}

test "a plug that's dropped on a sealed one isn't swapped with the one next door" {
  tab = open_street(3)
  tab.drag(wire_1, "Wire 13: the bus’s roof")
  expect tab.is_disabled("Undo") and tab.count(css(".held")) == 0
  expect tab.is_visible(notice())
}

test "a part that's dropped on any other is swapped with that one, or with none if it's sealed" {
  set_time_limit(2m)

  // These streets have five, six and seven bays.
  number = each(0, 2, 4)
  tab = open_street(number)
  var expected = streets.all[number].machine()
  for tube in reverse 1..expected.wires.size {
    tab.drag(css("[data-plug='0'] .ring"), css("[data-plug='{tube}'] .ring"))
    expected.apply(:swap_wires(0, tube))
  }

  for mount in reverse 1..expected.mounts.size {
    tab.drag(css("[data-mount='0'] .ring"), css("[data-mount='{mount}'] .ring"))
    expected.apply(:swap_gears(0, mount))
  }

  expect_machine(tab, expected)
}

test "Escape abandons a drag" {
  tab = open_page()
  start_drag(tab, spare_16_teeth, Point(650, 280))
  tab.press("escape")
  expect tab.count(css(".outline")) == 0
  tab.pointer_up()
  expect gears_shown(tab) == gears_as_found
  expect place_of(tab, spare_16_teeth) == Point(1220, 252)
}

test "a gear that's swapped in while the motor runs turns its cam at the true ratio" {
  tab = open_page()
  wait(300ms)
  tab.click("Spare gear 1: 8 teeth")
  tab.click("Noodles gear: 16 teeth")
  parts = [
    ".windings",
    "[data-mount='1'] .change-gear",
    "[data-bay='0'] .cam",
    "[data-bay='1'] .cam",
    "[data-bay='2'] .cam",
  ]
  before = parts.map(part => numbers_in(tab, part, "transform")[0])
  wait(1s)
  turned = List.filled_by(5, i => numbers_in(tab, parts[i], "transform")[0] - before[i])
  expect turned.map(angle => (angle / turned[0]).to_fixed(3))
    == ["1.000", "1.000", "0.500", "0.250", "0.000"]
}

test "a finger can swap gears by tapping, and an interrupted drag changes nothing" {
  tab = open_page()
  tab.finger_down(css("#cellar"), 1220, 252)
  wait(1s)
  tab.finger_move(css("#cellar"), 650, 280)
  expect tab.count(css(".held")) == 1
  tab.cancel_touch()
  expect gears_shown(tab) == gears_as_found and tab.count(css(".held")) == 0
  tab.tap("Spare gear 2: 16 teeth")
  tab.tap("Tea room gear: none")
  expect gears_shown(tab) == "16 16 16 16 16 8 -"
}
