// These tests count the teeth that are drawn, and measure how far each gear has turned.
import math { pi }
import test_tabs { BrowserTab, css, wait }
import ../helpers/opening { open_page, open_street }
import ../helpers/reading { number_in, numbers_in, place_of }
import ../helpers/working { bare_spot, crank, make, start_drag }
import ../point { Point }
import ../rules/streets

with test_tabs

data Drawn { teeth: F64, center: Point, angle: F64, root: F64, tip: F64 }

// A tooth has four corners, and the edge ends where the path is first closed.
fn read_gear(tab: BrowserTab, selector: Str, center: Point) -> Drawn {
  path = tab.attribute(css(selector), "d") else panic("{selector} has no outline")
  corners = numbers_in(tab, selector, "d")
  Drawn {
    teeth: F64(path.cut('Z').0.split('L').list().size) / 4.0,
    center,
    angle: number_in(tab, selector, "transform"),
    root: corners[0].hypot(corners[1]),
    tip: corners[2].hypot(corners[3]),
  }
}

// How many of a gear's teeth have gone past the place where it meets another.
fn teeth_past(gear: Drawn, other: Drawn) -> F64 {
  (gear.angle - gear.center.bearing_to(other.center)) * gear.teeth / 360.0
}

fn are_in_mesh(a: Drawn, b: Drawn) -> Bool {
  phase = teeth_past(a, b) + teeth_past(b, a)
  a.tip + b.root < a.center.distance_to(b.center) < a.tip + b.tip - 4.0
    and (phase - phase.floor() - 0.5).abs() < 0.02
}

data Bay { driver: Drawn?, idler: Drawn, wheel: Drawn, motor_angle: F64 }

// Reads a bay's gears, and expects them to be in mesh, with the cam fixed to its wheel.
fn read_bay(tab: BrowserTab, number: Int) -> Bay {
  (bay, mount) = ("[data-bay='{number}']", "[data-mount='{number}']")
  wheel = read_gear(tab, "{bay} .wheel", place_of(tab, bay))
  idler = read_gear(tab, "{bay} .idler", wheel.center.plus(place_of(tab, "{bay} .arm + g")))
  expect are_in_mesh(wheel, idler) and number_in(tab, "{bay} .cam", "transform") == wheel.angle

  var driver: Drawn? = none
  if tab.count(css("{mount} .change-gear")) == 1 {
    gear = read_gear(tab, "{mount} .change-gear", place_of(tab, mount))
    expect are_in_mesh(gear, idler) and tab.texts(css("{mount} .teeth")) == [gear.teeth.to_fixed(0)]
    driver = gear
  }

  Bay { driver, idler, wheel, motor_angle: number_in(tab, ".windings", "transform") }
}

fn read_bays(tab: BrowserTab) -> List<Bay> {
  List.filled_by(tab.count(css("[data-bay]")), bay => read_bay(tab, bay))
}

// Angles are drawn to a hundredth of a degree.
fn is_near(a: F64, b: F64) -> Bool { (a - b).abs() < 0.05 }

// While `run` turns the motor, each gear should move by as many teeth as the last, the other way.
fn expect_true_ratios(tab: BrowserTab, run: fn()) {
  earlier = read_bays(tab)
  run()
  for number, after in read_bays(tab) {
    before = earlier[number]
    turn = after.motor_angle - before.motor_angle
    expect turn > 0.0
    var drive = 0.0
    if (before.driver, after.driver) is (some(was), some(now)) {
      expect is_near(now.angle - was.angle, turn)
      drive = turn * now.teeth
    }

    expect is_near(after.idler.angle - before.idler.angle, -drive / after.idler.teeth)
    expect is_near(after.wheel.angle - before.wheel.angle, drive / after.wheel.teeth)
  }
}

test "every street's gears turn as their teeth say, as found and once mended" {
  set_time_limit(2m)
  number = each(0..streets.count)
  tab = open_street(number)
  expect_true_ratios(tab, () => crank(tab, 2))
  for change in streets.all[number].solution { make(tab, change) }
  expect_true_ratios(tab, () => crank(tab, 3))
}

test "a gear that's swapped in while the motor runs turns its cam at the true ratio" {
  tab = open_page()
  wait(300ms)
  tab.click("Spare gear 1: 8 teeth")
  tab.click("Noodles gear: 16 teeth")
  parts = [
    ".windings",
    "[data-mount='1'] .change-gear",
    "[data-bay='0'] .cam",
    "[data-bay='1'] .cam",
    "[data-bay='2'] .cam",
  ]
  before = parts.map(part => numbers_in(tab, part, "transform")[0])
  wait(1s)
  turned = List.filled_by(5, i => numbers_in(tab, parts[i], "transform")[0] - before[i])
  expect turned.map(angle => (angle / turned[0]).to_fixed(3))
    == ["1.000", "1.000", "0.500", "0.250", "0.000"]
}

test "the ratios hold through a swap and an undo, while the motor runs" {
  tab = open_page()
  wait(300ms)
  make(tab, :swap_gears(1, 2))
  expect_true_ratios(tab, () => wait(500ms))
  tab.click("Undo")
  expect_true_ratios(tab, () => wait(500ms))
}

test "every cam that turns has gears in mesh to turn it, in the middle of a drag" {
  set_time_limit(2m)
  tab = open_street(0)
  start_drag(tab, each("[data-mount='1']", "[data-mount='5']"), bare_spot)
  expect_true_ratios(tab, () => crank(tab, 2))
}

test "no tooth jumps when the motor's cycle starts again" {
  tab = open_street(1)
  make(tab, :swap_gears(0, 5))
  crank(tab, 95)
  earlier = read_bays(tab)
  expect earlier.map(bay => bay.driver?.teeth else 0.0) == [24.0, 8.0, 16.0, 12.0, 16.0]
  crank(tab, 1)
  for number, after in read_bays(tab) {
    turn = after.wheel.angle - earlier[number].wheel.angle
    expect is_near((turn + 3600.0) % 360.0, 30.0 * (after.driver?.teeth else 0.0) / 32.0)
  }
}

test "the chain turns every shaft with the motor, and the spares stay still" {
  tab = open_street(0)
  crank(tab, 2)
  expect number_in(tab, ".windings", "transform") == 75.0
  expect tab.count(css(".shaft[transform='rotate(75.00)']")) == 6
  travel = number_in(tab, ".windings ~ .sprocket", "r") * 75.0 * pi / 180.0
  expect is_near(number_in(tab, ".links", "stroke-dashoffset"), -travel)
  expect number_in(tab, "[data-mount='5'] .change-gear", "transform") == 0.0
}
