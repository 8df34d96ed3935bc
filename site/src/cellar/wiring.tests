// What lights a tube. The helpers here go by the shapes that are drawn, as a player does, and not
// by what they're called.
import test_tabs { BrowserTab, css, wait }
import ../helpers/opening { open_page, open_street }
import ../helpers/reading { lit_tubes, number_in, numbers_in, place_of, tubes_on_closed_relays }
import ../helpers/working { bare_spot, crank, make, start_drag }
import ../point { polar }
import ../rules/relays { Relay }
import ../rules/streets

with test_tabs

const origin = Point(0, 0)

// How far a cam reaches from its center, in the direction of `bearing`.
fn cam_reach(tab: BrowserTab, cam: Str, bearing: F64) -> F64 {
  on_cam = bearing - number_in(tab, cam, "transform")
  for n in 1..=tab.count(css("{cam} .lobe")) {
    lobe = "{cam} .lobe-raised:nth-child({n})"
    if tab.count(css(lobe)) == 0 { continue }
    path = numbers_in(tab, lobe, "d")
    (front, radius, back) = (Point(path[2], path[3]), path[4], Point(path[9], path[10]))
    edge = polar(radius, on_cam)
    if max(edge.distance_to(front), edge.distance_to(back)) < front.distance_to(back) {
      return radius
    }
  }

  number_in(tab, "{cam} .disc", "r")
}

// Whether a follower's two buttons touch. They should just when it's riding on a lobe.
fn buttons_touch(tab: BrowserTab, contact: Int) -> Bool {
  cam = "[data-bay='{contact / 2}'] .cam"
  follower = "[data-bay='{contact / 2}'] [data-follower='{contact % 2}']"
  lift = -place_of(tab, "{follower} > g").y
  expect lift == cam_reach(tab, cam, number_in(tab, follower, "transform"))

  (moving, fixed) = ("{follower} > g > .contact", "{follower} > .contact")
  expect tab.is_visible(css(moving)) and tab.is_visible(css(fixed))
  gap = number_in(tab, moving, "y")
    - lift
    - number_in(tab, fixed, "y")
    - number_in(tab, fixed, "height")
  expect if lift > number_in(tab, "{cam} .disc", "r") { gap == 0.0 } else { gap > 5.0 }
  gap == 0.0
}

// Whether a relay's armature rests on its point. If not, it should be well clear.
fn armature_touches(tab: BrowserTab, relay: Str) -> Bool {
  (armature, stud) = ("{relay} .armature", "{relay} .point")
  expect tab.is_visible(css(armature)) and tab.is_visible(css(stud))
  path = numbers_in(tab, armature, "d")
  slope = if path.size == 3 { 0.0 } else { (path[3] - path[1]) / (path[2] - path[0]) }
  over_stud = path[1] + slope * (number_in(tab, stud, "cx") - path[0])
  gap = (number_in(tab, stud, "cy") - over_stud).abs() - number_in(tab, stud, "r")

  // The armature is two units thick.
  expect gap.abs() <= 1.0 or gap > 5.0
  gap <= 1.0
}

// A relay's case is square, pointed or round.
fn kind_by_shape(tab: BrowserTab, relay: Str) -> Relay {
  case = tab.attribute(css("{relay} .case"), "d") else panic("{relay} has no case")
  if case.has('a') { :slow } else if case.has('L') { :contrary } else { :plain }
}

// Follows each lobe through its follower, relay, plug and wire, and lists the tags that it lights.
fn traced_tubes(tab: BrowserTab) -> List<Int> {
  tubes = tab.count(css(".plug"))
  sockets = List.filled_by(tubes, contact => place_of(tab, "[data-contact='{contact}']"))
  var tags = List<Int>()
  for tube in 0..tubes {
    plug = place_of(tab, "[data-plug='{tube}']")
    wire = numbers_in(tab, "[data-wire='{tube}'] .strand", "d")
    expect Point(wire[6], wire[7]) == plug
      and tab.texts(css("[data-plug='{tube}']")) == ["{tube + 1}"]

    contact = sockets.find(plug) else panic("plug {tube + 1} is in no socket")
    expect (plug.x - buttons_x(tab, contact)).abs() < 2.0
    relay = "[data-relay='{contact}']"
    expect place_of(tab, relay) == plug.plus(Point(0, 30))
    (is_relay_closed, is_cam_closed) = (armature_touches(tab, relay), buttons_touch(tab, contact))
    expect (tab.count(css("{relay} .fed")) == 1) == is_cam_closed
    match kind_by_shape(tab, relay) {
      :plain => expect is_relay_closed == is_cam_closed
      :contrary => expect is_relay_closed != is_cam_closed
      // One look can't judge a slow relay, so another test watches those from tick to tick.
      :slow => {}
    }

    if is_relay_closed { tags.push(tube + 1) }
  }

  tags
}

// A relay belongs to the follower that's right below it.
fn buttons_x(tab: BrowserTab, contact: Int) -> F64 {
  bay = "[data-bay='{contact / 2}']"
  follower = "{bay} [data-follower='{contact % 2}']"
  place_of(tab, bay).x
    + polar(-number_in(tab, "{follower} .spark", "cy"), number_in(tab, follower, "transform")).x
}

test "each rod rides on its cam, and a tube is lit just when its relay's armature is on its point" {
  set_time_limit(2m)
  number = each(0..streets.count)
  tab = open_street(number)
  for change in streets.all[number].solution {
    crank(tab, 5)
    make(tab, change)
    expect traced_tubes(tab) == lit_tubes(tab)
  }
}

test "a tube is drawn lit just when its plug is on a relay that's drawn closed" {
  tab = open_page()
  for _ in 0..9 {
    expect lit_tubes(tab) == tubes_on_closed_relays(tab)
    expect tab.count(css(".follower.closed")) == lit_tubes(tab).size
    wait(430ms)
  }
}

test "the followers, wires and plugs that are drawn live are the right ones" {
  tab = open_page()
  for _ in 0..3 { tab.press(".") }

  // The dentist's left follower has just closed, and his crossed wires take that to tube 8.
  expect tab.attribute(css("[data-bay='3'] .follower.closed"), "transform") == "rotate(-45)"
  expect tab.texts(css(".plug.live")) == ["1", "3", "5", "8", "9"]
  expect tab.count(css(".live[data-wire='7']")) == 1 and tab.count(css(".live[data-wire='6']")) == 0
}

test "a tube's light goes with its plug" {
  tab = open_page()
  tab.click("Wire 1: his left stride")
  tab.click("Wire 3: the dipped chopsticks")
  expect lit_tubes(tab) == [3, 4, 5, 9] and tubes_on_closed_relays(tab) == [3, 4, 5, 9]
}

test "the contacts keep up with the cams between ticks, while the motor runs" {
  set_time_limit(2m)
  tab = open_page()
  tab.click("Slow")
  for _ in 0..8 {
    wait(730ms)
    expect traced_tubes(tab) == lit_tubes(tab)
  }
}

test "a lit tube's wire still reaches its contact while its plug is being dragged" {
  tab = open_street(0)
  start_drag(tab, "[data-plug='0']", bare_spot)
  expect lit_tubes(tab).has(1)
  expect numbers_in(tab, "[data-wire='0'] .strand", "d")[6..]
    == numbers_in(tab, "[data-contact='0']", "transform")
}

test "every lit tube can be traced to its lobe in the middle of a drag" {
  set_time_limit(2m)
  tab = open_street(0)
  start_drag(tab, each("[data-plug='2']", "[data-plug='6']", "[data-mount='1']"), bare_spot)
  crank(tab, 4)
  expect traced_tubes(tab) == lit_tubes(tab)
}

test "the steady tubes are lit only while the knife switch is closed" {
  tab = open_page()
  expect tab.count(css("#signs .lit")) > tab.count(css(".tube .lit"))
  tab.click("Knife switch for the steady tubes")
  expect tab.count(css("#signs .lit")) == tab.count(css(".tube .lit"))
  tab.press_in("Knife switch for the steady tubes", "space")
  expect tab.count(css(".steady .lit")) == tab.count(css(".steady .neon"))
}

// Whether the knife switch's blade passes between its upper jaws.
fn blade_is_in_its_jaws(tab: BrowserTab) -> Bool {
  (jaws, blade) = (numbers_in(tab, ".jaws", "d"), numbers_in(tab, ".blade", "d"))
  (left, top, width) = (jaws[0], jaws[1], jaws[2])
  [angle, x, y] = numbers_in(tab, ".jaws + g", "transform") else panic("the blade has no hinge")
  expect tab.is_visible(css(".jaws + g > .blade")) and (blade[0], blade[1]) == (x, y)
  tip = Point(x, y).plus(polar(y - blade[2], angle))
  left < tip.x < left + width and tip.y <= top
}

test "every tube that doesn't flash, the title too, is lit just while the blade is in its jaws" {
  tab = open_street(each(0..streets.count))
  steady = ".neon:not(.tube .neon):not(.hop .neon)"
  for is_closed in [true, false, true] {
    expect blade_is_in_its_jaws(tab) == is_closed
    expect tab.count(css("{steady}.lit")) == if is_closed { tab.count(css(steady)) } else { 0 }
    for part in ["h1 .lit", ".live.wire:not([data-wire])"] {
      expect tab.count(css(part)) == if is_closed { 1 } else { 0 }
    }

    flashing = lit_tubes(tab)
    tab.click("Knife switch for the steady tubes")
    expect lit_tubes(tab) == flashing
  }
}
