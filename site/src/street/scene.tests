import test_tabs { BrowserTab, css, role }
import ../helpers/opening { open_finished_route, open_street }
import ../helpers/reading { lit_tubes, numbers_in, place_of }
import ../helpers/working { crank, make }
import ../point { polar }
import ../rules/game { Game }
import ../rules/meddling { random_moves }
import ../rules/streets
import ./alphabet

with test_tabs

// Which of these lines are lit in the shops' windows.
fn lit_lines(tab: BrowserTab, lines: [Str]) -> Text {
  lines
    .filter(line => tab.count(css(".tube .lit > .glass[d='{alphabet.across(line)}']")) == 1)
    .join(", ")
}

test "the lines in a shop's window flash with its tubes, whatever the knife switch does" {
  tab = open_street(0)
  lines: List<Str> = ["ALL YOU", "CAN LIFT", "OPEN", "EARLIER", "PAIN", "LESS"]
  expect lit_lines(tab, lines) == "CAN LIFT, OPEN"
  tab.click("Knife switch for the steady tubes")
  crank(tab, 3)
  expect lit_lines(tab, lines) == "ALL YOU, OPEN, LESS"
}

test "the bus's window is dark while its contact is open" {
  tab = open_street(0)
  lit_window = css("#bus .lit > .glass[d*='M40 72 H146 V128 H40 Z']")
  expect not lit_tubes(tab).has(10) and tab.count(lit_window) == 0
  crank(tab, 6)
  expect lit_tubes(tab).has(10) and tab.count(lit_window) == 1
}

test "the dotted lines join just the tubes that are beside each other" {
  tab = open_street(2)
  pairs = [
    (1, 2), (2, 3), (3, 4), (4, 5), (5, 6), (4, 7), (7, 8), (8, 9), (9, 10), (10, 11), (11, 12),
  ]
  expect tab.count(css(".route")) == pairs.size
  for (from, to) in pairs {
    line = "M{tag_place(tab, from).svg()} L{tag_place(tab, to).svg()}"
    expect tab.count(css(".route[d='{line}']")) == 1
  }
}

test "both ways out of a fork are marked, and so are the lines that lead nowhere" {
  tab = open_street(2)
  expect tab.count(css(".route.fork")) == 2 and tab.count(css(".route.dead-end")) == 2
  for (from, to, marks) in [(4, 5, ".fork.dead-end"), (4, 7, ".fork"), (5, 6, ".dead-end")] {
    expect tab.count(css("{marks}[d='M{tag_place(tab, from).svg()} L{tag_place(tab, to).svg()}']"))
      == 1
  }
}

// Whether a line passes far enough from a tag not to be taken for one that ends there.
fn is_clear_of(tag: Point, from: Point, to: Point) -> Bool {
  dots = List.filled_by(
    101,
    i => from.plus(polar(from.distance_to(to) * F64(i) / 100.0, from.bearing_to(to))),
  )
  dots.all(dot => dot.distance_to(tag) > 14.0)
}

test "Mangle Lane's way to the bus isn't drawn through its arrow" {
  tab = open_street(3)
  expect is_clear_of(tag_place(tab, 7), tag_place(tab, 6), tag_place(tab, 9))
}

test "a dotted line touches only the two tags that it joins" {
  number = each(0..streets.count)
  tab = open_street(number)
  tags = List.filled_by(tab.count(css("#signs > .tag")), tube => tag_place(tab, tube + 1))
  for n in 1..=tab.count(css(".route")) {
    line = numbers_in(tab, ".route:nth-last-child({n})", "d")
    (from, to) = (Point(line[0], line[1]), Point(line[2], line[3]))
    expect tags.filter(tag => not is_clear_of(tag, from, to)) == [from, to]
  }
}

// The tags come after two groups, which hold the shops and the bus.
fn tag_place(tab: BrowserTab, tag: Int) -> Point {
  selector = "#signs > .tag:nth-child({tag + 2})"
  expect tab.texts(css(selector)) == ["{tag}"]
  place_of(tab, selector)
}

fn expect_to_show(tab: BrowserTab, played: Game) {
  lit = lit_tubes(tab)
  expect played.lights() == List.filled_by(tab.count(css(".tube")), tube => lit.has(tube + 1))

  // There's one of him on the whole page, and one reflection.
  expect tab.count(css(".face")) == 2 and tab.count(css(".mirrored-hawker .face")) == 1
  expect tab.is_visible(css(".hawker .face"))
  match played.hawker {
    :in_tube(tube) => {
      at = numbers_in(tab, ".hawker .hop", "style")
      expect Point(at[0], at[1]).distance_to(tag_place(tab, tube + 1)) < 0.1
      expect tab.count(css(".hop .neon.lit")) == tab.count(css(".hop .neon"))
    }
    :fallen(_, _, _) =>
      expect tab.count(css(".hop .lit")) == 0 and tab.count(css(".tag.taken")) == 0
  }
}

test "through random meddling, there's one hawker, who's drawn where the rules have him" {
  set_time_limit(2m)
  number = each(0..streets.count)
  street = streets.all[number]

  // Coming from another street mustn't bring anything of it along.
  tab = open_finished_route()
  if number > 0 {
    tab.click(role(:tab, street.name))
    tab.click("Stop the motor")
  }

  var played = street.start()
  for move in random_moves(street, u64(number)) {
    make(tab, move.change)
    played.refit(played.machine.after([move.change]))
    expect_to_show(tab, played)
    crank(tab, 5)
    for _ in 0..5 { played.advance() }
    expect_to_show(tab, played)
  }
}
