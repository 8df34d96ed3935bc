// Helpers that work the page and read its drawings back, as a player would.
import test_tabs { BrowserTab, becomes_true, css, open_blank_tab, open_tab }
import ./point { Point }
import ./rules/machine { Change, Machine }
import ./rules/relays { Relay }

// The page gets about one frame for each tick, which keeps the tests quick.
pub fn open_page() -> BrowserTab {
  tab = open_tab("/")
  tab.set_frame_rate(7)
  tab
}

// Opens a street with its motor stopped at tick 0.
pub fn open_street(number: Int) -> BrowserTab {
  tab = open_page()
  tab.store(:local, "progress", "\{\"streets_done\": {number}}")
  tab.reload()
  tab.click("Stop the motor")
  tab
}

// The same on a touch screen of 390 by 844, at its full frame rate.
pub fn open_phone(number: Int) -> BrowserTab {
  tab = open_blank_tab()
  tab.add_touch_screen()
  tab.resize(390, 844)
  tab.store(:local, "progress", "\{\"streets_done\": {number}}")
  tab.visit("/")
  tab.press("p")
  tab
}

pub fn crank(tab: BrowserTab, ticks: Int) {
  for _ in 0..ticks { tab.press(".") }
}

pub fn crank_back(tab: BrowserTab, ticks: Int) {
  for _ in 0..ticks { tab.press(",") }
}

// The tick that the chart's marker is on.
pub fn marked_tick(tab: BrowserTab) -> F64 { (number_in(tab, "#chart .now", "d") - 217.5) / 11.0 }

// Presses a key once, and keeps it down while it repeats.
pub fn hold_key(tab: BrowserTab, key: Str, repeats: Int) {
  tab.key_down(key)
  for _ in 0..repeats { tab.key_repeat(key) }
  tab.key_up(key)
}

// Swaps two gears, plugs or relays, by their labels.
pub fn swap(tab: BrowserTab, part: Str, other: Str) {
  tab.press_in(part, "enter")
  tab.press_in(other, "enter")
}

// Drags a part to a bare spot in the cellar, and keeps hold of it.
pub fn carry(tab: BrowserTab, part: Str) {
  tab.hover(css("{part} .ring"))
  tab.pointer_down()
  for y in [150.0, 200.0] { tab.point_at(css("#cellar"), 120, y) }
  expect tab.count(css("{part} .held")) == 1
}

// Makes a change by hand. A blank place has no lobe to press.
pub fn make(tab: BrowserTab, change: Change) {
  match change {
    :swap_gears(a, b) =>
      swap(tab, css("[data-mount='{a}'] .hotspot"), css("[data-mount='{b}'] .hotspot"))
    :swap_wires(a, b) =>
      swap(tab, css("[data-plug='{a}'] .hotspot"), css("[data-plug='{b}'] .hotspot"))
    :swap_relays(a, b) =>
      swap(tab, css("[data-relay='{a}'] .hotspot"), css("[data-relay='{b}'] .hotspot"))
    :file(bay, place) => {
      lobe = css("[data-bay='{bay}'] + g [aria-label$='lobe {place + 1}']")
      if tab.count(lobe) == 1 { tab.press_in(lobe, "enter") }
    }
  }

  // A part is still held if the sealed bay has refused it.
  tab.press("escape")
}

// The numbers in an attribute such as "translate(3px, 4px) rotate(5deg)".
pub fn numbers_in(tab: BrowserTab, selector: Str, attribute: Str) -> List<F64> {
  text = tab.attribute(css(selector), attribute) else panic("{selector} has no {attribute}")
  digits = text.bytes.map(c => if c is '0'..='9' | '.' | '-' { c } else { ' ' }).utf8_lossy()
  digits.split(' ').list().filter_map(word => word.to_float())
}

pub fn number_in(tab: BrowserTab, selector: Str, attribute: Str) -> F64 {
  numbers_in(tab, selector, attribute)[0]
}

// Where a transform has put an element.
pub fn place_of(tab: BrowserTab, selector: Str) -> Point {
  numbers = numbers_in(tab, selector, "transform")
  Point(numbers[0], numbers[1])
}

// The number on his tube's tag, or nothing while he's on the pavement.
pub fn his_tube(tab: BrowserTab) -> List<Text> { tab.texts(css(".tag.taken")) }

pub fn hawker_x(tab: BrowserTab) -> F64 { numbers_in(tab, ".hawker .hop", "style")[0].round() }

// Whether a tube is drawn lit. All of its glass should agree, down to its line in the shop's
// window.
fn is_lit(tab: BrowserTab, tube: Int) -> Bool {
  glass = ".tube[data-tube='{tube}'] .neon"
  lit = tab.count(css("{glass}.lit"))
  expect lit == 0 or lit == tab.count(css(glass))
  lit > 0
}

// The tubes that are drawn lit, by the numbers on their tags.
pub fn lit_tubes(tab: BrowserTab) -> List<Int> {
  tags = List.filled_by(tab.count(css(".tube")), tube => tube + 1)
  tags.filter(tag => is_lit(tab, tag - 1))
}

// Follows each plug to the relay under it, and lists the tags of those whose relay is closed.
pub fn fed_tubes(tab: BrowserTab) -> List<Int> {
  tags = List.filled_by(tab.count(css(".plug")), tube => tube + 1)
  closed = tags.filter(n => tab.count(css("[data-relay='{n - 1}'] .closed")) > 0)
  sockets = closed.map(n => tab.attribute(css("[data-contact='{n - 1}']"), "transform"))
  tags.filter(tag => sockets.has(tab.attribute(css("[data-plug='{tag - 1}']"), "transform")))
}

// The kind of relay that's drawn in a slot.
pub fn relay_in(tab: BrowserTab, slot: Int) -> Relay? {
  Relay.all.first_where(kind => tab.count(css("[data-relay='{slot}'] .relay-{kind.name}")) == 1)
}

// Expects the cellar to show this machine's gears, filed lobes, plugs and relays.
pub fn expect_machine(tab: BrowserTab, clockwork: Machine) {
  for mount, gear in clockwork.mounts {
    expect tab.texts(css("[data-mount='{mount}'] .teeth")).join("").to_int() == gear?.teeth
  }

  for bay, cam in clockwork.cams {
    filed = List.filled_by(cam.size, place => place + 1).filter(it => cam[it - 1] == :filed)
    expect tab.texts(css("[data-bay='{bay}'] + g .number-filed")) == filed.map(it => "{it}")
  }

  for tube, contact in clockwork.wires {
    expect place_of(tab, "[data-plug='{tube}']") == place_of(tab, "[data-contact='{contact}']")
  }

  expect tab.count(css("#cellar .relay")) == clockwork.relays.size
  for slot, kind in clockwork.relays { expect relay_in(tab, slot) == kind }
}

// Does whatever the night fitter says, until he has nothing more to say.
pub fn follow_hints(tab: BrowserTab) {
  while tab.is_enabled("Hint") {
    tab.click("Hint")
    var ringed = List<Text>()
    for n in 0..16 {
      ringed += [
        "[data-mount='{n}'] .hinted",
        "[data-plug='{n}'] .hinted",
        "[data-relay='{n}'] .hinted",
      ]
    }

    ringed.push(".rim .hinted")
    for part in ringed.filter(it => tab.count(css(it)) == 1) { tab.press_in(css(part), "enter") }
  }
}

pub fn wait_for_delivery(tab: BrowserTab) {
  expect becomes_true(45s, () => tab.count(css(".subtitle")) == 1)
}
