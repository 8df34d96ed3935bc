// Helpers that read the page back. None of them changes it.
import test_tabs { BrowserTab, css }
import ../point { Point }
import ../rules/machine { Machine }
import ../rules/relays { Relay }

// The numbers in an attribute such as "translate(3px, 4px) rotate(5deg)".
pub fn numbers_in(tab: BrowserTab, selector: Str, attribute: Str) -> List<F64> {
  text = tab.attribute(css(selector), attribute) else panic("{selector} has no {attribute}")
  digits = text.bytes.map(c => if c is '0'..='9' | '.' | '-' { c } else { ' ' }).utf8_lossy()
  digits.split(' ').list().filter_map(word => word.to_float())
}

pub fn number_in(tab: BrowserTab, selector: Str, attribute: Str) -> F64 {
  numbers_in(tab, selector, attribute)[0]
}

// Where a transform has put an element.
pub fn place_of(tab: BrowserTab, selector: Str) -> Point {
  numbers = numbers_in(tab, selector, "transform")
  Point(numbers[0], numbers[1])
}

fn only_text(tab: BrowserTab, selector: Str) -> Text {
  texts = tab.texts(css(selector))
  expect texts.size == 1
  texts[0]
}

pub fn forecast_line(tab: BrowserTab) -> Text { only_text(tab, ".outlook") }

pub fn advice_line(tab: BrowserTab) -> Text { only_text(tab, ".advice") }

// Wherever it's drawn, the sealed bay's notice is the innermost element that has its words.
pub fn the_notice(within: Str = "main") -> Text {
  words = "That bay is sealed by the bus company. The bus keeps its own time."
  css("{within} :not(:has(*))", text: words)
}

// The number on his tube's tag, or nothing while he's on the pavement.
pub fn his_tube(tab: BrowserTab) -> List<Text> { tab.texts(css(".tag.taken")) }

pub fn is_on_the_pavement(tab: BrowserTab) -> Bool {
  his_tube(tab) == [] and tab.count(css(".hawker .lit")) == 0
}

pub fn hawker_x(tab: BrowserTab) -> F64 { numbers_in(tab, ".hawker .hop", "style")[0].round() }

// Whether a tube is drawn lit. All of its glass should agree, down to its line in the shop's
// window.
fn is_lit(tab: BrowserTab, tube: Int) -> Bool {
  glass = ".tube[data-tube='{tube}'] .neon"
  lit = tab.count(css("{glass}.lit"))
  expect lit == 0 or lit == tab.count(css(glass))
  lit > 0
}

// The tubes that are drawn lit, by the numbers on their tags.
pub fn lit_tubes(tab: BrowserTab) -> List<Int> {
  tags = List.filled_by(tab.count(css(".tube")), tube => tube + 1)
  tags.filter(tag => is_lit(tab, tag - 1))
}

// Follows each plug to the relay under it, and lists the tags of those whose relay is closed.
pub fn tubes_on_closed_relays(tab: BrowserTab) -> List<Int> {
  tags = List.filled_by(tab.count(css(".plug")), tube => tube + 1)
  closed = tags.filter(n => tab.count(css("[data-relay='{n - 1}'] .closed")) > 0)
  sockets = closed.map(n => tab.attribute(css("[data-contact='{n - 1}']"), "transform"))
  tags.filter(tag => sockets.has(tab.attribute(css("[data-plug='{tag - 1}']"), "transform")))
}

// The teeth on each stud and then each peg, with a dash for an empty one.
pub fn gears_shown(tab: BrowserTab) -> Text {
  mounts = List.filled_by(tab.count(css("[data-mount]")), mount => "[data-mount='{mount}']")
  mounts.map(mount => tab.texts(css("{mount} .teeth")).first() else "-").join(" ")
}

// The kind of relay that's drawn in a slot.
pub fn relay_in(tab: BrowserTab, slot: Int) -> Relay? {
  Relay.all.first_where(kind => tab.count(css("[data-relay='{slot}'] .relay-{kind.name}")) == 1)
}

// Expects the strip below each cam to show this machine's filed lobes.
pub fn expect_filed_lobes(tab: BrowserTab, clockwork: Machine) {
  for bay, cam in clockwork.cams {
    filed = List.filled_by(cam.size, place => place + 1).filter(it => cam[it - 1] == :filed)
    expect tab.texts(css("[data-bay='{bay}'] + g .number-filed")) == filed.map(it => "{it}")
  }
}

// Expects the cellar to show this machine's gears, filed lobes, plugs and relays.
pub fn expect_machine(tab: BrowserTab, clockwork: Machine) {
  for mount, gear in clockwork.mounts {
    expect tab.texts(css("[data-mount='{mount}'] .teeth")).join("").to_int() == gear?.teeth
  }

  expect_filed_lobes(tab, clockwork)
  for tube, contact in clockwork.wires {
    expect place_of(tab, "[data-plug='{tube}']") == place_of(tab, "[data-contact='{contact}']")
  }

  expect tab.count(css("#cellar .relay")) == clockwork.relays.size
  for slot, kind in clockwork.relays { expect relay_in(tab, slot) == kind }
}
