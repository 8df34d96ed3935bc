// Helpers that work the page and read its drawings back, as a player would.
import test_tabs { BrowserTab, becomes_true, css, open_tab }

// The page gets about one frame for each tick, which keeps the tests quick.
pub fn open_page() -> BrowserTab {
  tab = open_tab("/")
  tab.set_frame_rate(7)
  tab
}

// Opens a street with its motor stopped at tick 0.
pub fn open_street(number: Int) -> BrowserTab {
  tab = open_page()
  tab.store(:local, "progress", "\{\"streets_done\": {number}}")
  tab.reload()
  tab.click("Stop the motor")
  tab
}

pub fn crank(tab: BrowserTab, ticks: Int) {
  for _ in 0..ticks { tab.press(".") }
}

// Swaps two gears or two plugs, by their labels.
pub fn swap(tab: BrowserTab, part: Str, other: Str) {
  tab.press_in(part, "enter")
  tab.press_in(other, "enter")
}

// The numbers in an attribute such as "translate(3px, 4px) rotate(5deg)".
pub fn numbers_in(tab: BrowserTab, selector: Str, attribute: Str) -> List<F64> {
  text = tab.attribute(css(selector), attribute) else panic("{selector} has no {attribute}")
  digits = text.bytes.map(c => if c is '0'..='9' | '.' | '-' { c } else { ' ' }).utf8_lossy()
  digits.split(' ').list().filter_map(word => word.to_float())
}

pub fn hawker_x(tab: BrowserTab) -> F64 { numbers_in(tab, ".hawker .hop", "style")[0].round() }

// The tubes that are drawn lit, by the numbers on their tags.
pub fn lit_tubes(tab: BrowserTab) -> List<Int> {
  tags = List.filled_by(tab.count(css(".tube")), tube => tube + 1)
  tags.filter(tag => tab.count(css(".tube[data-tube='{tag - 1}'] .lit")) > 0)
}

// Follows each plug to the relay under it, and lists the tags of those whose relay is closed.
pub fn fed_tubes(tab: BrowserTab) -> List<Int> {
  tags = List.filled_by(tab.count(css(".plug")), tube => tube + 1)
  closed = tags.filter(n => tab.count(css(".closed[data-contact='{n - 1}']")) > 0)
  sockets = closed.map(n => tab.attribute(css("[data-contact='{n - 1}']"), "transform"))
  tags.filter(tag => sockets.has(tab.attribute(css("[data-plug='{tag - 1}']"), "transform")))
}

// Does whatever the night fitter says, until he has nothing more to say.
pub fn follow_hints(tab: BrowserTab) {
  while tab.is_enabled("Hint") {
    tab.click("Hint")
    var ringed = List<Text>()
    for n in 0..14 {
      ringed += ["[data-mount='{n}'] .hinted", "[data-plug='{n}'] .hinted"]
    }

    ringed.push(".rim .hinted")
    for part in ringed.filter(it => tab.count(css(it)) == 1) { tab.press_in(css(part), "enter") }
  }
}

pub fn wait_for_delivery(tab: BrowserTab) {
  expect becomes_true(45s, () => tab.count(css(".subtitle")) == 1)
}
