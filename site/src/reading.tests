// Helpers that read the drawings back, as a player would see them.
import test_tabs { BrowserTab, css, open_tab }

// The page gets about one frame for each tick, which keeps the tests quick.
pub fn open_page() -> BrowserTab {
  tab = open_tab("/")
  tab.set_frame_rate(7)
  tab
}

// The numbers in an attribute such as "translate(3px, 4px) rotate(5deg)".
pub fn numbers_in(tab: BrowserTab, selector: Str, attribute: Str) -> List<F64> {
  text = tab.attribute(css(selector), attribute) else panic("{selector} has no {attribute}")
  digits = text.bytes.map(c => if c is '0'..='9' | '.' | '-' { c } else { ' ' }).utf8_lossy()
  digits.split(' ').list().filter_map(word => word.to_float())
}

pub fn hawker_x(tab: BrowserTab) -> F64 { numbers_in(tab, ".hawker .hop", "style")[0].round() }

// The tubes that are drawn lit, by the numbers on their tags.
pub fn lit_tubes(tab: BrowserTab) -> List<Int> {
  tags = List.filled_by(tab.count(css(".tube")), tube => tube + 1)
  tags.filter(tag => tab.count(css(".tube[data-tube='{tag - 1}'] .lit")) > 0)
}

// Follows each plug to the relay under it, and lists the tags of those whose relay is closed.
pub fn fed_tubes(tab: BrowserTab) -> List<Int> {
  tags = List.filled_by(tab.count(css(".plug")), tube => tube + 1)
  closed = tags.filter(n => tab.count(css(".closed[data-contact='{n - 1}']")) > 0)
  sockets = closed.map(n => tab.attribute(css("[data-contact='{n - 1}']"), "transform"))
  tags.filter(tag => sockets.has(tab.attribute(css("[data-plug='{tag - 1}']"), "transform")))
}
