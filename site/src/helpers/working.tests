// Helpers that work the page, as a player would.
import test_tabs { BrowserTab, becomes_true, css }
import ../point { Point }
import ../rules/machine { Change }

pub fn crank(tab: BrowserTab, ticks: Int) {
  for _ in 0..ticks { tab.press(".") }
}

pub fn crank_back(tab: BrowserTab, ticks: Int) {
  for _ in 0..ticks { tab.press(",") }
}

// Presses a key once, and keeps it down while it repeats.
pub fn hold_key(tab: BrowserTab, key: Str, repeats: Int) {
  tab.key_down(key)
  for _ in 0..repeats { tab.key_repeat(key) }
  tab.key_up(key)
}

// Swaps two gears, plugs or relays, by their labels.
pub fn swap(tab: BrowserTab, part: Str, other: Str) {
  tab.press_in(part, "enter")
  tab.press_in(other, "enter")
}

// Nothing that's dropped here is near a gear, a plug or a relay.
pub const bare_spot = Point(120, 200)

// Drags a gear, a plug or a relay to a point in the cellar's picture, and keeps hold of it.
pub fn start_drag(tab: BrowserTab, part: Str, to: Point) {
  tab.hover(css("{part} .ring"))
  tab.pointer_down()

  // The first move lifts the part, even if it's being taken back to where it came from.
  for y in [to.y + 20.0, to.y] { tab.point_at(css("#cellar"), to.x, y) }
  expect tab.count(css("{part} .held")) == 1
}

// Makes a change by hand. A blank place has no lobe to press.
pub fn make(tab: BrowserTab, change: Change) {
  match change {
    :swap_gears(a, b) =>
      swap(tab, css("[data-mount='{a}'] .hotspot"), css("[data-mount='{b}'] .hotspot"))
    :swap_wires(a, b) =>
      swap(tab, css("[data-plug='{a}'] .hotspot"), css("[data-plug='{b}'] .hotspot"))
    :swap_relays(a, b) =>
      swap(tab, css("[data-relay='{a}'] .hotspot"), css("[data-relay='{b}'] .hotspot"))
    :file(bay, place) => {
      lobe = css("[data-bay='{bay}'] + g [aria-label$='lobe {place + 1}']")
      if tab.count(lobe) == 1 { tab.press_in(lobe, "enter") }
    }
  }

  // A part is still held if the other was in the sealed bay.
  tab.press("escape")
}

// Does whatever the night fitter says, until he has nothing more to say.
pub fn follow_hints(tab: BrowserTab) {
  while tab.is_enabled("Hint") {
    tab.click("Hint")
    var ringed = List<Text>()
    for n in 0..16 {
      ringed += [
        "[data-mount='{n}'] .hinted",
        "[data-plug='{n}'] .hinted",
        "[data-relay='{n}'] .hinted",
      ]
    }

    ringed.push(".rim .hinted")
    for part in ringed.filter(it => tab.count(css(it)) == 1) { tab.press_in(css(part), "enter") }
  }
}

pub fn wait_for_delivery(tab: BrowserTab) {
  expect becomes_true(45s, () => tab.count(css(".subtitle")) == 1)
}
