// The notice that the bus's bay is sealed.
import test_tabs { BrowserTab, css, wait }
import ../reading { marked_tick, open_street }

with test_tabs

const words = "That bay is sealed by the bus company. The bus keeps its own time."
const bus_gear = "Bus gear: 16 teeth"

// Wherever it's drawn, the notice is the innermost element that has its words.
fn notice() -> Text { css("main :not(:has(*))", text: words) }

test "three clicks on the bus's gear show one notice, which leaves the crank free" {
  tab = open_street(0)
  for _ in 0..3 { tab.click(bus_gear) }
  wait(500ms)
  expect tab.count(notice()) == 1
  expect not tab.bounding_box(notice()).overlaps(tab.bounding_box("Crank one tick"))
  tab.click("Crank one tick")
  expect marked_tick(tab) == 1.0 and tab.count(notice()) == 1
}
