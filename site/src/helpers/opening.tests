// Helpers that open the page.
import test_tabs { BrowserTab, open_blank_tab, open_tab }

// The page gets about one frame for each tick, which keeps the tests quick.
pub fn open_page() -> BrowserTab {
  tab = open_tab("/")
  tab.set_frame_rate(7)
  tab
}

// Opens a street with its motor stopped at tick 0.
pub fn open_street(number: Int) -> BrowserTab {
  tab = open_page()
  tab.store(:local, "progress", "\{\"streets_done\": {number}}")
  tab.reload()
  tab.click("Stop the motor")
  tab
}

// The same on a touch screen of 390 by 844, at its full frame rate.
pub fn open_phone(number: Int) -> BrowserTab {
  tab = open_blank_tab()
  tab.add_touch_screen()
  tab.resize(390, 844)
  tab.store(:local, "progress", "\{\"streets_done\": {number}}")
  tab.visit("/")
  tab.press("p")
  tab
}
