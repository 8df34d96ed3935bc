// Helpers that open the page, with whatever a test needs to have been saved.
import test_tabs { BrowserTab, open_blank_tab }
import ../rules/streets

pub data Device { width: Int, height: Int, has_touch_screen: Bool, frames_per_second: Int }

// About one frame for each tick keeps the tests quick.
pub const laptop = Device {
  width: 1280,
  height: 800,
  has_touch_screen: false,
  frames_per_second: 7,
}

// A cam has to turn smoothly under a finger, so this has the full frame rate.
pub const phone = Device { width: 390, height: 844, has_touch_screen: true, frames_per_second: 60 }

// Opens the page with its motor running. Any `progress` and `logbooks` are saved first, under those
// names. Tabs share what's saved unless they name different browsers.
pub fn open_page(
  progress: Str? = none,
  logbooks: Str? = none,
  device: Device = laptop,
  browser: Str = "tab",
) -> BrowserTab {
  tab = open_blank_tab(browser: browser)
  if device.has_touch_screen { tab.add_touch_screen() }
  tab.resize(device.width, device.height)
  tab.set_frame_rate(device.frames_per_second)
  if progress is some(text) { tab.store(:local, "progress", text) }
  if logbooks is some(text) { tab.store(:local, "logbooks", text) }
  tab.visit("/")
  tab
}

// The progress of a player who has done this many streets, as it's saved.
pub fn streets_done(count: Int) -> Text { "\{\"streets_done\": {count}}" }

// Opens a street that the player has just reached, with its motor stopped at tick 0.
pub fn open_street(
  number: streets.Number,
  logbooks: Str? = none,
  device: Device = laptop,
) -> BrowserTab {
  stopped(open_page(progress: streets_done(number), logbooks: logbooks, device: device))
}

// The route is circular, so with every street done the page opens on Lantern Row again, and any
// other street can be chosen. The motor is stopped at tick 0.
pub fn open_finished_route(browser: Str = "tab") -> BrowserTab {
  stopped(open_page(progress: streets_done(streets.count), browser: browser))
}

fn stopped(tab: BrowserTab) -> BrowserTab {
  tab.press("p")
  tab
}
