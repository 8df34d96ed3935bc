import test_tabs { wait }
import ./helpers/opening { open_page }

with test_tabs

test "the sound is off until it's asked for" {
  tab = open_page()
  expect tab.attribute("Sound", "aria-pressed") == "false"
  tab.click("Sound")
  wait(4s)
  expect tab.attribute("Sound", "aria-pressed") == "true"
}
