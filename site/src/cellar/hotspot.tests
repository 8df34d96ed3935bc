import test_tabs
import ../reading { hold_key, open_street }

with test_tabs

test "a held key files a lobe once" {
  tab = open_street(0)
  tab.focus("Noodles cam: file off lobe 7")
  hold_key(tab, each("space", "enter"), 9)
  expect tab.is_visible("Noodles cam: put back lobe 7")
  tab.click("Undo")
  expect tab.is_visible("Noodles cam: file off lobe 7") and tab.is_disabled("Undo")
}
