import test_tabs { BrowserTab, css, wait }
import ../helpers/opening { open_street }
import ../helpers/reading { the_notice }
import ../helpers/working { hold_key }

with test_tabs

test "a held key files a lobe once" {
  tab = open_street(0)
  tab.focus("Noodles cam: file off lobe 7")
  hold_key(tab, each("space", "enter"), 9)
  expect tab.is_visible("Noodles cam: put back lobe 7")
  tab.click("Undo")
  expect tab.is_visible("Noodles cam: file off lobe 7") and tab.is_disabled("Undo")
}

// A press picks up or puts down a part, throws the switch, saves a change or shows the notice.
fn effects(tab: BrowserTab) -> (List<Text>, Text?, Text?, List<Text>) {
  pressed_in = tab.texts(css("#cellar [aria-pressed='true']"))

  // A relay and an empty peg have no text to tell them apart.
  held = if tab.count(css(".held")) == 1 { tab.attribute(css(".held"), "aria-label") } else { none }
  (pressed_in, held, tab.stored(:local, "logbooks"), tab.texts(the_notice()))
}

test "on every part of the cellar, a key acts when it goes down and never when it repeats" {
  set_time_limit(2m)
  key = each("space", "enter")
  tab = open_street(each(0, 5))
  tab.focus("Bun stall cam: file off lobe 1")
  for _ in 0..tab.count(css("#cellar [tabindex]")) {
    expect tab.count(css("#cellar :focus")) == 1
    before = effects(tab)
    tab.key_down(key)
    pressed = effects(tab)
    expect pressed != before
    tab.key_repeat(key)
    expect effects(tab) == pressed
    tab.key_up(key)
    expect effects(tab) == pressed

    // Only one notice shows at a time, so each is left to go.
    wait(6s)
    tab.press("tab")
  }
}
