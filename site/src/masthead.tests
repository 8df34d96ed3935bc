// The button of the street that's being played opens it afresh.
import test_tabs { BrowserTab, becomes_true, css, role, wait }
import ./reading { crank, expect_machine, follow_hints, his_tube, make, marked_tick, open_street }
import ./rules/machine { Change }
import ./rules/streets

with test_tabs

fn expect_fresh_start(tab: BrowserTab) {
  expect marked_tick(tab) == 0.0 and his_tube(tab) == ["1"]
  expect tab.is_visible("Stop the motor") and tab.is_disabled("Crank back one tick")
}

test "a street's own button frees him from an arrow, and keeps the changes for Undo" {
  set_time_limit(3m)
  changes = [Change.swap_wires(7, 3), :file(2, 6), :swap_wires(6, 0)]
  tab = open_street(3)
  for change in changes { make(tab, change) }
  crank(tab, 130)
  expect his_tube(tab) == ["8"]
  tab.click(role(:tab, "Mangle Lane"))
  expect_fresh_start(tab)
  expect tab.has_text(css(".outlook"), "He’s held in the arrows.")
  expect becomes_true(1s, () => tab.is_enabled("Crank back one tick")) and marked_tick(tab) == 1.0
  for made in reverse 0..=3 {
    expect_machine(tab, streets.all[3].machine().after(changes[..made]))
    expect tab.is_enabled("Undo") == (made > 0)
    tab.press("ctrl+z")
  }
}

test "during the sale or at the receipt, it brings back the broken street, which stays done" {
  set_time_limit(2m)
  tab = open_street(0)
  follow_hints(tab)
  crank(tab, 54)
  is_at_receipt = each(false, true)
  wait(if is_at_receipt { 6s } else { 3s })
  expect tab.is_visible(css(if is_at_receipt { ".receipt" } else { ".subtitle" }))
  tab.click(role(:tab, "Lantern Row"))
  expect_fresh_start(tab)
  expect tab.texts(css(".outlook"))
    == ["He reaches tube 3, the dipped chopsticks. Tube 4 lights 3 ticks too soon."]
  expect tab.is_disabled("Undo")
  expect tab.texts(css(".stop.paid")) == ["1"] and tab.is_enabled(role(:tab, "Wet Market"))
  always(() => tab.count(css(".receipt, .subtitle, .bus-gone")) == 0, () => wait(7s))
}
