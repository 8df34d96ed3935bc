// The changes to each unfinished street, which are saved in its logbook.
import test_tabs { css, role, wait }
import ./helpers/charting { named_relays }
import ./helpers/opening { open_page, open_street, streets_done }
import ./helpers/reading { expect_machine, forecast_line }
import ./helpers/working { crank, follow_hints, make, wait_for_delivery }
import ./rules/machine { Change }
import ./rules/streets

with test_tabs

test "a reload loses no work" {
  tab = open_page(progress: streets_done(4))
  tab.click("Gym cam: file off lobe 6")
  tab.reload()
  expect tab.is_visible("Gym cam: put back lobe 6")
}

test "a reload may take away a promised delivery, but it keeps every change" {
  changes = [Change.swap_gears(2, 3), :file(1, 0), :swap_wires(0, 4), :swap_wires(1, 5)]
  tab = open_street(1)
  crank(tab, 6)
  for change in changes { make(tab, change) }
  expect forecast_line(tab).contains("That’s the timing")
  tab.reload()
  expect forecast_line(tab).contains("Tube 2 lights 4 ticks too soon")
  expect_machine(tab, streets.all[1].machine().after(changes))
}

test "a look at an earlier street loses no work, and replaying it loses no progress" {
  set_time_limit(2m)
  tab = open_page(progress: streets_done(4))
  tab.click("Gym cam: file off lobe 6")
  tab.press_in("Wire 12: the flicked toothbrush", "enter")
  tab.click(role(:tab, "Lantern Row"))
  expect tab.count(css(".lobe-filed")) == 0 and tab.count(css(".held")) == 0
  follow_hints(tab)
  wait_for_delivery(tab)
  tab.click(role(:tab, "Terminus Parade"))
  wait(7s)
  expect tab.is_visible("Gym cam: put back lobe 6") and tab.count(css(".stop.paid")) == 4
  expect tab.count(css(".subtitle")) == 0 and tab.count(css(".receipt")) == 0
}

test "putting everything back can still be undone after a look at another street" {
  tab = open_page(progress: streets_done(4))
  tab.click("Gym cam: file off lobe 6")
  tab.click("Put everything back")
  tab.click(role(:tab, "Lantern Row"))
  tab.click(role(:tab, "Terminus Parade"))
  tab.press("ctrl+z")
  expect tab.is_visible("Gym cam: put back lobe 6")
}

test "a delivery clears its own street's work, and no other's" {
  set_time_limit(2m)
  tab = open_street(1)
  tab.click("Cobbler cam: file off lobe 1")
  tab.click(role(:tab, "Lantern Row"))
  follow_hints(tab)
  wait_for_delivery(tab)
  tab.reload()
  expect tab.is_visible("Cobbler cam: put back lobe 1")
  tab.click(role(:tab, "Lantern Row"))
  expect_machine(tab, streets.all[0].machine())
  expect tab.is_disabled("Undo")
}

test "with no room to save, the player is told, and can still tinker and undo" {
  tab = open_page()
  tab.set_storage_full(true)
  for lobe in [2, 3, 5] { tab.click("Noodles cam: file off lobe {lobe}") }
  tab.press("ctrl+z")
  expect_machine(tab, streets.all[0].machine().after([:file(1, 1), :file(1, 2)]))
  expect tab.has_text(role(:alert), "couldn't be saved")
}

test "a logbook with every kind of entry opens as it was left, and is undone entry by entry" {
  logbooks = `{"by_street":[[5,[{"changed":{"file":[1,0]}},"put_everything_back",`
    + `{"changed":{"swap_relays":[3,12]}},{"changed":{"swap_wires":[2,3]}},`
    + `{"changed":{"swap_gears":[4,6]}}]]]}`
  tab = open_page(progress: `{"streets_done": 5}`, logbooks: logbooks)
  found = streets.all[5].machine()
  expect tab.texts(css(".street-name strong")) == ["Contrary Wharf"]
  expect tab.count(css(".lobe-filed")) == 0 and tab.is_visible("Florist gear: 16 teeth")
  expect named_relays(tab) == ["3 contrary", "9 slow"]
  for _ in 0..3 { tab.click("Undo") }
  expect_machine(tab, found)
  tab.click("Undo")
  expect_machine(tab, found.after([:file(1, 0)]))
  tab.click("Undo")
  expect_machine(tab, found)
  expect tab.is_disabled("Undo")
}

test "a saved change that no player could make is passed over" {
  changes = [`"swap_gears":[0,4]`, `"file":[4,0]`, `"swap_wires":[0,99]`, `"file":[1,6]`]
  list = changes.map(change => `{"changed":{` + change + "}}").join(",")
  tab = open_page(logbooks: `{"by_street":[[0,[` + list + "]]]}")
  expect_machine(tab, streets.all[0].machine().after([:file(1, 6)]))
}

test "a saved swap of a sealed relay, or of one that isn't there, is passed over" {
  swaps = ["12,10", "11,13", "3,14", "3,12"].map(it => `{"changed":{"swap_relays":[` + it + "]}}")
  tab = open_street(5, logbooks: `{"by_street":[[5,[` + swaps.join(",") + "]]]}")
  expect_machine(tab, streets.all[5].machine().after([:swap_relays(3, 12)]))
}

test "logbooks that can't be read don't cost the streets that are done" {
  tab = open_street(2)
  tab.store(:local, "logbooks", "bun")
  tab.reload()
  expect_machine(tab, streets.all[2].machine())
}
