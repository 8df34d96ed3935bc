import random
import test_tabs { css, open_tab, role }
import ./helpers/opening { open_page }
import ./helpers/reading { advice_line, expect_machine, his_tube, lit_tubes }
import ./helpers/working { follow_hints, make, wait_for_delivery }
import ./rules/meddling { random_change }

with test_tabs

test "two tabs show all the work on a street, through undos, resets, visits and reloads" {
  set_time_limit(3m)
  var dice = random.new(u64(each(0..4)))
  tabs = [opening.open_street(1), open_tab("/")]
  var on_show = [1, 1]

  // The model has every machine that each street has been, apart from those that were undone.
  var versions = List.filled_by(2, number => List.filled(1, streets.all[number].machine()))
  for _ in 0..20 {
    which = dice.below(2)
    (tab, number) = (tabs[which], on_show[which])
    before = versions[number][versions[number].size - 1]
    var after = copy before
    match dice.below(9) {
      0 => {
        tab.reload()
        on_show[which] = 1
      }
      1 => {
        tab.click(role(:tab, streets.all[1 - number].name))
        on_show[which] = 1 - number
      }
      2 | 3 => {
        tab.press("ctrl+z")
        versions[number].truncate(max(1, versions[number].size - 1))
      }
      4 => {
        tab.click("Put everything back")
        after = versions[number][0]
      }
      else => {
        change = random_change(before, edit dice)
        make(tab, change)
        after.apply(change)
      }
    }

    if after != before { versions[number].push(after) }
    for i, shown in on_show {
      expect_machine(tabs[i], versions[shown][versions[shown].size - 1])
      expect tabs[i].is_enabled("Undo") == (versions[shown].size > 1)
    }
  }
}

test "any change that takes away the way he came drops him, from either tab, running or stopped" {
  set_time_limit(2m)
  tabs = [opening.open_street(0), open_tab("/")]
  tabs[1].click("Stop the motor")
  (tab, meddler) = (tabs[0], tabs[each(0, 1)])

  // This repair is ahead of him, and lets him into tube 4.
  working.crank(tab, 14)
  meddler.click("Noodles cam: file off lobe 7")
  working.crank(tab, 5)
  expect his_tube(tab) == ["4"]
  if each(false, true) { tab.click("Start the motor") }
  meddler.click(each("Noodles cam: put back lobe 7", "Undo", "Put everything back"))
  expect his_tube(tab) == [] and lit_tubes(tab).has(4)
  expect advice_line(tab).contains("He fell because")
}

test "a delivery clears its own street's work, and no other's" {
  set_time_limit(2m)
  tab = opening.open_street(1)
  tab.click("Cobbler cam: file off lobe 1")
  tab.click(role(:tab, "Lantern Row"))
  follow_hints(tab)
  wait_for_delivery(tab)
  tab.reload()
  expect tab.is_visible("Cobbler cam: put back lobe 1")
  tab.click(role(:tab, "Lantern Row"))
  expect_machine(tab, streets.all[0].machine())
  expect tab.is_disabled("Undo")
}

test "a tab that's left at the window can't undo the work of one that plays the street again" {
  set_time_limit(2m)
  (finished, playing) = (open_page(), open_tab("/"))
  playing.click("Stop the motor")
  follow_hints(finished)
  wait_for_delivery(finished)
  playing.click("Noodles cam: file off lobe 2")
  finished.press("ctrl+z")
  expect_machine(playing, streets.all[0].machine().after([:file(1, 1)]))
  expect finished.count(css(".subtitle")) == 1
}

test "with no room to save, the player is told, and can still tinker and undo" {
  tab = open_page()
  tab.set_storage_full(true)
  for lobe in [2, 3, 5] { tab.click("Noodles cam: file off lobe {lobe}") }
  tab.press("ctrl+z")
  expect_machine(tab, streets.all[0].machine().after([:file(1, 1), :file(1, 2)]))
  expect tab.has_text(role(:alert), "couldn't be saved")
}

test "a saved change that no player could make is passed over" {
  changes = [`"swap_gears":[0,4]`, `"file":[4,0]`, `"swap_wires":[0,99]`, `"file":[1,6]`]
  list = changes.map(change => `{"changed":{` + change + "}}").join(",")
  tab = open_page(logbooks: `{"by_street":[[0,[` + list + "]]]}")
  expect_machine(tab, streets.all[0].machine().after([:file(1, 6)]))
}

test "logbooks that can't be read don't cost the streets that are done" {
  tab = opening.open_street(2)
  tab.store(:local, "logbooks", "bun")
  tab.reload()
  expect_machine(tab, streets.all[2].machine())
}

test "a page that's open carries on when a forged or senseless save arrives from another tab" {
  tab = opening.open_street(5)
  changes = [
    `"swap_gears":[0,5]`, `"file":[5,1]`, `"swap_wires":[0,99]`, `"swap_relays":[12,10]`,
    `"swap_relays":[3,14]`, `"swap_relays":[3,12]`,
  ]
  list = changes.map(change => `{"changed":{` + change + "}}").join(",")
  tab.store(:local, "logbooks", `{"by_street":[[5,[` + list + "]]]}")
  tab.store(:local, "progress", each("bun", `{"streets_done": 9}`))
  expect_machine(tab, streets.all[5].machine().after([:swap_relays(3, 12)]))
}
