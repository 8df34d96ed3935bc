// Work in two tabs of one browser, on the same street and on different ones.
import random
import test_tabs { BrowserTab, css, open_tab, role, wait }
import ./helpers/charting { bright_line, dim_line, marked_tick }
import ./helpers/opening { open_page, open_street }
import ./helpers/reading {
  advice_line, expect_machine, his_tube, is_on_the_pavement, lit_tubes, relay_in,
}
import ./helpers/working { crank, crank_back, follow_hints, make, wait_for_delivery }
import ./rules/meddling { random_change }
import ./rules/streets

with test_tabs

test "two tabs show all the work on a street, through undos, resets, visits and reloads" {
  set_time_limit(3m)
  var dice = random.new(u64(each(0..4)))
  tabs = [open_street(1), open_tab("/")]
  var on_show = [1, 1]

  // The model has every machine that each street has been, apart from those that were undone.
  var versions = List.filled_by(2, number => List.filled(1, streets.all[number].machine()))
  for _ in 0..20 {
    which = dice.below(2)
    (tab, number) = (tabs[which], on_show[which])
    before = versions[number][versions[number].size - 1]
    var after = copy before
    match dice.below(9) {
      0 => {
        tab.reload()
        on_show[which] = 1
      }
      1 => {
        tab.click(role(:tab, streets.all[1 - number].name))
        on_show[which] = 1 - number
      }
      2 | 3 => {
        tab.press("ctrl+z")
        versions[number].truncate(max(1, versions[number].size - 1))
      }
      4 => {
        tab.click("Put everything back")
        after = versions[number][0]
      }
      else => {
        change = random_change(before, edit dice)
        make(tab, change)
        after.apply(change)
      }
    }

    if after != before { versions[number].push(after) }
    for i, shown in on_show {
      expect_machine(tabs[i], versions[shown][versions[shown].size - 1])
      expect tabs[i].is_enabled("Undo") == (versions[shown].size > 1)
    }
  }
}

test "swapped relays are saved, shared between tabs, undone and put back" {
  tab = open_street(5)
  other = open_tab("/")
  make(tab, :swap_relays(3, 12))
  make(tab, :swap_relays(6, 13))
  tab.reload()
  for shown in [tab, other] {
    expect [3, 6, 12, 13].map(slot => relay_in(shown, slot)) == [:contrary, :slow, :plain, :plain]
  }

  tab.click("Undo")
  expect [3, 6, 12, 13].map(slot => relay_in(tab, slot)) == [:contrary, :plain, :plain, :slow]
  tab.click("Put everything back")
  for shown in [tab, other] {
    expect shown.is_visible("Spare relay 1: contrary") and shown.is_visible("Spare relay 2: slow")
    expect_machine(shown, streets.all[5].machine())
  }
}

test "any change that takes away the way he came drops him, from either tab, running or stopped" {
  set_time_limit(2m)
  tabs = [open_street(0), open_tab("/")]
  tabs[1].click("Stop the motor")
  (tab, meddler) = (tabs[0], tabs[each(0, 1)])

  // This repair is ahead of him, and lets him into tube 4.
  crank(tab, 14)
  meddler.click("Noodles cam: file off lobe 7")
  crank(tab, 5)
  expect his_tube(tab) == ["4"]
  if each(false, true) { tab.click("Start the motor") }
  meddler.click(each("Noodles cam: put back lobe 7", "Undo", "Put everything back"))
  expect his_tube(tab) == [] and lit_tubes(tab).has(4)
  expect advice_line(tab).contains("He fell because")
}

test "tabs keep their own ticks, and a change from either drops him from a tube that it cut off" {
  set_time_limit(2m)
  tabs = [open_street(0), open_tab("/")]
  tabs[1].click("Stop the motor")
  (tab, meddler) = (tabs[0], tabs[each(0, 1)])
  crank(tab, 22)
  expect tabs[1].is_disabled("Crank back one tick")
  meddler.click("Bun stall cam: file off lobe 1")
  crank_back(tab, 2)
  expect is_on_the_pavement(tab) and lit_tubes(tab).has(3)
  expect advice_line(tab).contains("He fell because the changed clockwork")
  meddler.click("Undo")
  crank_back(tab, 1)
  expect his_tube(tab) == ["3"] and marked_tick(tab) == 19.0 and marked_tick(tabs[1]) == 0.0
}

test "a tab that's left at the window can't undo the work of one that plays the street again" {
  set_time_limit(2m)
  (finished, playing) = (open_page(), open_tab("/"))
  playing.click("Stop the motor")
  follow_hints(finished)
  wait_for_delivery(finished)
  playing.click("Noodles cam: file off lobe 2")
  finished.press("ctrl+z")
  expect_machine(playing, streets.all[0].machine().after([:file(1, 1)]))
  expect finished.count(css(".subtitle")) == 1
}

test "a page that's open carries on when a forged or senseless save arrives from another tab" {
  tab = open_street(5)
  changes = [
    `"swap_gears":[0,5]`, `"file":[5,1]`, `"swap_wires":[0,99]`, `"swap_relays":[12,10]`,
    `"swap_relays":[3,14]`, `"swap_relays":[3,12]`,
  ]
  list = changes.map(change => `{"changed":{` + change + "}}").join(",")
  tab.store(:local, "logbooks", `{"by_street":[[5,[` + list + "]]]}")
  tab.store(:local, "progress", each("bun", `{"streets_done": 9}`))
  expect_machine(tab, streets.all[5].machine().after([:swap_relays(3, 12)]))
}

// Lantern Row, which is done, stopped at tick 0, and a second tab that's stopped on Wet Market.
fn open_two_streets() -> (BrowserTab, BrowserTab) {
  tab = open_street(1)
  tab.click(role(:tab, "Lantern Row"))
  tab.press("p")
  other = open_page()
  other.press("p")
  (tab, other)
}

test "work on another street, in another tab, leaves his trip on the chart, even at the receipt" {
  set_time_limit(2m)
  (tab, other) = open_two_streets()
  is_won = each(false, true)
  if is_won { follow_hints(tab) }
  crank(tab, if is_won { 54 } else { 30 })
  wait(6s)
  expect tab.is_visible(css(".receipt")) == is_won
  trip = dim_line(tab)
  expect trip.starts_with("1:0-6 step 2:6-12")
  expect trip.ends_with(if is_won { "9:48-54 step 10:54-55" } else { "3:12-21 ×21" })
  for button in ["Cobbler cam: file off lobe 1", "Undo"] {
    other.click(button)
    expect dim_line(tab) == trip
  }
}

test "nothing that's done on another street alters this one's machine, hawker or chart" {
  set_time_limit(3m)
  var dice = random.new(u64(each(0..3)))
  (tab, other) = open_two_streets()
  change = random_change(streets.all[0].machine(), edit dice)
  make(tab, change)
  crank(tab, 5 + dice.below(40))
  before = (dim_line(tab), bright_line(tab), his_tube(tab))
  for step in 0..8 {
    match step {
      3 => other.press("ctrl+z")
      5 => other.click("Put everything back")
      6 => follow_hints(other)
      7 => {
        other.press("p")
        wait_for_delivery(other)
      }
      else => make(other, random_change(streets.all[1].machine(), edit dice))
    }

    expect (dim_line(tab), bright_line(tab), his_tube(tab)) == before
    expect_machine(tab, streets.all[0].machine().after([change]))
  }
}

test "a change to this street, in another tab, starts his line afresh" {
  (tab, other) = open_two_streets()
  crank(tab, 30)
  other.click(role(:tab, "Lantern Row"))
  other.click("Noodles cam: file off lobe 7")
  expect tab.is_visible("Noodles cam: put back lobe 7") and dim_line(tab) == ""
  expect bright_line(tab).starts_with("1:48-54 step 2:54-60 step 3:60-66 step 4:66-72 ×72")
}

test "a delivery is final on the chart too, though another tab plays the street again" {
  set_time_limit(2m)
  (tab, other) = open_two_streets()
  follow_hints(tab)
  crank(tab, 54)
  trip = dim_line(tab)
  other.click(role(:tab, "Lantern Row"))
  other.click("Noodles cam: file off lobe 2")
  expect trip.starts_with("1:0-6") and dim_line(tab) == trip
}
