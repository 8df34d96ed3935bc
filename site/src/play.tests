import random
import test_tabs { open_tab, role }
import ./reading { expect_machine, make }
import ./rules/meddling { meddle }

with test_tabs

test "two tabs show all the work on a street, through undos, resets, visits and reloads" {
  set_time_limit(3m)
  var dice = random.new(u64(each(0..4)))
  tabs = [reading.open_street(1), open_tab("/")]
  var on_show = [1, 1]

  // The model has every machine that each street has been, apart from those that were undone.
  var versions = List.filled_by(2, number => List.filled(1, streets.all[number].machine()))
  for _ in 0..20 {
    which = dice.below(2)
    (tab, number) = (tabs[which], on_show[which])
    before = versions[number][versions[number].size - 1]
    var after = copy before
    match dice.below(9) {
      0 => {
        tab.reload()
        on_show[which] = 1
      }
      1 => {
        tab.click(role(:tab, streets.all[1 - number].name))
        on_show[which] = 1 - number
      }
      2 | 3 => {
        tab.press("ctrl+z")
        versions[number].truncate(max(1, versions[number].size - 1))
      }
      4 => {
        tab.click("Put everything back")
        after = versions[number][0]
      }
      else => {
        change = meddle(before, u8(dice.below(3)), u8(dice.below(256)), u8(dice.below(256)))
        make(tab, change)
        after.apply(change)
      }
    }

    if after != before { versions[number].push(after) }
    for i, shown in on_show {
      expect_machine(tabs[i], versions[shown][versions[shown].size - 1])
      expect tabs[i].is_enabled("Undo") == (versions[shown].size > 1)
    }
  }
}
