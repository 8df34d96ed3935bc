// The page as a whole. Every other test is filed by its subject.
import test_tabs { becomes_true, wait }
import ./helpers/opening { open_page }
import ./helpers/reading { forecast_line }

with test_tabs

test "README.md's example wins Lantern Row, however long the player takes over each step" {
  set_time_limit(2m)
  pause = each(0s, 1300ms, 3100ms, 8s)
  tab = open_page()
  expect forecast_line(tab)
    == "He reaches tube 3, the dipped chopsticks. Tube 4 lights 3 ticks too soon."
  steps: List<(List<Text>, Text)> = [
    (["Noodles cam: file off lobe 7"], "Tube 5 is stuck on."),
    (["Spare gear 2: 16 teeth", "Tea room gear: none"], "Tube 7 lights 3 ticks too soon."),
    (
      ["Wire 7: the bent toothbrush", "Wire 8: the flicked toothbrush"],
      "That’s the timing. Hands off, and watch him go.",
    ),
  ]

  for (parts, words) in steps {
    wait(pause)
    for part in parts { tab.click(part) }
    expect forecast_line(tab).ends_with(words)
  }

  expect becomes_true(30s, () => forecast_line(tab) == "He has reached the window.")
  wait(6s)
  expect tab.is_visible("Follow the bus to Wet Market")
}

test "random use never breaks the page" {
  set_time_limit(5m)
  open_page().run_random_steps(40)
}
