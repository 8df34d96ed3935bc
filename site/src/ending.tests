import test_tabs { css, wait }
import ./helpers/opening { open_page }
import ./helpers/reading { lit_tubes }
import ./helpers/working { follow_hints, wait_for_delivery }

with test_tabs

test "on a mended street he passes through every tube, each of them lit" {
  tab = open_page()
  tab.click("Stop the motor")
  follow_hints(tab)
  for tag in 1..=10 {
    expect tab.count(css(".tag.taken")) == 1
    expect tab.texts(css(".tag.taken")) == ["{tag}"] and lit_tubes(tab).has(tag)
    for _ in 0..6 { tab.press(".") }
  }
}

test "the coin is returned, a bun is bought with a note, and he's left holding a coin" {
  tab = open_page()
  follow_hints(tab)
  wait_for_delivery(tab)
  expect tab.has_text(css(".subtitle"), "Your change, sir.")
  expect tab.count(css(".hawker .gas-gold")) == 0 and tab.count(css(".handed-over .gas-gold")) == 1
  wait(3s)
  expect tab.has_text(css(".subtitle"), "I’ll have another.")
  expect tab.count(css(".hawker .gas-green")) == 1
    and tab.count(css(".handed-over .gas-white")) == 1
  wait(3s)

  // The bus takes its glow and its reflection with it.
  expect tab.count(css(".bus-gone")) == 3 and tab.count(css(".hawker .gas-gold")) == 1
}

test "a delivery can't be undone" {
  tab = open_page()
  follow_hints(tab)
  wait_for_delivery(tab)
  for _ in 0..3 { tab.press("ctrl+z") }
  expect tab.count(css(".lobe-filed")) == 1 and tab.count(css(".subtitle")) == 1
}
