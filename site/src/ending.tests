import test_tabs { css, wait }
import ./helpers/opening { open_page }
import ./helpers/working { follow_hints, wait_for_delivery }

with test_tabs

test "the coin is returned, a bun is bought with a note, and he's left holding a coin" {
  tab = open_page()
  follow_hints(tab)
  wait_for_delivery(tab)
  expect tab.has_text(css(".subtitle"), "Your change, sir.")
  expect tab.count(css(".hawker .gas-gold")) == 0 and tab.count(css(".handed-over .gas-gold")) == 1
  wait(3s)
  expect tab.has_text(css(".subtitle"), "I’ll have another.")
  expect tab.count(css(".hawker .gas-green")) == 1
    and tab.count(css(".handed-over .gas-white")) == 1
  wait(3s)

  // The bus takes its glow and its reflection with it.
  expect tab.count(css(".bus-gone")) == 3 and tab.count(css(".hawker .gas-gold")) == 1
}

test "a delivery can't be undone" {
  tab = open_page()
  follow_hints(tab)
  wait_for_delivery(tab)
  for _ in 0..3 { tab.press("ctrl+z") }
  expect tab.count(css(".lobe-filed")) == 1 and tab.count(css(".subtitle")) == 1
}
