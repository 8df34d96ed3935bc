import test_tabs { css, wait }
import ./helpers/opening { open_page }

with test_tabs

test "the help opens and closes" {
  tab = open_page()
  tab.click("How it works")
  expect tab.has_text(css("dialog"), "Crank one tick")
  expect tab.has_text(css("dialog"), "Crank back one tick")
    and tab.texts(css("dialog kbd")).has(",")
  expect tab.has_text(css("dialog"), "if you take away the way he came, he falls")
  tab.click("Back to work")
  expect tab.count(css("dialog")) == 0
}

test "the help shows and explains each kind of relay" {
  tab = open_page()
  tab.click("How it works")
  expect tab.texts(css("dialog .relays li")) == [
    "A plain relay is square, and is closed while the cam’s contact is closed.",
    "A contrary relay is pointed, and is closed while the cam’s contact is open.",
    "A slow relay is round, and is closed if the cam’s contact was closed two ticks earlier.",
  ]

  for i, kind in ["plain", "contrary", "slow"] {
    expect tab.count(css("dialog .relays li:nth-child({i + 1}) .relay-{kind}")) == 1
  }

  expect tab.has_text(css("dialog"), "With plain relays, exactly two lobes in a row")
}

test "the help opens at its top, though it's too long for a phone" {
  tab = open_page()
  tab.resize(390, 600)
  tab.click("How it works")
  wait(1s)
  expect tab.bounding_box(css("dialog h2")).y > tab.bounding_box(css("dialog")).y
}
