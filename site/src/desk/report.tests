import test_tabs { BrowserTab, css }
import ../reading { crank, lit_tubes, open_street, swap }

fn his_tube(tab: BrowserTab) -> List<Text> { tab.texts(css(".tag.taken")) }

// Diversion Road, stopped just as he has stepped into the first arrow.
fn open_in_the_arrow() -> BrowserTab {
  tab = open_street(2)
  tab.click("Toast cam: file off lobe 1")
  crank(tab, 24)
  expect his_tube(tab) == ["5"]
  tab
}

test "the report says where he's held, when an arrow stops with him in it" with test_tabs {
  tab = open_in_the_arrow()
  swap(tab, "Arrow gear: 12 teeth", "Spare gear 2: none")
  expect tab.texts(css(".outlook"))
    == ["He’s held in tube 6, the second arrow. It never goes dark."]
  expect his_tube(tab) == ["6"] and lit_tubes(tab).has(1)
}

test "the report says so when the arrows pass him back and forth" with test_tabs {
  tab = open_in_the_arrow()
  swap(tab, "Wire 1: his left stride", "Wire 5: the first arrow")
  swap(tab, "Wire 2: his right stride", "Wire 6: the second arrow")
  expect tab.texts(css(".outlook"))
    == ["He’s held in the arrows. Tubes 5 and 6 pass him back and forth."]
  for tag in ["5", "6", "5"] {
    expect his_tube(tab) == [tag]
    crank(tab, 6)
  }
}
