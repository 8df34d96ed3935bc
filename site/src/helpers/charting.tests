// Helpers that read the timing chart. They measure it for themselves, and share nothing with the
// code that draws it. A row goes by the number on its tube's tag.
import test_tabs { BrowserTab, css }
import ./reading { number_in, numbers_in }

const left_edge = 212
const tick_width = 11

fn x_at(tick: Int) -> Int { left_edge + tick * tick_width }

fn tick_at(x: F64) -> F64 { (x - F64(left_edge)) / F64(tick_width) }

// His line runs along the foot of a row.
const first_foot = 37
const row_height = 20

fn foot_of(tag: Int) -> Int { first_foot + (tag - 1) * row_height }

fn tag_at(y: F64) -> F64 { (y - F64(first_foot)) / F64(row_height) + 1.0 }

// The tick that the chart's marker is in the middle of.
pub fn marked_tick(tab: BrowserTab) -> F64 { tick_at(number_in(tab, "#chart .now", "d")) - 0.5 }

// The block that starts at this tick, lit or dark.
pub fn block_at(tag: Int, tick: Int) -> Text {
  css("[data-row='{tag - 1}'] rect[x='{x_at(tick)}']")
}

// How long the lit block that starts at this tick lasts, or none if none starts there.
pub fn lit_ticks(tab: BrowserTab, tag: Int, tick: Int) -> Int? {
  block = "[data-row='{tag - 1}'] .lit rect[x='{x_at(tick)}']"
  if tab.count(css(block)) == 0 { return none }
  ticks = number_in(tab, block, "width") / F64(tick_width)
  expect ticks >= 1.0 and ticks == ticks.round()
  ticks.to_int()
}

// The start of a row, with a # for each tick at which it's filled in.
pub fn chart_row(tab: BrowserTab, tag: Int, ticks: Int) -> Text {
  var row = ""
  while row.size < ticks {
    row.add(if lit_ticks(tab, tag, row.size) is some(length) { "#".repeat(length) } else { "." })
  }

  row[..ticks]
}

pub fn has_fall(tab: BrowserTab, tag: Int, tick: Int) -> Bool {
  tab.count(css(".fall[d^='M{x_at(tick)} {foot_of(tag)} ']")) == 1
}

pub fn dim_line(tab: BrowserTab) -> Text { line_in(tab, ".traveled") }

pub fn bright_line(tab: BrowserTab) -> Text { line_in(tab, ".to-come") }

// One part of his line as it's drawn, such as "3:12-21" for a stay in tube 3, and "×21" for a fall.
fn line_in(tab: BrowserTab, part: Str) -> Text {
  var marks = List<Text>()
  for n in 1..=tab.count(css("{part} > path")) {
    path = "{part} > path:nth-child({n})"
    numbers = numbers_in(tab, path, "d")
    marks.push(
      if tab.count(css("{path}.fall")) == 1 {
        "×{tick_at(numbers[0])}"
      } else if tab.count(css("{path}[d*='V']")) == 1 {
        "step"
      } else {
        "{tag_at(numbers[1])}:{tick_at(numbers[0])}-{tick_at(numbers[2])}"
      }
    )
  }

  marks.join(" ")
}

// Each relay that the chart names, after its row's number.
pub fn named_relays(tab: BrowserTab) -> List<Text> {
  tags = List.filled_by(tab.count(css("[data-row]")), row => row + 1)
  tags.flat_map(tag => tab.texts(css("[data-row='{tag - 1}'] .relay-name")).map(it => "{tag} {it}"))
}
