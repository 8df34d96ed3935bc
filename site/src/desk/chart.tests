import test_tabs { css }
import ../helpers/charting { block_at, bright_line, dim_line, has_fall, lit_ticks }
import ../helpers/opening { open_page, open_street }
import ../helpers/reading { expect_machine, forecast_line, his_tube, lit_tubes, the_notice }
import ../helpers/working { crank, crank_back, follow_hints, make, swap }
import ../rules/cams
import ../rules/game { Game }
import ../rules/gears { Gear }
import ../rules/machine { Machine }
import ../rules/meddling { after_moves, random_change, random_moves }
import ../rules/streets

test "his line is made of whole stays, each with the way that it ends" {
  expect tape.stays(streets.all[0].start()) == [
    Stay { tube: 0, start: 0, end: 6, ending: :steps_to(1) },
    Stay { tube: 1, start: 6, end: 12, ending: :steps_to(2) },
    Stay { tube: 2, start: 12, end: 21, ending: :falls },
    Stay { tube: 0, start: 48, end: 54, ending: :steps_to(1) },
    Stay { tube: 1, start: 54, end: 60, ending: :steps_to(2) },
    Stay { tube: 2, start: 60, end: 69, ending: :falls },
  ]
}

// A row's first blocks, such as "2:3-6" for a lit one of lobe 2, with brackets around a dark one.
fn first_blocks(clockwork: Machine, tube: Int) -> Text {
  blocks = tape.blocks(clockwork, tube).filter(it => it.start < 12)
  words = blocks.map(it => {
    word =
      "{if it.lobe == :blank { "" } else { "{it.place + 1}:" }}{it.start}-{it.start + it.ticks}"
    if it.is_lit { word } else { "[{word}]" }
  })

  words.join(" ")
}

test "a slow row's lobes come two ticks late, and a contrary row's are dark until they're filed" {
  rims = [cams.cut(".##....#"), cams.cut("........")]
  found = Machine([Gear.medium, Gear.medium], rims, [:slow, :contrary, :plain, :plain])
  filed = found.after([:file(0, 1)])
  expect first_blocks(filed, 0) == "8:0-2 [2:5-8] 3:8-11"
  expect first_blocks(filed, 1) == "0-3 [8:3-6] 6-9 2:9-12"
}

test "the blocks and his line agree with the next cycle of any machine" (
  number: streets.Number,
  seed: u64,
) {
  street = streets.all[number]
  var played = after_moves(street, random_moves(street, seed))
  rows = List.filled_by(played.machine.wires.size, tube => tape.blocks(played.machine, tube))
  line = tape.stays(played)
  for _ in 0..cycle {
    tick = played.tick
    shown = rows.map(row => row.any(it => it.is_lit and it.start <= tick < it.start + it.ticks))
    expect shown == played.lights()
    his_tubes: List<Int> = if played.hawker is :in_tube(tube) { [tube] } else { [] }
    expect line.filter(it => it.start <= tick < it.end).map(it => it.tube) == his_tubes
    played.advance()
  }
}

// Each step and fall of the next cycle, as the tick at which it's drawn and the tube that he
// leaves.
fn exits_seen(take played: Game) -> List<(Int, Int, tape.Ending)> {
  var exits = List<(Int, Int, tape.Ending)>()
  for _ in 0..cycle {
    before = copy played
    played.advance()
    :in_tube(tube) = before.hawker else continue
    match played.hawker {
      :in_tube(next) => if next != tube { exits.push((before.tick + 1, tube, :steps_to(next))) }
      :fallen(_, _, _) => exits.push((before.tick + 1, tube, :falls))
    }
  }

  exits
}

test "his line shows every step and fall of the next cycle, and no others" (
  number: streets.Number,
  seed: u64,
) {
  street = streets.all[number]
  played = after_moves(street, random_moves(street, seed))
  ended = tape.stays(played).filter(it => it.ending != :goes_on)
  expect ended.map(it => (it.end, it.tube, it.ending)) == exits_seen(played)
}

test "the chart shows each lobe at its time, and follows a change of gear" with test_tabs {
  tab = open_page()
  expect tab.texts(css("[data-row='2'] .block-raised")).join("") == "23567".repeat(4)
  expect [3, 9, 18].map(tick => lit_ticks(tab, 3, tick)) == [3, none, 3]
  tab.press_in("Spare gear 1: 8 teeth", "enter")
  tab.press_in("Noodles gear: 16 teeth", "enter")
  expect tab.texts(css("[data-row='2'] .block-raised")).join("") == "23567".repeat(2)
  expect lit_ticks(tab, 3, 6) == 6 and lit_ticks(tab, 4, 18) == 6
}

test "the chart marks where he'll fall, and the report says why" with test_tabs {
  tab = open_page()
  expect has_fall(tab, 3, 21)
  expect forecast_line(tab)
    == "He reaches tube 3, the dipped chopsticks. Tube 4 lights 3 ticks too soon."
  tab.click("Noodles cam: file off lobe 7")
  expect has_fall(tab, 4, 24)
  expect forecast_line(tab) == "He reaches tube 4, the raised chopsticks. Tube 5 is stuck on."
}

test "a fall on the cycle's last tick is marked too" with test_tabs {
  tab = open_street(0)
  make(tab, :swap_wires(0, 6))
  expect has_fall(tab, 1, 96)
}

const second_trip = "1:48-54 step 2:54-60 step 3:60-69 ×69"

test "his line is dim where he has been, with its falls, and bright where he'll go" with test_tabs {
  tab = open_street(0)
  expect dim_line(tab) == ""
  crank(tab, 14)
  expect dim_line(tab) == "1:0-6 step 2:6-12 step 3:12-14"
  expect bright_line(tab) == "3:14-21 ×21 {second_trip}"
  crank(tab, 6)
  expect bright_line(tab) == "3:20-21 ×21 {second_trip}" and his_tube(tab) == ["3"]
  crank(tab, 1)
  expect dim_line(tab) == "1:0-6 step 2:6-12 step 3:12-21 ×21"
  expect bright_line(tab) == second_trip and his_tube(tab) == []
  expect tab.has_text(
    css("#chart p"),
    "The dim line is where he has been, the bright line is where",
  )
}

test "after a change, the next cycle's part of his line is bright, though it's left of the cursor"
    with test_tabs {
  set_time_limit(2m)
  tab = open_street(0)
  crank(tab, 8)
  make(tab, :swap_wires(6, 7))
  crank(tab, 6)
  expect dim_line(tab) == "2:8-12 step 3:12-14"
  expect bright_line(tab) == "3:14-21 ×21 {second_trip} 1:0-6 step 2:6-8"
  crank(tab, 81)
  expect bright_line(tab) == "1:0-6 step 2:6-8"
  crank(tab, 1)
  expect dim_line(tab) == ""
}

test "the part of his line that's cranked back is bright again, and the line holds still"
    with test_tabs {
  tab = open_street(0)
  crank(tab, 7)
  expect dim_line(tab) == "1:0-6 step 2:6-7"
  crank_back(tab, 2)
  expect dim_line(tab) == "1:0-5"
  expect bright_line(tab) == "1:5-6 step 2:6-12 step 3:12-21 ×21 {second_trip}"
}

test "cranking back from tick 0 brings back the line of the cycle before" with test_tabs {
  set_time_limit(2m)
  tab = open_street(0)
  crank(tab, 50)
  make(tab, :swap_wires(6, 7))
  crank(tab, 46)
  expect dim_line(tab) == ""
  crank_back(tab, 1)
  expect dim_line(tab) == "1:50-54 step 2:54-60 step 3:60-69 ×69"
  crank_back(tab, 27)
  expect dim_line(tab) == "1:50-54 step 2:54-60 step 3:60-68"
  expect bright_line(tab) == "3:68-69 ×69 1:0-6 step 2:6-12 step 3:12-21 ×21 1:48-50"
}

test "cranked back past a change, his line shows what the changed machine will do" with test_tabs {
  tab = open_street(0)
  crank(tab, 22)
  make(tab, :file(1, 6))
  crank_back(tab, 5)
  expect dim_line(tab) == ""
  expect bright_line(tab).starts_with("3:17-18 step 4:18-24 ×24")
  crank(tab, 2)
  expect dim_line(tab) == "3:17-18 step 4:18-19"
}

test "none of his line is bright once he's at the window" with test_tabs {
  set_time_limit(2m)
  tab = open_street(0)
  follow_hints(tab)
  crank(tab, 53)
  expect bright_line(tab) == "9:53-54 step 10:54-55"
  crank(tab, 1)
  expect bright_line(tab) == "" and dim_line(tab).ends_with("9:48-54 step 10:54-55")
}

test "a click on a block files the cam that the tube is wired to" with test_tabs {
  tab = open_page()
  tab.press_in("Wire 1: his left stride", "enter")
  tab.press_in("Wire 3: the dipped chopsticks", "enter")
  tab.click(block_at(1, 18))
  expect tab.is_visible("Noodles cam: put back lobe 7")
}

test "a click in a slow row files the lobe that lit it, and not the one that's passing then"
    with test_tabs {
  tab = open_street(5)
  make(tab, :swap_relays(1, 13))
  tab.click(block_at(2, 0))
  expect tab.is_visible("Bun stall cam: put back lobe 6") and not lit_tubes(tab).has(2)
}

test "a click on a contrary row's gap between lobes does nothing" with test_tabs {
  tab = open_street(5)
  swap(tab, "Spare relay 1: contrary", "Anchors right relay: plain")
  expect lit_ticks(tab, 4, 3) == 3
  expect tab.texts(css("[data-row='3'] .lit")).all(number => number == "")
  tab.click(block_at(4, 3))
  expect_machine(tab, streets.all[5].machine().after([:swap_relays(3, 12)]))
  expect tab.count(the_notice()) == 0
  tab.click("Undo")
  expect tab.is_disabled("Undo")
}

test "a relay's name fits between any tube's name and the blocks" with test_tabs {
  tab = open_street(each(5..streets.count))
  tubes = tab.count(css("[data-row]"))
  make(tab, :swap_relays(0, tubes))
  expect tab.texts(css("[data-row='0'] .relay-name")) == ["contrary"]
  label = tab.bounding_box(css("[data-row='0'] .relay-name"))
  expect label.x + label.width < tab.bounding_box(block_at(1, 0)).x
  for row in 0..tubes {
    name = tab.bounding_box(css("[data-row='{row}'] .tube-name"))
    expect name.x + name.width < label.x
  }
}
