import test_tabs { BrowserTab, role }
import ../helpers/opening { open_street }
import ../helpers/reading { advice_line, forecast_line, his_tube, lit_tubes }
import ../helpers/working { crank, make, swap }
import ../rules/game { Game }
import ../rules/gears { cycle }
import ../rules/machine { Change }
import ../rules/meddling { Move, after_moves, all_at_once, random_moves }
import ../rules/streets { Street }

// Diversion Road, stopped just as he has stepped into the first arrow.
fn open_in_the_arrow() -> BrowserTab {
  tab = open_street(2)
  tab.click("Toast cam: file off lobe 1")
  crank(tab, 24)
  expect his_tube(tab) == ["5"]
  tab
}

test "an arrow that's stopped with him in it drops him, and the report follows him home"
    with test_tabs {
  tab = open_in_the_arrow()
  swap(tab, "Arrow gear: 12 teeth", "Spare gear 2: none")
  expect forecast_line(tab)
    == "He reaches tube 4, the flying toast. Tube 7 lights 4 ticks too late."
  expect his_tube(tab) == [] and lit_tubes(tab).has(6)
}

// On Diversion Road, these give the stall's cam to the arrows, and still lead him into them.
const arrow_trap: List<Change> = [
  :file(1, 0), :swap_gears(1, 4), :swap_wires(0, 4), :swap_wires(1, 5),
]

test "the report says so when the arrows pass him back and forth" with test_tabs {
  tab = open_street(2)
  for change in arrow_trap { make(tab, change) }
  expect forecast_line(tab) == "He’s held in the arrows. Tubes 5 and 6 pass him back and forth."
  crank(tab, 60)
  for tag in ["5", "6", "5"] {
    expect his_tube(tab) == [tag]
    crank(tab, 6)
  }
}

test "the report follows an undo, a reset and a change of street" with test_tabs {
  tab = open_in_the_arrow()
  (street, filing) = (streets.all[2], all_at_once([Change.file(1, 0)]))
  swap(tab, "Arrow gear: 12 teeth", "Spare gear 2: none")
  tab.click("Undo")
  expect forecast_line(tab) == sentence_in_the_arrow([:swap_gears(2, 7), :swap_gears(2, 7)])
  tab.click("Put everything back")
  expect forecast_line(tab) == checked_sentence(street, [])
  tab.click("Undo")
  tab.click(role(:tab, "Wet Market"))
  expect forecast_line(tab) == checked_sentence(streets.all[1], [])
  tab.click(role(:tab, street.name))
  expect forecast_line(tab) == checked_sentence(street, filing)
}

test "a mended street asks for the motor while it's stopped, and for hands off while it runs"
    with test_tabs {
  tab = open_street(0)
  for change in streets.all[0].solution { make(tab, change) }
  stopped = "That’s the timing. Start the motor, and watch him go."
  expect forecast_line(tab) == stopped
  tab.click("Start the motor")
  expect forecast_line(tab) == "That’s the timing. Hands off, and watch him go."
  crank(tab, 1)
  expect forecast_line(tab) == stopped
}

fn blames_a_change(tab: BrowserTab) -> Bool {
  advice_line(tab)
    == "He fell because the changed clockwork couldn’t have carried him to where he was."
}

test "the advice says why a change made him fall, until he's back in tube 1" with test_tabs {
  tab = open_street(0)
  make(tab, :swap_wires(0, 1))
  expect his_tube(tab) == [] and lit_tubes(tab)[0] == 2 and blames_a_change(tab)

  // He's home after 20 ticks, and then waits four more for the tube.
  tab.click("Undo")
  for _ in 0..24 {
    expect his_tube(tab) == [] and blames_a_change(tab)
    crank(tab, 1)
  }

  expect his_tube(tab) == ["1"] and not blames_a_change(tab)

  // His next fall is the clockwork's doing, even if there's a change while he's down.
  crank(tab, 21)
  expect his_tube(tab) == [] and not blames_a_change(tab)
  make(tab, :swap_wires(0, 1))
  expect not blames_a_change(tab)
}

test "a held part or a hint comes before the reason for a fall, and a new street forgets it"
    with test_tabs {
  tab = open_street(1)
  make(tab, :swap_wires(0, 1))
  tab.press_in("Wire 1: his left stride", "enter")
  expect advice_line(tab).contains("Now choose the plug")
  tab.press("escape")
  expect blames_a_change(tab)
  tab.click("Hint")
  expect advice_line(tab) == "The night fitter says: “Swap plugs 1 and 2.”"
  make(tab, :file(1, 0))
  expect blames_a_change(tab)
  for name in ["Lantern Row", "Wet Market"] { tab.click(role(:tab, name)) }
  expect his_tube(tab) == [] and not blames_a_change(tab)
}

// What a player sees at one tick. The tube is none while he's on the pavement.
data Glance { tube: Int?, lights: List<Bool> }

// Leaves the machine alone for far longer than he has been known to need, and then watches it.
fn watch(take played: Game) -> List<Glance> {
  for _ in 0..8 * cycle { played.advance() }
  var glances = List<Glance>()
  for _ in 0..10 * cycle {
    tube: Int? = if played.hawker is :in_tube(number) { number } else { none }
    glances.push(Glance { tube, lights: played.lights() })
    played.advance()
  }

  glances
}

// A slow model of the report, which shares no code with it and says only what it has seen.
fn sentence_from_watching(played: Game, row: [Sign]) -> Text {
  glances = watch(played)
  visited = glances.filter_map(it => it.tube)
  if visited.has(row.size * 2 - 1) { return "That’s the timing. Hands off, and watch him go." }
  if visited.filter(tube => row[tube / 2] != :arrow).max() is some(tube) {
    next = if row[(tube + 1) / 2] == :arrow { tube + 3 } else { tube + 1 }
    return "He reaches tube {tube + 1}, {tube_name(row, tube)}. {snag_seen(glances, tube, next)}"
  }

  if visited.is_empty() {
    expect glances.all(it => not it.lights[0])
    return "He can’t set off, since tube 1 never lights."
  }

  tube = visited.sorted()[0]
  expect glances.all(it => it.tube == tube or it.tube == tube + 1) and visited.has(tube + 1)
  "He’s held in the arrows. Tubes {tube + 1} and {tube + 2} pass him back and forth."
}

fn snag_seen(glances: [Glance], tube: Int, next: Int) -> Text {
  if glances.all(it => it.lights[tube]) { return "It never goes dark." }
  if glances.all(it => not it.lights[next]) { return "Tube {next + 1} never lights." }
  if glances.all(it => it.lights[next]) { return "Tube {next + 1} is stuck on." }

  // The first and last cycles are left out, so that there's room to look either way.
  exits = List
    .filled_by(glances.size - 2 * cycle, i => cycle + i)
    .filter(i => glances[i - 1].tube == tube and glances[i].tube != tube)
  if exits.first_where(i => lights_up(glances, next, i)) is some(exit) {
    expect next != tube + 1 and glances[exit].tube == tube + 1
    return "Tube {next + 1} is on time, but he follows the arrow."
  }

  for gap in 1..cycle {
    start = "Tube {next + 1} lights {if gap == 1 { "1 tick" } else { "{gap} ticks" }}"
    if exits.any(i => lights_up(glances, next, i - gap)) { return "{start} too soon." }
    if exits.any(i => lights_up(glances, next, i + gap)) { return "{start} too late." }
  }

  panic("a tube that flashes lights up in every cycle")
}

fn lights_up(glances: [Glance], tube: Int, at: Int) -> Bool {
  glances[at].lights[tube] and not glances[at - 1].lights[tube]
}

// The report's sentence after these moves, which is expected to be true.
fn checked_sentence(street: Street, moves: [Move]) -> Text {
  (played, row) = (after_moves(street, moves), street.signs())
  sentence = describe(forecast.outlook(played, signs.route(row)), row, true)
  expect sentence == sentence_from_watching(played, row)
  sentence
}

// Makes these changes on Diversion Road, just as he has stepped into the first arrow.
fn sentence_in_the_arrow(changes: [Change]) -> Text {
  var moves = all_at_once([Change.file(1, 0)]) + all_at_once(changes)
  moves[1].ticks = 24
  checked_sentence(streets.all[2], moves)
}

test "the report is true after any meddling" (number: streets.Number, seed: u64) {
  street = streets.all[number]
  _ = checked_sentence(street, random_moves(street, seed))
}

test "the report is true of 200 machines on each street, which between them get every sentence" {
  set_time_limit(2m)
  var sentences = List<Text>()
  for number, street in streets.all {
    for round in 0..200 {
      sentences.push(checked_sentence(street, random_moves(street, u64(round * 5 + number))))
    }
  }

  // Chance seldom leaves him in an arrow, so set the trap, and try each way to regear or rewire one
  // while he's inside.
  sentences.push(checked_sentence(streets.all[2], all_at_once(arrow_trap)))
  for mount in 0..8 {
    sentences.push(sentence_in_the_arrow([:swap_gears(2, mount)]))
  }

  for first in 0..10 {
    for second in 0..10 {
      sentences.push(sentence_in_the_arrow([:swap_wires(4, first), :swap_wires(5, second)]))
    }
  }

  phrases = [
    "That’s the timing",
    "can’t set off",
    "back and forth",
    "stride. It never goes dark",
    "Tube 4 never lights",
    "stuck on",
    "too soon",
    "too late",
    "follows the arrow",
  ]
  expect phrases.filter(phrase => not sentences.any(it => it.contains(phrase))) == []
}

test "the report is true when his routine lasts for more than two cycles" {
  (diversion_road, mangle_lane) = (streets.all[2], streets.all[3])
  crossed = all_at_once(diversion_road.solution + [:swap_wires(3, 1), :swap_wires(0, 2)])
  expect checked_sentence(diversion_road, crossed)
    == "He reaches tube 7, the cat’s low paw. Tube 8 lights 4 ticks too soon."
  expect checked_sentence(mangle_lane, random_moves(mangle_lane, 8))
    == "He reaches tube 5, the furled umbrella. Tube 6 lights 1 tick too late."
}
