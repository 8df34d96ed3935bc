import random
import ./forecast
import ./machine { Change }
import ./meddling { random_change }
import ./signs
import ./streets

// These are played on Lantern Row, where he's in tube 2 from tick 12 and falls at tick 21. The page
// counts tubes and lobes from 1, and the code from 0.
fn cranked(ticks: Int) -> Timeline {
  var played = Timeline(streets.all[0].start())
  crank(edit played, ticks)
  played
}

fn crank(edit played: Timeline, ticks: Int) {
  for _ in 0..ticks { played.advance(0.5) }
}

fn crank_back(edit played: Timeline, ticks: Int) {
  for _ in 0..ticks { _ = played.turn_back() }
}

fn make(edit played: Timeline, change: Change) { played.refit(played.game.machine.after([change])) }

test "only the latest 96 ticks can be taken back" {
  (ticks, kept) = each((0, 0), (1, 1), (95, 95), (96, 96), (97, 96), (300, 96))
  var played = cranked(ticks)
  for back in 1..=kept {
    expect played.can_turn_back()
    crank_back(edit played, 1)
    expect played.game == cranked(ticks - back).game
  }

  expect not played.can_turn_back()
}

test "a tube that a change has darkened, or cut off, drops him when he's cranked back into it" {
  (change, is_lit) = each((Change.file(1, 4), false), (Change.file(0, 0), true))
  var played = cranked(24)
  make(edit played, change)
  crank_back(edit played, 3)
  expect played.game.hawker == :fallen(2, 20, :timing)
  crank_back(edit played, 7)
  expect played.game.hawker == :fallen(2, 20, :change) and played.game.lights()[2] == is_lit

  // The ticks before still have him where he was.
  make(edit played, change)
  crank_back(edit played, 1)
  expect played.game.hawker == :in_tube(2)
}

test "the crank can't put him back on the bus's roof once a repair has been undone" {
  street = streets.all[0]
  var played = cranked(0)
  played.refit(street.mended_machine())
  crank(edit played, 53)
  played.refit(street.machine())
  crank_back(edit played, 1)
  expect played.game.hawker == :fallen(8, 20, :change) and played.game.lights()[8]
  crank(edit played, 3 * cycle)
  expect not played.game.is_delivered()
}

test "a delivery can't be taken back" {
  var played = cranked(0)
  played.refit(streets.all[0].mended_machine())
  crank(edit played, 53)
  expect played.can_turn_back()
  crank(edit played, 1)
  expect played.game.is_delivered() and not played.can_turn_back()
}

// Whether he's ever in this tube at this tick, if he's put in the first at any tick and watched.
fn is_ever_brought(now: Game, spot: Spot) -> Bool {
  var tubes = Set<Size>()
  for round in 0..(now.beside.size + 1) * cycle {
    tick = round % cycle
    (before, after) = (now.machine.lights((tick + 95) % 96), now.machine.lights(tick))
    var next = Set<Size>()
    if after[0] { next.add(0) }
    for tube in tubes {
      if tube == now.beside.size - 1 { continue }
      if after[tube] {
        next.add(tube)
      } else if now.beside[tube].first_where(it => after[it] and not before[it]) is some(other) {
        next.add(other)
      }
    }

    if tick == spot.tick and next.has(spot.tube) { return true }
    tubes = next
  }

  false
}

test "through any cranking and meddling, he goes back as a diary of every tick says" (
  number: streets.Number,
  seed: u64,
) {
  set_time_limit(2m)
  street = streets.all[number]
  route = signs.route(street.signs())
  var dice = random.new(seed), played = Timeline(street.start())
  if dice.below(2) == 0 { played.refit(street.mended_machine()) }

  // Nothing is dropped from the diary, and `kept` counts the entries that can still be reached.
  var diary = List<(Int, Hawker)>(), kept = 0
  for _ in 0..12 {
    match dice.below(3) {
      0 => make(edit played, random_change(played.game.machine, edit dice))
      1 => for _ in 0..dice.below(70) {
        if played.game.is_delivered() { break }
        diary.push((played.game.tick, played.game.hawker))
        kept = min(kept + 1, 96)
        crank(edit played, 1)
      }
      else => for _ in 0..dice.below(30) {
        expect played.can_turn_back() == (kept > 0 and not played.game.is_delivered())
        if not played.can_turn_back() { break }
        clockwork = copy played.game.machine
        crank_back(edit played, 1)
        kept -= 1
        (tick, was) = diary.pop() else panic("what's kept is in the diary")
        expect played.game.tick == tick and played.game.machine == clockwork
        if was is :in_tube(tube) and not is_ever_brought(played.game, Spot { tube, tick }) {
          expect played.game.hawker == :fallen(tube, 20, :change)
        } else {
          expect played.game.hawker == was
        }
      }
    }

    expect forecast.outlook(played.checkpoint, route) == forecast.outlook(played.game, route)
  }
}
