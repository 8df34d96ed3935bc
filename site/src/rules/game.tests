import ./cams
import ./gears { Gear }
import ./machine { Change }
import ./relays { Relay }
import ./signs
import ./streets

// The shortest street has only the stall and the bus. Each lobe lasts three ticks.
fn short_street(bus_rim: Str) -> Game {
  clockwork = Machine(
    [Gear.medium, Gear.medium],
    [cams.cut("##..##.."), cams.cut(bus_rim)],
    List.filled(4, Relay.plain),
  )
  Game(clockwork, signs.neighbors([:stall, :bus]))
}

// His tube at each tick, or a dash while he's on the pavement.
fn follow(take game: Game, ticks: Int) -> Text {
  var trail = ""
  for _ in 0..ticks {
    trail.add(if game.hawker is :in_tube(tube) { "{tube}" } else { "-" })
    game.advance()
  }

  trail
}

test "he runs on the spot while the bus is out of step" {
  expect follow(short_street(".....##."), 30) == "000000111111000000111111000000"
}

test "he boards a bus that's in step, and stays at its window" {
  expect follow(short_street("....##.."), 30) == "000000111111222222333333333333"
}

test "after a fall he walks home, and starts again when his tube is lit" {
  expect follow(short_street("....#..."), 40) == "000000111111222---------------------0000"
}

test "filing the lobe that's holding him up drops him at once" {
  var game = short_street("....##..")
  game.refit(game.machine.after([:file(0, 0)]))
  expect game.hawker == :fallen(0, 20, :change)
}

// These are played on Lantern Row. The page counts tubes and lobes from 1, and the code from 0.
const three_repairs: List<Change> = [:swap_wires(6, 7), :swap_gears(2, 6), :file(1, 6)]

fn make(edit game: Game, change: Change) { game.refit(game.machine.after([change])) }

fn crank(edit game: Game, ticks: Int) {
  for _ in 0..ticks { game.advance() }
}

test "a wire that's moved can't hand him on" {
  var game = streets.all[0].start()
  make(edit game, :swap_wires(0, 1))
  expect game.hawker == :fallen(0, 20, :change) and game.lights()[..2] == [false, true]
}

test "the street can be mended ahead of him" {
  var game = streets.all[0].start()
  crank(edit game, 8)
  for repair in three_repairs {
    make(edit game, repair)
    expect game.hawker == :in_tube(1)
  }

  crank(edit game, 46)
  expect game.is_delivered() and game.tick == 54
}

test "a lobe that's filed behind him drops him from a lit tube, but only if he came by it" {
  (change, expected) =
    each((Change.file(0, 0), Hawker.fallen(2, 20, :change)), (:file(0, 5), :in_tube(2)))
  var game = streets.all[0].start()
  crank(edit game, 14)
  make(edit game, change)
  expect game.hawker == expected and game.lights()[2]
}

test "an undo drops him from the bus's roof, and making the repair again doesn't lift him" {
  var game = streets.all[0].start()
  for repair in three_repairs { make(edit game, repair) }
  crank(edit game, 50)
  expect game.hawker == :in_tube(8)
  game.refit(streets.all[0].machine().after(three_repairs[..2]))
  expect game.hawker == :fallen(8, 20, :change) and game.lights()[8]
  make(edit game, :file(1, 6))
  expect game.hawker == :fallen(8, 20, :change)
  crank(edit game, 75)
  expect not game.is_delivered()
  game.advance()
  expect game.is_delivered()
}

test "he can't be carried to the window by swaps that keep his tube lit" {
  swaps: List<(Int, Size, Size)> = [
    (2, 1, 4), (2, 2, 3), (5, 2, 4), (8, 3, 4), (8, 4, 1), (11, 4, 1), (11, 5, 2), (17, 6, 4),
    (23, 7, 5), (26, 7, 1), (32, 8, 6),
  ]

  var game = streets.all[0].start()
  for (tick, plug, other) in swaps {
    crank(edit game, tick - game.tick)
    make(edit game, :swap_wires(plug - 1, other - 1))
    if tick == 5 { expect game.hawker == :fallen(1, 20, :change) }
  }

  crank(edit game, 54 - game.tick)
  expect not game.is_delivered()
}

test "he stays where it took more than a cycle to bring him, if his way is left as it was" {
  var game = streets.all[3].start()
  game.refit(game.machine.after([:swap_wires(1, 2), :swap_wires(0, 3), :swap_wires(0, 4)]))
  last_cycle = follow(game, 137)[136 - gears.cycle..]
  expect not last_cycle.has('0') and not last_cycle.has('-')
  crank(edit game, 136)
  make(edit game, :swap_gears(7, 8))
  expect game.hawker == :in_tube(5)
}

// The hints end at a street's solution, so that mustn't leave him going round in a sign for ever.
test "a mended street delivers him from every tube, at every tick" {
  street = streets.all[each(0..streets.count)]
  (mended, beside) = (street.mended_machine(), signs.neighbors(street.signs()))
  for tick in 0..gears.cycle {
    var starts: List<Hawker> = [:fallen(0, 0, :timing)]
    for tube, is_lit in mended.lights(tick) {
      if is_lit { starts.push(:in_tube(tube)) }
    }

    for start in starts {
      var game = Game { machine: mended, beside, tick, hawker: start }
      for _ in 0..3 * gears.cycle { game.advance() }
      expect game.is_delivered()
    }
  }
}
