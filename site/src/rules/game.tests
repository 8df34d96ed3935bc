import ./cams
import ./gears { Gear }
import ./signs
import ./streets

// The shortest street has only the stall and the bus. Each lobe lasts three ticks.
fn short_street(bus_rim: Str) -> Game {
  clockwork = Machine([Gear.medium, Gear.medium], [cams.cut("##..##.."), cams.cut(bus_rim)])
  Game(clockwork, signs.neighbors([:stall, :bus]))
}

// His tube at each tick, or a dash while he's on the pavement.
fn follow(take game: Game, ticks: Int) -> Text {
  var trail = ""
  for _ in 0..ticks {
    trail.add(if game.hawker is :in_tube(tube) { "{tube}" } else { "-" })
    game.advance()
  }

  trail
}

test "he runs on the spot while the bus is out of step" {
  expect follow(short_street(".....##."), 30) == "000000111111000000111111000000"
}

test "he boards a bus that's in step, and stays at its window" {
  expect follow(short_street("....##.."), 30) == "000000111111222222333333333333"
}

test "after a fall he walks home, and starts again when his tube is lit" {
  expect follow(short_street("....#..."), 40) == "000000111111222---------------------0000"
}

test "filing the lobe that's holding him up drops him at once" {
  var game = short_street("....##..")
  game.refit(game.machine.after([:file(0, 0)]))
  expect game.hawker == :fallen(0, 20)
}

test "a wire that's moved can hand him on, as a cam can" {
  var game = short_street("....##..")
  game.refit(game.machine.after([:swap_wires(0, 1)]))
  expect game.hawker == :in_tube(1)
}

// The hints end at a street's solution, so that mustn't leave him going round in a sign for ever.
test "a mended street delivers him from every tube, at every tick" {
  street = streets.all[each(0..streets.count)]
  (mended, beside) = (street.mended_machine(), signs.neighbors(street.signs()))
  for tick in 0..gears.cycle {
    var starts: List<Hawker> = [:fallen(0, 0)]
    for tube, is_lit in mended.lights(tick) {
      if is_lit { starts.push(:in_tube(tube)) }
    }

    for start in starts {
      var game = Game { machine: mended, beside, tick, hawker: start }
      for _ in 0..3 * gears.cycle { game.advance() }
      expect game.is_delivered()
    }
  }
}
