import ./gears { Gear }
import ./meddling { meddle }
import ./streets

fn follow_hints(edit current: Machine, mended: Machine) -> List<Change> {
  var taken = List<Change>()
  while next_step(current, mended) is some(change) and taken.size < 100 {
    current.apply(change)
    taken.push(change)
  }

  taken
}

test "Lantern Row's hints come in the order that he meets its faults" {
  var current = streets.all[0].machine()
  taken = follow_hints(edit current, streets.all[0].mended_machine())
  expect taken == [:file(1, 6), :swap_gears(2, 6), :swap_wires(6, 7)]
}

test "from the sixth street on, the hints are the stored solution, and each street has more" {
  var lengths = List<Int>()
  for street in streets.all[5..] {
    var current = street.machine()
    expect follow_hints(edit current, street.mended_machine()) == street.solution
    lengths.push(street.solution.size)
  }

  expect lengths == [5, 7, 9]
}

test "a hint takes a spare relay before one in a socket, and never one that's where it belongs" {
  rims = List.filled(3, cams.cut("##......"))
  mounts = List.filled(3, some(Gear.medium))
  var current = Machine(mounts, rims, [:plain, :plain, :slow, :slow, :plain, :plain, :slow])
  mended = Machine(mounts, rims, [:slow, :slow, :plain, :slow, :plain, :plain, :plain])
  expect follow_hints(edit current, mended) == [:swap_relays(0, 6), :swap_relays(1, 2)]
}

test "the hints lead out of any muddle" (number: streets.Number, steps: List<(u8, u8, u8)>) {
  street = streets.all[number]
  var current = street.machine()
  for (kind, a, b) in steps { current.apply(meddle(current, kind, a, b)) }
  _ = follow_hints(edit current, street.mended_machine())

  // It doesn't matter which peg a spare ends up on.
  for tick in 0..gears.cycle {
    expect current.lights(tick) == street.mended_machine().lights(tick)
  }
}
