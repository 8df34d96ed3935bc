fn turns_in_a_cycle(gear: Gear) -> Int {
  var turns = 0
  for tick in 0..cycle {
    if cam_position(gear, tick) == 0 { turns += 1 }
  }

  turns
}

// A stud turns eight times in a cycle, so these are 8 × teeth ÷ 32.
expect Gear.all.map(turns_in_a_cycle) == [2, 3, 4, 6]

// Sixteen teeth against thirty-two give half a turn for each turn of the stud.
expect cam_position(Gear.medium, 12) == full_turn / 2

expect tick_after(95) == 0 and tick_before(0) == 95
