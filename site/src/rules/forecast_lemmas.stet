// The steps that prove the forecast's claims.
part of forecast

// Counts to `ticks`, going back to `start` each time that it reaches `end`.
spec fn wound_back(start: Int, end: Int, ticks: Int) -> Int {
  claim if 0 <= start < end {
    0 <= result < end
      and (ticks < start or start <= result)
      and (ticks >= end or result == max(ticks, 0))
  }

  if ticks <= 0 { return 0 }
  next = wound_back(start, end, ticks - 1) + 1
  if next == end { start } else { next }
}

// Once he's back where he was at the same tick, all that follows has been seen before.
proof fn nothing_new_happens(played: Game, start: Int, end: Int, ticks: Int) {
  require 0 <= start < end and sight(later(played, start)) == sight(later(played, end))
  claim identical(later(played, ticks), later(played, wound_back(start, end, ticks)))

  if ticks > 0 { nothing_new_happens(played, start, end, ticks - 1) }
}

proof fn waits_add_up(played: Game, first: Int, second: Int) {
  require first >= 0 and second >= 0
  claim identical(later(later(played, first), second), later(played, first + second))

  if second > 0 { waits_add_up(played, first, second - 1) }
}

// If the first tube ever lights, no routine is spent wholly on the pavement.
proof fn sets_off(played: Game, start: Int, end: Int, lit_at: Tick) {
  require 0 <= start < end and sight(later(played, start)) == sight(later(played, end))
  require every i in start..end { later(played, i).hawker is :fallen(_, _, _) }
  claim not played.machine.is_lit(0, lit_at)

  if played.machine.is_lit(0, lit_at) {
    game.gets_home_and_starts_again(later(played, start), lit_at)
    prove every ticks in 1..=20 + cycle {
      later(later(played, start), ticks).hawker is :fallen(_, _, _)
    } by {
      waits_add_up(played, start, ticks)
      nothing_new_happens(played, start, end, start + ticks)
    }
  }
}

// So what hasn't happened by then never will.
proof fn goes_round_for_ever(played: Game, start: Int, end: Int) {
  require 0 <= start < end and sight(later(played, start)) == sight(later(played, end))
  require every i in 0..end { not later(played, i).is_delivered() }
  claim every wait: Wait { not later(played, wait.ticks).is_delivered() } by {
    nothing_new_happens(played, start, end, wait.ticks)
  }

  claim every tick: Tick {
    if every i in start..end { later(played, i).hawker is :fallen(_, _, _) } {
      not played.machine.is_lit(0, tick)
    }
  } by {
    sets_off(played, start, end, tick)
  }
}

// He gets into any tube but the first only as it lights up, so it can't be one that's always lit.
proof fn was_dark_once(played: Game, start: Tick, ticks: Int) {
  claim if trips.spot_after(played.machine, played.beside, start, ticks) is some(spot) {
    spot.tube == 0 or not is_always(played, spot.tube, true)
  }

  if ticks > 0 { was_dark_once(played, start, ticks - 1) }
}

proof fn keeps_out_of_stuck_tubes(played: Game) {
  claim every spot: trips.Spot {
    if trips.could_carry(played.machine, played.beside, spot) {
      spot.tube == 0 or not is_always(played, spot.tube, true)
    }
  }

  prove every trip: trips.Trip {
    if trips.spot_after(played.machine, played.beside, trip.start, trip.ticks) is some(spot) {
      spot.tube == 0 or not is_always(played, spot.tube, true)
    }
  } by {
    was_dark_once(played, trip.start, trip.ticks)
  }
}

// A routine ends as it began, and each of its steps is one that the game could take.
spec fn is_routine(played: Game, routine: [Sighting]) -> Bool {
  routine.size > 1 and routine[0] == routine[routine.size - 1] and every i in 0..routine.size {
    routine[i].tick == (routine[0].tick + i) % cycle
      and if routine[i].whereabouts is :in_tube(tube) {
        played.machine.is_lit(tube, routine[i].tick)
          and (i == 0 or tube == 0 or routine[i - 1].whereabouts is :in_tube(_))
          and (tube == 0 or not is_always(played, tube, true))
      }
  }
}

spec fn stays_once_there(sightings: [Sighting], tube: Size, until: Int) -> Bool {
  every j in 0..until {
    every i in 0..j {
      if sightings[i].whereabouts == :in_tube(tube) { sightings[j].whereabouts == :in_tube(tube) }
    }
  }
}

// A routine takes in every tick, so a tube that he never leaves is always lit.
proof fn holds_him(played: Game, routine: [Sighting], tube: Size) {
  require is_routine(played, routine) and every it in routine { it.whereabouts == :in_tube(tube) }
  claim is_always(played, tube, true)

  prove every tick: Tick { played.machine.is_lit(tube, tick) } by {
    prove routine[(tick - routine[0].tick + cycle) % cycle].tick == tick
  }
}

// What the forecast needs to know of a routine in which he hardly moves.
proof fn reads_routine(played: Game, routine: [Sighting]) {
  require is_routine(played, routine)
  claim every tube: Size {
    if routine.all(it => it.whereabouts == :in_tube(tube)) { is_always(played, tube, true) }
  } by {
    holds_him(played, routine, tube)
  }

  // Without the first tube, there's no way up from the pavement.
  claim every i in 0..routine.size {
    if not visits(routine, 0) {
      (routine[i].whereabouts is :fallen(_, _, _)) == (routine[0].whereabouts is :fallen(_, _, _))
    }
  }
}
