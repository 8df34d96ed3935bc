// Where a machine could carry the hawker by itself. A trip begins in the first tube, at any tick
// when that's lit, and goes on until he falls or reaches the window, which may be never.
import ./gears { Tick, cycle }
import ./hawker { Flicker, home_tube }
import ./machine { Machine }

part trips_lemmas

// A tube, at one tick of the cycle.
pub data Spot { tube: Size, tick: Tick }

fn first_spot(clockwork: Machine, tick: Tick) -> Spot? {
  if clockwork.lights(tick)[home_tube] { Spot { tube: home_tube, tick } } else { none }
}

fn next_spot(clockwork: Machine, beside: [List<Size>], spot: Spot) -> Spot? {
  claim never panics

  // The motor stops once he's at the window.
  if spot.tube >= beside.size - 1 { return none }
  tick = gears.tick_after(spot.tick)
  flicker = Flicker { before: clockwork.lights(spot.tick), after: clockwork.lights(tick) }
  :in_tube(tube) = hawker.react(spot.tube, beside[spot.tube], flicker) else return none
  Spot { tube, tick }
}

// Where he is this many ticks into the trip that begins at `start`, or none if it's over.
pub spec fn spot_after(clockwork: Machine, beside: [List<Size>], start: Tick, ticks: Int) -> Spot? {
  claim if result is not none { first_spot(clockwork, start) is not none }

  if ticks <= 0 { return first_spot(clockwork, start) }
  next_spot(clockwork, beside, try spot_after(clockwork, beside, start, ticks - 1))
}

// A trip so far. Its number of ticks has no limit.
pub spec data Trip { start: Tick, ticks: Int }

pub spec fn could_carry(clockwork: Machine, beside: [List<Size>], spot: Spot) -> Bool {
  any trip: Trip {
    spot_after(clockwork, beside, trip.start, trip.ticks) == spot
  }
}

// Every spot of every trip.
pub fn spots(clockwork: Machine, beside: [List<Size>]) -> Set<Spot> {
  require beside.size == clockwork.wires.size
  claim terminates
  claim every spot in result { could_carry(clockwork, beside, spot) }
  claim every trip: Trip {
    if spot_after(clockwork, beside, trip.start, trip.ticks) is some(spot) { result.has(spot) }
  } by {
    no_trip_leaves(clockwork, beside, result, trip.start, trip.ticks)
  }

  var reached = Set<Spot>()
  for start in 0..cycle {
    invariant every seen in reached { could_carry(clockwork, beside, seen) }
    invariant every seen in reached { seen.tube < beside.size }
    invariant every tick in 0..start { is_among(first_spot(clockwork, tick), reached) }
    invariant every seen in reached { is_among(next_spot(clockwork, beside, seen), reached) }

    // Once a trip joins an earlier one, or its own past, it has nowhere new to go.
    var ahead = first_spot(clockwork, start)
    spec var ticks = 0
    while ahead is some(spot) and not reached.has(spot) {
      decreases beside.size * cycle - reached.size
      invariant every seen in reached { seen.tube < beside.size }
      invariant if ahead is some(it) { it.tube < beside.size }
      invariant ticks >= 0 and ahead == spot_after(clockwork, beside, start, ticks)
      invariant every seen in reached { could_carry(clockwork, beside, seen) }
      invariant every tick in 0..=start {
        is_among(first_spot(clockwork, tick), reached) or first_spot(clockwork, tick) == ahead
      }

      invariant every seen in reached {
        is_among(next_spot(clockwork, beside, seen), reached)
          or next_spot(clockwork, beside, seen) == ahead
      }

      proof is_carried(clockwork, beside, Trip { start, ticks })
      reached.add(spot)
      proof pigeonhole_in_range(
        reached.keys(),
        it => it.tube * cycle + it.tick,
        0,
        beside.size * cycle,
      )
      ahead = next_spot(clockwork, beside, spot)
      spec ticks += 1
    }
  }

  reached
}
