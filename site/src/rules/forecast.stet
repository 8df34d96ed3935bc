// What will happen if the machine is left alone, found by playing a copy of the game ahead.
import ./game { Game, later }
import ./gears { Tick, cycle }
import ./hawker { Hawker }
import ./machine { Machine }
import ./trips

part forecast_lemmas

pub type Outlook =
  | delivery
  | never_starts
  // Two tubes that are off the route pass him to and fro for ever.
  | bounced_aside(first: Size, second: Size)
  // He gets as far as `tube`, and something keeps him from `next`.
  | stuck(tube: Size, next: Size, snag: Snag)

pub type Snag =
  | never_let_go
  | next_never_lit
  | next_always_lit
  | early(ticks: Int)
  | late(ticks: Int)
  | lured_away

pub data Sighting { tick: Tick, whereabouts: Hawker }

fn sight(played: Game) -> Sighting { Sighting { tick: played.tick, whereabouts: played.hawker } }

// Where he is now, and after each of the next ticks.
pub fn trail(take ahead: Game, ticks: Int) -> List<Sighting> {
  var sightings = List<Sighting>()
  for _ in 0..ticks {
    sightings.push(sight(ahead))
    if ahead.is_delivered() { break }
    ahead.advance()
  }

  sightings
}

// A number of ticks that has no limit.
spec data Wait { ticks: Int }

spec fn is_ever_delivered(played: Game) -> Bool {
  any wait: Wait { later(played, wait.ticks).is_delivered() }
}

spec fn is_always(played: Game, tube: Int, lit: Bool) -> Bool {
  every tick: Tick { played.machine.is_lit(tube, tick) == lit }
}

// The round that he'll make for ever, which ends as it began, or none if he reaches the window. He
// may take several cycles to settle into it, and several more to go round.
fn find_routine(played: Game) -> List<Sighting>? {
  claim (result is none) == is_ever_delivered(played)
  claim if result is some(routine) { is_routine(played, routine) }
  claim if result is some(routine) and routine.all(it => it.whereabouts is :fallen(_, _, _)) {
    is_always(played, 0, false)
  }

  var ahead = copy played, sightings = List<Sighting>()
  while not ahead.is_delivered() {
    invariant identical(ahead, later(played, sightings.size))
    invariant every i in 0..sightings.size {
      sightings[i] == sight(later(played, i)) and not later(played, i).is_delivered()
    }

    invariant ahead.tick == (played.tick + sightings.size) % cycle
    invariant every i in 0..sightings.size { sightings[i].tick == (played.tick + i) % cycle }

    now = sight(ahead)
    seen_at = if sightings.size % cycle == 0 { sightings.find(now) } else { none }
    sightings.push(now)
    if seen_at is some(start) {
      proof goes_round_for_ever(played, start, sightings.size - 1)
      proof keeps_out_of_stuck_tubes(played)
      return sightings[start..]
    }

    ahead.advance()
  }

  none
}

pub fn outlook(played: Game, route: [Size]) -> Outlook {
  require route.has(hawker.home_tube)
  claim (result == :delivery) == is_ever_delivered(played)

  // When it says that a tube never lights, or never goes dark, that's true at every tick.
  claim match result {
    :never_starts => is_always(played, 0, false)
    :stuck(_, next, :next_never_lit) => is_always(played, next, false)
    :stuck(_, next, :next_always_lit) => is_always(played, next, true)
    :stuck(tube, _, :never_let_go) => is_always(played, tube, true)
    else => true
  }

  // One arrow can't hold him, since nothing could have carried him into a tube that's always lit.
  claim if result is :bounced_aside(first, second) { first != second }

  routine = find_routine(played) else return :delivery
  proof reads_routine(played, routine)
  furthest = route.find_last_where(tube => visits(routine, tube)) else return off_route(routine)
  (tube, next) = (route[furthest], route[furthest + 1])
  :stuck(tube, next, find_snag(played.machine, departures(routine, tube), next))
}

// What has become of him, if his routine has no tube of the route in it.
fn off_route(routine: [Sighting]) -> Outlook {
  tubes = routine.filter_map(it => if it.whereabouts is :in_tube(tube) { some(tube) } else { none })
  (some(first), some(last)) = (tubes.min(), tubes.max()) else return :never_starts
  :bounced_aside(first, last)
}

fn visits(sightings: [Sighting], tube: Size) -> Bool {
  sightings.any(it => it.whereabouts == :in_tube(tube))
}

// The ticks at which he leaves a tube.
fn departures(sightings: [Sighting], tube: Size) -> List<Tick> {
  claim if result.is_empty() { stays_once_there(sightings, tube, sightings.size) }

  var ticks = List<Tick>()
  for i in 1..sightings.size {
    was_there = sightings[i - 1].whereabouts == :in_tube(tube)
    if was_there and sightings[i].whereabouts != :in_tube(tube) { ticks.push(sightings[i].tick) }
  }

  ticks
}

// The ticks at which a tube lights up.
fn strikes(clockwork: Machine, tube: Size) -> List<Tick> {
  claim if result.is_empty() {
    every tick: Tick { clockwork.is_lit(tube, tick) == clockwork.is_lit(tube, 0) }
  }

  var ticks = List<Tick>()
  for tick in 0..cycle {
    invariant every j in 0..tick {
      if ticks.is_empty() and clockwork.is_lit(tube, j) {
        clockwork.is_lit(tube, cycle - 1) and every i in 0..j { clockwork.is_lit(tube, i) }
      }
    }

    was_dark = not clockwork.lights(gears.tick_before(tick))[tube]
    if was_dark and clockwork.lights(tick)[tube] { ticks.push(tick) }
  }

  ticks
}

// How long after `from` it is at `to`, going the short way round the cycle.
fn lag(from: Tick, to: Tick) -> Int { (to - from + cycle / 2).floor_mod(cycle) - cycle / 2 }

fn find_snag(clockwork: Machine, leaves_at: [Tick], next: Size) -> Snag {
  if leaves_at.is_empty() { return :never_let_go }
  lights_at = strikes(clockwork, next)
  misses = leaves_at.flat_map(from => lights_at.map(to => lag(from, to)))
  match misses.min_by(miss => (miss.abs(), miss)) {
    none => if clockwork.lights(0)[next] { :next_always_lit } else { :next_never_lit }
    some(0) => :lured_away
    some(miss) => if miss < 0 { :early(-miss) } else { :late(miss) }
  }
}
