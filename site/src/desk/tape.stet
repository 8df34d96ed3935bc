// What the timing chart shows, measured in ticks along and tubes down.
import ../rules/cams { Lobe, Place }
import ../rules/forecast
import ../rules/game { Game }
import ../rules/gears { cycle }
import ../rules/machine { Machine }

// The time for which a tube answers to one place on its cam. A blank place has a block only if it
// lights the tube, as it does through a contrary relay.
pub data Block { start: Int, ticks: Int, place: Place, lobe: Lobe, is_lit: Bool }

pub fn blocks(clockwork: Machine, tube: Int) -> List<Block> {
  contact = clockwork.wires[tube]
  var found = List<Block>()
  for tick in 0..cycle {
    heeded = clockwork.relays[contact].tick_heeded(tick)
    place = clockwork.place_at(contact, heeded)
    if found.last()?.place == place {
      found[found.size - 1].ticks += 1
    } else {
      (lobe, is_lit) =
        (clockwork.lobe_at(contact, heeded), clockwork.is_relay_closed(contact, tick))
      found.push(Block { start: tick, ticks: 1, place, lobe, is_lit })
    }
  }

  found.filter(block => block.lobe != :blank or block.is_lit)
}

pub type Ending = steps_to(tube: Int) | falls | goes_on

// The time that the hawker spends in one tube. It's split where the cycle starts again.
pub data Stay { tube: Int, start: Int, end: Int, ending: Ending }

// His stays in the next cycle.
pub fn stays(played: Game) -> List<Stay> {
  // It takes one more tick to see how the last stay ends.
  trail = forecast.trail(played, cycle + 1)
  var found = List<Stay>()
  for i, sighting in trail[..min(trail.size, cycle)] {
    :in_tube(tube) = sighting.whereabouts else continue
    ending: Ending = match trail.get(i + 1)?.whereabouts {
      some(:in_tube(next)) if next != tube => :steps_to(next)
      some(:fallen(_, _, _)) => :falls
      else => :goes_on
    }

    var start: Int = sighting.tick
    if found.last() is some(last) and last.tube == tube and last.end == start {
      start = last.start
      _ = found.pop()
    }

    found.push(Stay { tube, start, end: sighting.tick + 1, ending })
  }

  found
}

// The part of his line from one tick up to another, with any step or fall that ends it.
pub fn between(line: [Stay], from: Int, to: Int) -> List<Stay> {
  var parts = List<Stay>()
  for stay in line {
    (start, end) = (max(stay.start, from), min(stay.end, to))
    ending = if end == stay.end { stay.ending } else { :goes_on }
    if start < end { parts.push(Stay { tube: stay.tube, start, end, ending }) }
  }

  parts
}
