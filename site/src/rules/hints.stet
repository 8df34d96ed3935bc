// The next step from a machine, however muddled, toward one that's known to work.
import ./cams { followers }
import ./machine { Change, Machine }
import ./numbering { number_at }

// The bays are mended in the order that the hawker meets them, and a hint never disturbs a bay
// that's already right.
pub fn next_step(current: Machine, mended: Machine) -> Change? {
  for bay in 0..current.sealed_bay() {
    for side in 0..followers {
      tube = number_at(bay, side)
      holder = current.wires.find(mended.wires[tube]) else panic("every contact has a wire")
      if holder != tube { return :swap_wires(tube, holder) }
    }

    if current.mounts[bay] != mended.mounts[bay] {
      return :swap_gears(bay, misplaced_gear(current, mended, bay))
    }

    for place in 0..cams.places {
      if current.cams[bay][place] != mended.cams[bay][place] { return :file(bay, place) }
    }

    for side in 0..followers {
      socket = number_at(bay, side)
      if current.relays[socket] != mended.relays[socket] {
        return :swap_relays(socket, misplaced_relay(current, mended, socket))
      }
    }
  }

  none
}

// A mount that has the gear which this bay needs, and has no need of it itself.
fn misplaced_gear(current: Machine, mended: Machine, bay: Size) -> Size {
  for mount, gear in current.mounts {
    if gear == mended.mounts[bay] and gear != mended.mounts[mount] { return mount }
  }

  panic("tinkering never loses a gear")
}

// The same for a relay. The spares come last, and one of those is taken before one that's at work.
fn misplaced_relay(current: Machine, mended: Machine, socket: Size) -> Size {
  for slot, relay in reverse current.relays {
    if relay == mended.relays[socket] and relay != mended.relays[slot] { return slot }
  }

  panic("tinkering never loses a relay")
}
