// The next step from a machine, however muddled, toward one that's known to work.
import ./cams { followers }
import ./machine { Change, Machine }

// The bays are mended in the order that the hawker meets them, and a hint never disturbs a bay
// that's already right.
pub fn next_step(current: Machine, mended: Machine) -> Change? {
  for bay in 0..current.sealed_bay() {
    for tube in bay * followers..(bay + 1) * followers {
      holder = current.wires.find(mended.wires[tube]) else panic("every contact has a wire")
      if holder != tube { return :swap_wires(tube, holder) }
    }

    if current.mounts[bay] != mended.mounts[bay] {
      return :swap_gears(bay, misplaced_gear(current, mended, bay))
    }

    for place in 0..cams.places {
      if current.cams[bay][place] != mended.cams[bay][place] { return :file(bay, place) }
    }
  }

  none
}

// A mount that has the gear which this bay needs, and has no need of it itself.
fn misplaced_gear(current: Machine, mended: Machine, bay: Size) -> Size {
  for mount, gear in current.mounts {
    if gear == mended.mounts[bay] and gear != mended.mounts[mount] { return mount }
  }

  panic("tinkering never loses a gear")
}
