// A relay stands between a cam's contact and a tube, and has a contact of its own.
import ./gears { Tick, cycle }

pub type Relay = plain | contrary | slow

const slow_ticks = 2

// The tick at which the cam's contact decides what the relay does now. A slow relay looks back
// through the cycle instead of remembering, so nothing is left over from before a change.
pub fn Relay.tick_heeded(self, now: Tick) -> Tick {
  if self == :slow { (now + cycle - slow_ticks) % cycle } else { now }
}

// Whether its own contact is closed, given the cam's at the tick that it heeds.
pub fn Relay.closes(self, is_cam_closed: Bool) -> Bool {
  if self == :contrary { not is_cam_closed } else { is_cam_closed }
}
