import ./cams
import ./machine { Change, Machine }

// Turns any numbers into a change that's likely to be allowed.
pub fn meddle(clockwork: Machine, kind: u8, a: u8, b: u8) -> Change {
  match kind % 3 {
    0 => :swap_gears(Int(a) % clockwork.mounts.size, Int(b) % clockwork.mounts.size)
    1 => :file(Int(a) % clockwork.cams.size, Int(b) % cams.places)
    else => :swap_wires(Int(a) % clockwork.wires.size, Int(b) % clockwork.wires.size)
  }
}
