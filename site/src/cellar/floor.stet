// Where each part is in the picture of the cellar.
import ../point { Point }
import ../rules/numbering { bay_of, count_in, side_of }
import ./train

pub const width = 1280.0
pub const height = 370.0

const bays_left = 132.0
pub const bays_right = 1160.0
const cam_height = 172.0
pub const chain_height = cam_height + train.stud.y

pub data Floor { bays: Int }

pub fn Floor.bay_width(self) -> F64 { (bays_right - bays_left) / F64(@bays) }

pub fn Floor.cam(self, bay: Int) -> Point {
  Point(bays_left + (F64(bay) + 0.5) * @bay_width(), cam_height)
}

// A bay's stud, or a peg on the board of spares.
pub fn Floor.mount(self, mount: Int) -> Point {
  if mount < @bays { return @cam(mount).plus(train.stud) }
  Point((bays_right + width) / 2.0, 112.0 + F64(mount - @bays) * 140.0)
}

pub fn Floor.socket(self, contact: Int) -> Point {
  Point(@cam(bay_of(contact)).x + if side_of(contact) == numbering.left { -51.0 } else { 51.0 }, 62)
}

// The center of a relay: under its socket's plug, or at the foot of the board of spares.
pub fn Floor.relay(self, slot: Int) -> Point {
  spare = slot - count_in(@bays)
  if spare < 0 { return @socket(slot).plus(Point(0, 30)) }
  Point(bays_right + 35.0 + F64(spare) * 48.0, 331)
}

// Where a tube's wire comes down through the ceiling.
pub fn Floor.terminal(self, tube: Int) -> Point { Point(@socket(tube).x, 4) }
