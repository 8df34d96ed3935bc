// Where each part is in the picture of this street's cellar.
import ../play
import ../point { Point }
import ../rules/machine { Mount, Slot }
import ../rules/numbering { bay_of, side_of }
import ./train

pub const width = 1280.0
pub const height = 370.0

const bays_left = 132.0
pub const bays_right = 1160.0
const cam_height = 172.0
pub const chain_height = cam_height + train.stud.y

pub live bays = play.signs.size
pub live bay_width = (bays_right - bays_left) / F64(@bays)

pub fn cam(bay: Int) -> Point { Point(bays_left + (F64(bay) + 0.5) * @bay_width, cam_height) }

pub fn stud(bay: Int) -> Point { cam(bay).plus(train.stud) }

pub fn gear(mount: Mount) -> Point {
  match mount {
    :stud(bay) => stud(bay)
    :peg(spare) => Point((bays_right + width) / 2.0, 112.0 + F64(spare) * 140.0)
  }
}

pub fn socket(contact: Int) -> Point {
  Point(cam(bay_of(contact)).x + if side_of(contact) == numbering.left { -51.0 } else { 51.0 }, 62)
}

// The center of a relay: under its socket's plug, or at the foot of the board of spares.
pub fn relay(slot: Slot) -> Point {
  match slot {
    :socket(contact) => socket(contact).plus(Point(0, 30))
    :spare(spare) => Point(bays_right + 35.0 + F64(spare) * 48.0, 331)
  }
}

// Where a tube's wire comes down through the ceiling.
pub fn terminal(tube: Int) -> Point { Point(socket(tube).x, 4) }
