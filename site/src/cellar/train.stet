// The geometry of one bay's gears, measured from the center of its cam.
import ../point { Point, polar }
import ../rules/gears { Gear, wheel_teeth }

pub const idler_teeth = 12
pub const stud = Point(0, 104)

// Every tooth is the same size, so a gear's radius follows from their number.
pub fn radius(teeth: Int) -> F64 { F64(teeth) * 1.75 }

pub data Cog { teeth: Int, center: Point, angle: F64 }

// `ticks` is the motor's position, with the fraction of a tick that it has gone since the last.
pub fn wheel(gear: Gear?, ticks: F64) -> Cog {
  position = match gear {
    some(driver) => ticks * F64(driver.teeth)
    none => F64(gears.cam_position(none, 0))
  }

  Cog { teeth: wheel_teeth, center: Point(0, 0), angle: position * 360.0 / F64(gears.full_turn) }
}

// The idler swings round the wheel on an arm, as a lathe's does, until it touches the change gear.
fn idler_center(gear: Gear?) -> Point {
  arm = radius(wheel_teeth + idler_teeth)
  driver = gear else return polar(arm, 145)
  reach = radius(driver.teeth + idler_teeth)
  down = (arm * arm - reach * reach + stud.y * stud.y) / (2.0 * stud.y)
  Point((arm * arm - down * down).sqrt(), down)
}

// A cog at `center`, turned so that its teeth fall between this one's.
fn Cog.mesh(self, teeth: Int, center: Point) -> Cog {
  bearing = @center.bearing_to(center)
  angle = bearing + 180.0 + (180.0 - (@angle - bearing) * F64(@teeth)) / F64(teeth)
  Cog { teeth, center, angle }
}

pub fn idler(gear: Gear?, ticks: F64) -> Cog {
  wheel(gear, ticks).mesh(idler_teeth, idler_center(gear))
}

pub fn change_gear(gear: Gear, ticks: F64) -> Cog { idler(gear, ticks).mesh(gear.teeth, stud) }

// The edge of a cog, with a tooth pointing straight up.
pub fn outline(teeth: Int) -> Text {
  pitch = 360.0 / F64(teeth)
  var corners = List<Text>()
  for tooth in 0..teeth {
    for (along, out) in [(-0.32, -3.4), (-0.13, 2.9), (0.13, 2.9), (0.32, -3.4)] {
      corners.push(polar(radius(teeth) + out, (F64(tooth) + along) * pitch).svg())
    }
  }

  "M{corners.join(" L")} Z"
}
