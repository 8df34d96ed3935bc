// The gears, as they're drawn.
import ../point { polar, ring }
import ../rules/gears { Gear }
import ./train

// A cog's edge, with holes cut in it to show that it's turning.
fn pierced(teeth: Int, holes: Int) -> Text {
  radius = train.radius(teeth)
  var path = train.outline(teeth)
  for hole in 0..holes {
    center = polar(radius * 0.59, F64(hole * 360 / holes))
    path.add(ring(center.x, center.y, radius * 0.15))
  }

  path
}

pub view ChangeGear(gear: Gear, angle: F64) {
  live shape = pierced(gear.teeth, if gear.teeth > 12 { gear.teeth / 4 } else { 0 })

  <path class="change-gear gear-{gear.name}" d={@shape} transform="rotate({angle.to_fixed(2)})"/>
  <circle class="hub" r="9"/>
  <text class="teeth" y="3.8">{gear.teeth}</text>
}

pub view Wheel(angle: F64) {
  live shape = train.outline(gears.wheel_teeth)

  <path class="wheel" d={@shape} transform="rotate({angle.to_fixed(2)})"/>
}

pub view Idler(cog: train.Cog) {
  live shape = pierced(train.idler_teeth, 3)
  live center = cog.center

  <path class="arm" d="M0 0 L{@center.svg()}"/>
  <g transform="translate({@center.svg()})">
    <path class="idler" d={@shape} transform="rotate({cog.angle.to_fixed(2)})"/>
    <circle class="hub" r="4"/>
  </g>
}
