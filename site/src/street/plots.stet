// Where each business stands in the picture of the street.
import ../point { Point }
import ../rules/signs { Sign }

pub const width = 1280.0
pub const height = 410.0
pub const pavement = 330.0
pub const fascia = 238.0

const stall_width = 160.0
const bus_width = 230.0

// Every sign is drawn in a box of this size, which is then scaled to its plot.
const art_width = 180.0
const art_height = 190.0

pub data Plot { sign: Sign, left: F64, width: F64 }

fn share(sign: Sign) -> F64 {
  match sign {
    :stall | :bus => 0.0
    :arrow => 0.5
    else => 1.0
  }
}

pub fn divide(signs: [Sign]) -> List<Plot> {
  shop_width = (width - stall_width - bus_width) / signs.sum(share)
  var plots = List<Plot>(), left = 0.0
  for sign in signs {
    plot_width = match sign {
      :stall => stall_width
      :bus => bus_width
      else => shop_width * share(sign)
    }

    plots.push(Plot { sign, left, width: plot_width })
    left += plot_width
  }

  plots
}

pub fn Plot.is_shop(self) -> Bool { share(@sign) > 0.0 }

pub fn Plot.middle(self) -> F64 { @left + @width / 2.0 }

pub fn Plot.has_room_for_a_blade(self) -> Bool { @width > 280.0 }

pub fn Plot.art_scale(self) -> F64 {
  if @is_shop() { (@width / 200.0).clamp(0.92, 1.1) } else { 1.0 }
}

// Where a point of the sign's own drawing is in the street.
pub fn Plot.place(self, point: Point) -> Point {
  base = if @is_shop() { fascia - 6.0 } else { pavement }
  Point(
    @middle() + (point.x - art_width / 2.0) * @art_scale(),
    base + (point.y - art_height) * @art_scale(),
  )
}
