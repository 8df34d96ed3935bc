// The hawker himself. Whatever happens to him, he has the same face.
import ../point { Point, ring }
import ../rules/hawker { Hawker, home_tube, walk_ticks }
import ../rules/numbering { bay_of, side_of }
import ./art { Perch, Pose }
import ./neon { Stroke, Strokes, fine }
import ./plots { Plot, pavement }
import ./props { Prop }

const head = ring(0, -19, 10.5)
const hat = "M-12 -26 H15 M-9 -26 l2 -8 h13 l3 8"
const apron = "M-5 -8 h10 l4 21 h-18 z"

table limbs(pose: Pose) -> Str {
  :striding => "M3 13 l11 5 l2 11 h5 M-3 13 l-7 9 l-11 1 v5 M-5 -5 l-11 3 l-2 8"
  :stepping => "M1 13 l-1 17 h6 M3 13 l9 3 l-7 8 M-5 -5 l-8 8 l5 5"
  :stiff    => "M4 13 v17 h5 M-4 13 v17 h4 M-6 -5 l-6 15"
  :sitting  => "M-2 13 h17 v12 h5 M9 13 v14 h3 M-6 -5 l-7 16"
}

fn body(pose: Pose) -> Stroke { fine(:white, "{head} {hat} {apron} M5 -4 h18 {limbs(pose)}") }

// A tube's perch, measured in the street and not in its sign.
pub fn perch_of(row: [Plot], tube: Int) -> Perch {
  plot = row[bay_of(tube)]
  perch = art.of(plot.sign).frames[side_of(tube)].perch
  Perch { ..perch, center: plot.place(perch.center) }
}

// He lies on his back for the first few ticks after a fall, and spends the rest on his feet.
const ticks_on_foot = walk_ticks - 6

fn perch_after_fall(row: [Plot], from: Int, ticks_left: Int) -> Perch {
  (landing, home) = (perch_of(row, from).center.x, perch_of(row, home_tube).center.x)
  if ticks_left > ticks_on_foot {
    return Perch { center: Point(landing, pavement - 11.0), tilt: -90, pose: :stiff }
  }

  x = home + (landing - home) * F64(ticks_left) / F64(ticks_on_foot)
  pose: Pose = if ticks_left == 0 {
    :stiff
  } else if ticks_left % 2 == 0 {
    :striding
  } else {
    :stepping
  }

  Perch { center: Point(x, pavement - 33.0), tilt: 0, pose }
}

pub data Stance { perch: Perch, is_mirrored: Bool, is_lit: Bool, holding: Prop = :coin }

pub fn stance_of(row: [Plot], whereabouts: Hawker) -> Stance {
  match whereabouts {
    :in_tube(tube) => {
      // Even upside down, he holds the coin toward the bus.
      perch = perch_of(row, tube)
      Stance { perch, is_mirrored: perch.tilt > 120.0, is_lit: true }
    }
    :fallen(from, ticks_left, _) => Stance {
      perch: perch_after_fall(row, from, ticks_left),
      is_mirrored: 0 < ticks_left <= ticks_on_foot,
      is_lit: false,
    }
  }
}

pub fn Stance.at_height(self, y: F64) -> Stance {
  Stance { ..self, perch: Perch { ..@perch, center: Point(@perch.center.x, y) } }
}

pub view Figure(stance: Stance) {
  live center = stance.perch.center

  <g
    class="hop"
    class.fallen={not stance.is_lit}
    style.transform="translate({@center.x}px, {@center.y}px) rotate({stance.perch.tilt}deg)"
  >
    <g transform={if stance.is_mirrored { "scale(-1.1 1.1)" } else { "scale(1.1)" }}>
      if stance.is_lit {
        <circle r="46" fill="url(#halo)"/>
      } else {
        // His shadow blots out the lettering behind him, so that his dull glass can be seen.
        <ellipse class="shadow" cx="4" rx="44" ry="50" fill="url(#shadow)"/>
      }
      <path class="backing" d="{head} {hat} {apron}"/>
      <Strokes strokes={[body(stance.perch.pose)]} is_lit={stance.is_lit}/>
      <g transform="translate(29 -5)">
        <Strokes strokes={props.strokes(stance.holding)} is_lit={stance.is_lit}/>
      </g>
      <path class="face" class.lit={stance.is_lit} d="M-2 -21 v1 M5 -21 v1 M-2 -14.5 h7"/>
    </g>
  </g>
}
