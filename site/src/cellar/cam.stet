// A cam, and the followers that ride on it.
import ../point { polar }
import ../rules/cams { Cam, Place }

const base_radius = 30.0
const lobe_radius = 43.0
const place_angle = 45.0

// The first follower is up and to the left of the cam, and the second is up and to the right.
fn follower_angle(follower: Int) -> F64 { F64(follower * cams.follower_gap - 1) * place_angle }

// The cam turns clockwise, so its places are counted the other way from the first follower.
fn lobe_outline(place: Int) -> Text {
  front = follower_angle(0) - F64(place) * place_angle
  back = front - place_angle
  arc = "A{lobe_radius} {lobe_radius} 0 0 0 {polar(lobe_radius, back).svg()}"
  "M0 0 L{polar(lobe_radius, front).svg()} {arc} Z"
}

// A lobe is filed as soon as it's pressed, since it would have moved on by the end of a click. A
// finger has to tap, or scrolling past would file it.
pub view Disc(cam: Cam, angle: F64, on.file: Place) {
  <g class="cam" transform="rotate({angle.to_fixed(2)})">
    for place, lobe in cam key place {
      if lobe != :blank {
        <path
          class="lobe lobe-{lobe.name}"
          d={lobe_outline(place)}
          on.mousedown={if event.button == 0 { on.file(place) }}
        />
      }
    }
    <circle class="disc" r={base_radius}/>
    for place in 0..cams.places {
      <text
        class="stamp"
        y="-19"
        transform="rotate({follower_angle(0) - (F64(place) + 0.5) * place_angle})"
      >
        {place + 1}
      </text>
    }
    <path class="nut" d="M-8 0 l4 -7 h8 l4 7 l-4 7 h-8 z"/>
  </g>
}

// A lobe pushes the rod out until its silver button meets the fixed one.
pub view Follower(follower: Int, is_closed: Bool) {
  <g
    class="follower"
    data-follower={follower}
    class.closed={is_closed}
    transform="rotate({follower_angle(follower)})"
  >
    <circle class="spark" cy="-71" r="13"/>
    <g transform="translate(0 {-(if is_closed { lobe_radius } else { base_radius })})">
      <path class="rod" d="M0 0 l-3 -6 v-18 h6 v18 z"/>
      <rect class="contact" x="-8" y="-28" width="16" height="4" rx="1.5"/>
    </g>
    <rect class="bracket" x="-11" y="-80" width="22" height="5" rx="1"/>
    <rect class="contact" x="-8" y="-75" width="16" height="4" rx="1.5"/>
  </g>
}
