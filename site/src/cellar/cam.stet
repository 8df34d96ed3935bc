// A cam, and the followers that ride on it.
import browser
import page
import ../point { polar }
import ../rules/cams { Cam, Place }

const base_radius = 30.0
const lobe_radius = 43.0
const place_angle = 45.0

// The first follower is up and to the left of the cam, and the second is up and to the right.
fn follower_angle(follower: Int) -> F64 { F64(follower * cams.follower_gap - 1) * place_angle }

// The cam turns clockwise, so its places are counted the other way from the first follower.
fn lobe_outline(place: Int) -> Text {
  front = follower_angle(0) - F64(place) * place_angle
  back = front - place_angle
  arc = "A{lobe_radius} {lobe_radius} 0 0 0 {polar(lobe_radius, back).svg()}"
  "M0 0 L{polar(lobe_radius, front).svg()} {arc} Z"
}

// A browser sends a finger that has missed to a lobe nearby, so the event's own target won't do.
fn lobe_under(finger: PointerEvent) -> Place? {
  element = try document.element_from_point(finger.client_x, finger.client_y)
  Place.of(try (try element.get_attribute("data-place")).to_int())
}

// The lobe that a finger landed on, and where the cellar was in the window then.
data Landing { place: Place, cellar: page.Rect? }

// A lobe is chosen as soon as it's pressed, since it will have moved on by the release. A mouse
// files it at once. A finger or a pen files it on lifting, or scrolling past would file it.
pub view Disc(cam: Cam, angle: F64, on.file: Place) {
  var fingers = Map<Int, Landing>()

  fn press(place: Place, event: PointerEvent) {
    if event.button != 0 { return }
    if not event.touch and not event.pen {
      on.file(place)
    } else if lobe_under(event) is some(landed_on) {
      @fingers[event.id] = Landing { place: landed_on, cellar: page.rect("#cellar") }
    }
  }

  // A finger that starts a scroll is canceled, but one that catches a scroll as it glides isn't.
  fn lift(finger: Int) {
    landing = @fingers.swap_remove(finger) else return
    if page.rect("#cellar") == landing.cellar { on.file(landing.place) }
  }

  <g class="cam" transform="rotate({angle.to_fixed(2)})">
    for place, lobe in cam key place {
      if lobe != :blank {
        // With a handler for moves, a lobe hears of the release wherever it has turned to.
        <path
          class="lobe lobe-{lobe.name}"
          d={lobe_outline(place)}
          data-place={place}
          on.pointerdown={press(place, event)}
          on.pointermove={}
          on.pointerup={lift(event.id)}
          on.pointercancel={_ = @fingers.swap_remove(event.id)}
        />
      }
    }
    <circle class="disc" r={base_radius}/>
    for place in 0..cams.places {
      <text
        class="stamp"
        y="-19"
        transform="rotate({follower_angle(0) - (F64(place) + 0.5) * place_angle})"
      >
        {place + 1}
      </text>
    }
    <path class="nut" d="M-8 0 l4 -7 h8 l4 7 l-4 7 h-8 z"/>
  </g>
}

// A lobe pushes the rod out until its silver button meets the fixed one.
pub view Follower(follower: Int, is_closed: Bool) {
  <g
    class="follower"
    data-follower={follower}
    class.closed={is_closed}
    transform="rotate({follower_angle(follower)})"
  >
    <circle class="spark" cy="-71" r="13"/>
    <g transform="translate(0 {-(if is_closed { lobe_radius } else { base_radius })})">
      <path class="rod" d="M0 0 l-3 -6 v-18 h6 v18 z"/>
      <rect class="contact" x="-8" y="-28" width="16" height="4" rx="1.5"/>
    </g>
    <rect class="bracket" x="-11" y="-80" width="22" height="5" rx="1"/>
    <rect class="contact" x="-8" y="-75" width="16" height="4" rx="1.5"/>
  </g>
}
