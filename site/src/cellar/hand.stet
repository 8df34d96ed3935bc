// What the player is holding. A gear, a plug or a relay is moved by dragging it onto another, or by
// pressing one and then the other. Nothing changes until it's put down, so a part can't be lost on
// the way.
import browser
import page
import extra/sortable/dragging
import ../notice
import ../play
import ../point { Point }
import ./floor

pub type Part = gear(mount: Size) | plug(tube: Size) | relay(slot: Size)

// A part that's dropped within this distance of a place goes there.
const reach = 48.0

pub var held: Part? = none

// Where in the cellar the pointer is, during a drag.
pub var dragged_to: Point? = none

live clockwork = play.game.machine
live is_delivered = play.game.is_delivered()

live drag = dragging.drag<Part>(
  on.lift: lift(value),
  on.follow: follow(),
  on.drop: drop(),
  on.cancel: let_go(),
)

pub live is_dragging = @drag.is_lifted

// An undo or a new street may move the very part that's held.
task let_go_after_any_change {
  restart on @clockwork, @is_delivered, play.visit

  @drag.stop()
  let_go()
}

pub fn let_go() {
  @held = none
  @dragged_to = none
}

pub fn can_move(part: Part) -> Bool {
  match part {
    :gear(mount) => @clockwork.can_move_gear(mount)
    :plug(tube) => @clockwork.can_move_wire(tube)
    :relay(slot) => @clockwork.can_move_relay(slot)
  }
}

live of_the_held_kind: List<Part> = match @held {
  some(:gear(_)) => List.filled_by(@clockwork.mounts.size, mount => Part.gear(mount))
  some(:plug(_)) => List.filled_by(@clockwork.wires.size, tube => Part.plug(tube))
  some(:relay(_)) => List.filled_by(@clockwork.relays.size, slot => Part.relay(slot))
  none => []
}

// The parts that the held one could change places with.
pub live targets = @of_the_held_kind.filter(can_move)

pub fn seat(part: Part) -> Point {
  match part {
    :gear(mount) => floor.gear(@clockwork.mount(mount))
    :plug(tube) => floor.socket(@clockwork.wires[tube])
    :relay(slot) => floor.relay(@clockwork.slot(slot))
  }
}

pub fn press(part: Part) {
  if not can_move(part) {
    notice.show()
    return
  }

  match (@held, part) {
    (some(:gear(a)), :gear(b)) => play.tinker(:swap_gears(a, b))
    (some(:plug(a)), :plug(b)) => play.tinker(:swap_wires(a, b))
    (some(:relay(a)), :relay(b)) => play.tinker(:swap_relays(a, b))
    else => {
      @held = part
      return
    }
  }

  let_go()
}

pub fn grab(part: Part, event: PointerEvent) {
  if can_move(part) { @drag.begin(part, event.handle) }
}

fn lift(part: Part) {
  @held = part

  // Without this, a release over the part would click it and pick it up again.
  @drag.capture_in(document.element("div#cellar-frame"))
}

fn follow() {
  box = page.rect("#cellar") else return
  scale = floor.width / box.width
  @dragged_to = Point((@drag.pointer.x - box.x) * scale, (@drag.pointer.y - box.y) * scale)
}

// A scroll moves the cellar under a pointer that's holding still.
task follow_the_cellar {
  run while @is_dragging

  await page.watch_rect("#cellar", _ => follow())
}

// Beyond the frame, there are only parts that have been scrolled out of sight.
fn is_over_the_frame() -> Bool {
  frame = page.rect("#cellar-frame") else return false
  frame.x <= @drag.pointer.x <= frame.x + frame.width
}

fn drop() {
  follow()
  if @dragged_to is some(point) and is_over_the_frame() {
    // A sealed part counts too, or a drop on it would go to its neighbor.
    nearest = @of_the_held_kind.min_by(part => seat(part).distance_to(point))
    if nearest is some(part) and seat(part).distance_to(point) <= reach { press(part) }
  }

  let_go()
}
