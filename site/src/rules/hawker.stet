// Where the hawker is, and how he gets from tube to tube.

// He's one value, with one place, so there can never be two of him, or none.
pub type Hawker =
  | in_tube(tube: Size)
  // He dropped out of the tube `from`, and is walking back along the pavement.
  | fallen(from: Size, ticks_left: Size, cause: Cause)

// Either the motor left him with no lit tube, or a change took away the way he came.
pub type Cause = timing | change

pub const home_tube = 0

// How many ticks it takes him to fall and to walk home.
pub const walk_ticks = 20

// Which tubes were lit just before an instant, and which just after it.
pub data Flicker { before: List<Bool>, after: List<Bool> }

pub fn Flicker.is_lit(self, tube: Int) -> Bool { @after.get(tube) == true }

pub fn Flicker.lights_up(self, tube: Int) -> Bool { @is_lit(tube) and @before.get(tube) == false }

// Where he is after an instant that he began in `tube`. `beside` has the tubes that he can reach
// from there, and if several light up at once he takes the first.
pub fn react(tube: Size, beside: [Size], flicker: Flicker) -> Hawker {
  spec stays_lit = flicker.after.get(tube) == true
  spec has_a_way_out = any other in beside {
    flicker.before.get(other) == false and flicker.after.get(other) == true
  }

  claim if stays_lit { result == :in_tube(tube) }
  claim (result is :in_tube(_)) == (stays_lit or has_a_way_out)

  // He never jumps a gap, and never boards a tube that's dark or was lit already.
  claim if result is :in_tube(next) and not stays_lit {
    beside.has(next) and flicker.before.get(next) == false and flicker.after.get(next) == true
  }

  // He never passes over a tube that lights up for one that's later in the list.
  claim every i in 0..beside.size {
    if not stays_lit
        and flicker.before.get(beside[i]) == false
        and flicker.after.get(beside[i]) == true {
      any j in 0..=i { result == :in_tube(beside[j]) }
    }
  }

  if flicker.is_lit(tube) { return :in_tube(tube) }
  match beside.first_where(other => flicker.lights_up(other)) {
    some(next) => :in_tube(next)
    none => :fallen(tube, walk_ticks, :timing)
  }
}

// One tick of the walk home. Once he's there, he waits for his own tube to be lit.
pub fn trudge(from: Size, ticks_left: Size, cause: Cause, flicker: Flicker) -> Hawker {
  if ticks_left > 0 { return :fallen(from, ticks_left - 1, cause) }
  if flicker.is_lit(home_tube) { :in_tube(home_tube) } else { :fallen(from, 0, cause) }
}
