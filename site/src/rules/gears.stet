// The gear train. The motor turns every stud at the same speed, and the change gear on a stud
// drives a cam's wheel through an idler.
//
// A cam's position is never stored. It's worked out from the motor's, in whole numbers, so no
// amount of running or swapping can make a gear slip.

pub const wheel_teeth = 32
pub const ticks_per_stud_turn = 12

// Positions are counted in twelfths of a tooth, and this many make one turn of a cam.
pub const full_turn = wheel_teeth * ticks_per_stud_turn

// After this many ticks, every cam is back where it began, whichever gear drives it.
pub const cycle = 96

pub type Tick = Int where 0 <= it < cycle
pub type Position = Int where 0 <= it < full_turn

pub table Gear | teeth: Int {
  tiny         | 8
  small        | 12
  medium       | 16
  large        | 24
}

pub fn tick_after(tick: Tick) -> Tick { (tick + 1) % cycle }

pub fn tick_before(tick: Tick) -> Tick { (tick + cycle - 1) % cycle }

// A cam with no gear settles here, with its followers clear of any lobe's edge.
const resting_position = 24

pub fn cam_position(gear: Gear?, tick: Tick) -> Position {
  driver = gear else return resting_position
  tick * driver.teeth % full_turn
}

// In a tick a stud makes a twelfth of a turn, so a twelfth of its gear's teeth go by. The wheel
// moves by just as many, even on the tick where the cycle starts again.
pub proof fn keeps_true_ratio(gear: Gear, tick: Tick) {
  claim cam_position(gear, tick_after(tick)) == (cam_position(gear, tick) + gear.teeth) % full_turn
}

pub proof fn stands_still_without_a_gear(tick: Tick, other: Tick) {
  claim cam_position(none, tick) == cam_position(none, other)
}
