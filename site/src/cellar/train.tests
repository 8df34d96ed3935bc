fn is_near(a: F64, b: F64) -> Bool { (a - b).abs() < 0.0001 }

fn touches(a: Cog, b: Cog) -> Bool {
  is_near(a.center.distance_to(b.center), radius(a.teeth) + radius(b.teeth))
}

// How many of a cog's teeth have gone past the place where it meets another.
fn teeth_past(cog: Cog, other: Cog) -> F64 {
  (cog.angle - cog.center.bearing_to(other.center)) * F64(cog.teeth) / 360.0
}

fn interlocks(a: Cog, b: Cog) -> Bool {
  sum = teeth_past(a, b) + teeth_past(b, a)
  is_near(sum - sum.floor(), 0.5)
}

test "every gear touches the next, with a tooth in a gap" {
  (gear, ticks) = (Gear.all[each(0..4)], each(0.0, 0.37, 17.5, 95.9))
  for other in [wheel(gear, ticks), change_gear(gear, ticks)] {
    expect touches(idler(gear, ticks), other) and interlocks(idler(gear, ticks), other)
  }
}

test "every change gear turns with its stud, thirty degrees in a tick" {
  gear = Gear.all[each(0..4)]
  expect is_near(change_gear(gear, 8.0).angle - change_gear(gear, 7.0).angle, 30.0)
}

test "the wheel is drawn where the rules have it" {
  gear = Gear.all[each(0..4)]
  for tick in 0..gears.cycle {
    expect is_near(
      wheel(gear, F64(tick)).angle % 360.0,
      F64(gears.cam_position(gear, tick)) * 0.9375,
    )
  }
}
