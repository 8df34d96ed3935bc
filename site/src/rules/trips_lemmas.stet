// The steps that prove the claims about trips.
part of trips

spec fn is_among(spot: Spot?, reached: Set<Spot>) -> Bool {
  if spot is some(it) { reached.has(it) }
}

// Names the trip that brings him to a spot.
pub proof fn is_carried(clockwork: Machine, beside: [List<Size>], trip: Trip) {
  claim if spot_after(clockwork, beside, trip.start, trip.ticks) is some(spot) {
    could_carry(clockwork, beside, spot)
  }
}

// A tick of the motor only makes a trip longer.
pub proof fn goes_on(clockwork: Machine, beside: [List<Size>], spot: Spot) {
  require could_carry(clockwork, beside, spot)
  claim if next_spot(clockwork, beside, spot) is some(next) { could_carry(clockwork, beside, next) }

  prove every trip: Trip {
    if spot_after(clockwork, beside, trip.start, trip.ticks) == spot
        and next_spot(clockwork, beside, spot) is some(next) {
      could_carry(clockwork, beside, next)
    }
  } by {
    is_carried(clockwork, beside, Trip { ..trip, ticks: max(trip.ticks, 0) + 1 })
  }
}

// Spots that include a trip's first, and the one after each, include all of it.
proof fn no_trip_leaves(
  clockwork: Machine,
  beside: [List<Size>],
  reached: Set<Spot>,
  start: Tick,
  ticks: Int,
) {
  require is_among(first_spot(clockwork, start), reached)
  require every seen in reached { is_among(next_spot(clockwork, beside, seen), reached) }
  claim is_among(spot_after(clockwork, beside, start, ticks), reached)

  if ticks > 0 { no_trip_leaves(clockwork, beside, reached, start, ticks - 1) }
}
