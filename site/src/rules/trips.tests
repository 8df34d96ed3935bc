import ./cams
import ./gears { Gear }
import ./meddling { random_moves }
import ./relays { Relay }
import ./signs
import ./streets

// For each of the first 24 ticks, the number of a tube if he could be in it, and otherwise a dot.
fn row(reached: Set<Spot>, tube: Size) -> Text {
  List.filled_by(24, tick => if reached.has(Spot { tube, tick }) { "{tube}" } else { "." }).join("")
}

// The shortest street has only the stall and the bus. Each lobe lasts three ticks.
fn short_street(stall_rim: Str, bus_rim: Str) -> Set<Spot> {
  clockwork = Machine(
    [Gear.medium, Gear.medium],
    [cams.cut(stall_rim), cams.cut(bus_rim)],
    List.filled(4, Relay.plain),
  )
  spots(clockwork, signs.neighbors([:stall, :bus]))
}

test "a tube counts only at the ticks when he'd be in it, and not whenever it's lit" {
  reached = short_street("##......", "#...#...")
  expect row(reached, 0) == "000000.................."
  expect row(reached, 1) == "......111111............"
  expect row(reached, 2) == "............222........."
  expect row(reached, 3) == "........................"
}

test "a trip ends as he reaches the window, though the roof would have taken him back" {
  reached = short_street("##......", "##..##..")
  expect row(reached, 2) == "............222222......"
  expect row(reached, 3) == "..................3....."
}

test "there are no trips if the first tube never lights" {
  expect short_street("........", "##..##..").is_empty()
}

// A slow model, which shares only the lights with the code. It follows each trip for as many ticks
// as there are spots, so that a longer one would have to repeat itself.
fn spots_from_watching(clockwork: Machine, beside: [List<Size>]) -> Set<Spot> {
  lights = List.filled_by(cycle, tick => clockwork.lights(tick))
  var seen = Set<Spot>()
  for start in 0..cycle {
    if not lights[start][0] { continue }
    var tube: Size = 0
    for time in start..=start + cycle * beside.size {
      seen.add(Spot { tube, tick: time % cycle })
      if tube == beside.size - 1 { break }
      (now, next) = (lights[time % cycle], lights[(time + 1) % cycle])
      if next[tube] { continue }
      tube = beside[tube].first_where(other => next[other] and not now[other]) else break
    }
  }

  seen
}

test "the spots of any machine are those where he's seen, if he's started at every tick" (
  number: streets.Number,
  seed: u64,
) {
  street = streets.all[number]
  clockwork = street.machine().after(random_moves(street, seed).map(it => it.change))
  beside = signs.neighbors(street.signs())
  expect spots(clockwork, beside) == spots_from_watching(clockwork, beside)
}
