// The businesses. Each has a sign of two flashing tubes: one that takes the hawker in, and one
// that passes him on.
import ./numbering { bay_of, count_in, side_of }

pub table Sign | title: Str  | first: Str              | second: Str {
  stall        | "Bun stall" | "his left stride"       | "his right stride"
  noodles      | "Noodles"   | "the dipped chopsticks" | "the raised chopsticks"
  teapot       | "Tea room"  | "the teapot"            | "the pouring tea"
  dentist      | "Dentist"   | "the bent toothbrush"   | "the flicked toothbrush"
  cobbler      | "Cobbler"   | "the resting boot"      | "the kicking boot"
  fishmonger   | "Fish"      | "the whale’s mouth"     | "the whale’s spout"
  umbrellas    | "Umbrellas" | "the furled umbrella"   | "the open umbrella"
  toaster      | "Toast"     | "the toaster"           | "the flying toast"
  pawnshop     | "Pawnshop"  | "the cat’s low paw"     | "the cat’s high paw"
  laundry      | "Laundry"   | "the wash"              | "the spin"
  gym          | "Gym"       | "the coiled glove"      | "the punch"
  anchors      | "Anchors"   | "the lowered anchor"    | "the hoisted anchor"
  conjurer     | "Conjurer"  | "the top hat"           | "the rabbit"
  clocks       | "Clocks"    | "the pendulum"          | "the cuckoo"
  florist      | "Florist"   | "the seedling"          | "the sunflower"
  trombones    | "Brass"     | "the short slide"       | "the long slide"
  magnets      | "Magnets"   | "the anvil"             | "the magnet’s pull"
  arrow        | "Arrow"     | "the first arrow"       | "the second arrow"
  bus          | "Bus"       | "the bus’s roof"        | "the bus’s window"
}

pub fn tube_name(signs: [Sign], tube: Int) -> Text {
  sign = signs[bay_of(tube)]
  if side_of(tube) == numbering.left { sign.first } else { sign.second }
}

spec fn is_on_route(signs: [Sign], tube: Int) -> Bool {
  0 <= tube < signs.size * 2 and signs[tube / 2] != :arrow
}

// The tubes that lead from the stall to the bus, in order. An arrow's lead nowhere.
pub fn route(signs: [Sign]) -> List<Size> {
  claim every tube: Size { result.has(tube) == is_on_route(signs, tube) }
  claim every j in 0..result.size {
    every i in 0..j { result[i] < result[j] }
  }

  var tubes = List<Size>()
  for tube in 0..count_in(signs.size) {
    invariant every other: Size {
      tubes.has(other) == (other < tube and is_on_route(signs, other))
    }

    if signs[bay_of(tube)] != :arrow { tubes.push(tube) }
  }

  tubes
}

// Each of an arrow's tubes is reached from the tube before it, unless the arrow begins the street.
spec fn turns_off(signs: [Sign], from: Int, to: Int) -> Bool {
  to == from + 1 and 2 <= to < signs.size * 2 and signs[to / 2] == :arrow
}

// The way to the bus goes from each tube to the next, and passes over any arrows.
spec fn leads_on(signs: [Sign], from: Int, to: Int) -> Bool {
  from < to
    and is_on_route(signs, from)
    and is_on_route(signs, to)
    and every between in from + 1..to { not is_on_route(signs, between) }
}

spec fn is_linked(signs: [Sign], from: Int, to: Int) -> Bool {
  turns_off(signs, from, to) or leads_on(signs, from, to)
}

spec fn preference(signs: [Sign], from: Int, to: Int) -> Int {
  if turns_off(signs, from, to) { 1 } else if from < to { 2 } else { 3 }
}

// For each tube, the ones beside it, in the order that he prefers them. He's a literal man, so he
// follows an arrow if he can. Otherwise he goes toward the bus, or failing that, back.
pub fn neighbors(signs: [Sign]) -> List<List<Size>> {
  claim result.size == signs.size * 2
  claim every tube in 0..result.size {
    every other: Size {
      result[tube].has(other) == (is_linked(signs, tube, other) or is_linked(signs, other, tube))
    }
  }

  claim every tube in 0..result.size {
    every j in 0..result[tube].size {
      every i in 0..j {
        preference(signs, tube, result[tube][i]) <= preference(signs, tube, result[tube][j])
      }
    }
  }

  tubes = route(signs)
  List.filled_by(count_in(signs.size), tube => tubes_beside(signs, tubes, tube))
}

fn tubes_beside(signs: [Sign], route_tubes: [Size], tube: Size) -> List<Size> {
  var beside = List<Size>()
  if tube > 0 and signs.get(bay_of(tube + 1)) == :arrow { beside.push(tube + 1) }
  if signs[bay_of(tube)] != :arrow {
    if route_tubes.first_where(other => other > tube) is some(next) { beside.push(next) }
    if route_tubes.last_where(other => other < tube) is some(last) { beside.push(last) }
  } else if bay_of(tube) > 0 {
    beside.push(tube - 1)
  }

  beside
}
