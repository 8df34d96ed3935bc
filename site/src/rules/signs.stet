// The businesses. Each has a sign of two flashing tubes: one that takes the hawker in, and one
// that passes him on.
import ./cams { followers }

pub table Sign | title: Str  | first: Str              | second: Str {
  stall        | "Bun stall" | "his left stride"       | "his right stride"
  noodles      | "Noodles"   | "the dipped chopsticks" | "the raised chopsticks"
  teapot       | "Tea room"  | "the teapot"            | "the pouring tea"
  dentist      | "Dentist"   | "the bent toothbrush"   | "the flicked toothbrush"
  cobbler      | "Cobbler"   | "the resting boot"      | "the kicking boot"
  fishmonger   | "Fish"      | "the whale’s mouth"     | "the whale’s spout"
  umbrellas    | "Umbrellas" | "the furled umbrella"   | "the open umbrella"
  toaster      | "Toast"     | "the toaster"           | "the flying toast"
  pawnshop     | "Pawnshop"  | "the cat’s low paw"     | "the cat’s high paw"
  laundry      | "Laundry"   | "the wash"              | "the spin"
  gym          | "Gym"       | "the coiled glove"      | "the punch"
  arrow        | "Arrow"     | "the first arrow"       | "the second arrow"
  bus          | "Bus"       | "the bus’s roof"        | "the bus’s window"
}

pub fn tube_name(signs: [Sign], tube: Int) -> Text {
  sign = signs[tube / followers]
  if tube % followers == 0 { sign.first } else { sign.second }
}

// The tubes that lead from the stall to the bus, in order. An arrow's lead nowhere.
pub fn route(signs: [Sign]) -> List<Size> {
  var tubes = List<Size>()
  for tube in 0..signs.size * followers {
    if signs[tube / followers] != :arrow { tubes.push(tube) }
  }

  tubes
}

// For each tube, the ones beside it, in the order that he prefers them. He's a literal man, so he
// follows an arrow if he can. Otherwise he goes toward the bus, or failing that, back.
pub fn neighbors(signs: [Sign]) -> List<List<Size>> {
  var links = List<(Size, Size)>()
  for bay in 1..signs.size {
    if signs[bay] != :arrow { continue }
    first = bay * followers
    links.push((first - 1, first))
    links.push((first, first + 1))
  }

  tubes = route(signs)
  for i in 1..tubes.size { links.push((tubes[i - 1], tubes[i])) }

  var beside = List.filled(signs.size * followers, List<Size>())
  for (from, to) in links { beside[from].push(to) }
  for (from, to) in links { beside[to].push(from) }
  beside
}
