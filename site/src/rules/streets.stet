// The bus's route: eight streets, each with something wrong underneath it.
import ./cams
import ./game { Game }
import ./gears { Gear }
import ./machine { Change, Machine }
import ./relays { Relay }
import ./signs { Sign }

pub data Bay { sign: Sign, gear: Gear?, rim: Text, relays: List<Relay> }

pub data Street {
  name: Text,
  rumor: Text,
  bays: List<Bay>,
  spares: List<Gear?>,
  spare_relays: List<Relay> = [],
  // What some earlier fitter did to the wiring.
  mistakes: List<Change> = [],
  // One way to mend the street. There are usually others.
  solution: List<Change>,
}

fn bay(sign: Sign, gear: Gear?, rim: Str, left: Relay = :plain, right: Relay = :plain) -> Bay {
  Bay { sign, gear, rim, relays: [left, right] }
}

const lantern_row = Street {
  name: "Lantern Row",
  rumor: "One lobe too many, one gear too few, and two wires crossed.",
  bays: [
    bay(:stall, Gear.medium, "##..##.."),
    bay(:noodles, Gear.medium, ".##.###."),
    bay(:teapot, none, "##.##..."),
    bay(:dentist, Gear.medium, ".##.##.."),
    bay(:bus, Gear.medium, "##..##.."),
  ],
  spares: [Gear.tiny, Gear.medium],
  mistakes: [:swap_wires(6, 7)],
  solution: [:file(1, 6), :swap_gears(2, 6), :swap_wires(6, 7)],
}

const wet_market = Street {
  name: "Wet Market",
  rumor: "The gears were taken out for cleaning, and put back in the dark.",
  bays: [
    bay(:stall, Gear.medium, "##..##.."),
    bay(:cobbler, Gear.tiny, "###...##"),
    bay(:fishmonger, Gear.medium, "###..##."),
    bay(:umbrellas, Gear.small, "##..##.#"),
    bay(:bus, Gear.medium, "##......"),
  ],
  spares: [Gear.large, none],
  solution: [:swap_gears(1, 5), :file(1, 0), :swap_gears(2, 3)],
}

const diversion_road = Street {
  name: "Diversion Road",
  rumor: "The council has put up an arrow. He has never disobeyed an arrow.",
  bays: [
    bay(:stall, Gear.medium, "##..##.."),
    bay(:toaster, Gear.large, "###...##"),
    bay(:arrow, Gear.small, "..##.##."),
    bay(:pawnshop, Gear.medium, "###..##."),
    bay(:gym, Gear.tiny, ".#####.."),
    bay(:bus, Gear.tiny, "##......"),
  ],
  spares: [Gear.large, none],
  solution: [:file(1, 0), :swap_gears(2, 3), :swap_gears(2, 4), :file(4, 3)],
}

const mangle_lane = Street {
  name: "Mangle Lane",
  rumor: "The cobbler’s cam is worn out. He’ll have to borrow a neighbor’s.",
  bays: [
    bay(:stall, Gear.medium, "##..##.."),
    bay(:laundry, Gear.medium, "##..##.."),
    bay(:umbrellas, Gear.small, "#...####"),
    bay(:arrow, Gear.large, "###..#.."),
    bay(:cobbler, Gear.medium, "#...#..."),
    bay(:teapot, Gear.tiny, "#.##..##"),
    bay(:bus, Gear.large, "....##.."),
  ],
  spares: [Gear.large, none],
  solution: [
    :swap_gears(2, 7),
    :file(2, 6),
    :file(3, 2),
    :swap_wires(6, 8),
    :swap_wires(7, 9),
    :swap_gears(5, 7),
  ],
}

const terminus_parade = Street {
  name: "Terminus Parade",
  rumor: "Five shops, five fitters, and none of them on speaking terms.",
  bays: [
    bay(:stall, Gear.medium, "##..##.."),
    bay(:gym, Gear.large, "...#####"),
    bay(:fishmonger, Gear.large, "##...##."),
    bay(:noodles, Gear.small, ".#..###."),
    bay(:toaster, Gear.tiny, "###..#.."),
    bay(:dentist, Gear.medium, ".#..##.."),
    bay(:bus, Gear.small, "##......"),
  ],
  spares: [Gear.large, none],
  mistakes: [:swap_wires(5, 8)],
  solution: [
    :file(1, 5),
    :swap_gears(2, 3),
    :swap_wires(5, 8),
    :swap_gears(3, 5),
    :file(3, 6),
    :swap_gears(4, 7),
    :file(4, 2),
  ],
}

const contrary_wharf = Street {
  name: "Contrary Wharf",
  rumor: "New relays have come by sea. One disagrees, and two need a moment.",
  bays: [
    bay(:stall, Gear.medium, "##..##.."),
    bay(:anchors, Gear.medium, "#.#.#.#."),
    bay(:conjurer, Gear.large, ".#####.."),
    bay(:clocks, Gear.small, "....#.##"),
    bay(:florist, Gear.small, ".#.#..##", left: :slow),
    bay(:bus, Gear.tiny, ".##....."),
  ],
  spares: [Gear.medium, none],
  spare_relays: [:contrary, :slow],
  solution: [
    :swap_relays(3, 12),
    :file(2, 3),
    :swap_relays(6, 13),
    :swap_relays(7, 8),
    :swap_gears(4, 6),
  ],
}

const dawdle_street = Street {
  name: "Dawdle Street",
  rumor: "The council’s new arrow is on time, which is the whole trouble.",
  bays: [
    bay(:stall, Gear.medium, "##..##.."),
    bay(:trombones, Gear.large, "#..#.###"),
    bay(:pawnshop, Gear.large, ".#.##.##"),
    bay(:arrow, Gear.large, ".#..#.#."),
    bay(:clocks, Gear.small, "#.#.##.."),
    bay(:magnets, Gear.medium, "###.###.", left: :slow),
    bay(:bus, Gear.medium, "....##.."),
  ],
  spares: [Gear.small, none],
  spare_relays: [:contrary, :slow],
  mistakes: [:swap_wires(9, 10)],
  solution: [
    :file(1, 5),
    :swap_relays(3, 15),
    :swap_gears(2, 7),
    :swap_relays(6, 10),
    :swap_wires(9, 10),
    :swap_relays(9, 14),
    :file(5, 2),
  ],
}

const last_resort = Street {
  name: "Last Resort",
  rumor: "Even the bus has a contrary relay, and that one is under seal.",
  bays: [
    bay(:stall, Gear.medium, "##..##.."),
    bay(:magnets, Gear.medium, "..#####."),
    bay(:florist, Gear.large, ".###..##"),
    bay(:conjurer, Gear.large, "#.#...##"),
    bay(:anchors, Gear.tiny, ".#.####."),
    bay(:trombones, Gear.medium, "##.#.##.", right: :slow),
    bay(:bus, Gear.medium, ".....#.#", left: :contrary),
  ],
  spares: [Gear.tiny, none],
  spare_relays: [:contrary, :slow],
  mistakes: [:swap_wires(6, 8)],
  solution: [
    :swap_gears(1, 4),
    :file(1, 4),
    :swap_gears(2, 7),
    :swap_wires(6, 8),
    :swap_relays(7, 15),
    :swap_gears(4, 7),
    :file(4, 3),
    :swap_relays(9, 11),
    :swap_relays(10, 14),
  ],
}

pub const count = 8
pub type Number = Int where 0 <= it < count

pub const all: [Street; count] = [
  lantern_row,
  wet_market,
  diversion_road,
  mangle_lane,
  terminus_parade,
  contrary_wharf,
  dawdle_street,
  last_resort,
]

pub fn Street.signs(self) -> List<Sign> { @bays.map(it => it.sign) }

// The machine as the player finds it.
pub fn Street.machine(self) -> Machine {
  mounts = @bays.map(it => it.gear) + @spares
  slots = @bays.flat_map(it => it.relays) + @spare_relays
  Machine(mounts, @bays.map(it => cams.cut(it.rim)), slots).after(@mistakes)
}

pub fn Street.mended_machine(self) -> Machine { @machine().after(@solution) }

pub fn Street.start(self) -> Game { Game(@machine(), signs.neighbors(@signs())) }

// Makes the solution's changes as a player would, and then only lets the motor run.
fn solution_works(street: Street) -> Bool {
  var played = street.start()
  for change in street.solution { played.refit(played.machine.after([change])) }
  for _ in 0..2 * gears.cycle { played.advance() }
  played.is_delivered() and street.signs().last() == :bus
}

// The build plays every street through, which lets the claim rest on the result.
const every_solution_works: Bool = all.all(solution_works)

pub proof fn each_street_can_be_solved_with_its_spares() { claim every_solution_works }
