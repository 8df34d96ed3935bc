// It has two bays that can be worked on, the sealed one, one spare gear and two spare relays. The
// first bay's relays are of the kind that's given.
fn sample(kind: Relay = :plain) -> Machine {
  Machine(
    [Gear.medium, none, Gear.tiny, Gear.large],
    [cams.cut("##......"), cams.cut("#......."), cams.cut("....##..")],
    [kind, kind, :plain, :plain, :plain, :plain, :contrary, :slow],
  )
}

// A tube's first 24 ticks, with a # for each one in which it's lit.
fn flashes(machine: Machine, tube: Int) -> Text {
  List.filled_by(24, tick => if machine.lights(tick)[tube] { "#" } else { "." }).join("")
}

test "the spares come after the sealed bay's stud and sockets" {
  expect [0, 2, 3].map(it => sample().mount(it)) == [:stud(0), :stud(2), :peg(0)]
  expect [0, 5, 6, 7].map(it => sample().slot(it)) == [:socket(0), :socket(5), :spare(0), :spare(1)]
}

test "a pair of lobes lights one tube and then the other" {
  expect flashes(sample(), 0) == "######.................."
  expect flashes(sample(), 1) == "......######............"
}

test "a cam with no gear leaves its tubes as they are" {
  expect flashes(sample(), 2) == "########################"
  expect flashes(sample(), 3) == "........................"
}

test "a gear with more teeth flashes faster, and the old one goes on the peg" {
  machine = sample().after([:swap_gears(0, 3)])
  expect flashes(machine, 0) == "####............####...."
  expect machine.mounts[3] == Gear.medium
}

test "filing a lobe shortens the flash" {
  expect flashes(sample().after([:file(0, 0)]), 0) == "...###.................."
}

test "a tube follows the contact that its wire is moved to" {
  machine = sample().after([:swap_wires(1, 2)])
  expect flashes(machine, 1) == "########################"
  expect flashes(machine, 2) == "......######............"
}

test "a contrary relay lights its tube between the lobes, and always if there are none" {
  expect flashes(sample(kind: :contrary), 1) == "######......############"
  smooth = sample(kind: :contrary).after([:file(0, 0), :file(0, 1)])
  expect flashes(smooth, 1) == "########################"
}

test "a slow relay is two ticks behind, and begins with the end of the cycle" {
  expect flashes(sample(kind: :slow), 0) == "..######................"
  late = Machine([Gear.medium], [cams.cut(".......#")], [:slow, :plain])
  expect flashes(late, 0) == "##.....................#"
}

test "a relay doesn't change what the cam's own contact does" {
  machine = sample(kind: Relay.all[each(0..3)])
  for tick in 0..24 { expect machine.is_cam_closed(0, tick) == (tick < 6) }
}

test "a relay stays in its socket when plugs are swapped" {
  machine = sample(kind: :slow).after([:swap_wires(1, 3)])
  expect flashes(machine, 3) == "........######.........."
  expect flashes(machine, 1) == "........................"
}

test "the sealed bay, blank places and parts that aren't there are left alone" {
  change =
    each(Change.swap_gears(0, 2), :file(2, 4), :swap_wires(0, 4), :file(0, 5), :swap_gears(0, 4))
  expect sample().after([change]) == sample()
}

test "a relay that's swapped in works at once, and the old one goes among the spares" {
  machine = sample().after([:swap_relays(1, 7)])
  expect flashes(machine, 1) == "........######.........."
  expect flashes(machine, 0) == flashes(sample(), 0) and machine.relays[6..] == [:contrary, :plain]
}

test "it's no change to swap two relays of one kind, a sealed one or one that isn't there" {
  (a, b) = each((0, 3), (4, 6), (7, 5), (6, 8))
  expect sample().after([:swap_relays(a, b)]) == sample()
}

test "any change is undone by making it again" (change: Change) {
  expect sample().after([change, change]) == sample()
}
