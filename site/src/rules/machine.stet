// The clockwork under a street, and the three ways to tinker with it.
//
// Each sign has a bay, which holds a gear, a cam and two contacts. Bay 0 has contacts 0 and 1, bay
// 1 has contacts 2 and 3, and so on. The last bay is the bus company's, and is sealed.
import ./cams { Cam, Lobe, Place, followers }
import ./gears { Gear, Tick }

pub type Change =
  | swap_gears(a: Size, b: Size)
  | file(bay: Size, place: Place)
  | swap_wires(a: Size, b: Size)

pub type Machine {
  // There's a mount for each bay's stud, and then one for each peg on the board of spares.
  pub readonly mounts: List<Gear?>,
  pub readonly cams: List<Cam>,
  // For each tube, this is the contact that its wire is plugged into.
  pub readonly wires: List<Int>,
}
  claim 0 < @cams.size <= @mounts.size and @wires.size == @cams.size * followers
  // Every wire goes to a contact that's really there, and no two share one.
  claim every contact in @wires { 0 <= contact < @wires.size }
  claim every a in 0..@wires.size {
    every b in 0..@wires.size { a == b or @wires[a] != @wires[b] }
  }

// Builds a machine with each tube wired to the contact of the same number.
pub fn Machine.new(take mounts: List<Gear?>, take bay_cams: List<Cam>) -> Machine {
  require 0 < bay_cams.size <= mounts.size

  wires = List.filled_by(bay_cams.size * followers, tube => tube)
  Machine { mounts, cams: bay_cams, wires }
}

pub fn Machine.sealed_bay(self) -> Int { @cams.size - 1 }

pub fn Machine.place_at(self, contact: Int, tick: Tick) -> Place {
  require 0 <= contact < @wires.size

  cams.place_under(contact % followers, gears.cam_position(@mounts[contact / followers], tick))
}

pub fn Machine.lobe_at(self, contact: Int, tick: Tick) -> Lobe {
  require 0 <= contact < @wires.size

  @cams[contact / followers][@place_at(contact, tick)]
}

pub fn Machine.is_closed(self, contact: Int, tick: Tick) -> Bool {
  require 0 <= contact < @wires.size

  @lobe_at(contact, tick) == :raised
}

// Which tubes are lit. Light is never stored, so it has no way to outlast its contact.
pub fn Machine.lights(self, tick: Tick) -> List<Bool> {
  claim result.size == @wires.size
  claim every tube in 0..@wires.size { result[tube] == @is_closed(@wires[tube], tick) }

  // A tube that's wired to a smooth cam stays dark, whatever the other cams are doing.
  claim every tube in 0..@wires.size {
    not result[tube] or @cams[@wires[tube] / followers].has(:raised)
  }

  @wires.map(contact => @is_closed(contact, tick))
}

pub fn Machine.can_move_gear(self, mount: Int) -> Bool {
  0 <= mount < @mounts.size and mount != @sealed_bay()
}

pub fn Machine.can_move_wire(self, tube: Int) -> Bool { 0 <= tube < @sealed_bay() * followers }

pub fn Machine.allows(self, change: Change) -> Bool {
  match change {
    :swap_gears(a, b) => @can_move_gear(a) and @can_move_gear(b)
    :file(bay, _) => bay < @sealed_bay()
    :swap_wires(a, b) => @can_move_wire(a) and @can_move_wire(b)
  }
}

// Makes a change, or does nothing if it isn't allowed.
pub fn Machine.apply(edit self, change: Change) {
  // Tinkering never makes or loses a gear, and never puts a lobe where there wasn't one.
  claim is_permutation(@mounts, old @mounts)
  claim @cams.size == old @cams.size
  claim every bay in 0..@cams.size {
    every place in 0..cams.places {
      (@cams[bay][place] == :blank) == ((old @cams)[bay][place] == :blank)
    }
  }

  // Nothing gets past the bus company's seal.
  claim @mounts[@sealed_bay()] == (old @mounts)[@sealed_bay()]
  claim @cams[@sealed_bay()] == (old @cams)[@sealed_bay()]
  claim every tube in @sealed_bay() * followers..@wires.size { @wires[tube] == (old @wires)[tube] }

  if not @allows(change) { return }
  match change {
    :swap_gears(a, b) => @mounts.swap(a, b)
    :file(bay, place) => @cams[bay][place] = cams.worked(@cams[bay][place])
    :swap_wires(a, b) => @wires.swap(a, b)
  }
}

pub fn Machine.after(self, changes: [Change]) -> Machine {
  var changed = self
  for change in changes { changed.apply(change) }
  changed
}
