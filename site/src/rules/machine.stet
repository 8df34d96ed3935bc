// The clockwork under a street, and the four ways to tinker with it.
//
// Each sign has a bay, which holds a gear, a cam and two contacts, each with a relay in the socket
// above it. The last bay is the bus company's, and is sealed.
import json { Json }
import ./cams { Cam, Follower, Lobe, Place, followers }
import ./gears { Gear, Tick }
import ./numbering { bay_of, count_in, side_of }
import ./relays { Relay }

pub type Change =
  | swap_gears(a: Size, b: Size)
  | file(bay: Size, place: Place)
  | swap_wires(a: Size, b: Size)
  | swap_relays(a: Size, b: Size)

pub Change is Json

pub type Machine {
  // There's a mount for each bay's stud, and then one for each peg on the board of spares.
  pub readonly mounts: List<Gear?>,
  pub readonly cams: List<Cam>,
  // For each tube, this is the contact whose socket its wire is plugged into.
  pub readonly wires: List<Int>,
  // There's a slot for each contact's socket, and then one for each spare.
  pub readonly relays: List<Relay>,
}
  claim 0 < @cams.size <= @mounts.size and @wires.size == @cams.size * followers
  // No socket is ever empty.
  claim @wires.size <= @relays.size
  // Every wire goes to a contact that's really there, and no two share one.
  claim every contact in @wires { 0 <= contact < @wires.size }
  claim every a in 0..@wires.size {
    every b in 0..@wires.size { a == b or @wires[a] != @wires[b] }
  }
  // The bus's two tubes are always wired to the sealed bay.
  claim every tube in @wires.size - 2..@wires.size { @wires[tube] == tube }

// Builds a machine with each tube wired to the contact of the same number.
pub fn Machine.new(
  take mounts: List<Gear?>,
  take bay_cams: List<Cam>,
  take slots: List<Relay>,
) -> Machine {
  require 0 < bay_cams.size <= mounts.size and bay_cams.size * followers <= slots.size

  wires = List.filled_by(count_in(bay_cams.size), tube => tube)
  Machine { mounts, cams: bay_cams, wires, relays: slots }
}

pub fn Machine.sealed_bay(self) -> Int { @cams.size - 1 }

// What a mount or a slot is. The spares of each kind are counted from 0.
pub type Mount = stud(bay: Size) | peg(spare: Size)
pub type Slot = socket(contact: Size) | spare(spare: Size)

pub fn Machine.mount(self, number: Size) -> Mount {
  if number < @cams.size { :stud(number) } else { :peg(number - @cams.size) }
}

pub fn Machine.slot(self, number: Size) -> Slot {
  if number < @wires.size { :socket(number) } else { :spare(number - @wires.size) }
}

pub fn Machine.place_at(self, contact: Int, tick: Tick) -> Place {
  require 0 <= contact < @wires.size

  cams.place_under(side_of(contact), gears.cam_position(@mounts[bay_of(contact)], tick))
}

pub fn Machine.lobe_at(self, contact: Int, tick: Tick) -> Lobe {
  require 0 <= contact < @wires.size

  @cams[bay_of(contact)][@place_at(contact, tick)]
}

pub fn Machine.is_cam_closed(self, contact: Int, tick: Tick) -> Bool {
  require 0 <= contact < @wires.size

  @lobe_at(contact, tick) == :raised
}

// Whether the relay above a cam's contact has closed its own.
pub fn Machine.is_relay_closed(self, contact: Int, tick: Tick) -> Bool {
  require 0 <= contact < @wires.size
  claim result == match @relays[contact] {
    :plain => @is_cam_closed(contact, tick)
    :contrary => not @is_cam_closed(contact, tick)
    :slow => @is_cam_closed(contact, if tick < 2 { tick + 94 } else { tick - 2 })
  }

  relay = @relays[contact]
  relay.closes(@is_cam_closed(contact, relay.tick_heeded(tick)))
}

// A tube is lit when the relay at the end of its wire is closed.
pub spec fn Machine.is_lit(self, tube: Int, tick: Tick) -> Bool {
  0 <= tube < @wires.size and @is_relay_closed(@wires[tube], tick)
}

// Which tubes are lit. Light is never stored, so it has no way to outlast its contact.
pub fn Machine.lights(self, tick: Tick) -> List<Bool> {
  claim result.size == @wires.size
  claim every tube in 0..@wires.size { result[tube] == @is_relay_closed(@wires[tube], tick) }

  // A tube that's wired to a smooth cam stays dark, or lit if its relay is contrary, whatever the
  // other cams are doing.
  claim every tube in 0..@wires.size {
    result[tube] == (@relays[@wires[tube]] == :contrary)
      or @cams[@wires[tube] / followers].has(:raised)
  }

  @wires.map(contact => @is_relay_closed(contact, tick))
}

// How many places of a cam a gear has driven past a follower. The cam's wheel has four teeth to a
// place, and a twelfth of the gear's teeth go by in each tick.
spec fn places_driven(gear: Gear?, tick: Int) -> Int {
  driver = gear else return 0
  tick * driver.teeth / (12 * 4)
}

// The first follower starts over place 0, and the second is two places behind it.
spec fn place_brought(gear: Gear?, follower: Int, tick: Int) -> Int {
  (places_driven(gear, tick) + if follower == 0 { 0 } else { 6 }) % 8
}

// The lobe under a contact is the one that its own bay's gear has brought there, on its own bay's
// cam. The tube that's plugged in above it answers to that cam alone, as its relay's kind says.
pub proof fn each_bay_drives_its_own_contacts(
  machine: Machine,
  bay: Size,
  follower: Follower,
  tick: Tick,
) {
  require bay < machine.cams.size

  spec contact = bay * 2 + follower
  spec place = place_brought(machine.mounts[bay], follower, tick)
  spec lobe = machine.cams[bay][place]
  spec earlier = machine.cams[bay][place_brought(machine.mounts[bay], follower, (tick + 94) % 96)]
  spec is_lit = match machine.relays[contact] {
    :plain => lobe == :raised
    :contrary => lobe != :raised
    :slow => earlier == :raised
  }

  claim machine.place_at(contact, tick) == place and machine.lobe_at(contact, tick) == lobe
  claim machine.is_cam_closed(contact, tick) == (lobe == :raised)
  claim every tube in 0..machine.wires.size {
    if machine.wires[tube] == contact { machine.lights(tick)[tube] == is_lit }
  }
}

// Nothing else in the cellar can work a relay: no other bay, no other relay and no plug.
pub proof fn a_relay_answers_only_to_its_own_cam(
  machine: Machine,
  other: Machine,
  contact: Size,
  tick: Tick,
) {
  require contact < min(machine.wires.size, other.wires.size)
  require machine.relays[contact] == other.relays[contact]
  require every at: Tick {
    machine.is_cam_closed(contact, at) == other.is_cam_closed(contact, at)
  }

  claim machine.is_relay_closed(contact, tick) == other.is_relay_closed(contact, tick)
}

pub fn Machine.can_move_gear(self, mount: Int) -> Bool {
  0 <= mount < @mounts.size and mount != @sealed_bay()
}

pub fn Machine.can_move_wire(self, tube: Int) -> Bool { 0 <= tube and bay_of(tube) < @sealed_bay() }

pub fn Machine.can_move_relay(self, slot: Int) -> Bool {
  0 <= slot < @relays.size and bay_of(slot) != @sealed_bay()
}

pub fn Machine.has_spare_relays(self) -> Bool { @relays.size > @wires.size }

pub fn Machine.allows(self, change: Change) -> Bool {
  match change {
    :swap_gears(a, b) => @can_move_gear(a) and @can_move_gear(b)
    :file(bay, _) => bay < @sealed_bay()
    :swap_wires(a, b) => @can_move_wire(a) and @can_move_wire(b)
    :swap_relays(a, b) => @can_move_relay(a) and @can_move_relay(b)
  }
}

spec fn partner(of: Int, a: Int, b: Int) -> Int {
  if of == a { b } else if of == b { a } else { of }
}

// The parts that a change names have changed as it says, and no others have.
spec fn is_carried_out(change: Change, before: Machine, after: Machine) -> Bool {
  match change {
    :swap_gears(a, b) => after.cams == before.cams
      and after.wires == before.wires
      and after.relays == before.relays
      and every mount in 0..before.mounts.size {
        after.mounts[mount] == before.mounts[partner(mount, a, b)]
      }
    :swap_wires(a, b) => after.cams == before.cams
      and after.mounts == before.mounts
      and after.relays == before.relays
      and every tube in 0..before.wires.size {
        after.wires[tube] == before.wires[partner(tube, a, b)]
      }
    :swap_relays(a, b) => after.cams == before.cams
      and after.mounts == before.mounts
      and after.wires == before.wires
      and every slot in 0..before.relays.size {
        after.relays[slot] == before.relays[partner(slot, a, b)]
      }
    :file(filed_bay, filed_place) => after.mounts == before.mounts
      and after.wires == before.wires
      and after.relays == before.relays
      and every bay in 0..before.cams.size {
        every place in 0..cams.places {
          (after.cams[bay][place] != before.cams[bay][place])
            == (bay == filed_bay and place == filed_place and before.cams[bay][place] != :blank)
        }
      }
  }
}

// A change may name any part that's there, outside the last bay.
spec fn is_fair(change: Change, machine: Machine) -> Bool {
  last = machine.cams.size - 1
  match change {
    :swap_gears(a, b) => max(a, b) < machine.mounts.size and a != last and b != last
    :swap_wires(a, b) => max(a, b) / 2 < last
    :swap_relays(a, b) => max(a, b) < machine.relays.size and a / 2 != last and b / 2 != last
    :file(bay, _) => bay < last
  }
}

// Makes a change, or does nothing if it isn't allowed.
pub fn Machine.apply(edit self, change: Change) {
  claim if is_fair(change, old self) {
    is_carried_out(change, old self, self)
  } else {
    identical(self, old self)
  }

  claim has_the_same_parts(old self, self) and keeps_the_seal(old self, self)

  if not @allows(change) { return }
  match change {
    :swap_gears(a, b) => @mounts.swap(a, b)
    :file(bay, place) => @cams[bay][place] = cams.worked(@cams[bay][place])
    :swap_wires(a, b) => @wires.swap(a, b)
    :swap_relays(a, b) => @relays.swap(a, b)
  }
}

// Nothing has got past the bus company's seal.
pub spec fn keeps_the_seal(before: Machine, after: Machine) -> Bool {
  last = before.cams.size - 1
  after.cams.size == before.cams.size
    and after.mounts[last] == before.mounts[last]
    and after.cams[last] == before.cams[last]
    and every tube in last * 2..before.wires.size { after.wires[tube] == before.wires[tube] }
    and every slot in last * 2..before.wires.size { after.relays[slot] == before.relays[slot] }
}

// No gear or relay has been made, lost or altered, and no lobe put where there wasn't one.
pub spec fn has_the_same_parts(before: Machine, after: Machine) -> Bool {
  is_permutation(after.mounts, before.mounts)
    and is_permutation(after.relays, before.relays)
    and after.cams.size == before.cams.size
    and every bay in 0..before.cams.size {
      every place in 0..cams.places {
        (after.cams[bay][place] == :blank) == (before.cams[bay][place] == :blank)
      }
    }
}

pub fn Machine.after(self, changes: [Change]) -> Machine {
  // However many changes are made, the parts are the same ones and the bus's bay is as it was.
  claim has_the_same_parts(self, result) and keeps_the_seal(self, result)
  claim if changes is [change] and is_fair(change, self) { is_carried_out(change, self, result) }

  var changed = self
  for change in changes { changed.apply(change) }
  changed
}
