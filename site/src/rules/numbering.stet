// A bay has a left side and a right one, each with a follower, a contact and a socket, and its sign
// has two tubes. Contacts, sockets and tubes are all numbered bay by bay, so bay 0 has numbers 0
// and 1, bay 1 has 2 and 3, and so on.
import ./cams { Follower, followers }

// The side of a bay is known by its follower.
pub const left: Follower = 0

pub fn bay_of(number: Size) -> Size { number / followers }

pub fn side_of(number: Size) -> Follower { number % followers }

pub fn number_at(bay: Size, side: Follower) -> Int { bay * followers + side }

// How many contacts, sockets or tubes this many bays have.
pub fn count_in(bays: Size) -> Int { bays * followers }

pub fn side_name(number: Size) -> Text {
  if side_of(number) == left { "left" } else { "right" }
}
