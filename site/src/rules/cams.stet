// A cam has eight places for lobes. Two followers ride on it, and each closes its contact while a
// lobe is under it.
import ./gears { Position, full_turn }

pub const places = 8
pub const followers = 2

// A lobe reaches the second follower this many places after the first. So two lobes in a row
// let go of the first follower just as they lift the second.
pub const follower_gap = 2

pub type Place = Int where 0 <= it < places
pub type Follower = Int where 0 <= it < followers

// A lobe that was filed off can be brazed back on, but a blank place never had one.
pub type Lobe = blank | raised | filed

pub type Cam = [Lobe; places]

// Makes a cam from a picture of its rim, such as "##..#...".
pub fn cut(rim: Str) -> Cam {
  require rim.size == places

  var cam = [Lobe.blank; places]
  for place in 0..places {
    if rim[place] == '#' { cam[place] = :raised }
  }

  cam
}

pub table worked(lobe: Lobe) -> Lobe {
  :blank  => :blank
  :raised => :filed
  :filed  => :raised
}

pub fn place_under(follower: Follower, position: Position) -> Place {
  (position / (full_turn / places) + places - follower * follower_gap) % places
}

// No stroke of the file is final, so a player can't ruin a cam.
pub proof fn filing_can_be_undone(lobe: Lobe) { claim worked(worked(lobe)) == lobe }
