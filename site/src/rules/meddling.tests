import random
import ./cams
import ./game { Game }
import ./gears
import ./machine { Change, Machine }
import ./streets { Street }

// How many kinds of change a player can make.
fn kinds_of_change(clockwork: Machine) -> Int {
  if clockwork.has_spare_relays() { 4 } else { 3 }
}

// Turns any numbers into a change that's likely to be allowed.
pub fn meddle(clockwork: Machine, kind: u8, a: u8, b: u8) -> Change {
  match Int(kind) % kinds_of_change(clockwork) {
    0 => :swap_gears(Int(a) % clockwork.mounts.size, Int(b) % clockwork.mounts.size)
    1 => :file(Int(a) % clockwork.cams.size, Int(b) % cams.places)
    2 => :swap_wires(Int(a) % clockwork.wires.size, Int(b) % clockwork.wires.size)
    else => {
      // Most relays are plain, and swapping two of those would try nothing.
      slots = List.filled_by(clockwork.relays.size, slot => slot)
      unusual = slots.filter(slot => clockwork.relays[slot] != :plain)
      :swap_relays(Int(a) % slots.size, unusual[Int(b) % unusual.size])
    }
  }
}

pub fn random_change(clockwork: Machine, edit dice: random.Rng) -> Change {
  kind = u8(dice.below(kinds_of_change(clockwork)))
  meddle(clockwork, kind, u8(dice.below(256)), u8(dice.below(256)))
}

// A player lets the motor run for some ticks, and then makes a change.
pub data Move { ticks: Int, change: Change }

pub fn after_moves(street: Street, moves: [Move]) -> Game {
  var played = street.start()
  for move in moves {
    for _ in 0..move.ticks { played.advance() }
    played.refit(played.machine.after([move.change]))
  }

  played
}

pub fn all_at_once(changes: [Change]) -> List<Move> {
  changes.map(change => Move { ticks: 0, change })
}

// Half of these begin by mending the street, or he'd seldom get past its first sign.
pub fn random_moves(street: Street, seed: u64) -> List<Move> {
  var dice = random.new(seed)
  var moves: List<Move> = if dice.below(2) == 0 { all_at_once(street.solution) } else { [] }
  var clockwork = street.machine().after(moves.map(it => it.change))
  for _ in 0..=dice.below(8) {
    change = random_change(clockwork, edit dice)
    clockwork.apply(change)
    moves.push(Move { ticks: dice.below(2) * dice.below(gears.cycle / 2), change })
  }

  moves
}
