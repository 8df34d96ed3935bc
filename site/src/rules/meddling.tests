import random
import ./cams
import ./game { Game }
import ./gears
import ./machine { Change, Machine }
import ./streets { Street }

// Turns any numbers into a change that's likely to be allowed.
pub fn meddle(clockwork: Machine, kind: u8, a: u8, b: u8) -> Change {
  match kind % 3 {
    0 => :swap_gears(Int(a) % clockwork.mounts.size, Int(b) % clockwork.mounts.size)
    1 => :file(Int(a) % clockwork.cams.size, Int(b) % cams.places)
    else => :swap_wires(Int(a) % clockwork.wires.size, Int(b) % clockwork.wires.size)
  }
}

// A player lets the motor run for some ticks, and then makes a change.
pub data Move { ticks: Int, change: Change }

pub fn after_moves(street: Street, moves: [Move]) -> Game {
  var played = street.start()
  for move in moves {
    for _ in 0..move.ticks { played.advance() }
    played.refit(played.machine.after([move.change]))
  }

  played
}

pub fn all_at_once(changes: [Change]) -> List<Move> {
  changes.map(change => Move { ticks: 0, change })
}

// Half of these begin by mending the street, or he'd seldom get past its first sign.
pub fn random_moves(street: Street, seed: u64) -> List<Move> {
  var dice = random.new(seed)
  var moves: List<Move> = if dice.below(2) == 0 { all_at_once(street.solution) } else { [] }
  for _ in 0..=dice.below(8) {
    change = meddle(street.machine(), u8(dice.below(3)), u8(dice.below(256)), u8(dice.below(256)))
    moves.push(Move { ticks: dice.below(2) * dice.below(gears.cycle / 2), change })
  }

  moves
}
