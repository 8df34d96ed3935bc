// A game and its latest ticks, through which the crank can be turned back.
import ./game { Game, later }
import ./gears { cycle }
import ./hawker { Hawker }
import ./machine { Machine }
import ./trips { Spot, could_carry }

const ticks_kept = 96

// How things stood just before a tick forward.
data Snapshot { game: Game, checkpoint: Game, part_tick: F64 }

pub type Timeline {
  pub readonly game: Game,
  // The game as it was at the last change, or the start of this cycle. Forecasts are made from
  // here, so they needn't be made again at every tick.
  pub readonly checkpoint: Game,
  // The oldest comes first.
  past: List<Snapshot>,
}

pub fn Timeline.new(take start: Game) -> Timeline {
  Timeline { game: start, checkpoint: start, past: [] }
}

// Turns the motor on by a tick. `part_tick` is how far into this one the crank should turn back to.
pub fn Timeline.advance(edit self, part_tick: F64) {
  if @game.is_delivered() { return }
  if @past.size == ticks_kept { _ = @past.remove(0) }
  @past.push(Snapshot { game: @game, checkpoint: @checkpoint, part_tick })
  @game.advance()
  if @game.tick == 0 { @checkpoint = @game }
}

pub fn Timeline.refit(edit self, take changed: Machine) {
  require changed.wires.size == @game.machine.wires.size

  @game.refit(changed)
  @checkpoint = @game
}

pub fn Timeline.can_turn_back(self) -> Bool { not @past.is_empty() and not @game.is_delivered() }

// Takes back the latest tick, and returns the `part_tick` that was kept with it. Any changes since
// then stay, and he fares as if they had been made at that tick.
pub fn Timeline.turn_back(edit self) -> F64 {
  require @can_turn_back()

  clockwork = @game.machine
  earlier = @past.pop() else panic("there's a tick to take back")
  @game = earlier.game
  @checkpoint = earlier.checkpoint
  if @game.machine != clockwork { @refit(clockwork) }
  earlier.part_tick
}
