// A game and its latest ticks, through which the crank can be turned back.
import ./game { Game, later }
import ./gears { cycle }
import ./hawker { Hawker }
import ./machine { Machine }
import ./trips { Spot, could_carry }

const ticks_kept = 96

// How things stood just before a tick forward.
data Snapshot { game: Game, checkpoint: Game, part_tick: F64 }

pub type Timeline {
  pub readonly game: Game,
  // The game as it was at the last change, or the start of this cycle. Forecasts are made from
  // here, so they needn't be made again at every tick.
  pub readonly checkpoint: Game,
  // The oldest comes first.
  past: List<Snapshot>,
}
  claim leads_to(@checkpoint, @game)
  // The past is an unbroken run of ticks on this street, up to now, with no delivery in it.
  claim @past.size <= 96
  claim every i in 0..@past.size {
    (@past[i].game.tick + @past.size - i) % cycle == @game.tick
      and identical(@past[i].game.beside, @game.beside)
      and not @past[i].game.is_delivered()
  }
  claim every earlier in @past { leads_to(earlier.checkpoint, earlier.game) }

// The game is what comes of leaving the checkpoint alone, within one cycle.
spec fn leads_to(checkpoint: Game, played: Game) -> Bool {
  checkpoint.tick <= played.tick
    and identical(played, later(checkpoint, played.tick - checkpoint.tick))
}

pub fn Timeline.new(take start: Game) -> Timeline {
  claim identical(result.game, old start) and not result.can_turn_back()

  Timeline { game: start, checkpoint: start, past: [] }
}

// Turns the motor on by a tick. `part_tick` is how far into this one the crank should turn back to.
pub fn Timeline.advance(edit self, part_tick: F64) {
  claim identical(@game, later(old @game, 1))
  claim if old @game.is_delivered() {
    identical(self, old self)
  } else {
    @past.size == min(old @past.size + 1, 96)
      and identical(@past[@past.size - 1].game, old @game)
      and every back in 1..@past.size {
        identical(@past[@past.size - 1 - back], (old @past)[old @past.size - back])
      }
  }

  if @game.is_delivered() { return }
  if @past.size == ticks_kept { _ = @past.remove(0) }
  @past.push(Snapshot { game: @game, checkpoint: @checkpoint, part_tick })
  @game.advance()
  if @game.tick == 0 { @checkpoint = @game }
}

pub fn Timeline.refit(edit self, take changed: Machine) {
  require changed.wires.size == @game.machine.wires.size
  claim identical(@past, old @past)
  claim old @game.is_delivered() or @game.machine == old changed

  // The chart's line starts from the checkpoint, and only a real change may move that.
  claim if @game.machine == old @game.machine {
    identical(self, old self)
  } else {
    identical(@checkpoint, @game)
  }

  if @game.is_delivered() or changed == @game.machine { return }
  @game.refit(changed)
  @checkpoint = @game
}

pub fn Timeline.can_turn_back(self) -> Bool { not @past.is_empty() and not @game.is_delivered() }

// Takes back the latest tick, and returns the `part_tick` that was kept with it. Any changes since
// then stay, and he fares as if they had been made at that tick.
pub fn Timeline.turn_back(edit self) -> F64 {
  require @can_turn_back()

  spec was = (old @past)[old @past.size - 1].game.hawker
  claim @game.tick == if old @game.tick == 0 { 95 } else { old @game.tick - 1 }
  claim identical(@past, (old @past)[..old @past.size - 1])

  // He's back where he was, unless that's a tube that this machine couldn't have carried him to.
  claim @game.hawker == match was {
    :in_tube(tube)
      if not could_carry(@game.machine, @game.beside, Spot { tube, tick: @game.tick }) =>
        Hawker.fallen(tube, 20, :change)
    else => was
  }

  // It never costs the player any work, and never wins the street.
  claim @game.machine == old @game.machine and identical(@game.beside, old @game.beside)
  claim not @game.is_delivered()

  clockwork = @game.machine
  earlier = @past.pop() else panic("there's a tick to take back")
  @game = earlier.game
  @checkpoint = earlier.checkpoint
  @refit(clockwork)
  earlier.part_tick
}

// Short of a delivery, a tick forward can always be taken back, and then nothing has changed.
pub proof fn forward_and_back_changes_nothing(before: Timeline, part_tick: F64) {
  claim goes_there_and_back(before, part_tick)
}

// A claim can't call a method that edits, so it uses this.
fn goes_there_and_back(before: Timeline, part_tick: F64) -> Bool {
  var after = copy before
  after.advance(part_tick)
  if after.game.is_delivered() { return true }
  if not after.can_turn_back() { return false }
  _ = after.turn_back()
  after.game == before.game and after.checkpoint == before.checkpoint
}
